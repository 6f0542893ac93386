#!/usr/bin/env python3
"""Kills real imports, updates and deletions, and compares what's left with a plain list."""
import os
import random
import subprocess
import time

from soil import (
    PROGRAM, as_csv, as_options, expect_search, field_sample, matching, random_ranges,
    random_update, run,
)


def journal_identity():
    try:
        return os.stat("db/grid.journal").st_ino
    except FileNotFoundError:
        return None


rng = random.Random(1)
run("db", "create", "--capacity", "16")
stored = [field_sample(rng, f"first-{i}") for i in range(5000)]
run("db", "import", "-", input=as_csv(stored))

for turn in range(60):
    if turn % 6 == 5:
        ranges = {1: [0, 4500], **random_ranges(rng, stored)}
        command = ["delete", *as_options(ranges)]
        changed = list(set(stored) - set(matching(stored, ranges)))
    elif turn % 2 == 1:
        sheet, changed = random_update(rng, stored, len(stored) // 4)
        with open("late.csv", "w") as file:
            file.write(sheet)
        command = ["update", "late.csv"]
    else:
        batch = [field_sample(rng, f"{turn}-{i}") for i in range(2000)]
        with open("batch.csv", "w") as file:
            file.write(as_csv(batch))
        command, changed = ["import", "batch.csv"], stored + batch

    # Half of the kills wait for a new journal, so that they land while pages are being written.
    old_journal = journal_identity()
    process = subprocess.Popen([PROGRAM, "db", *command], stdout=subprocess.PIPE)
    if rng.random() < 0.5:
        while process.poll() is None and journal_identity() == old_journal:
            pass
        time.sleep(rng.random() * 0.002)
    else:
        time.sleep(rng.random() * 0.02)
    process.kill()
    confirmation, _ = process.communicate()
    assert process.returncode in (0, -9), process.returncode

    found = run("db", "search")
    if found == as_csv(sorted(changed)):
        stored = sorted(changed)
    else:
        assert not confirmation, f"turn {turn} lost a change that was confirmed"
        assert found == as_csv(sorted(stored)), f"turn {turn} left part of a change"

    run("db", "check")
    expect_search("db", stored, random_ranges(rng, stored))
