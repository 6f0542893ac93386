#!/usr/bin/env python3
"""Runs each command on large inputs of several shapes, and compares it with a plain list."""
import os
import random
import shutil

from soil import (
    as_csv, expect_search, field_sample, random_ranges, random_update, run, with_blanks
)

rng = random.Random(1)


def in_step(label):
    """Measurements that rise together, which would swell a directory whose scales stayed even."""
    level = rng.randrange(100_000)
    return (label, level // 100, level // 10, level, level // 5)


SHAPES = {
    "field": [field_sample(rng, f"MT-{i}") for i in range(300_000)],
    "in-step": sorted((in_step(f"MT-{i}") for i in range(100_000)), key=lambda sample: sample[1:]),
    "identical": [(f"MT-{i}", 500, 3000, 1000, 2000) for i in range(100_000)],
    "blanks": [with_blanks(rng, field_sample(rng, f"MT-{i}")) for i in range(300_000)],
}

for folder, samples in SHAPES.items():
    run(folder, "create")
    run(folder, "import", "-", input=as_csv(samples))
    run(folder, "check")
    assert os.path.getsize(f"{folder}/grid.pages") < 200 * len(samples), folder
    for _ in range(5):
        expect_search(folder, samples, random_ranges(rng, samples))

    # A copy is updated, so that the deletions below still meet this shape.
    shutil.copytree(folder, "updated", dirs_exist_ok=True)
    sheet, updated = random_update(rng, samples, 10_000)
    changed_count = sum(old != new for old, new in zip(samples, updated))
    summary = run("updated", "update", "-", input=sheet)
    assert summary.startswith(f"updated {changed_count:,} samples"), summary
    assert run("updated", "update", "-", input=sheet) == "updated 0 samples, 10,000 unchanged\n"
    run("updated", "check")
    expect_search("updated", updated, {})

    run(folder, "delete", "--clay=..40")
    run(folder, "check")
    expect_search(folder, [sample for sample in samples if not 0 <= sample[2] <= 4000], {})

    run(folder, "delete", "--all")
    run(folder, "check")
    assert run(folder, "show").startswith("0 samples in 1 bucket of capacity 128, over 1 cell\n")
