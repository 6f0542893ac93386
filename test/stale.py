#!/usr/bin/env python3
"""Mixes the pages of a real grid file with those that it had before a change."""
import random
import subprocess

from soil import PROGRAM, as_csv, field_sample, run

PAGE_SIZE = 4096


def read_pages():
    with open("db/grid.pages", "rb") as file:
        return list(iter(lambda: file.read(PAGE_SIZE), b""))


def expect_damage(pages, what):
    with open("db/grid.pages", "wb") as file:
        file.write(b"".join(pages))
    for command in ["search", "check"]:
        result = subprocess.run([PROGRAM, "db", command], capture_output=True, text=True)
        assert (result.returncode, result.stdout) == (3, ""), (what, command, result.stderr)


rng = random.Random(1)
run("db", "create", "--capacity", "8")
run("db", "import", "-", input=as_csv(field_sample(rng, f"first-{i}") for i in range(300)))
earlier = read_pages()
run("db", "import", "-", input=as_csv(field_sample(rng, f"second-{i}") for i in range(60)))
later = read_pages()

changed = [number for number, page in enumerate(earlier) if page != later[number]]
assert len(changed) > 20, changed
for number in changed:
    expect_damage(later[:number] + [earlier[number]] + later[number + 1 :], f"lost write {number}")

    # A copy that the change overtook at this page.
    expect_damage(earlier[: number + 1] + later[number + 1 :], f"copy up to {number}")
