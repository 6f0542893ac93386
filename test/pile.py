#!/usr/bin/env python3
"""Checks that deleting around a pile of identical samples costs little more than adding did."""
import random
import resource

from soil import as_csv, expect_search, run


def processor_seconds(*arguments, input=None):
    before = resource.getrusage(resource.RUSAGE_CHILDREN)
    run(*arguments, input=input)
    after = resource.getrusage(resource.RUSAGE_CHILDREN)
    return after.ru_utime + after.ru_stime - before.ru_utime - before.ru_stime


rng = random.Random(1)
pile = [(f"blank-{i}", 500, 3000, 0, 2000) for i in range(100_000)]
others = [("a", 500, 3000, value, 2000) for value in rng.sample(range(1, 10**7), 300_000)]

# The pile is either left on disk, or loses one sample and so is in memory.
for folder, extra in {"untouched": [], "thinned": [("a", *pile[0][1:])]}.items():
    run(folder, "create")
    adding = processor_seconds(folder, "import", "-", input=as_csv(pile + others + extra))
    deleting = processor_seconds(folder, "delete", "--label", "a")
    assert deleting < 10 * adding, (folder, adding, deleting)
    run(folder, "check")
    expect_search(folder, pile, {})
