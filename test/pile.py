#!/usr/bin/env python3
"""Deletes the samples around a pile of identical ones, which shouldn't cost much more than adding."""
import os
import random

from soil import as_csv, expect_search, run


def processor_seconds(*arguments, input=None):
    before = os.times()
    run(*arguments, input=input)
    after = os.times()
    return after.children_user + after.children_system - before.children_user - before.children_system


rng = random.Random(1)
pile = [(f"blank-{i}", 500, 3000, 0, 2000) for i in range(100_000)]
others = [("a", 500, 3000, value, 2000) for value in rng.sample(range(1, 10**7), 300_000)]

# The pile is either left on disk, or loses one sample and so is in memory.
for folder, extra in {"untouched": [], "thinned": [("a", *pile[0][1:])]}.items():
    run(folder, "create")
    adding = processor_seconds(folder, "import", "-", input=as_csv(pile + others + extra))
    deleting = processor_seconds(folder, "delete", "--label", "a")
    assert deleting < 10 * adding, (folder, adding, deleting)
    run(folder, "check")
    expect_search(folder, pile, {})
