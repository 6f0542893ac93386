#!/usr/bin/env python3
"""Fills in the clay of many repeat tests with update --each, and compares it with a plain list."""
import random
import subprocess

from soil import BLANK, PROGRAM, as_csv, expect_search, field_sample, number, run

rng = random.Random(1)


def repeat_tests(label, count):
    """Tests of one soil, which differ in phosphorus and have no clay yet."""
    _, acidity, _, phosphorus, depth = field_sample(rng, label)
    return [(label, acidity, BLANK, phosphorus + step, depth) for step in range(count)]


soils = [repeat_tests(f"MT-{i}", rng.randint(1, 3)) for i in range(100_000)]
soils.append(repeat_tests("control", 100_000))
samples = [sample for tests in soils for sample in tests]
run("db", "create")
run("db", "import", "-", input=as_csv(samples))

clay = {(tests[0][0], tests[0][4]): rng.randrange(10_001) for tests in soils}
sheet = "label,depth,clay,phosphorus\n" + "".join(
    f"{label},{number(depth)},{number(value)},\n" for (label, depth), value in clay.items()
)

# With a phosphorus too, the last row would leave just one of its samples.
refused = subprocess.run(
    [PROGRAM, "db", "update", "--each", "-"], input=sheet[:-1] + "5\n", capture_output=True, text=True
)
assert refused.returncode == 2 and "line 100002: this would make two" in refused.stderr, refused
expect_search("db", samples, {})

with open("clay.csv", "w") as file:
    file.write(sheet)
summary = run("db", "update", "--each", "clay.csv")
assert summary.startswith(f"updated {len(samples):,} samples") and "unchanged" not in summary, summary
summary = run("db", "update", "clay.csv", "--each")
assert summary == f"updated 0 samples, {len(samples):,} unchanged\n", summary

run("db", "check")
filled = [
    (label, acidity, clay[label, depth], phosphorus, depth)
    for label, acidity, _, phosphorus, depth in samples
]
expect_search("db", filled, {})
