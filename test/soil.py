"""What the scripts share: made-up samples, a plain search of them, and a way to run the program."""
import math
import os
import subprocess

PROGRAM = os.environ["PROGRAM"]
MEASUREMENTS = ["acidity", "clay", "phosphorus", "depth"]
HEADER = "label," + ",".join(MEASUREMENTS)
BLANK = -math.inf  # It sorts before any number.


def field_sample(rng, label):
    """A sample in hundredths, with the ties and the correlations that field data has."""
    fertility = rng.gauss(0, 1)
    depth = rng.choice([10, 20, 20, 40, 60])
    acidity = min(max(5.3 + 0.5 * fertility + rng.gauss(0, 0.3), 0), 14)
    clay = min(max(40 + 12 * fertility + rng.gauss(0, 8), 0), 100)
    phosphorus = math.exp(2.5 + 0.6 * fertility - depth / 60 + rng.gauss(0, 0.4))
    return (label, round(acidity * 10) * 10, round(clay) * 100, round(phosphorus * 100), depth * 100)


def with_blanks(rng, sample):
    """The sample, with about 40% of its results blank."""
    label, *results, depth = sample
    return (label, *(BLANK if rng.random() < 0.4 else result for result in results), depth)


def random_update(rng, samples, count):
    """A sheet that gives some results of `count` samples, and all the samples as they then are."""
    rows, updated = [HEADER], list(samples)
    for at in rng.sample(range(len(samples)), count):
        label, *results, depth = samples[at]
        reported = with_blanks(rng, field_sample(rng, label))[1:4]
        cells = ["", "", ""]
        for axis in rng.sample(range(3), rng.randint(1, 3)):
            results[axis] = reported[axis]
            cells[axis] = number(reported[axis]) or "none"
        rows.append(",".join([label, *cells, number(depth)]))
        updated[at] = (label, *results, depth)
    return "\n".join(rows) + "\n", updated


def number(hundredths):
    if hundredths == BLANK:
        return ""
    return f"{hundredths // 100}.{hundredths % 100:02}".rstrip("0").rstrip(".")


def as_csv(samples):
    rows = (",".join([label, *map(number, values)]) for label, *values in samples)
    return "\n".join([HEADER, *rows]) + "\n"


def random_ranges(rng, samples):
    """Ranges of some of the measurements, whose ends are values that the samples have."""
    axes = rng.sample(range(4), rng.randint(1, 4))
    return {axis: sorted(rng.choice(samples)[1 + axis] for _ in range(2)) for axis in axes}


def range_text(low, high):
    return "none" if high == BLANK else f"{number(low) or 'none'}..{number(high)}"


def as_options(ranges):
    return [f"--{MEASUREMENTS[axis]}={range_text(*ends)}" for axis, ends in ranges.items()]


def matching(samples, ranges):
    for axis, (low, high) in ranges.items():
        samples = [sample for sample in samples if low <= sample[1 + axis] <= high]
    return sorted(samples)


def run(folder, *arguments, input=None):
    result = subprocess.run(
        [PROGRAM, folder, *arguments], input=input, capture_output=True, text=True
    )
    assert result.returncode == 0, (arguments, result.returncode, result.stderr)
    return result.stdout


def expect_search(folder, samples, ranges):
    assert run(folder, "search", *as_options(ranges)) == as_csv(matching(samples, ranges)), ranges
