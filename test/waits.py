#!/usr/bin/env python3
"""Checks that no second firing keeps the teacher waiting, on the built program, $PROGRAM.

Machines and builds differ, so a run's CPU time is compared with that of a plain first firing on a
short shelf, which takes about a tenth of a second on four cores.
"""
import os
import random
import resource
import subprocess

MOST_TIMES_LONGER = 15
EXAMPLES = os.path.join(os.path.dirname(__file__), "..", "examples")
with open(f"{EXAMPLES}/materials.csv") as file:
    MATERIALS = file.read().splitlines()
with open(f"{EXAMPLES}/targets.csv") as file:
    TARGETS = file.read().splitlines()


def write(path, lines):
    with open(path, "w") as file:
        print(*lines, sep="\n", file=file)


def cpu_seconds():
    usage = resource.getrusage(resource.RUSAGE_CHILDREN)
    return usage.ru_utime + usage.ru_stime


def run(shelf, targets, options):
    """Returns the lines that --csv prints, and the CPU time that it took."""
    powders = [row.split(",", 2) for row in MATERIALS[1:]]
    write("m.csv", MATERIALS[:1] + [f"{a},{grams},{b}" for (a, _, b), grams in zip(powders, shelf)])
    write("t.csv", TARGETS[:1] + targets)
    start = cpu_seconds()
    command = [os.environ["PROGRAM"], "m.csv", "t.csv", "--csv", *options.split()]
    result = subprocess.run(command, capture_output=True, encoding="utf-8")
    assert result.returncode in [0, 1], result
    return result.stdout.splitlines(), cpu_seconds() - start


def second_firing(targets, good, shelf, options):
    """Marks these tiles of the first firing good and the rest bad, and counts the next cards."""
    (header, *rows), _ = run([1500, 1000, 800, 600], targets, "")
    results = ["good" if number in good else "bad" for number in range(1, len(rows) + 1)]
    write("first.csv", [header] + [f"{row[:-1]}{result}," for row, result in zip(rows, results)])
    lines, seconds = run(shelf, targets, f"--fired first.csv {options}")
    print(f"{seconds / USUAL:.1f} times as long:", targets, good, shelf, options, flush=True)
    assert seconds <= MOST_TIMES_LONGER * USUAL, "it took too long"
    return len(lines) - 1


_, USUAL = run([1500, 500, 800, 600], TARGETS[1:], "--batch 120 --apart 0")

assert second_firing([], [11, 13], [1000, 200, 100, 5000], "--batch 120") >= 26
assert second_firing([], [11, 13], [1000, 200, 100, 5000], "--batch 120 --trace 2") >= 26

# Most of these stop short, which is when the search works hardest. The targets are often few, so
# that much of the grid is promising, and hardly any batch is a whole number of the grid's divisions.
for seed in range(24):
    rng = random.Random(seed)
    targets = rng.sample(TARGETS[1:], rng.choice([0, 0, 1, 6]))
    good = rng.sample(range(1, 31), rng.choice([1, 2, 4]))
    shelf = rng.sample([5000, 1000, rng.randint(100, 1000), rng.randint(100, 300)], 4)
    batch, near = rng.randint(1001, 1999) / 10, rng.choice([5, 5, 30])
    trace = rng.choice([0, rng.randint(1, 25)])
    second_firing(targets, good, shelf, f"--batch {batch} --near {near} --trace {trace}")

# Here a whole face of the promising region is within a step or two of what's ruled out.
second_firing(["Kaolin %,8.05,,"], [11, 13], [5000, 5000, 5000, 200], "--batch 120 --near 50 --trace 9.8")
second_firing(["Kaolin %,8.1,,"], [11, 13], [5000, 5000, 5000, 9.7], "--batch 120 --near 50")
