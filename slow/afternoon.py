#!/usr/bin/env python3
"""Times the built program, $PROGRAM, on a teacher's afternoon of forty runs.

If $BASELINE names another build, it is timed too, and the two have to print just the same.
"""
import os
import random
import subprocess
import tempfile
import time

# Molar mass, group and expansion factor.
OXIDES = {
    "SiO2": (60.084, "formers", 3.5), "B2O3": (69.62, "formers", 3.1),
    "Al2O3": (101.961, "stiffeners", 6.3), "Na2O": (61.979, "melters", 38.7),
    "K2O": (94.196, "melters", 33.1), "CaO": (56.077, "melters", 14.8),
    "MgO": (40.304, "melters", 2.6), "Fe2O3": (159.688, None, 12.5),
}
GROUPS = ["formers", "stiffeners", "melters"]

# A classroom has one powder from each of these shelves.
SHELVES = [
    {
        "Potash feldspar": {"SiO2": 68.5, "Al2O3": 17, "Na2O": 3, "K2O": 10, "price": 4.2},
        "Nepheline": {"SiO2": 60.7, "Al2O3": 23.3, "Na2O": 9.8, "K2O": 4.6, "price": 3.85},
        "Frit 3134": {"SiO2": 46.5, "B2O3": 23.1, "Na2O": 10.3, "CaO": 20.1, "price": 11.75},
        "Frit 3124": {
            "SiO2": 55.3, "B2O3": 13.7, "Al2O3": 9.9, "Na2O": 6.3, "CaO": 14.1, "price": 10.9
        },
    },
    {"Silica": {"SiO2": 99.7, "Al2O3": 0.1, "price": 2.6}, "Flint": {"SiO2": 100, "price": 2.1}},
    {
        "Whiting": {"CaO": 55.5, "MgO": 0.4, "price": 2.1},
        "Dolomite": {"CaO": 30.4, "MgO": 21.7, "price": 1.95},
        "Wollastonite": {"SiO2": 51.7, "CaO": 47.3, "Fe2O3": 0.3, "price": 3.3},
    },
    {
        "Kaolin": {"SiO2": 45.7, "Al2O3": 37.4, "K2O": 0.3, "Fe2O3": 0.8, "price": 3.4},
        "Ball clay": {"SiO2": 55.2, "Al2O3": 27.9, "K2O": 1, "Fe2O3": 1.1, "price": 2.45},
    },
]


def measures(powders, weights):
    def total(column):
        return sum(powder.get(column, 0) * w for powder, w in zip(powders.values(), weights))

    moles = {oxide: total(oxide) / mass for oxide, (mass, _, _) in OXIDES.items()}
    groups = {g: sum(n for oxide, n in moles.items() if OXIDES[oxide][1] == g) for g in GROUPS}
    found = {group: 100 * n / sum(groups.values()) for group, n in groups.items()}
    found["expansion"] = sum(total(o) * OXIDES[o][2] for o in OXIDES) / sum(map(total, OXIDES))
    found["cost"] = total("price") / sum(weights)
    found.update({oxide: moles[oxide] / groups["melters"] for oxide in ["SiO2", "Al2O3", "CaO"]})
    found["SiO2:Al2O3"] = moles["SiO2"] / moles["Al2O3"]
    found.update({f"{name} %": 100 * w / sum(weights) for name, w in zip(powders, weights)})
    return found


def classroom(rng, short):
    """Returns the two files, with ranges that 1% to 10% of the blends meet."""
    powders = dict(rng.choice(sorted(shelf.items())) for shelf in SHELVES)
    center = measures(powders, [rng.randint(25, 45)] + [rng.randint(14, 28) for _ in range(3)])
    blends = [[rng.expovariate(1) for _ in powders] for _ in range(2000)]
    blends = [measures(powders, weights) for weights in blends]
    others = ["SiO2", "Al2O3", "CaO", "SiO2:Al2O3", rng.choice(list(powders)) + " %"]
    names = GROUPS + ["expansion", "cost"] + rng.sample(others, rng.randint(1, 5))

    wanted, met, width = len(blends) * rng.uniform(0.015, 0.085), [], 0.02
    while len(met) < wanted:
        width *= 1.03
        ranges = {}
        for name in names:
            reach = 1 + width * (0.4 if name in ["formers", "expansion", "cost"] else 1)
            ranges[name] = (round(center[name] / reach, 2), round(center[name] * reach, 2))
        met = [b for b in blends if all(low <= b[n] <= high for n, (low, high) in ranges.items())]

    # A material that runs short has less than thirty average tiles would take.
    shelf = {name: 5000 for name in powders}
    for name in rng.sample(sorted(powders), short):
        shares = sorted(blend[name + " %"] for blend in met)
        shelf[name] = round(30 * shares[int(len(shares) * rng.uniform(0.2, 0.4))])

    materials = [["name", "shelf_g", "price_per_kg", *OXIDES, "LOI"]] + [
        [name, shelf[name], powder["price"], *(powder.get(oxide, "") for oxide in OXIDES)]
        + [round(100 - sum(powder.get(oxide, 0) for oxide in OXIDES), 1)]
        for name, powder in powders.items()
    ]
    return materials, [["measure", "min", "max"]] + [[n, *ends] for n, ends in ranges.items()]


# The kind of run, how many materials run short, and the options.
RUNS = (
    [("plenty", 0, "")] * 18
    + [("short", 1, ""), ("short", 2, "")] * 9
    + [("300 tiles", 0, "--tiles 300 --batch 10 --step 0.01")] * 2
    + [("grid 4000", 0, "--grid 4000 --step 0.01")] * 2
)


def write_runs(folder):
    for seed, (kind, short, options) in enumerate(RUNS):
        paths = [f"{folder}/{name}{seed}.csv" for name in ["materials", "targets"]]
        for path, rows in zip(paths, classroom(random.Random(seed), short)):
            with open(path, "w") as file:
                file.writelines(",".join(map(str, row)) + "\n" for row in rows)
        yield kind, paths + options.split()


def timed(program, runs):
    seconds, printed = {}, []
    for kind, arguments in runs:
        start = time.perf_counter()
        result = subprocess.run([program, *arguments], capture_output=True)
        seconds[kind] = seconds.get(kind, 0) + time.perf_counter() - start
        assert result.returncode in [0, 1] and b"Tile 1 " in result.stdout, result
        printed.append((result.returncode, result.stdout, result.stderr))
    parts = ", ".join(f"{kind} {total:.3f}" for kind, total in seconds.items())
    print(f"{program}: {sum(seconds.values()):.3f} s ({parts})")
    return printed


if __name__ == "__main__":
    with tempfile.TemporaryDirectory() as folder:
        runs = list(write_runs(folder))
        printed = timed(os.environ["PROGRAM"], runs)
        if "BASELINE" in os.environ:
            assert printed == timed(os.environ["BASELINE"], runs), "the two builds differ"
