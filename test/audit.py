#!/usr/bin/env python3
"""Runs the built program on made-up classrooms at the full grid, and checks the printed cards.

This shares no code with the program. It works in exact fractions, straight from the analyses.
"""
import os
import random
import re
import subprocess
from fractions import Fraction as F

# Molar mass, group and expansion factor.
OXIDES = {
    "SiO2": ("60.084", "formers", "3.5"), "B2O3": ("69.620", "formers", "3.1"),
    "Al2O3": ("101.961", "stiffeners", "6.3"), "Na2O": ("61.979", "melters", "38.7"),
    "K2O": ("94.196", "melters", "33.1"), "CaO": ("56.077", "melters", "14.8"),
    "MgO": ("40.304", "melters", "2.6"), "Fe2O3": ("159.688", None, "12.5"),
}
POWDERS = {
    "Feldspar": {"SiO2": "68.5", "Al2O3": "17", "Na2O": "3", "K2O": "10", "price": "4.2"},
    "Frit": {"SiO2": "46.5", "B2O3": "23.1", "Na2O": "10.3", "CaO": "20.1", "price": "11.75"},
    "Silica": {"SiO2": "99.7", "Al2O3": "0.1", "price": "2.6"},
    "Whiting": {"CaO": "55.5", "MgO": "0.4", "price": "2.1"},
    "Talc": {"SiO2": "63.4", "MgO": "31.9", "price": "3.05"},
    "Red clay": {"SiO2": "64.3", "Al2O3": "16.4", "K2O": "4.1", "Fe2O3": "7", "price": "1.3"},
    "Kaolin": {"SiO2": "45.7", "Al2O3": "37.4", "Fe2O3": "0.8", "price": "3.4"},
}


def measures(names, weights):
    def total(column):
        return sum(F(POWDERS[name].get(column, 0)) * w for name, w in zip(names, weights))

    moles = {oxide: total(oxide) / F(mass) for oxide, (mass, _, _) in OXIDES.items()}
    groups = {
        group: sum(moles[oxide] for oxide in OXIDES if OXIDES[oxide][1] == group)
        for group in ["formers", "stiffeners", "melters"]
    }
    found = {group: 100 * n / sum(groups.values()) for group, n in groups.items()}
    found["expansion"] = sum(total(o) * F(OXIDES[o][2]) for o in OXIDES) / sum(map(total, OXIDES))
    found["cost"] = total("price") / sum(weights)
    found[names[3] + " %"] = 100 * F(weights[3]) / sum(weights)
    if groups["melters"]:
        found["SiO2"] = moles["SiO2"] / groups["melters"]
    return found


def printed_cards(report, batch):
    rows = [re.findall(r"☐ .+? ([\d.]+) g +([\d.]+) g", line) for line in report.splitlines()]
    rows = [row for row in rows if row]
    cards = []
    for at in range(0, len(rows), 4):
        for lines in zip(*rows[at:at + 4]):
            card = tuple(F(weight) for weight, _ in lines)
            assert [F(total) for _, total in lines] == [sum(card[:n + 1]) for n in range(4)]
            assert sum(card) == F(batch), card
            cards.append(card)
    return cards


def audit(seed):
    rng = random.Random(seed)
    names = rng.sample(sorted(POWDERS), 4)
    batch, step = rng.choice([("100", "0.1"), ("250", "0.1"), ("75", "0.5"), ("33.3", "0.02")])

    # The targets surround one blend, and the shelf has enough for `affordable` tiles of it.
    center = [rng.randint(10, 40) for _ in names]
    values = measures(names, center)
    targets = {
        name: (f"{float(values[name]) * 0.88:.3f}", f"{float(values[name]) * 1.12:.3f}")
        for name in rng.sample(sorted(values), 3)
    }
    affordable = rng.choice([12, 30, 100])
    shelf = [
        f"{affordable * float(batch) * part / sum(center) * rng.choice([1.02, 1.02, 5]):.2f}"
        for part in center
    ]

    with open("m.csv", "w") as file:
        print("name,shelf_g,price_per_kg", *OXIDES, sep=",", file=file)
        for name, grams in zip(names, shelf):
            analysis = [POWDERS[name].get(oxide, "") for oxide in OXIDES]
            print(name, grams, POWDERS[name]["price"], *analysis, sep=",", file=file)
    with open("t.csv", "w") as file:
        print("measure,min,max", *(f"{k},{a},{b}" for k, (a, b) in targets.items()), sep="\n", file=file)

    command = [os.environ["PROGRAM"], "m.csv", "t.csv", "--batch", batch, "--step", step]
    result = subprocess.run(command, capture_output=True, encoding="utf-8")
    cards = printed_cards(result.stdout, batch)
    assert result.returncode == (0 if len(cards) == 30 else 1), result.stderr
    assert min(affordable, 30) <= len(set(cards)) == len(cards) <= 30, len(cards)
    for slot in range(4):
        assert sum(card[slot] for card in cards) <= F(shelf[slot]), names[slot]
    for card in cards:
        assert all(weight % F(step) == 0 for weight in card), card
        values = measures(names, card)
        for name, (low, high) in targets.items():
            assert F(low) <= values[name] <= F(high), (card, name)


for seed in range(40):
    print("classroom", seed, flush=True)
    audit(seed)
