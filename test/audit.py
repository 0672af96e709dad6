#!/usr/bin/env python3
"""Runs the built program on made-up classrooms at the full grid, and checks the printed cards.

This shares no code with the program. It works in exact fractions, straight from the analyses.
"""
import itertools
import os
import random
import re
import subprocess
from fractions import Fraction as F

# Molar mass, group and expansion factor. The groups are README.md's.
OXIDES = {
    "SiO2": ("60.084", "formers", "3.5"), "B2O3": ("69.620", "formers", "3.1"),
    "P2O5": ("141.945", "formers", "6.7"), "Al2O3": ("101.961", "stiffeners", "6.3"),
    "Li2O": ("29.881", "melters", "6.8"), "Na2O": ("61.979", "melters", "38.7"),
    "K2O": ("94.196", "melters", "33.1"), "MgO": ("40.304", "melters", "2.6"),
    "CaO": ("56.077", "melters", "14.8"), "SrO": ("103.619", "melters", "13.0"),
    "BaO": ("153.326", "melters", "12.9"), "ZnO": ("81.379", "melters", "9.4"),
    "PbO": ("223.199", "melters", "8.3"), "TiO2": ("79.866", None, "14.4"),
    "ZrO2": ("123.223", None, "2.0"), "SnO2": ("150.709", None, "2.0"),
    "Fe2O3": ("159.688", None, "12.5"), "MnO": ("70.937", None, "5.0"),
    "Cr2O3": ("151.990", None, "17.0"), "CoO": ("74.933", None, "14.7"),
    "NiO": ("74.693", None, "13.3"), "CuO": ("79.545", None, "7.3"),
}
GROUPS = ["formers", "stiffeners", "melters"]
STANDARD = GROUPS + ["expansion", "cost"]
POWDERS = {
    "Feldspar": {"SiO2": "68.5", "Al2O3": "17", "Na2O": "3", "K2O": "10", "price": "4.2"},
    "Frit": {"SiO2": "46.5", "B2O3": "23.1", "Na2O": "10.3", "CaO": "20.1", "price": "11.75"},
    "Silica": {"SiO2": "99.7", "Al2O3": "0.1", "price": "2.6"},
    "Whiting": {"CaO": "55.5", "MgO": "0.4", "price": "2.1"},
    "Talc": {"SiO2": "63.4", "MgO": "31.9", "price": "3.05"},
    "Red clay": {"SiO2": "64.3", "Al2O3": "16.4", "K2O": "4.1", "Fe2O3": "7", "price": "1.3"},
    "Kaolin": {"SiO2": "45.7", "Al2O3": "37.4", "Fe2O3": "0.8", "price": "3.4"},
}


def measure(label, powders, weights):
    """Returns the measure's value for these weights, or None if it would divide by zero."""
    def total(column):
        return sum(F(p[column]) * w for p, w in zip(powders.values(), weights) if column in p)

    def moles(oxide):
        return total(oxide) / F(OXIDES[oxide][0])

    def moles_in(*groups):
        return sum(moles(oxide) for oxide in OXIDES if OXIDES[oxide][1] in groups)

    if label in GROUPS:
        above, below = 100 * moles_in(label), moles_in(*GROUPS)
    elif label == "expansion":
        above, below = sum(total(o) * F(OXIDES[o][2]) for o in OXIDES), sum(map(total, OXIDES))
    elif label == "cost":
        above, below = total("price"), sum(weights)
    elif label.endswith(" %"):
        above, below = 100 * F(dict(zip(powders, weights))[label[:-2]]), sum(weights)
    elif ":" in label:
        above, below = map(moles, label.split(":"))
    else:
        above, below = moles(label), moles_in("melters")
    return above / below if below else None


def printed_cards(report, first=1):
    """Returns the lines of each card, in the order of their numbers."""
    cards, abreast = [], []
    for line in report.splitlines():
        if line.startswith("┌"):
            numbers = [int(number) for number in re.findall(r"Tile (\d+)", line)]
            abreast = [[] for _ in numbers]
            cards += abreast
            assert numbers == list(range(first, first + len(cards)))[-len(abreast):], line
        elif line.startswith("│"):
            for card, text in zip(abreast, re.findall("│(.*?)│", line), strict=True):
                card.append(text.strip())
    return cards


def checked_weights(lines, powders, targets):
    """Returns a card's weights, once the rest of the card is seen to agree with them."""
    rows = [re.fullmatch(r"☐ (.+?) +([\d.]+) g +([\d.]+) g", line).groups() for line in lines[1:5]]
    card = tuple(F(weight) for _, weight, _ in rows)
    assert [name for name, _, _ in rows] == list(powders), lines
    assert [F(total) for _, _, total in rows] == [sum(card[:n + 1]) for n in range(4)], lines

    shown = dict(line.split()[:2] for line in lines[6:])
    assert set(shown) == set(STANDARD) | {label for label in targets if "%" not in label}, lines
    for label, digits in shown.items():
        # It's out by half of its last place at most, and a trace for the rounding of picomoles.
        value, last_place = measure(label, powders, card), F(1, 10 ** len(digits.split(".")[1]))
        assert abs(F(digits) - value) <= last_place / 2 + value / 10 ** 6, (label, lines)
    return card


def check_account(report, powders, shelf, cards):
    rows = re.findall(r"^(\w.*?) +([\d.]+) g +([\d.]+) g +([\d.]+) g +([\d.]+)$", report, re.M)
    assert [row[0] for row in rows] == list(powders), rows
    for slot, (name, there, used, left, cost) in enumerate(rows):
        assert F(there) == F(shelf[slot]) == F(used) + F(left), name
        assert F(used) == sum(card[slot] for card in cards), name
        assert abs(F(cost) - F(used) * F(powders[name]["price"]) / 1000) <= F("0.005"), name


def are_apart(cards, percent):
    return all(
        any(100 * abs(a - b) >= F(percent) * sum(card) for a, b in zip(card, other))
        for card, other in itertools.combinations(cards, 2)
    )


def without_traces(card, least):
    traces = sum(weight for weight in card if weight < least)
    kept = [0 if weight < least else weight for weight in card]
    kept[card.index(max(card))] += traces
    return tuple(kept)


def distance(card, other):
    return max(abs(100 * a / sum(card) - 100 * b / sum(other)) for a, b in zip(card, other))


def audit_next_firing(rng, powders, targets, options, fired):
    """Fills in the record of the `fired` cards, and checks the cards that follow on another scale."""
    def run(*more):
        command = [os.environ["PROGRAM"], "m.csv", "t.csv", *more]
        return subprocess.run(command, capture_output=True, encoding="utf-8")

    header, *rows = run(*options, "--csv").stdout.splitlines()
    assert [tuple(map(F, row.split(",")[2:6])) for row in rows] == fired, rows
    results = rng.choices(["good", "bad", ""], rng.choice([(1, 6, 1), (1, 1, 1), (0, 1, 1)]), k=len(rows))
    with open("first.csv", "w") as file:
        print(header, *(f"{row[:-1]}{result}," for row, result in zip(rows, results)), sep="\n", file=file)
    good, bad = ([n for n, result in enumerate(results) if result == word] for word in ["good", "bad"])

    apart, near = rng.choice([("2", "5"), ("0", "0.5"), ("1.2345", "2.5"), ("3", "100")])
    batch, step = rng.choice([("30", "0.1"), ("21", "0.007")])
    result = run(
        "--fired", "first.csv", "--tiles", "12", "--apart", apart, "--near", near,
        "--batch", batch, "--step", step,
    )
    assert f"Fired: {len(fired)} tiles, {len(good)} good, {len(bad)} bad\n" in result.stdout

    cards = []
    for lines in printed_cards(result.stdout, len(fired) + 1):
        card = checked_weights(lines[:-2] if good else lines, powders, targets)
        cards.append(card)
        distances = [distance(card, tile) for tile in fired]
        assert sum(card) == F(batch) and min(distances) > 0 and min(distances) >= F(apart), card
        for label, (low, high) in targets.items():
            assert F(low) <= measure(label, powders, card) <= F(high), (card, label)
        if good:
            nearest = min(good, key=lambda n: distances[n])
            assert lines[-1] == f"Nearest good tile: {nearest + 1}", lines
            assert distances[nearest] <= min([F(near)] + [distances[n] for n in bad]), card
    assert are_apart(cards, apart) and len(set(cards)) == len(cards), cards
    assert result.returncode == (0 if len(cards) == 12 else 1), result.stderr
    assert len(cards) == 12 or F(apart) > 0, result.stderr


def audit(rng, powders, labels):
    batch, step = rng.choice([("100", "0.1"), ("250", "0.1"), ("75", "0.5"), ("33.3", "0.02")])

    # The targets surround one blend, and the shelf has enough for `affordable` tiles of it.
    center = [rng.randint(10, 40) for _ in powders]
    targets = {}
    for label in rng.sample(labels, 3):
        value = float(measure(label, powders, center))
        targets[label] = (f"{value * 0.88:.3f}", f"{value * 1.12:.3f}")
    affordable = rng.choice([12, 30, 100])
    shelf = [
        f"{affordable * float(batch) * part / sum(center) * rng.choice([1.02, 1.02, 5]):.2f}"
        for part in center
    ]

    with open("m.csv", "w") as file:
        print("name,shelf_g,price_per_kg", *OXIDES, "LOI", sep=",", file=file)
        for (name, powder), grams in zip(powders.items(), shelf):
            analysis = [powder.get(oxide, "") for oxide in OXIDES]
            loss = 100 - sum(F(percent or 0) for percent in analysis)
            print(name, grams, powder["price"], *analysis, f"{float(loss):.4f}", sep=",", file=file)
    with open("t.csv", "w") as file:
        print("measure,min,max", *(f"{k},{a},{b}" for k, (a, b) in targets.items()), sep="\n", file=file)

    def keep_rules(cards, apart):
        return (
            len(set(cards)) == len(cards)
            and are_apart(cards, apart)
            and all(sum(card[slot] for card in cards) <= F(shelf[slot]) for slot in range(4))
            and all(
                F(low) <= measure(label, powders, card) <= F(high)
                for card in cards for label, (low, high) in targets.items()
            )
        )

    def checked_cards(apart, trace="0"):
        options = ["--batch", batch, "--step", step, "--apart", apart, "--trace", trace]
        command = [os.environ["PROGRAM"], "m.csv", "t.csv", *options]
        result = subprocess.run(command, capture_output=True, encoding="utf-8")
        cards = [checked_weights(lines, powders, targets) for lines in printed_cards(result.stdout)]
        assert result.returncode == (0 if len(cards) == 30 else 1), result.stderr
        assert 1 <= len(set(cards)) == len(cards) <= 30, len(cards)
        assert keep_rules(cards, apart) and cards == sorted(cards), cards
        for card in cards:
            assert sum(card) == F(batch) and all(weight % F(step) == 0 for weight in card), card
            assert not any(0 < weight < F(trace) for weight in card), card
        check_account(result.stdout, powders, shelf, cards)
        return cards

    usual = checked_cards("0")
    assert len(usual) >= min(affordable, 30), len(usual)
    apart = rng.choice(["2", "2", "3.3333", "10"])
    if not are_apart(usual, apart):
        checked_cards(apart)
    audit_next_firing(rng, powders, targets, ["--batch", batch, "--step", step, "--apart", "0"], usual)

    # The blend at the center has no weight under this, so there is always some card.
    trace = f"{float(batch) * min(center) / sum(center) * rng.choice([0.2, 0.5, 0.9]):.3f}"
    expected = [without_traces(card, F(trace)) for card in usual]
    cards = checked_cards("0", trace)
    assert set(expected) <= set(cards) or not keep_rules(expected, "0"), cards
    assert len(cards) >= min(affordable, 30), len(cards)
    checked_cards(apart, trace)


def audit_usual_powders(rng):
    powders = {name: POWDERS[name] for name in rng.sample(sorted(POWDERS), 4)}
    labels = sorted(STANDARD + ["SiO2", list(powders)[3] + " %"])
    audit(rng, powders, labels)


def audit_oxide(rng, oxide):
    """One powder is rich in the oxide, so that a slip in its row of the table shows on the cards."""
    rich = {other: "0.5" for other in OXIDES} | {oxide: "85.4321", "price": "19.99"}
    others = [(name, POWDERS[name]) for name in ["Feldspar", "Whiting", "Kaolin"]]
    powders = dict(rng.sample(others + [("Rich", rich)], 4))
    other = rng.choice([other for other in ["SiO2", "Al2O3", "CaO"] if other != oxide])
    ratio = ":".join(rng.sample([oxide, other], 2))
    audit(rng, powders, [oxide, ratio, rng.choice(STANDARD)])


for seed in range(40):
    print("classroom", seed, flush=True)
    audit_usual_powders(random.Random(seed))

for seed, oxide in enumerate(OXIDES):
    print("classroom with", oxide, flush=True)
    audit_oxide(random.Random(seed), oxide)
