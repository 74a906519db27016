#!/usr/bin/env python3
"""Compares the built program's reports with a model of SPEC.md that works in exact fractions."""
import math
import os
import random
import subprocess
from fractions import Fraction

from helpers import kilograms, write

FORMS = ["whole", "gutted", "headed", "filleted"]

# Each of these is easy to take for L-1.
OTHER_LANDINGS = ["L-2", "l-1", "L-10", "L-", "L-01", "XL-1", "L- 1", "L-1 B"]


def model(estimates, factors, shown, tolerance, tare):
    """Returns the exit code, and the words on each line of the report that isn't blank."""
    readings = [(status, species, form, grams - tare) for status, species, form, grams in shown]
    declared, landed, unassigned, rejected = {}, {}, [], []
    for species, grams in estimates:
        declared[species] = declared.get(species, 0) + grams

    # The lines of the rejected weighings that are still to be weighed again, by product.
    waiting, unnoticed = {}, []
    for line, (status, species, form, grams) in enumerate(shown, start=2):
        if grams > 0 and status == "US":
            waiting.setdefault((species, form), []).append(line)
        elif grams > tare:
            waiting.pop((species, form), None)
        elif 0 < grams < tare:
            unnoticed.append(line)
    not_weighed_again = {line for lines in [*waiting.values(), unnoticed] for line in lines}
    incomplete = {shown[line - 2][1] for line in not_weighed_again}

    for line, (status, species, form, grams) in enumerate(readings, start=2):
        row = f"{line} {species} {form} {kilograms(grams)}"
        faults = ["unstable"] * (status == "US") + ["negative"] * (grams < 0)
        factor = "1" if form == "whole" else factors.get((species, form))
        if faults:
            mark = ", not weighed again" * (line in not_weighed_again)
            rejected.append(f"{row} {' and '.join(faults)}{mark}")
        elif factor is None:
            unassigned.append(f"{row} no factor")
            incomplete.add(species)
        else:
            live = math.floor(grams * Fraction(factor) + Fraction(1, 2))
            landed.setdefault(species, []).append(live)

    lines, flagged = [], 0
    for species in sorted(declared.keys() | landed.keys()):
        estimate, weights = declared.get(species, 0), landed.get(species, [])
        total = sum(weights)
        allowed = total * Fraction(tolerance) / 100
        is_flagged = abs(estimate - total) > allowed
        flagged += is_flagged
        figures = " ".join(map(kilograms, [estimate, total, estimate - total, math.floor(allowed)]))
        verdict = "FLAGGED" if is_flagged else "INCOMPLETE" if species in incomplete else "ok"
        lines.append(f"{species} {len(weights)} {figures} {verdict}")

    report = [f"Landing L-1, tolerance {tolerance}%" + f", tare {kilograms(tare)} kg" * (tare > 0)]
    if lines:
        report += ["Species Weighings Logbook kg Landed kg Gap kg Allowed kg Result", *lines]
    for title, rows in [("Unassigned", unassigned), ("Rejected", rejected)]:
        if rows:
            report += [f"{title} weighings", "Line Species Form Product kg Reason", *rows]
    noun = "weighing" if len(unassigned) == 1 else "weighings"
    ending = f", {len(not_weighed_again)} not weighed again" if not_weighed_again else ""
    report.append(
        f"{flagged} of {len(lines)} species flagged, "
        f"{len(unassigned)} {noun} unassigned, {len(rejected)} rejected{ending}."
    )
    return int(bool(flagged or unassigned or not_weighed_again)), [line.split() for line in report]


def logbook_of_trips(rng, estimates, codes):
    """Returns a logbook's lines, with L-1's estimates mixed among valid rows for other landings."""
    rows = [(rng.choice(["L-1", " L-1", "L-1\t "]), *estimate) for estimate in estimates]
    for _ in range(rng.randint(0, 4 * len(estimates))):
        grams = rng.choice([0, 1, 1000, 2**63 - 1])
        rows.append((rng.choice(OTHER_LANDINGS), rng.choice([rng.choice(codes), "BFT"]), grams))
    rng.shuffle(rows)

    headings = (rng.choice(["landing", " Landing "]), "species", "live_kg")
    cells = [headings, *((landing, species, kilograms(grams)) for landing, species, grams in rows)]
    order = rng.sample(range(3), 3)
    return [",".join(row[column] for column in order) for row in cells]


def run(tolerance, tare):
    """Returns what the model does, and what was printed on standard error."""
    arguments = "L-1 --logbook logbook.csv --factors factors.csv --scale session --tolerance"
    option = [] if tare is None else ["--tare", kilograms(tare)]
    command = [os.environ["PROGRAM"], *arguments.split(), tolerance, *option]
    ran = subprocess.run(command, capture_output=True, text=True)
    return (ran.returncode, [line.split() for line in ran.stdout.splitlines() if line]), ran.stderr


def check(seed, species_count, weighing_count, max_grams):
    rng = random.Random(seed)
    codes = [f"S{number}" for number in range(species_count)]
    tolerance = rng.choice(["0", "7.5", "10", "20", "50", "100", "33.333333"])
    estimates = [(rng.choice(codes), rng.randint(0, 3 * max_grams)) for _ in codes]
    factors = {
        (species, form): rng.choice(["1", "1.13", "1.25", "1.5", "2.600001"])
        for species in codes
        for form in FORMS[1:]
        if rng.random() < 0.8
    }
    readings = [
        (rng.choice(["ST"] * 7 + ["US"]), rng.choice(codes), rng.choice(FORMS), grams)
        for grams in rng.choices(range(-max_grams // 10, max_grams + 1), k=weighing_count)
    ]

    write("factors.csv", ["species,form,factor", *(f"{s},{f},{x}" for (s, f), x in factors.items())])
    write("session", ["OPEN L-1", *("%s %s %s %d g" % reading for reading in readings), "CLOSE"])
    expected = model(estimates, factors, readings, tolerance, 0)

    # The model never sees other landings' rows, since they must make no difference.
    one_trip = ["species,live_kg", *(f"{s},{kilograms(g)}" for s, g in estimates)]
    for logbook in [one_trip, logbook_of_trips(rng, estimates, codes)]:
        write("logbook.csv", logbook)
        actual, errors = run(tolerance, None)
        assert actual == expected, f"seed {seed}, {logbook[:5]}: {errors}{str(actual)[:2000]}"

    # Some boxes are empty, and some weighings are lighter than the box.
    tare = rng.randint(0, max_grams * 2 // 3)
    actual, errors = run(tolerance, tare)
    expected = model(estimates, factors, readings, tolerance, tare)
    assert actual == expected, f"seed {seed}, tare {tare}: {errors}{str(actual)[:2000]}"


# Weights of a few grams often land exactly on a half gram, or on the tolerance.
for seed in range(300):
    check(seed, species_count=1 + seed % 3, weighing_count=seed % 8, max_grams=6)

# With one species and many weighings, a product is often weighed again.
for seed in range(301, 400):
    check(seed, species_count=1, weighing_count=20, max_grams=6)

# Far more than any real landing.
check(300, species_count=5000, weighing_count=100_000, max_grams=2_000_000)
