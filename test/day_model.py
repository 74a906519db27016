#!/usr/bin/env python3
"""Compares the built program's --day reports with a model of their rules, and with single runs."""
import math
import os
import random
import shutil
import subprocess
import time
from collections import Counter
from fractions import Fraction

from helpers import kilograms, write

FACTORS = {("COD", "gutted"): "1.17", ("HAD", "gutted"): "1.5"}
MOST = 2**63 - 1
UNCLOSED = "the session wasn't closed, so weighings may be missing"
HEADINGS = "Landing,File,Logbook kg,Landed kg,In doubt kg,Worst species,Gap kg,Result".split(",")


def weight_cell(grams):
    return "-" if grams is None else kilograms(grams)


def weigh(readings, tare):
    """Returns the live weight and the uncounted weight, by species."""
    landed, uncounted, weighed_later = Counter(), Counter(), set()
    for status, species, form, shown in reversed(readings):
        grams = shown - tare
        if status == "ST" and grams >= 0:
            factor = "1" if form == "whole" else FACTORS.get((species, form))
            if factor is None:
                uncounted[species] += grams
            else:
                landed[species] += math.floor(grams * Fraction(factor) + Fraction(1, 2))
            if grams > 0:
                weighed_later.add((species, form))
        elif shown > 0 and (status == "ST" or (species, form) not in weighed_later):
            uncounted[species] += grams if shown > tare else shown
    return landed, uncounted


def model_landing(estimates, files, tolerance, tare):
    """Returns the row's cells after the landing's name, its weight in doubt, and any refusal.

    It's only given the landing's own estimates and files, since others must make no difference.
    """
    declared = Counter()
    for species, grams in estimates:
        declared[species] += grams
    total = sum(declared.values()) if estimates else None

    def row(result, file="-", landed=None, doubt=None, worst="-", gap=None, refusal=None):
        cells = [file, *map(weight_cell, [total, landed, doubt]), worst, weight_cell(gap), result]
        return cells, doubt, refusal

    if not files:
        return row("NOT WEIGHED", doubt=total)
    if len(files) > 1:
        return row("REFUSED", refusal="more than one session for this landing")
    [(name, readings, is_closed)] = files
    if not is_closed:
        return row("REFUSED", refusal=UNCLOSED)

    # Only BFT is ever drawn this heavy.
    landed, uncounted = weigh(readings, tare)
    if max(declared["BFT"], landed["BFT"]) > MOST:
        return row("REFUSED", refusal="the total weight of BFT is too large")

    ashore = sum(landed.values())
    if not estimates:
        return row("NO LOGBOOK", name, ashore, ashore + sum(uncounted.values()))

    doubt, gaps = 0, {}
    for species in sorted(declared.keys() | landed.keys() | uncounted.keys()):
        gap = declared[species] - landed[species]
        if abs(gap) > landed[species] * Fraction(tolerance) / 100:
            gaps[species] = gap
            doubt += max(gap, uncounted[species]) if gap > 0 else uncounted[species] - gap
        else:
            doubt += uncounted[species]
    if gaps:
        worst = max(gaps, key=lambda species: abs(gaps[species]))
        return row("FLAGGED", name, ashore, doubt, worst, gaps[worst])
    return row("INCOMPLETE" if uncounted else "ok", name, ashore, doubt)


def table(rows, right=()):
    widths = [max(map(len, column)) for column in zip(*rows)]
    pad = lambda at, cell: cell.rjust(widths[at]) if at in right else cell.ljust(widths[at])
    return "".join("  ".join(pad(*each) for each in enumerate(row)).rstrip() + "\n" for row in rows)


def model(landings, strays, tolerance, tare):
    """Returns the exit code, the report, and each landing's row."""
    ranked, refused = [], [[name, "-", "the scale opened no session"] for name in strays]
    for landing, (estimates, files) in landings.items():
        cells, doubt, refusal = model_landing(estimates, files, tolerance, tare)
        tier = {"REFUSED": 0, "ok": 2}.get(cells[-1], 1)
        ranked.append(((tier, -(doubt or 0), landing.encode()), [landing, *cells]))
        refused += [[name, landing, refusal] for name, _, _ in files if refusal]

    rows = [row for _, row in sorted(ranked)]
    not_ok = sum(row[-1] != "ok" for row in rows)
    ending = f", tare {kilograms(tare)} kg" if tare else ""
    sections = [f"Day's landings, tolerance {tolerance}%{ending}\n"]
    if rows:
        sections.append(table([HEADINGS, *rows], right=(2, 3, 4, 6)))
    if refused:
        sections.append("Refused files\n" + table([["File", "Landing", "Reason"], *sorted(refused)]))
    files = "1 file" if len(refused) == 1 else f"{len(refused)} files"
    sections.append(f"{not_ok} of {len(rows)} landings need attention, {files} refused.\n")
    return int(bool(not_ok or refused)), "\n".join(sections), {row[0]: row for row in rows}


def run(*arguments, tolerance, tare):
    common = ["--logbook", "logbook.csv", "--factors", "factors.csv", "--tolerance", tolerance]
    command = [os.environ["PROGRAM"], *arguments, *common, *["--tare", kilograms(tare)] * (tare > 0)]
    return subprocess.run(command, capture_output=True, text=True)


def totals(report):
    """Returns the sums of the Logbook kg and Landed kg columns in a single landing's report."""
    tables = [section.splitlines() for section in report.split("\n\n")]
    lines = [line.split() for rows in tables if rows[0].startswith("Species") for line in rows[1:]]
    return [kilograms(sum(int(line[at].replace(".", "")) for line in lines)) for at in (2, 3)]


def draw_landing(rng, file_names, weighing_count, max_grams, tare):
    """Returns a landing's estimates and files. It has at least one or the other."""
    codes = rng.sample(["COD", "HAD", "POK"], rng.randint(1, 3))
    forms = ["whole", "gutted", "headed"][: rng.randint(1, 3)]
    readings = [
        (rng.choice(["ST"] * 5 + ["US"]), rng.choice(codes), rng.choice(forms), grams)
        for grams in rng.choices(range(-1, max_grams + tare + 1), k=weighing_count)
    ]
    if rng.random() < 0.1:
        readings += [(rng.choice(["ST", "US"]), "BFT", rng.choice(forms), MOST) for _ in range(2)]

    # Half of the logbooks are about right, so that every result comes up often.
    if rng.random() < 0.5:
        landed, _ = weigh(readings, tare)
        estimates = [(species, landed[species] + rng.randint(0, 1)) for species in codes]
    else:
        estimates = [(rng.choice(codes), rng.randint(0, max_grams)) for _ in range(rng.randint(0, 3))]
    if rng.random() < 0.1:
        estimates += [("BFT", MOST)] * rng.randint(1, 2)

    file_count = rng.choice([1] * 8 + [2, 3] + [0] * bool(estimates))
    return estimates, [(file_names.pop(), readings, rng.random() < 0.9) for _ in range(file_count)]


def check(seed, names, weighing_count, max_grams, tare):
    rng = random.Random(seed)
    tolerance = rng.choice(["0", "7.5", "10", "50", "100"])
    file_names = [f"{rng.choice('aB_')}{number}" for number in range(3 * len(names) + 2)]
    rng.shuffle(file_names)
    landings = {
        name: draw_landing(rng, file_names, weighing_count, max_grams, tare) for name in names
    }
    strays = file_names[: rng.choice([0, 0, 1, 2])]

    shutil.rmtree("day", ignore_errors=True)
    os.mkdir("day")
    rows = []
    for landing, (estimates, files) in landings.items():
        rows += [f"{landing},{species},{kilograms(grams)}" for species, grams in estimates]
        for name, readings, is_closed in files:
            lines = ["%s %s %s %d g" % reading for reading in readings]
            write(f"day/{name}", [f"OPEN {landing}", *lines, *["CLOSE"] * is_closed])
    for name in strays:
        write(f"day/{name}", [])
    rng.shuffle(rows)
    write("logbook.csv", ["landing,species,live_kg", *rows])

    started = time.monotonic()
    day = run("--day", "day", tolerance=tolerance, tare=tare)
    seconds = time.monotonic() - started
    code, report, row_of = model(landings, strays, tolerance, tare)
    assert (day.returncode, day.stdout) == (code, report), (
        f"seed {seed}, tare {tare}: {day.stderr}{day.stdout[:2000]}\nexpected:\n{report[:2000]}"
    )
    assert seconds < 60, f"{len(names)} landings took {seconds:.0f} s"

    # A landing with one file is ok exactly if it passes alone, and has the same totals.
    for landing in names[:6]:
        files = landings[landing][1]
        if len(files) == 1:
            alone = run(landing, "--scale", f"day/{files[0][0]}", tolerance=tolerance, tare=tare)
            row, case = row_of[landing], f"seed {seed}, tare {tare}: {landing}"
            assert (alone.returncode == 0) == (row[-1] == "ok"), case
            assert alone.returncode == 2 or totals(alone.stdout) == row[2:4], case
    return [row[-1] for row in row_of.values()]


write("factors.csv", ["species,form,factor", *(f"{s},{f},{x}" for (s, f), x in FACTORS.items())])

# Weights of a few grams often tie, and these names are easy to take for one another.
for tare in [0, 2]:
    seen = Counter()
    for seed in range(300):
        names = random.Random(seed).sample(["L-1", "l-1", "L-10", "L-9", "L-", "Å-1"], seed % 7)
        seen.update(check(seed, names, weighing_count=seed % 6, max_grams=6, tare=tare))
    assert len(seen) == 6 and min(seen.values()) >= 20, seen

# A very busy day.
names = [f"L-{number}" for number in range(2000)]
for tare in [0, 2500]:
    check(300, names, weighing_count=200, max_grams=2_000_000, tare=tare)
