#!/usr/bin/env python3
"""Runs the built program on a made-up site of 2,000 beds, and checks the printed report.

Each bed is named for its eruption, and lies at that many metres, so the truth is known.
"""
import itertools
import os
import pathlib
import random
import re
import subprocess
import sys

sys.dont_write_bytecode = True
sys.path.insert(0, str(pathlib.Path(__file__).resolve().parent.parent / "legacy"))
import ashmatch

OXIDES = ["SiO2", "Al2O3", "Fe2O3", "CaO", "MgO", "MnO", "TiO2", "Cl"]
THRESHOLD = 0.92
rng = random.Random(1)


def varied(analysis, spread):
    return {oxide: amount * rng.gauss(1, spread) for oxide, amount in analysis.items()}


def make_gullies():
    """Twenty volcanoes erupt 80 times in all, and each gully keeps about half of the ash."""
    volcanoes = [{oxide: rng.uniform(1, 5) for oxide in OXIDES} for _ in range(20)]
    eruptions = [varied(rng.choice(volcanoes), 0.05) for _ in range(80)]
    return [
        {f"g{gully:02}/{n}": varied(ash, 0.02) for n, ash in enumerate(eruptions) if rng.random() < 0.5}
        for gully in range(50)
    ]


def eruption_of(bed):
    return bed.split("/")[1]


def run(analyses, pins):
    with open("beds.csv", "w") as sheet:
        print("gully,bed,height,latitude,notes", *OXIDES, sep=",", file=sheet)
        for bed, analysis in analyses.items():
            amounts = [analysis.get(oxide, "") for oxide in OXIDES]
            print(*bed.split("/"), eruption_of(bed), 3.95, "grey", *amounts, sep=",", file=sheet)
    with open("pins.csv", "w") as sheet:
        print("gully_a,bed_a,gully_b,bed_b", file=sheet)
        for a, b in pins:
            print(*a.split("/"), *b.split("/"), sep=",", file=sheet)
    return subprocess.check_output([os.environ["PROGRAM"], "beds.csv", "--pins", "pins.csv"], text=True)


def groups_from_bottom(report):
    return [re.findall(r"g\d+/\d+", row) for row in reversed(re.findall(r"^  G\d.*", report, re.M))]


def old_links(gullies):
    for one, other in itertools.combinations(gullies, 2):
        table = ashmatch.score_table(list(one.values()), list(other.values()))
        for row, column in ashmatch.match_pair(table, THRESHOLD):
            yield list(one)[row], list(other)[column], f"{table[row][column]:.3f}"


def check_climb(sentence, ends, level):
    """Checks a sentence such as "X is below Y = Z, which is below W"."""
    runs = [run.split(" = ") for run in re.split(r"(?:, which)? is below ", sentence)]
    assert len(runs) > 1 and {runs[0][0], runs[-1][-1]} == ends
    assert all(level[run[0]] == level[bed] for run in runs for bed in run)
    for before, after in itertools.pairwise(runs):
        (gully, lower), (other_gully, upper) = before[-1].split("/"), after[0].split("/")
        assert gully == other_gully and int(lower) < int(upper)


def check_reasons(report, analyses, level):
    reasons = re.findall(r"^  (\S+) = (\S+).*\n    \w+ because (.*)", report, re.M)
    assert len(reasons) == report.count(" because ") > 0
    for a, b, reason in reasons:
        shared = len(analyses[a].keys() & analyses[b].keys())
        if shared < 3:
            assert reason == f"its beds share only {shared} of the 3 oxides needed"
        elif unlike := re.fullmatch(r"it implies (\S+) = (\S+), which scores (.*)", reason):
            one, other, printed = unlike.groups()
            score = ashmatch.similarity(analyses[one], analyses[other])
            assert (level[one], level[other]) == (level[a], level[b])
            assert score < THRESHOLD and len(analyses[one].keys() & analyses[other].keys()) >= 3
            assert printed == (f"only {score:.3f}" if round(score, 3) < THRESHOLD else f"just under {THRESHOLD}")
        else:
            check_climb(reason, {a, b}, level)


def check_rules(report, gullies, analyses, pins, links):
    groups = groups_from_bottom(report)
    assert sorted(itertools.chain(*groups)) == sorted(itertools.chain(*gullies))
    level = {bed: at for at, group in enumerate(groups) for bed in group}
    for gully in gullies:
        assert all(level[lower] < level[upper] for lower, upper in itertools.pairwise(gully))

    conflicts = re.findall(r"^  (\S+) = (\S+)\n    conflicts", report, re.M)
    assert conflicts == [(a, b) for a, b in pins if level[a] != level[b]]
    rejected = re.findall(r"^  (\S+) = (\S+) \(score (\S+)\)", report, re.M)
    assert rejected == [(a, b, score) for a, b, score in links if level[a] != level[b]]

    if pins:
        kept = sum(level[a] == level[b] for a, b in pins)
        assert f"\nPins: {kept} kept, {len(conflicts)} conflicting\n" in report
    kept = sum(level[a] == level[b] for a, b, _ in links)
    assert f"\nOld links: {kept} kept, {len(rejected)} rejected\n" in report
    check_reasons(report, analyses, level)


def check_against_truth(report, analyses):
    """Scores can't tell a few of the eruptions apart, so a wrong match may gain more than a true one."""

    def gain(pairs):
        return sum(ashmatch.similarity(analyses[a], analyses[b]) - THRESHOLD for a, b in sorted(pairs))

    matched = {pair for group in groups_from_bottom(report) for pair in itertools.combinations(group, 2)}
    true = {(a, b) for a, b in itertools.combinations(analyses, 2) if eruption_of(a) == eruption_of(b)}
    assert gain(matched) >= gain(true)
    assert len(matched & true) >= 0.99 * len(true)


def main():
    gullies = make_gullies()
    analyses = {bed: analysis for gully in gullies for bed, analysis in gully.items()}
    links = list(old_links(gullies))

    report = run(analyses, [])
    check_rules(report, gullies, analyses, [], links)
    check_against_truth(report, analyses)

    # Random pins fight the chemistry, and each other.
    pins = [tuple(rng.sample(list(analyses), 2)) for _ in range(200)]
    check_rules(run(analyses, pins), gullies, analyses, pins, links)

    # With two in five amounts left blank, many pairs have too few oxides.
    for analysis in analyses.values():
        for oxide in OXIDES:
            if rng.random() < 0.4:
                del analysis[oxide]
    report = run(analyses, [])
    assert " oxides needed\n" in report
    check_rules(report, gullies, analyses, [], list(old_links(gullies)))


main()
