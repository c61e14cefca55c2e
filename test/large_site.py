#!/usr/bin/env python3
"""Runs the built program on a made-up site of 2,000 beds, and checks the printed report.

Each bed is named for its eruption, and lies at that many metres, so the truth is known.
"""
import itertools
import os
import pathlib
import random
import re
import subprocess
import sys

sys.dont_write_bytecode = True
sys.path.insert(0, str(pathlib.Path(__file__).resolve().parent.parent / "legacy"))
import ashmatch

OXIDES = ["SiO2", "Al2O3", "Fe2O3", "CaO", "MgO", "MnO", "TiO2", "Cl"]
THRESHOLD = 0.92
rng = random.Random(1)


def varied(analysis, spread):
    return {oxide: amount * rng.gauss(1, spread) for oxide, amount in analysis.items()}


def make_gullies():
    """Twenty volcanoes erupt 80 times in all, and each gully keeps about half of the ash."""
    volcanoes = [{oxide: rng.uniform(1, 5) for oxide in OXIDES} for _ in range(20)]
    eruptions = [varied(rng.choice(volcanoes), 0.05) for _ in range(80)]
    return [
        {f"g{gully:02}/{n}": varied(ash, 0.02) for n, ash in enumerate(eruptions) if rng.random() < 0.5}
        for gully in range(50)
    ]


def eruption_of(bed):
    return bed.split("/")[1]


def run(analyses, pins, *options):
    with open("beds.csv", "w") as sheet:
        print("gully,bed,height,latitude,notes", *OXIDES, sep=",", file=sheet)
        for bed, analysis in analyses.items():
            amounts = [analysis.get(oxide, "") for oxide in OXIDES]
            print(*bed.split("/"), eruption_of(bed), 3.95, "grey", *amounts, sep=",", file=sheet)
    with open("pins.csv", "w") as sheet:
        print("gully_a,bed_a,gully_b,bed_b", file=sheet)
        for a, b in pins:
            print(*a.split("/"), *b.split("/"), sep=",", file=sheet)
    command = [os.environ["PROGRAM"], "beds.csv", "--pins", "pins.csv", *options]
    return subprocess.check_output(command, encoding="utf-8")


def groups_from_bottom(report):
    return [re.findall(r"g\d+/\d+", row) for row in reversed(re.findall(r"^  G\d.*", report, re.M))]


def old_links(gullies):
    for one, other in itertools.combinations(gullies, 2):
        table = ashmatch.score_table(list(one.values()), list(other.values()))
        for row, column in ashmatch.match_pair(table, THRESHOLD):
            yield list(one)[row], list(other)[column], f"{table[row][column]:.3f}"


def check_climb(sentence, ends, level):
    """Checks a sentence such as "X is below Y = Z, which is below W"."""
    runs = [run.split(" = ") for run in re.split(r"(?:, which)? is below ", sentence)]
    assert len(runs) > 1 and {runs[0][0], runs[-1][-1]} == ends
    assert all(level[run[0]] == level[bed] for run in runs for bed in run)
    for before, after in itertools.pairwise(runs):
        (gully, lower), (other_gully, upper) = before[-1].split("/"), after[0].split("/")
        assert gully == other_gully and int(lower) < int(upper)


def check_reasons(report, analyses, level):
    reasons = re.findall(r"^  (\S+) = (\S+).*\n    \w+ because (.*)", report, re.M)
    assert len(reasons) == report.count(" because ") > 0
    for a, b, reason in reasons:
        shared = len(analyses[a].keys() & analyses[b].keys())
        if shared < 3:
            assert reason == f"its beds share only {shared} of the 3 oxides needed"
        elif unlike := re.fullmatch(r"it implies (\S+) = (\S+), which scores (.*)", reason):
            one, other, printed = unlike.groups()
            score = ashmatch.similarity(analyses[one], analyses[other])
            assert (level[one], level[other]) == (level[a], level[b])
            assert score < THRESHOLD and len(analyses[one].keys() & analyses[other].keys()) >= 3
            assert printed == (f"only {score:.3f}" if round(score, 3) < THRESHOLD else f"just under {THRESHOLD}")
        else:
            check_climb(reason, {a, b}, level)


def check_rules(report, gullies, analyses, pins, links):
    groups = groups_from_bottom(report)
    assert sorted(itertools.chain(*groups)) == sorted(itertools.chain(*gullies))
    level = {bed: at for at, group in enumerate(groups) for bed in group}
    for gully in gullies:
        assert all(level[lower] < level[upper] for lower, upper in itertools.pairwise(gully))

    conflicts = re.findall(r"^  (\S+) = (\S+)\n    conflicts", report, re.M)
    assert conflicts == [(a, b) for a, b in pins if level[a] != level[b]]
    rejected = re.findall(r"^  (\S+) = (\S+) \(score (\S+)\)", report, re.M)
    assert rejected == [(a, b, score) for a, b, score in links if level[a] != level[b]]

    if pins:
        kept = sum(level[a] == level[b] for a, b in pins)
        assert f"\nPins: {kept} kept, {len(conflicts)} conflicting\n" in report
    kept = sum(level[a] == level[b] for a, b, _ in links)
    assert f"\nOld links: {kept} kept, {len(rejected)} rejected\n" in report
    check_reasons(report, analyses, level)


def check_doubts(report, analyses):
    """`analyses` is in order of gully and then of height, and there are no pins."""
    groups = groups_from_bottom(report)
    level = {bed: at for at, group in enumerate(groups) for bed in group}
    inside, outside = {}, {}
    for a, b in itertools.combinations(analyses, 2):
        if a.split("/")[0] == b.split("/")[0] or len(analyses[a].keys() & analyses[b].keys()) < 3:
            continue
        score = ashmatch.similarity(analyses[a], analyses[b])
        best = inside if level[a] == level[b] else outside
        for bed, other in (a, b), (b, a):
            if bed not in best or score > best[bed][0]:
                best[bed] = score, other

    lines = [
        f"  {bed} scores {outside[bed][0]:.3f} with {outside[bed][1]}, and at best {inside[bed][0]:.3f} in its own group\n"
        for bed in analyses
        if len(groups[level[bed]]) > 1 and bed in outside and outside[bed][0] >= inside[bed][0]
    ]
    assert f"\n\nMatches to check: {len(lines)}\n{''.join(lines)}\nOld links: " in report


def check_against_truth(report, analyses):
    """Scores can't tell a few of the eruptions apart, so a wrong match may gain more than a true one."""

    def gain(pairs):
        return sum(ashmatch.similarity(analyses[a], analyses[b]) - THRESHOLD for a, b in sorted(pairs))

    matched = {pair for group in groups_from_bottom(report) for pair in itertools.combinations(group, 2)}
    true = {(a, b) for a, b in itertools.combinations(analyses, 2) if eruption_of(a) == eruption_of(b)}
    assert gain(matched) >= gain(true)
    assert len(matched & true) >= 0.99 * len(true)


def run_with_dates(analyses, dates, fossil_beds, *options):
    """Each date has an error of 2, and each fossil lies just above its bed."""
    with open("dates.csv", "w") as sheet:
        print("gully,bed,age,error", file=sheet)
        for bed, age in dates:
            print(*bed.split("/"), age, 2, sep=",", file=sheet)
    with open("fossils.csv", "w") as sheet:
        print("fossil,gully,height", file=sheet)
        for at, bed in enumerate(fossil_beds):
            print(f"f{at},{bed}.5".replace("/", ","), file=sheet)
    return run(analyses, [], "--dates", "dates.csv", "--fossils", "fossils.csv", *options)


def rows_of(table):
    return [re.split(r"  +", row.strip()) for row in table.splitlines()[2:]]


def check_ages(report, gullies, dates, fossil_beds):
    *_, dates_section, group_ages, fossil_ages = report.split("\n\n")
    groups = groups_from_bottom(report[: report.index(dates_section)])
    level = {bed: at for at, group in enumerate(groups) for bed in group}
    bed_above = {lower: upper for gully in gullies for lower, upper in itertools.pairwise(gully)}
    at_or_above = {}
    for at in reversed(range(len(groups))):
        next_up = [level[bed_above[bed]] for bed in groups[at] if bed in bed_above]
        at_or_above[at] = {at}.union(*(at_or_above[each] for each in next_up))

    def is_too_young(lower, upper):
        return level[upper[0]] in at_or_above[level[lower[0]]] and lower[1] + 2 < upper[1] - 2

    kept, conflicts = [], []
    for date in dates:
        against = [each for each in kept if is_too_young(date, each) or is_too_young(each, date)]
        if against:
            conflicts.append((date, against[0]))
        else:
            kept.append(date)

    heading, *lines = dates_section.splitlines()
    assert heading == f"Dates: {len(kept)} kept, {len(conflicts)} conflicting" and conflicts
    for ((bed, age), (other, other_age)), first, second in zip(conflicts, lines[::2], lines[1::2], strict=True):
        named, reason = second.split(", because ")
        assert (first, named) == (f"  {bed} at {age} ± 2 Ma", f"    conflicts with {other} at {other_age} ± 2 Ma")
        if level[bed] == level[other]:
            assert reason == ("they date one bed" if bed == other else f"{other} = {bed}")
        else:
            check_climb(reason, {bed, other}, level)

    def limit(pick, ends):
        return "{} Ma ({})".format(*pick(ends, key=lambda end: end[0])) if ends else "-"

    at_least, at_most = {}, {}
    for at in range(len(groups)):
        at_least[at] = limit(max, [(age - 2, bed) for bed, age in kept if level[bed] in at_or_above[at]])
        at_most[at] = limit(min, [(age + 2, bed) for bed, age in kept if at in at_or_above[level[bed]]])
    assert rows_of(group_ages) == [[f"G{at + 1}", at_least[at], at_most[at]] for at in reversed(at_least)]
    assert rows_of(fossil_ages) == [
        [f"f{at}", at_least[level[bed_above[bed]]] if bed in bed_above else "-", at_most[level[bed]]]
        for at, bed in enumerate(fossil_beds)
    ]


def write_names(names):
    with open("names.csv", "w") as sheet:
        print("gully,bed,name", file=sheet)
        for bed, name in names.items():
            print(*bed.split("/"), name, sep=",", file=sheet)


def check_names(named_report, report, groups, names):
    given = [list(dict.fromkeys(name for bed, name in names.items() if bed in group)) for group in map(set, groups)]
    called = {}
    for number, own in enumerate(given, 1):
        is_shared = sum(not set(own).isdisjoint(other) for other in given) > 1
        called[f"G{number}"] = " = ".join(own) + (f" (G{number})" if is_shared else "")

    renamed = re.sub(r"\bG\d+", lambda number: called[number[0]], report)
    assert re.sub("  +", "  ", named_report) == re.sub("  +", "  ", renamed)


def main():
    gullies = make_gullies()
    analyses = {bed: analysis for gully in gullies for bed, analysis in gully.items()}
    links = list(old_links(gullies))

    report = run(analyses, [])
    check_rules(report, gullies, analyses, [], links)
    check_against_truth(report, analyses)

    # The eruptions are a million years apart, and many dates miss by more than their errors.
    dating = random.Random(2)
    dated_beds, fossil_beds = (dating.choices(list(analyses), k=count) for count in (500, 5000))
    dates = [(bed, 100 - int(eruption_of(bed)) + dating.randint(-4, 4)) for bed in dated_beds]
    dated_report = run_with_dates(analyses, dates, fossil_beds)
    assert dated_report.startswith(report + "\nFossils\n")
    check_ages(dated_report, gullies, dates, fossil_beds)

    # Every bed is named for its eruption, so a wrong match gives a group two names, or splits a name.
    names = {bed: f"Tuff {eruption_of(bed)}" for bed in analyses}
    write_names(names)
    named_report = run_with_dates(analyses, dates, fossil_beds, "--names", "names.csv")
    check_names(named_report, dated_report, groups_from_bottom(report), names)

    # Random pins fight the chemistry, and each other.
    pins = [tuple(rng.sample(list(analyses), 2)) for _ in range(200)]
    check_rules(run(analyses, pins), gullies, analyses, pins, links)

    # With two in five amounts left blank, many pairs have too few oxides.
    for analysis in analyses.values():
        for oxide in OXIDES:
            if rng.random() < 0.4:
                del analysis[oxide]
    report = run(analyses, [])
    assert " oxides needed\n" in report
    check_rules(report, gullies, analyses, [], list(old_links(gullies)))
    check_doubts(report, analyses)


main()
