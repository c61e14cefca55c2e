#!/usr/bin/env python3
"""Runs the built program on a made-up site of 2,000 beds, and checks the printed report.

Each bed is named for its eruption, and lies at that many metres, so the truth is known.
"""
import dataclasses
import functools
import itertools
import os
import pathlib
import random
import re
import subprocess
import sys

sys.dont_write_bytecode = True
sys.path.insert(0, str(pathlib.Path(__file__).resolve().parent.parent / "legacy"))
import ashmatch

OXIDES = ["SiO2", "Al2O3", "Fe2O3", "CaO", "MgO", "MnO", "TiO2", "Cl"]
THRESHOLD = 0.92
DATE_ERROR = 2


# The site and its sheets. A bed is its label, as in "g07/42".


@dataclasses.dataclass(frozen=True)
class Site:
    """`analyses` has each bed's amounts, in order of gully and then from the bottom up."""

    analyses: dict

    def beds(self):
        return list(self.analyses)

    def gullies(self):
        return [list(beds) for _, beds in itertools.groupby(self.analyses, gully_of)]

    def score(self, a, b):
        return ashmatch.similarity(self.analyses[a], self.analyses[b])

    def oxides_shared(self, a, b):
        return len(self.analyses[a].keys() & self.analyses[b].keys())

    @functools.cached_property
    def old_links(self):
        links = []
        for one, other in itertools.combinations(self.gullies(), 2):
            table = ashmatch.score_table([self.analyses[bed] for bed in one], [self.analyses[bed] for bed in other])
            for row, column in ashmatch.match_pair(table, THRESHOLD):
                links.append((one[row], other[column], f"{table[row][column]:.3f}"))
        return links


def gully_of(bed):
    return bed.split("/")[0]


def eruption_of(bed):
    return int(bed.split("/")[1])


def draw_site(rng):
    """Twenty volcanoes erupt 80 times in all, and each gully keeps about half of the ash."""

    def varied(analysis, spread):
        return {oxide: amount * rng.gauss(1, spread) for oxide, amount in analysis.items()}

    volcanoes = [{oxide: rng.uniform(1, 5) for oxide in OXIDES} for _ in range(20)]
    eruptions = [varied(rng.choice(volcanoes), 0.05) for _ in range(80)]
    return Site({
        f"g{gully:02}/{number}": varied(ash, 0.02)
        for gully in range(50)
        for number, ash in enumerate(eruptions)
        if rng.random() < 0.5
    })


def draw_patchy_copy(site, rng):
    """Leaves two in five amounts blank."""
    return Site({
        bed: {oxide: amount for oxide, amount in analysis.items() if rng.random() >= 0.4}
        for bed, analysis in site.analyses.items()
    })


def draw_dates_and_fossils(site, rng):
    """The eruptions are a million years apart, and many dates miss by more than their errors.

    A fossil is given as the bed that it lies just above.
    """
    dated_beds, fossils = rng.choices(site.beds(), k=500), rng.choices(site.beds(), k=5000)
    return [(bed, 100 - eruption_of(bed) + rng.randint(-4, 4)) for bed in dated_beds], fossils


# Running the program.


def write_sheet(name, headings, rows):
    with open(f"{name}.csv", "w") as sheet:
        for row in [[headings], *rows]:
            print(*row, sep=",", file=sheet)
    return f"{name}.csv"


def run(site, pins=(), dates=(), fossils=(), names=()):
    bed_rows = [
        [*bed.split("/"), eruption_of(bed), 3.95, "grey", *(analysis.get(oxide, "") for oxide in OXIDES)]
        for bed, analysis in site.analyses.items()
    ]
    fossil_rows = [[f"f{at}", gully_of(bed), eruption_of(bed) + 0.5] for at, bed in enumerate(fossils)]
    optional_sheets = [
        ("pins", "gully_a,bed_a,gully_b,bed_b", [[*a.split("/"), *b.split("/")] for a, b in pins]),
        ("dates", "gully,bed,age,error", [[*bed.split("/"), age, DATE_ERROR] for bed, age in dates]),
        ("fossils", "fossil,gully,height", fossil_rows),
        ("names", "gully,bed,name", [[*bed.split("/"), name] for bed, name in names]),
    ]
    bed_headings = "gully,bed,height,latitude,notes," + ",".join(OXIDES)
    command = [os.environ["PROGRAM"], write_sheet("beds", bed_headings, bed_rows)]
    for name, headings, rows in optional_sheets:
        if rows:
            command += [f"--{name}", write_sheet(name, headings, rows)]
    return subprocess.check_output(command, encoding="utf-8")


# Reading a report.


def section(report, title):
    """The lines of one part, beginning with its title."""
    return next(part for part in report.split("\n\n") if part.startswith(title)).splitlines()


def table_rows(report, title):
    return [re.split(r"  +", row.strip()) for row in section(report, title)[2:]]


def read_order(report):
    """Returns the groups from the bottom up, and each bed's level, which is its group's place there."""
    groups = [row[3].split(" = ") for row in reversed(table_rows(report, "Shared bed order"))]
    return groups, {bed: at for at, group in enumerate(groups) for bed in group}


# Checking a report against the site.


def check_climb(sentence, ends, level):
    """Checks a sentence such as "X is below Y = Z, which is below W"."""
    stops = [stop.split(" = ") for stop in re.split(r"(?:, which)? is below ", sentence)]
    assert len(stops) > 1 and {stops[0][0], stops[-1][-1]} == ends
    assert all(level[stop[0]] == level[bed] for stop in stops for bed in stop)
    for before, after in itertools.pairwise(stops):
        lower, upper = before[-1], after[0]
        assert gully_of(lower) == gully_of(upper) and eruption_of(lower) < eruption_of(upper)


def check_reasons(report, site, level):
    reasons = re.findall(r"^  (\S+) = (\S+).*\n    \w+ because (.*)", report, re.M)
    assert len(reasons) == report.count(" because ") > 0
    for a, b, reason in reasons:
        shared = site.oxides_shared(a, b)
        if shared < 3:
            assert reason == f"its beds share only {shared} of the 3 oxides needed"
        elif unlike := re.fullmatch(r"it implies (\S+) = (\S+), which scores (.*)", reason):
            one, other, printed = unlike.groups()
            score = site.score(one, other)
            assert (level[one], level[other]) == (level[a], level[b])
            assert score < THRESHOLD and site.oxides_shared(one, other) >= 3
            assert printed == (f"only {score:.3f}" if round(score, 3) < THRESHOLD else f"just under {THRESHOLD}")
        else:
            check_climb(reason, {a, b}, level)


def check_rules(report, site, pins):
    groups, level = read_order(report)
    assert sorted(itertools.chain(*groups)) == sorted(site.beds())
    for gully in site.gullies():
        assert all(level[lower] < level[upper] for lower, upper in itertools.pairwise(gully))

    conflicts = re.findall(r"^  (\S+) = (\S+)\n    conflicts", report, re.M)
    assert conflicts == [(a, b) for a, b in pins if level[a] != level[b]]
    rejected = re.findall(r"^  (\S+) = (\S+) \(score (\S+)\)", report, re.M)
    assert rejected == [(a, b, score) for a, b, score in site.old_links if level[a] != level[b]]

    if pins:
        kept = sum(level[a] == level[b] for a, b in pins)
        assert f"\nPins: {kept} kept, {len(conflicts)} conflicting\n" in report
    kept = sum(level[a] == level[b] for a, b, _ in site.old_links)
    assert f"\nOld links: {kept} kept, {len(rejected)} rejected\n" in report
    check_reasons(report, site, level)


def check_doubts(report, site):
    """The report has to be one with no pins."""
    groups, level = read_order(report)
    inside, outside = {}, {}
    for a, b in itertools.combinations(site.beds(), 2):
        if gully_of(a) == gully_of(b) or site.oxides_shared(a, b) < 3:
            continue
        score = site.score(a, b)
        best = inside if level[a] == level[b] else outside
        for bed, other in (a, b), (b, a):
            if bed not in best or score > best[bed][0]:
                best[bed] = score, other

    lines = [
        f"  {bed} scores {outside[bed][0]:.3f} with {outside[bed][1]}, and at best {inside[bed][0]:.3f} in its own group\n"
        for bed in site.beds()
        if len(groups[level[bed]]) > 1 and bed in outside and outside[bed][0] >= inside[bed][0]
    ]
    assert f"\n\nMatches to check: {len(lines)}\n{''.join(lines)}\nOld links: " in report


def check_against_truth(report, site):
    """Scores can't tell a few of the eruptions apart, so a wrong match may gain more than a true one."""

    def gain(pairs):
        return sum(site.score(a, b) - THRESHOLD for a, b in sorted(pairs))

    groups, _ = read_order(report)
    matched = {pair for group in groups for pair in itertools.combinations(group, 2)}
    true = {(a, b) for a, b in itertools.combinations(site.beds(), 2) if eruption_of(a) == eruption_of(b)}
    assert gain(matched) >= gain(true)
    assert len(matched & true) >= 0.99 * len(true)


def check_ages(report, site, dates, fossils):
    titles = [part.split("\n")[0].split(":")[0] for part in report.split("\n\n")]
    assert titles[-3:] == ["Dates", "Group ages", "Fossil ages"]

    groups, level = read_order(report)
    bed_above = {lower: upper for gully in site.gullies() for lower, upper in itertools.pairwise(gully)}
    at_or_above = {}
    for at in reversed(range(len(groups))):
        next_up = [level[bed_above[bed]] for bed in groups[at] if bed in bed_above]
        at_or_above[at] = {at}.union(*(at_or_above[each] for each in next_up))

    def is_too_young(lower, upper):
        return level[upper[0]] in at_or_above[level[lower[0]]] and lower[1] + DATE_ERROR < upper[1] - DATE_ERROR

    kept, conflicts = [], []
    for date in dates:
        against = [each for each in kept if is_too_young(date, each) or is_too_young(each, date)]
        if against:
            conflicts.append((date, against[0]))
        else:
            kept.append(date)

    heading, *lines = section(report, "Dates: ")
    assert heading == f"Dates: {len(kept)} kept, {len(conflicts)} conflicting" and conflicts
    for ((bed, age), (other, other_age)), first, second in zip(conflicts, lines[::2], lines[1::2], strict=True):
        named, reason = second.split(", because ")
        assert first == f"  {bed} at {age} ± {DATE_ERROR} Ma"
        assert named == f"    conflicts with {other} at {other_age} ± {DATE_ERROR} Ma"
        if level[bed] == level[other]:
            assert reason == ("they date one bed" if bed == other else f"{other} = {bed}")
        else:
            check_climb(reason, {bed, other}, level)

    def limit(pick, ends):
        return "{} Ma ({})".format(*pick(ends, key=lambda end: end[0])) if ends else "-"

    at_least, at_most = {}, {}
    for at in range(len(groups)):
        at_least[at] = limit(max, [(age - DATE_ERROR, bed) for bed, age in kept if level[bed] in at_or_above[at]])
        at_most[at] = limit(min, [(age + DATE_ERROR, bed) for bed, age in kept if at in at_or_above[level[bed]]])
    assert table_rows(report, "Group ages") == [[f"G{at + 1}", at_least[at], at_most[at]] for at in reversed(at_least)]
    assert table_rows(report, "Fossil ages") == [
        [f"f{at}", at_least[level[bed_above[bed]]] if bed in bed_above else "-", at_most[level[bed]]]
        for at, bed in enumerate(fossils)
    ]


def check_names(named_report, report, names):
    groups, _ = read_order(report)
    given = [list(dict.fromkeys(name for bed, name in names if bed in group)) for group in map(set, groups)]
    called = {}
    for number, own in enumerate(given, 1):
        is_shared = sum(not set(own).isdisjoint(other) for other in given) > 1
        called[f"G{number}"] = " = ".join(own) + (f" (G{number})" if is_shared else "")

    renamed = re.sub(r"\bG\d+", lambda number: called[number[0]], report)
    assert re.sub("  +", "  ", named_report) == re.sub("  +", "  ", renamed)


# The trials. None changes the site. Those that return a report have it compared with the next one's.


def try_beds_alone(site):
    report = run(site)
    check_rules(report, site, pins=[])
    check_against_truth(report, site)
    return report


def try_dates(site, dates, fossils, undated_report):
    report = run(site, dates=dates, fossils=fossils)
    assert report.startswith(undated_report + "\nFossils\n")
    check_ages(report, site, dates, fossils)
    return report


def try_names(site, dates, fossils, unnamed_report):
    """Every bed is named for its eruption, so a wrong match gives a group two names, or splits a name."""
    names = [(bed, f"Tuff {eruption_of(bed)}") for bed in site.beds()]
    check_names(run(site, dates=dates, fossils=fossils, names=names), unnamed_report, names)


def try_random_pins(site, rng):
    """They fight the chemistry, and each other."""
    pins = [tuple(rng.sample(site.beds(), 2)) for _ in range(200)]
    check_rules(run(site, pins=pins), site, pins)


def try_patchy_analyses(full_site, rng):
    """Many pairs have too few oxides, and many matches are doubtful."""
    site = draw_patchy_copy(full_site, rng)
    report = run(site)
    assert " oxides needed\n" in report
    check_rules(report, site, pins=[])
    check_doubts(report, site)


def main():
    rng = random.Random(1)
    site = draw_site(rng)
    dates, fossils = draw_dates_and_fossils(site, random.Random(2))

    plain_report = try_beds_alone(site)
    dated_report = try_dates(site, dates, fossils, plain_report)
    try_names(site, dates, fossils, dated_report)
    try_random_pins(site, rng)
    try_patchy_analyses(site, rng)


main()
