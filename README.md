# ashlink

Geologists date a fossil by the beds of volcanic ash below and above it, and they trace those beds from
one gully to another by their chemistry. Matching the gullies two at a time, as the camp's old Python
module does, can imply that a bed lies above itself. ashlink keeps that module's scores of chemical
likeness, but matches all the gullies together, so that the matches never contradict any gully's order.

You give it a sheet of beds. It prints one shared order of the beds, the matches that you should check,
and the old module's links that it rejected. With more sheets, it also finds the beds on either side of
each fossil, keeps the matches that you're sure of, limits the ages and calls the tuffs by name.

It's proved that the shared order agrees with every gully. **It isn't proved that a match is right,**
and the program hasn't been tried on real field data. [What's proved](#whats-proved) and
[What's only tested](#whats-only-tested) say more.

## Matching your beds

To build the program, you need Stet, Python 3.11 or later and a C compiler. Run this in the project's
folder. It makes tmp/main, and tmp/main.foreign, which has to stay beside it.

    stet build

The sheet of beds is a CSV file with a row for each bed. A row gives the bed's gully, its name, its
height and the amount of each oxide that was measured. Heights are in metres, upward from any datum in
each gully, so negate a log of depths first. This is example/beds.csv, whose last bed wasn't analysed:

```text
gully,bed,height,Al2O3,Fe2O3,CaO,TiO2,MnO
Aloe,A1,1.2,10.6,4.60,0.21,0.25,0.17
Aloe,A2,4.0,12.4,1.62,0.52,0.14,0.06
Aloe,A3,7.5,11.2,3.05,0.19,0.19,0.11
Baobab,B1,0.8,12.5,1.60,0.51,0.14,0.06
Baobab,B2,3.1,13.1,2.70,0.95,0.38,0.09
Baobab,B3,6.4,11.1,3.10,0.19,0.20,0.11
Croton,C1,2.0,13.0,2.74,0.93,0.38,0.09
Croton,C2,3.6,10.3,4.85,0.22,0.27,0.18
Croton,C3,5.9,,,,,
```

The fossils, if you have any, go in a second sheet. This is example/fossils.csv:

```text
fossil,gully,height
Hippo jaw,Aloe,5.2
Pig molar,Baobab,3.1
Hominin femur,Croton,1.4
```

This command matches the beds and places the fossils among them:

    tmp/main example/beds.csv --fossils example/fossils.csv

```text
9 beds in 3 gullies, matched at a threshold of 0.92
Oxides: Al2O3, CaO, Fe2O3, MnO, TiO2

Shared bed order, from the top down
  Group  Lies above  Lowest score  Beds
  G6     G5          -             Croton/C3
  G5     G3          -             Croton/C2
  G4     G2, G3      0.985         Aloe/A3 = Baobab/B3
  G3     G2          0.991         Baobab/B2 = Croton/C1
  G2     G1          0.992         Aloe/A2 = Baobab/B1
  G1     -           -             Aloe/A1

Old links: 3 kept, 1 rejected
  Aloe/A1 = Croton/C2 (score 0.949)
    rejected because Aloe/A1 is below Aloe/A2 = Baobab/B1, which is below Baobab/B2 = Croton/C1, which is below Croton/C2

Fossils
  Fossil         Gully   Height  Bed below       Bed above
  Hippo jaw      Aloe    5.2 m   Aloe/A2 (G2)    Aloe/A3 (G4)
  Pig molar      Baobab  3.1 m   Baobab/B1 (G2)  Baobab/B3 (G4)  within Baobab/B2 (G3)
  Hominin femur  Croton  1.4 m   -               Croton/C1 (G3)
```

Each group is one ash, and "=" joins the beds that were matched. A score runs from 0 to 1, where 1 is
identical, and "Lowest score" is that of the group's least alike pair. `--threshold` sets the lowest
score that suggests the same ash, which is 0.92 by default.

"Lies above" names the next group down in each of a group's gullies. If no chain of those leads from
one group to another, **the rocks don't say which is older,** whatever their numbers. Here they don't
say whether G4 or G5 is older.

"Old links" are the pairs of beds that the old module matches. A link is kept if its beds end up in one
group, and otherwise the report says why it was rejected.

**legacy/ashmatch.py is a stand-in,** since the camp's own module wasn't supplied. To use the real
one, put it in that file's place and adjust the two calls in src/old_module.py. Its scores have to
run from 0 to 1. The default threshold goes with the stand-in's score, which is Borchardt's similarity
coefficient, so revisit it too.

## Pinning the matches that you're sure of

A pin says that two beds are one ash, whatever their chemistry. Put the surest pins first, since the
earlier ones are kept where they conflict. This is example/pins.csv:

```text
gully_a,bed_a,gully_b,bed_b
Baobab,B3,Croton,C3
Baobab,B2,Croton,C3
```

    tmp/main example/beds.csv --fossils example/fossils.csv --pins example/pins.csv

Croton/C3 now joins the group of Baobab/B3, and the report says why the second pin can't be kept too:

```text
Pins: 1 kept, 1 conflicting
  Baobab/B2 = Croton/C3
    conflicts because Baobab/B2 is below Baobab/B3 = Croton/C3
```

## Matches to check

An ash that's found in many gullies can take a bed away from a closer match, and two matches can tie.
Chemistry can't always settle this, so the report says where it happened, just before "Old links":

```text
Matches to check: 1
  B/old scores 1.000 with A/old, and at best 0.951 in its own group
```

A bed is listed if it shares a group, and scores at least as high with some bed outside the group as
with every bed in it. Only scores that rest on enough oxides count, and they're compared unrounded. The
line names the outside bed that scores highest. Ties, and the lines, go by gully name and then from the
bottom up. With nothing to list, this part is left out.

**A pin settles such a bed.** Pin it to the bed that you know it matches, in its group or outside it. A
bed that a kept pin names isn't listed.

**A match that isn't listed can still be wrong.** The true match may score a little lower, have too few
oxides or not be logged at all. Two beds that are most like each other can also be in the wrong group
together.

## Finding ages

Dates for a few beds limit the age of each group and fossil. A bed may have several dates, and the
surest should come first. This is example/dates.csv, in millions of years:

```text
gully,bed,age,error
Baobab,B1,1.87,0.02
Croton,C3,1.5,0.05
Croton,C1,1.7,0.03
Aloe,A1,1.6,0.05
```

    tmp/main example/beds.csv --fossils example/fossils.csv --pins example/pins.csv \
      --dates example/dates.csv

The report, which is in example/report.txt, now ends with these parts:

```text
Dates: 3 kept, 1 conflicting
  Aloe/A1 at 1.6 ± 0.05 Ma
    conflicts with Baobab/B1 at 1.87 ± 0.02 Ma, because Aloe/A1 is below Aloe/A2 = Baobab/B1

Group ages
  Group  At least             At most
  G5     1.45 Ma (Croton/C3)  1.55 Ma (Croton/C3)
  G4     1.45 Ma (Croton/C3)  1.73 Ma (Croton/C1)
  G3     1.67 Ma (Croton/C1)  1.73 Ma (Croton/C1)
  G2     1.85 Ma (Baobab/B1)  1.89 Ma (Baobab/B1)
  G1     1.85 Ma (Baobab/B1)  -

Fossil ages
  Fossil         At least             At most
  Hippo jaw      1.45 Ma (Croton/C3)  1.89 Ma (Baobab/B1)
  Pig molar      1.67 Ma (Croton/C1)  1.73 Ma (Croton/C1)
  Hominin femur  1.67 Ma (Croton/C1)  -
```

**Ages are only as good as the matches.** A wrong match carries a date to the wrong beds, so a conflict
may mean a wrong match, and not a wrong date. Check each "=" in its reason. Dates never change a match.

A date puts its bed's age from age − error (or 0) to age + error, ends included. A group's beds share
one age, and a group is at least as old as any that lies above it, directly or through other groups.
Groups that the rocks don't order say nothing about each other.

Each date is kept unless it can't be true together with those kept before it. A conflict names the
first of those that rules it out, and a conflicting date limits nothing.

A group's "At least" is the highest lower end among the kept dates in it or above it, and its "At most"
is the lowest upper end among those in it or below it. A fossil takes "At least" from the bed above it
and "At most" from the bed below, or both from a bed that it's within. Each limit names the dated bed
that sets it, and "-" means that there's none.

"Fossil ages" gives neither gully nor height, so **fossils with one name are told apart only by their
order** there, which is the order of your sheet.

## Calling the groups by name

A group that holds a named bed goes by that name wherever the report would give its number. The other
groups keep their numbers. This is example/names.csv:

```text
gully,bed,name
Baobab,B1,KBS
Croton,C3,Chari
Croton,C1,Morutot Tuff
```

Adding `--names example/names.csv` to the last command gives this order:

```text
Shared bed order, from the top down
  Group         Lies above             Lowest score  Beds
  Chari         KBS, Morutot Tuff, G4  0.985         Aloe/A3 = Baobab/B3 = Croton/C3
  G4            Morutot Tuff           -             Croton/C2
  Morutot Tuff  KBS                    0.991         Baobab/B2 = Croton/C1
  KBS           G1                     0.992         Aloe/A2 = Baobab/B1
  G1            -                      -             Aloe/A1
```

A name is printed as you wrote it, without the spaces at its ends, and case matters. A group whose beds
have several names shows each once, in the sheet's order, as in `KBS = H2`. To get that, give each name
its own row.

**Names never change a match,** a count or an age, so giving two beds one name doesn't match them. If
they end up in different groups, each keeps its number too, as in `KBS (G1)` and `KBS (G3)`. Pin the
beds if they're one ash. A group that you name `G2` keeps its own number in the same way, if another
group goes by G2.

## How beds are matched

A pair's score counts only if at least three oxides were measured in both beds, and zero is a
measurement. If the "Oxides" line names fewer than three, all of them are needed. A pair with too few
counts neither for nor against a group, and not for "Lowest score", but pins can still match it. The
old module links such beds as it would any others. If they end up apart, the link is rejected for its
lack of oxides, ahead of any other reason.

**FeO isn't compared with Fe2O3,** so convert to one of them first. Otherwise iron counts for nothing
between two labs' analyses, though the "Oxides" line names both.

**One trace oxide can part two beds that are otherwise identical.** The stand-in scores 0 against 0.01
as no likeness at all in that oxide. So beds that agree exactly in nine others score 0.900, and no old
link shows the near miss. You can leave such an oxide out with `--oxides`.

Each two beds in a group gain their score less the threshold, so an unlike pair counts against it.
The search settles the pins, and joins the most alike beds that contradict nothing. Then it removes
and refits each gully in turn, splits any group that nothing holds together, and merges alike groups,
until the total gain stops rising. Beds that are pinned together move as one.

The result is always consistent, but may not be the best possible. Neighbouring eruptions with nearly
the same chemistry can be mixed up, so pin those where you know better. A pin changes where
the search starts, so even one that it already keeps can change other close matches.

## How long it takes

These times are for made-up sites with eight oxides, on a machine with four cores. **Allow twice as
long,** since another machine took about 6 s for 2,000 beds and 40 s for 5,000.

| Site | Time | Memory |
|-|-|-|
| 400 beds in 20 gullies | 0.2 s | 20 MB |
| 2,000 beds in 50 gullies | 3 s | 40 MB |
| 5,000 beds in 100 gullies | 20 s | 200 MB |
| 2,000 beds in 50 gullies, where every bed looks like every other | 17 s | 120 MB |
| 2,000 beds in 1,000 gullies, since each pair of gullies is scored separately | 15 s | 40 MB |

With all 13 oxides, 2,000 beds take 4 s and 5,000 take 28 s. The time also depends on how many rounds the
search needs, so some sites of 2,000 alike beds, or of 5,000 patchy ones, have taken a minute or more.
500 dates and 5,000 fossils add about 0.1 s to a site of 2,000 beds, and 50,000 dates add 6 s.

## Typing the sheets

The sheets are comma-separated UTF-8, with a row of headings.

| Sheet | Columns |
|-|-|
| beds | `gully`, `bed`, `height`, and a column for each oxide. Leave a cell blank if it wasn't measured. |
| `--fossils` | `fossil`, `gully`, `height` |
| `--pins` | `gully_a`, `bed_a`, `gully_b`, `bed_b` |
| `--dates` | `gully`, `bed`, `age`, `error`. Both numbers are required, in millions of years from 0 to 5000, with at most six decimals. |
| `--names` | `gully`, `bed`, `name` |

The oxides are the columns headed SiO2, TiO2, Al2O3, Fe2O3, FeO, MnO, MgO, CaO, Na2O, K2O, P2O5, Cl or
F. `--oxides Zr,Nb,CaO` replaces that list, and each of its names has to have a column. Either list
matches headings in any case, and no oxide may have two columns. Other named columns may hold
anything. The report lists them as "Not used", so look there for a mistyped oxide.

There's no list of gullies, so **a mistyped name makes a new gully.** The beds of "Aleo" can then match
those of "Aloe". Check the count of gullies on the report's first line. But a sheet of beds or fossils is
refused if two gullies differ only in case, in spacing, in characters that don't show or in how an
accent is typed, as `Area 103` and `Area103` do. A space between two digits counts, so `1 11`, `11 1`
and `111` are three gullies. Beds' names aren't checked in this way, so two of them can look alike.

A tuff's name can't hold a comma or `=`, be just `-`, or show nothing. The sheet is refused if two names
differ only in spacing, in characters that don't show or in how an accent is typed. As for gullies, a
space between two digits counts.

A name that only looks like the report's own text prints as you typed it. So `KBS(G1)` can lie above
`KBS (G1)`, and a `G2` with a zero-width space in it can lie above the unnamed G2.

**Don't type a bare `"` as a ditto mark,** since CSV takes it for an opening quote and would swallow the
next row. So in any sheet and column, a quoted cell that spans lines is refused if it begins, spaces
aside, with a comma or a line break. Other notes may span lines, and a ditto that a spreadsheet has
quoted properly, as `""""`, is fine. A bare quote with text after it, such as `"same`, looks like the
start of such a note, so it can still hide a row if a later cell ends in a bare quote.

## Exit codes

The exit code is 0 for a report, even one with conflicting pins or dates. It's 1 for a mistake in a
sheet, 2 for a wrong option or an unreadable file, 3 if output was lost, and 4 if the old module failed.
An option that's given twice is wrong, even with the same value, so put all your pins in one sheet.

## What's proved

The compiler proves these of every run that gives a report, whatever scores Python returns. They're about
the steps that work out the answer. Reading the sheets before those steps, and printing the report after
them, are only tested.

**It isn't proved that a match is right, or the best one.** An ash that's found in many gullies can
take a bed away from a closer match. The reasons and ages below are true of the matches that were made.

- **The order.** Every logged bed is in exactly one group, a group holds at most one bed from each
  gully, and a bed that's lower in a gully is lower in the shared order. The search starts from the
  same list of beds, whatever the order of your rows.
- **No loops.** No step of the search proposes a match that would put a bed above itself. That the
  library which sorts the groups then agrees is only tested. If it didn't, the program would stop
  without a report.
- **Pins.** The pins listed as conflicting are exactly those whose beds end up in different groups,
  so the two counts are right. A pin is listed only if there's no way to keep it together with the
  pins kept before it.
- **Enough oxides.** A score is used, unchanged, exactly when enough oxides were measured in both beds.
  That doesn't mean that the old module compared them all. The stand-in skips an oxide that's zero in
  both beds, so a score can still rest on just one. "Score" below means one that's used.
- **Old links.** The rejected links are exactly the old links whose beds end up in different groups,
  so those two counts are right too.
- **Reasons.** A chain such as "X is below Y = Z" leads from one end of its pin or link to the other.
  Each "is below" is true within one gully, and each "=" joins two beds of one group. A link is
  rejected for a low score only if neither of its two groups is known to be older. The pair that's
  named then has a bed from each, and its score is below the threshold. A link is rejected for too few
  oxides exactly when its beds are apart and have too few, and both numbers in that reason are right.
- **Matches.** Any two beds in a group are connected, within that group, by a chain of kept pins and
  scores from the threshold up. Other pairs in the group may score lower, or have no score.
- **Alike groups.** If two groups have a score between them, and none below the threshold, they're
  left apart only where the gullies and the other matches make one of them older.
- **Matches to check.** A bed is listed exactly when it shares a group, no kept pin names it, and it
  scores at least as high with some bed outside the group as with every bed in it. Each is listed once,
  in order, with its highest scores inside and outside the group, and the first outside bed that
  scores that high.
- **Columns.** "Lies above" has exactly the groups of the next bed down in each of a group's gullies.
  "Lowest score" is the lowest among a set of beds. That it's given the group's beds is only tested.
- **Fossils.** The beds named below and above a fossil are the nearest in its gully, and one is named
  whenever there is one. A fossil is within a bed exactly when that bed is at its height, in its gully.
- **Dates.** Each date is either kept or conflicting, and the kept ones can all be true at once. A
  conflict names the first date kept before it that it can't be true with, and its reason is true of
  the two beds. If the reason is a chain, it leads up from the bed that was dated as the younger.
- **Ages.** The ages within a group's or a fossil's limits are exactly those that it could have, given
  the kept dates and which groups lie above which. "At least" never exceeds "At most". A group's limit
  names a bed whose kept date sets it.
- **Names.** A group with named beds goes by exactly their names, each once, with or without its number
  after them. It has the number if another group has one of those names. Any other group goes by its
  number alone.
- **Telling them apart.** No two beds have the same gully/bed label, and no two groups go by the same
  text. Two can still look alike in the report. Refusing the gullies and tuffs that differ only in how
  they were typed is only tested, and doesn't cover beds' names, control characters, or letters that
  look alike in two alphabets.

## What's only tested

Tests try these on chosen and generated inputs, so a mistake on some other input isn't ruled out.

- The sheets are read correctly, and each score and link from Python reaches the right pair of beds. Each
  proved step is given the right rows, and its result is worded correctly, in its place in the report.
  Generated surveys of up to 40 beds, with patchy analyses and missing and tied scores, go through the
  whole command. A separate reader checks the groups, columns, counts, reasons, matches to check,
  fossils, dates, ages and names that it prints. All but the columns and the fossils' beds are also
  checked on a site of 2,000 beds.
- A sheet is refused for a ditto mark, for two spellings of a gully or a tuff, or for a name that the
  report can't show, and it isn't refused for what only comes close. These tests use generated sheets.
- An option can't be given twice.
- Dates only add to the end of the report.
- Names change nothing but what the groups are called, and a group is called the same in every part of
  the report.
- A group's names are in the sheet's order, and its number is added only where it's needed.
- The kept dates are handed on in the sheet's order, which settles ties, and a fossil's limit names the
  same bed as its group's does.
- A column that isn't used changes nothing but the "Not used" line, and never reaches Python.
- A score that a reason calls too low also reads as below the threshold.
- The "=" in a pin's conflict comes from earlier pins, and not from chemistry.
- The order of the beds' rows doesn't change the printed report.
- The search ends, and nothing else crashes, as it would on an index that's out of range.
- A refit is compared with every placement on small sites. It carries at most 64 partial fits, so it
  can miss the best one, and a test shows that the search then keeps the better fit that it had.
- The search's quality is compared with trying every alignment on small sites, and with the known
  truth on made-up sites of up to 2,000 beds. The smaller ones are tried with true pins too. It hasn't
  been tried on real field data.

The shape and range of Python's answers are checked at run time, as is that each old link has a score.

## Finding your way in the code

src/main.stet runs four steps. sheets.stet reads the sheets, scores.stet asks the old module for its
scores, correlation.stet works out all that the report says, and report.stet words it. NOTES.md has the
rules that must always hold.

A module's own tests are beside it. Those that run the whole command are in src/end_to_end, by subject,
and the scripts in test/ run the built program. A change has to pass both of these:

    stet prove --thorough
    stet test --thorough --scripts
