# Reviews

## 2027-01-08, at 784468d

**No bug found.** Some cases that the rules allow could still hurt a user, and are listed below.

### What was tried

- 2,000 random surveys with pins, dates, fossils, names, ties, zeros, blanks and shuffled rows went
  through the built program. A separate model agreed with the order, columns, counts, chains,
  brackets, ages and names that it printed.
- About 860 sites were made from a known answer. The search always gained as much as the truth, and
  with two gullies it always found the best fit. But see 1 below.
- Odd sheets and files: a byte-order mark, CR and CRLF, Latin-1, UTF-16, stray quotes, a sheet pasted
  twice, extreme numbers, control characters, a pipe, a full disk, and the program run through a link.
- 21 sites of up to 5,000 beds: deep, wide, sparse, patchy and all alike. README.md's ordinary sites of
  2,000 and 5,000 beds took 5 s and 37 s here, against its 3 s and 20 s. The slowest was 5,000 beds in
  250 sparse gullies, at 141 s with other runs beside it.

### For the owner to decide, worst first

**1. A widespread ash takes a bed from its exact twin, and a fossil gets the wrong age.**

```text
gully,bed,height,SiO2,CaO,FeO
A,old,1,70,1.0,2.0
A,young,5,70,1.08,2.16
B,old,1,70,1.0,2.0
C,young,1,70,1.08,2.16
D,young,1,70,1.08,2.16
```

Date A/old at 1.9 ± 0.01 and A/young at 1.5 ± 0.01, and put a fossil at 1 m in B. B/old is identical
to A/old, and gully A shows that there are two ashes. Yet B/old joins the young ash, at 0.951, and the
fossil is given 1.49 to 1.51 Ma. The link that scores 1.000 is "rejected because A/old is below
A/young = B/old". Without gully D, or with a pin, the fossil is given 1.89 to 1.91 Ma. With the young
ash in 14 gullies, even 0.926 beats 1.000. On made-up sites of 10 gullies and 40 eruptions of one
volcano, about half of the matched pairs were wrong in the three runs that were looked at.

This follows README.md's rule for gains, and it warns that alike eruptions can be mixed up. But here
the wrong answer has the highest gain, so a better search wouldn't help. Should several weak scores
outweigh one exact match? If so, should the report flag the bed?

**2. One oxide and two zeros still beat a full analysis.**

```text
gully,bed,height,SiO2,CaO,FeO,MnO,F
A,1,1,70,1,2,0,0
B,full,1,70,1.02,2.02,0,0
B,thin,2,70,,,0,0
```

A/1 is matched to B/thin at 1.000, and B/full is left out. Zero is a measurement, so the pair has its
three oxides, but the stand-in skips an oxide that's zero in both beds, and scores SiO2 alone. Should
such an oxide count towards the three?

**3. A repeated option drops the earlier sheet without a word.** With `--pins mine.csv --pins
yours.csv`, only yours.csv is read, and the exit code is 0. The pins in mine.csv are neither kept nor
listed. Many commands let the last option win. Should this one refuse a repeat?

**4. Ditto marks in a hand-typed sheet lose a row.** If two neighbouring rows have just `"` in a last
column of notes, CSV takes the second row for part of the first one's note. That bed or fossil is gone,
with exit code 0. With beds at 1, 2, 3 and 4 m and dittos on the middle two, a fossil at 2.5 m is
bracketed by the beds at 2 and 4 m. A sheet saved by a spreadsheet is safe. Should a cell that spans
lines get a warning?

**5. One usable oxide is enough, if it's the only one.** With the headings `SiO2 (wt%)`, `CaO (wt%)`,
`FeOt` and `Cl`, beds of 70% and 50% silica are one ash at 1.000, on their Cl alone. Only the "Oxides"
and "Not used" lines show it. Should fewer than three oxides need `--oxides`?

**6. A tuff can still read as lying above itself.** Name one group `KBS Tuff`, and the one above it the
same with a no-break space. The row reads `KBS Tuff  KBS Tuff`, with no numbers. So it does for an
accent that's typed in two ways. Gully names like these are refused. Also, a group named `KBS` can lie
above one whose single name is typed as `KBS = H2`, and a group named `-` reads as none under "Lies
above". Should these keep their numbers, or be refused?

**7. A mistyped gully matches the real one.** A bed typed as Aleo/4, at 4 m, is called the same ash as
Aloe/1, at 1 m. README.md warns of this, and the owner has already accepted it.

## 2027-01-08, second review, at 8784f0e

**One small bug found.** This review looked where the first didn't, and its cases for the owner are
numbered on from those above.

### What was tried

- 1,500 sites made from a known answer, with true pins, blank beds and patchy analyses. Turning every
  gully upside down, or reversing the columns or the pins, never changed a group. Renaming the gullies
  did on 13, as NOTES.md allows. Three gained a little less than the truth, as README.md allows. Where
  each ash had chemistry of its own, none was mixed up with another.
- The example's five sheets cut short at every byte, and damaged in 4,000 random ways. Nothing
  panicked, and no escape code reached the output. Also 13 pairs of alike gully names, and 43 ways to
  write a number.
- The call to Python: another ashmatch.py in the working folder, a wrong or empty environment, closed
  streams, a missing main.foreign, and 16 runs at once. In a scratch copy, 16 changed old modules
  printed, exited, edited their input or gave odd answers. Each gave a report or exit code 4. A link
  that a module returns twice is counted twice, but the stand-in never does that.
- 16 large sites, mostly of 2,000 beds, with thresholds down to 0, 20,000 pins, false pins, a name on
  every bed, drifting chemistry, or half of the gullies upside down. The slowest took 34 s, with every
  bed alike, which is within README.md's figures.

### Bug

**A missing space makes two gullies of one, and a fossil's age limit is turned round.**

```text
gully,bed,height,SiO2,CaO,FeO
Area 103,T1,1,70,1,2
Area 103,T2,2,60,3,6
Area103,T3,3,70,1,2
```

Add `--fossils` with the row `jaw,Area 103,2.5`, and `--dates` with `Area103,T3,1.5,0.01`.

- **The right answer** is to refuse the sheet, with exit code 1. NOTES.md says that "gully names that
  differ only in case, spacing or characters that don't show are refused", and these differ only by a
  space. The same row with two spaces is refused.
- **The program** exits with 0, counts "2 gullies", and prints `Area 103/T1 = Area103/T3`, below T2. It
  says that the jaw is **at most 1.51 Ma**. With the space put back, the jaw is **at least 1.49 Ma**.

`Aloe-N` and `Aloe - N` are taken for two gullies too, as are `Area 103` and the same with a zero-width
space in place of its space. A fossil in `Area103`, when all the beds are in `Area 103`, is listed with
"no beds are logged in this gully".

It's small because README.md warns that a mistyped name makes a new gully. Also, a test keeps `1 11`,
`11 1` and `111` apart on purpose, so NOTES.md may promise more than was meant.

### For the owner to decide, worst first

**8. Iron isn't compared if one lab gives FeO and another gives Fe2O3.**

```text
gully,bed,height,SiO2,Al2O3,CaO,FeO,Fe2O3
A,1,1,72,11,0.5,2.0,
B,twin,1,72,11,0.49,,2.22
B,other,2,72,11,0.5,,6.0
```

B/twin has the same iron as A/1, and B/other has 2.7 times as much. A/1 is matched to B/other at 1.000,
and the "Oxides" line lists both FeO and Fe2O3, as if iron had counted. Should README.md say to convert
to one of them first, or should the report warn?

**9. A tie gives a fossil a tight age, with no sign of the other.** Give A/old, A/young and B/x the
same analysis, as a reworked ash might have. Date the first two at 1.9 ± 0.01 and 1.5 ± 0.01, and put a
fossil in B/x. It's given 1.89 to 1.91 Ma, with a score of 1.000 and no rejected link, though 1.5 Ma
fits just as well. NOTES.md says how ties are broken. Should the report name a close runner-up?

**10. One trace oxide can part identical beds.** Two beds agree exactly in nine oxides, and have 0 and
0.01 of P2O5. The stand-in scores that 0.900, so they're left apart, with no old link to show the near
miss. Should the default list hold oxides that are often near the limit of detection?

**11. Fossils with one name can be mixed up under "Fossil ages".** Two fossils may both be called
`tooth`, and that table gives neither gully nor height. Only the order of the rows says which age is
whose. Should it repeat those columns?
