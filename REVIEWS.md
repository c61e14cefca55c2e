# Reviews

## 2027-01-08, at 784468d

**No bug found.** Some cases that the rules allow could still hurt a user, and are listed below.

### What was tried

- 2,000 random surveys with pins, dates, fossils, names, ties, zeros, blanks and shuffled rows went
  through the built program. A separate model agreed with the order, columns, counts, chains,
  brackets, ages and names that it printed.
- About 860 sites were made from a known answer. The search always gained as much as the truth, and
  with two gullies it always found the best fit. But see 1 below.
- Odd sheets and files: a byte-order mark, CR and CRLF, Latin-1, UTF-16, stray quotes, a sheet pasted
  twice, extreme numbers, control characters, a pipe, a full disk, and the program run through a link.
- 21 sites of up to 5,000 beds: deep, wide, sparse, patchy and all alike. README.md's ordinary sites of
  2,000 and 5,000 beds took 5 s and 37 s here, against its 3 s and 20 s. The slowest was 5,000 beds in
  250 sparse gullies, at 141 s with other runs beside it.

### For the owner to decide, worst first

**1. A widespread ash takes a bed from its exact twin, and a fossil gets the wrong age.**

```text
gully,bed,height,SiO2,CaO,FeO
A,old,1,70,1.0,2.0
A,young,5,70,1.08,2.16
B,old,1,70,1.0,2.0
C,young,1,70,1.08,2.16
D,young,1,70,1.08,2.16
```

Date A/old at 1.9 ± 0.01 and A/young at 1.5 ± 0.01, and put a fossil at 1 m in B. B/old is identical
to A/old, and gully A shows that there are two ashes. Yet B/old joins the young ash, at 0.951, and the
fossil is given 1.49 to 1.51 Ma. The link that scores 1.000 is "rejected because A/old is below
A/young = B/old". Without gully D, or with a pin, the fossil is given 1.89 to 1.91 Ma. With the young
ash in 14 gullies, even 0.926 beats 1.000. On made-up sites of 10 gullies and 40 eruptions of one
volcano, about half of the matched pairs were wrong in the three runs that were looked at.

This follows README.md's rule for gains, and it warns that alike eruptions can be mixed up. But here
the wrong answer has the highest gain, so a better search wouldn't help. Should several weak scores
outweigh one exact match? If so, should the report flag the bed?

**2. One oxide and two zeros still beat a full analysis.**

```text
gully,bed,height,SiO2,CaO,FeO,MnO,F
A,1,1,70,1,2,0,0
B,full,1,70,1.02,2.02,0,0
B,thin,2,70,,,0,0
```

A/1 is matched to B/thin at 1.000, and B/full is left out. Zero is a measurement, so the pair has its
three oxides, but the stand-in skips an oxide that's zero in both beds, and scores SiO2 alone. Should
such an oxide count towards the three?

**3. A repeated option drops the earlier sheet without a word.** With `--pins mine.csv --pins
yours.csv`, only yours.csv is read, and the exit code is 0. The pins in mine.csv are neither kept nor
listed. Many commands let the last option win. Should this one refuse a repeat?

**4. Ditto marks in a hand-typed sheet lose a row.** If two neighbouring rows have just `"` in a last
column of notes, CSV takes the second row for part of the first one's note. That bed or fossil is gone,
with exit code 0. With beds at 1, 2, 3 and 4 m and dittos on the middle two, a fossil at 2.5 m is
bracketed by the beds at 2 and 4 m. A sheet saved by a spreadsheet is safe. Should a cell that spans
lines get a warning?

**5. One usable oxide is enough, if it's the only one.** With the headings `SiO2 (wt%)`, `CaO (wt%)`,
`FeOt` and `Cl`, beds of 70% and 50% silica are one ash at 1.000, on their Cl alone. Only the "Oxides"
and "Not used" lines show it. Should fewer than three oxides need `--oxides`?

**6. A tuff can still read as lying above itself.** Name one group `KBS Tuff`, and the one above it the
same with a no-break space. The row reads `KBS Tuff  KBS Tuff`, with no numbers. So it does for an
accent that's typed in two ways. Gully names like these are refused. Also, a group named `KBS` can lie
above one whose single name is typed as `KBS = H2`, and a group named `-` reads as none under "Lies
above". Should these keep their numbers, or be refused?

**7. A mistyped gully matches the real one.** A bed typed as Aleo/4, at 4 m, is called the same ash as
Aloe/1, at 1 m. README.md warns of this, and the owner has already accepted it.
