# Notes

## Rules that must always hold
1. A matched group holds at most one bed from each gully, and the shared order never contradicts a
   gully's order from bottom to top. So no bed lies above itself.
2. The scores are the old module's own.
3. No beds are called the same ash unless they're connected by pins, or by scores from the threshold
   up that rest on enough oxides. Chemistry never overrules a pin.
4. Unless the run is refused, every pin, old link and date is either kept, or else listed as
   conflicting or rejected with a reason that's true. None is both.
5. A bed is listed to check exactly when it shares a group, no kept pin names it, and it scores at least
   as high with some bed outside the group as with every bed in it. Its line is true.
6. A fossil is bracketed by the nearest beds below and above it in its own gully, even if it's within
   another.
7. Every age limit follows from the kept dates and the shared order, and is the tightest that does.
   So "At least" never exceeds "At most".
8. Only the beds, their oxides, the pins and the threshold decide the matches. The order of the beds'
   rows changes nothing, and a column that isn't used changes only the "Not used" line. Dates only add
   to the end of the report, and names change only what the groups are called.
9. A group goes by the same name in every part of the report.

## Other rules

### Sheets
- The required headings may be in any case and order. No two columns may have exactly the same heading,
  even if they aren't used. Any sheet may have extra named columns.
- Blank rows are skipped, and an optional sheet with only its headings is the same as none. A row that
  holds only a note isn't blank, so it's refused for having no gully.
- A pin or a date that repeats a kept one is kept too. A bed may be given several names, and one that's
  repeated keeps its first place.
- A height has at most three decimals. Heights, ages and errors are judged by their values, and are
  refused rather than rounded. So an age of "1E-06" or "1.5000000" is read, and "1.0000001" isn't. An
  age and its error may add up to more than 5000.
- An oxide's amount is blank or a number from 0 up, so "n.d." and "<0.01" are refused.
- An oxide whose column is blank throughout is on neither the "Oxides" line nor the "Not used" line.
  So it doesn't raise the number of oxides needed.
- `--oxides` drops the spaces around its names, and a repeat is harmless. A blank name, or gully, bed
  or height, is a wrong option.

### Gullies, beds and tuffs
- A bed has one height and no thickness. Two beds of a gully can't share a height or a name.
- The names of gullies and beds are matched exactly, apart from spaces at their ends. A pin, a date or
  a tuff's name for an unknown bed is a mistake in the sheet.
- A name may hold a slash, but a sheet is refused if two beds would then have one label, as gully
  "A/b" with bed "x" and gully "A" with bed "b/x" would.
- A zero-width space between two digits could be meant as a space or as nothing, so a gully or a tuff
  typed that way is refused beside either "1 11" or "111". A digit may be in any script.
- Two spellings of a tuff's name are refused even on one bed or in one group. So is "-" with characters
  that don't show beside it.

### Matches
- A pin between two beds of one gully is a conflict.
- Two beds that the old module gives no score count neither for nor against a group.
- Ties are broken by gully name and height, so renaming a gully can change a close result.
- Even a pin of a bed to itself takes it off "Matches to check". A pinned bed can still be named as
  another's outside bed.

### The report
- Scores print with three decimals, and ages without trailing zeros. Where a reason's low score wouldn't
  then read as below the threshold, it says "which scores just under 0.92", with the threshold as the
  first line gives it.
- A fossil in a gully with no logged beds isn't an error. It's listed with a remark, and has no limits.
- A conflict between dates on two beds of one group says "because X = Y", with the kept date's bed
  first. On one bed it says "because they date one bed". Otherwise it gives a chain from the lower bed
  to the upper, worded as for pins.
- Where dates tie for a limit, the earlier in the sheet is named. Lower ends that stop at 0 tie too.
- If a group is named "KBS (G1)" while those are another group's name and number, both keep their
  numbers.
