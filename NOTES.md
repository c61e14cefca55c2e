# Notes

## Open questions
- Should a name be refused if it only looks like what the report writes for another group? "G2" with a
  zero-width space in it can lie above the unnamed G2, and "KBS(G1)" above "KBS (G1)", where the brackets
  are the report's. Typed exactly, such a name gets its own number. These aren't among the mistakes that
  you listed, and the report has to stay as it was for a sheet that's accepted, so they print as typed.

## Rules that must always hold
1. A matched group holds at most one bed from each gully.
2. The shared order never contradicts a gully's order from bottom to top, so no bed lies above
   itself.
3. Every link that I pin is kept, or else reported as conflicting with a reason that's true, and never
   both. Otherwise the run is refused. Chemistry never overrules a pin.
4. The scores are the old module's own.
5. Every old link is either kept or listed as rejected, with a reason that's true.
6. A fossil is bracketed by the nearest beds below and above it in its own gully.
7. The order of the rows in my sheet of beds doesn't change the answer.
8. No beds are called the same ash unless they're connected by pins, or by scores from the threshold
   up that rest on enough oxides.
9. A column that isn't used never changes a score or a match.
10. Every age limit follows from the kept dates and the shared order, and is the tightest that does.
    So "At least" never exceeds "At most".
11. Every date is either kept or listed as conflicting, with a reason that's true.
12. Dates never change a match, or anything else that the report says without them.
13. Names never change a match, a count or an age.
14. A group goes by the same name in every part of the report.
15. A bed is listed to check exactly when it shares a group, no kept pin names it, and it scores at least
    as high with some bed outside the group as with every bed in it. Its line is true, and listing it
    changes no match.

## Other rules
- A bed has one height and no thickness. Two beds of a gully can't share a height or a name.
- A height has at most three decimals, and is refused rather than rounded.
- An oxide's amount is blank or a number from 0 up, so "n.d." and "<0.01" are refused.
- An oxide whose column is blank throughout is on neither the "Oxides" line nor the "Not used" line.
  So it doesn't raise the number of oxides needed.
- `--oxides` drops the spaces around its names, and a repeat is harmless. A blank name, or gully, bed
  or height, is a wrong option.
- No two columns may have exactly the same heading, even if they aren't used. A row that holds only a
  note isn't blank, so it's refused for having no gully.
- Names are matched exactly, apart from spaces at their ends.
- A zero-width space between two digits could be meant as a space or as nothing, so a gully or a tuff
  typed that way is refused beside either "1 11" or "111". A digit may be in any script.
- A name may hold a slash, but a sheet is refused if two beds would then have one label, as gully
  "A/b" with bed "x" and gully "A" with bed "b/x" would.
- Bed names that differ only in characters that don't show are allowed, so two beds can look alike.
- The required headings may be in any case and order. Blank rows are skipped, and so are extra named
  columns in the sheets of pins, fossils, dates and names.
- A pin that names an unknown bed is a mistake in the sheet. A pin between two beds of one gully is a
  conflict. A pin that repeats a kept one is kept too.
- Two beds that the old module gives no score count neither for nor against a group. Only a pin can
  match a bed that has fewer oxides than are needed.
- A group may hold a pair that scores below the threshold, if its other pairs outweigh that.
- A kept pin takes both of its beds off "Matches to check", even if it pins a bed to itself. A conflicting
  pin takes neither off. A pinned bed can still be named as another's outside bed.
- Scores print with three decimals. Where a reason's low score wouldn't then read as below the
  threshold, it says "which scores just under 0.92", with the threshold as the first line gives it.
- A fossil at a bed's own height is reported as within it, and bracketed by the beds on either side.
- A fossil in a gully with no logged beds is listed with a remark, and isn't an error.
- Ties are broken by gully name and height, so renaming a gully can change a close result.
- An age or an error is judged by its value, as a height is. So "1E-06" and "1.5000000" are read, and
  "1.0000001" is refused rather than rounded. Their sum may pass 5000.
- A sheet of dates with only its headings adds nothing to the report. A date that repeats a kept one is
  kept too.
- A conflict between dates on two beds of one group says "because X = Y", with the kept date's bed
  first. On one bed it says "because they date one bed". Otherwise it gives a chain from the lower bed
  to the upper, worded as for pins.
- Where dates tie for a limit, the earlier in the sheet is named. Lower ends that stop at 0 tie too.
- Ages print without trailing zeros. A fossil in a gully with no logged beds has no limits.
- A bed may be given several names, and a row may repeat. A repeated name keeps its first place.
- A named group also keeps its number, in brackets, if its name could be taken for another group's. That
  covers a name that two groups share, a name such as "G2" while an unnamed group goes by that number,
  and one written as "KBS (G1)" while those are another group's name and number.
- Two spellings of a tuff's name are refused even on one bed or in one group. So is "-" with characters
  that don't show beside it.
