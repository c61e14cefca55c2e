# Notes

## Open questions
- **Where is the camp's old Python module?** SPEC.md describes it, but it wasn't supplied. Until it
  is, a stand-in written from that description gives the scores and the old links.

## Rules that must always hold
1. A matched group holds at most one bed from each gully.
2. The shared order never contradicts a gully's order from bottom to top, so no bed lies above
   itself.
3. Every link that I pin is kept, or else reported as conflicting. Chemistry never overrules a pin.
4. The scores are the old module's own.
5. Every old link is either kept or listed as rejected, with a reason that's true.
6. A fossil is bracketed by the nearest beds below and above it in its own gully.
7. The order of the rows in my sheet of beds doesn't change the answer.
