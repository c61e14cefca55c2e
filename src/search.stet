// Builds the alignment, by refitting each gully in turn until nothing improves.
import ./alignment { Alignment }
import ./contradiction
import ./refit { refit }
import ./scores { Scores }
import ./site { Link }

// Adds chemical matches to the ones that the pins make.
pub fn align(pinned: Alignment, scores: Scores) -> Alignment {
  // Chemistry never overrules a pin.
  claim result.keeps_all(pinned)

  is_pinned = pinned.group_of.map(group => pinned.groups[group].size > 1)

  // Starting from the strongest matches keeps the first gullies' mistakes from getting locked in.
  var best = join_alike_groups(pinned, scores)
  loop {
    invariant best.keeps_all(pinned)

    before = merit(best, scores)
    for gully in pinned.site.gullies() {
      refitted = refit(best, scores, gully, is_pinned)
      if merit(refitted, scores) > merit(best, scores) { best = refitted }
    }

    best = join_alike_groups(best, scores)
    if merit(best, scores) == before { return best }
  }
}

// Of two alignments that gain the same, the one that matches fewer beds is better, so that no bed
// stays in a group without evidence. Every change raises the merit, so the search ends.
fn merit(alignment: Alignment, scores: Scores) -> (Int, Int) {
  (scores.total_gain(alignment.groups), alignment.groups.size)
}

// Merges whole groups. A refit can't, since it moves one bed of a group at a time, and no pinned
// bed.
fn join_alike_groups(take start: Alignment, scores: Scores) -> Alignment {
  claim result.keeps_all(old start)

  links = alike_groups(start, scores)
  var current = start
  for link in links {
    if current.keeps(link) or contradiction.find(current, link) is not none { continue }
    if scores.gain_between(current.matched_with(link.a), current.matched_with(link.b)) > 0 {
      current = current.joined(link) else panic("nothing contradicts the link")
    }
  }

  current
}

// Returns a link between each two groups that would gain from being one, best first.
fn alike_groups(alignment: Alignment, scores: Scores) -> List<Link> {
  at_or_below = alignment.at_or_below()
  var found = List<(Int, Link)>()
  for upper, one in alignment.groups {
    for lower, other in alignment.groups[..upper] {
      if at_or_below[upper].has(lower) { continue }
      gain = scores.gain_between(one, other)
      if gain > 0 { found.push((gain, Link { a: one[0], b: other[0] })) }
    }
  }

  found.sort_by_int(((gain, _)) => -gain)
  found.map(((_, link)) => link)
}
