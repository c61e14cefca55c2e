// Builds the alignment, by refitting each gully in turn until nothing improves.
import ./alignment { Alignment }
import ./contradiction
import ./refit { refit }
import ./scores { Scores }
import ./site { Link }

part proofs/search

// No two groups that are alike throughout are left apart, unless the gullies order them.
pub spec fn is_finished(alignment: Alignment, scores: Scores) -> Bool {
  every upper in 0..alignment.groups.size {
    every lower in 0..upper { not should_join(alignment, scores, upper, lower) }
  }
}

pub spec fn should_join(alignment: Alignment, scores: Scores, one: Int, other: Int) -> Bool {
  0 <= one < alignment.groups.size
    and 0 <= other < alignment.groups.size
    and alignment.are_unordered(one, other)
    and scores.are_all_alike(alignment.groups[one], alignment.groups[other])
}

// Every match rests on pins and alike beds: no group can be split without parting two of those.
pub spec fn is_supported(alignment: Alignment, pinned: Alignment, scores: Scores) -> Bool {
  every other: Alignment {
    if other.keeps_all(pinned) and keeps_alike_pairs(other, alignment, scores) {
      other.keeps_all(alignment)
    }
  }
}

// Of the pairs that `alignment` matches, `other` keeps all that score from the threshold up.
pub spec fn keeps_alike_pairs(other: Alignment, alignment: Alignment, scores: Scores) -> Bool {
  every a in 0..alignment.group_of.size {
    every b in 0..alignment.group_of.size {
      if alignment.matches(a, b)
          and scores.score_of(a, b) is some(score)
          and score >= scores.threshold {
        other.matches(a, b)
      }
    }
  }
}

// Adds chemical matches to the ones that the pins make.
pub fn align(pinned: Alignment, scores: Scores) -> Alignment {
  // Chemistry never overrules a pin.
  claim result.keeps_all(pinned)
  claim is_finished(result, scores)
  claim is_supported(result, pinned, scores)

  // Starting from the strongest matches keeps the first gullies' mistakes from getting locked in.
  var best = join_alike_groups(pinned, scores)
  loop {
    invariant best.keeps_all(pinned)

    before = merit(best, scores)
    for gully in pinned.site.gullies() {
      refitted = refit(best, scores, gully, pinned)
      if merit(refitted, scores) > merit(best, scores) { best = refitted }
    }

    if split_loose_groups(best, pinned, scores) is some(split) {
      best = split
      continue
    }

    joined = join_alike_groups(best, scores)
    if merit(best, scores) == before and joined.group_of == best.group_of { return best }
    best = joined
  }
}

// Of two alignments that gain the same, the one that matches fewer beds is better, so that no bed
// stays in a group without evidence. Every change raises the merit, so the search ends.
fn merit(alignment: Alignment, scores: Scores) -> (Int, Int) {
  (scores.total_gain(alignment.groups), alignment.groups.size)
}

// A bed that moves may have been all that held its group together. Splits each group into the parts
// that pins and alike pairs still connect, or returns none if every group is one such part.
fn split_loose_groups(start: Alignment, pinned: Alignment, scores: Scores) -> Alignment? {
  proved require start.keeps_all(pinned)
  claim if result is some(split) {
    split.keeps_all(pinned)
  } else {
    is_supported(start, pinned, scores)
  }

  var parts = copy pinned.group_of
  for a in 0..parts.size {
    invariant are_parts_of(parts, start, pinned, scores)

    for b in start.matched_with(a) {
      (kept, merged) = (parts[a], parts[b])
      if kept == merged or scores.gain(a, b) <= 0 { continue }
      parts = parts.map(each => if each == merged { kept } else { each })
    }
  }

  if start.groups.all(beds => beds.all(bed => parts[bed] == parts[beds[0]])) { return none }
  start.divided(parts)
}

// Merges whole groups. A refit can't, since it moves only one bed of a group, with those pinned to
// it.
fn join_alike_groups(start: Alignment, scores: Scores) -> Alignment {
  claim result.keeps_all(start)
  claim if result.group_of == start.group_of { is_finished(start, scores) }

  links = alike_groups(start, scores)
  var current = start
  for at, link in links {
    invariant current.keeps_all(start)
    invariant not start.keeps_all(current)
      or (identical(current, start) and every done in links[..at] {
        not should_join(start, scores, start.group_of[done.a], start.group_of[done.b])
      })

    if current.keeps(link) or contradiction.find(current, link) is not none { continue }
    if scores.gain_between(current.matched_with(link.a), current.matched_with(link.b)) > 0 {
      current = current.joined(link)
    }
  }

  current
}

// Returns a link between each two groups that would gain from being one, the most alike first.
// That goes by the mean gain of their pairs, since by the total, two large groups that are barely
// alike would be joined ahead of two beds that are plainly the same.
fn alike_groups(alignment: Alignment, scores: Scores) -> List<Link> {
  claim every link in result {
    link.a < alignment.group_of.size and link.b < alignment.group_of.size
  }

  claim every upper in 0..alignment.groups.size {
    every lower in 0..upper {
      if should_join(alignment, scores, upper, lower) {
        any link in result {
          alignment.group_of[link.a] == upper and alignment.group_of[link.b] == lower
        }
      }
    }
  }

  at_or_below = alignment.at_or_below()
  var found = List<(Int, Link)>()
  for upper, one in alignment.groups {
    for lower, other in alignment.groups[..upper] {
      invariant are_in_site(found, alignment)
      invariant every done in 0..upper { has_joins(found, alignment, scores, done, done) }
      invariant has_joins(found, alignment, scores, upper, lower)

      if at_or_below[upper].has(lower) { continue }
      gain = scores.gain_between(one, other)
      if gain > 0 {
        found.push((gain / (one.size * other.size), Link { a: one[0], b: other[0] }))
      }
    }
  }

  found.sort_by_int(((gain, _)) => -gain)
  prove every upper in 0..alignment.groups.size {
    has_joins(found, alignment, scores, upper, upper)
  }

  found.map(((_, link)) => link)
}
