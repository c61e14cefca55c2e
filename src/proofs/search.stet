// Describes what `split_loose_groups` and `alike_groups` have found so far.
part of search

// Each part lies within a group, parts no pinned beds, and is held together by pins and alike
// pairs.
spec fn are_parts_of(parts: [Size], start: Alignment, pinned: Alignment, scores: Scores) -> Bool {
  start.is_divided_by(parts)
    and (every a in 0..parts.size {
      every b in 0..parts.size {
        if pinned.matches(a, b) { parts[a] == parts[b] }
      }
    })
    and every other: Alignment {
      if other.keeps_all(pinned) and keeps_alike_pairs(other, start, scores) {
        every a in 0..parts.size {
          every b in 0..parts.size {
            if parts[a] == parts[b] { other.matches(a, b) }
          }
        }
      }
    }
}

spec fn are_in_site(found: [(Int, Link)], alignment: Alignment) -> Bool {
  every each in found {
    each.1.a < alignment.group_of.size and each.1.b < alignment.group_of.size
  }
}

// There's a link from `upper` to each group below `end` that it should join.
spec fn has_joins(
  found: [(Int, Link)],
  alignment: Alignment,
  scores: Scores,
  upper: Int,
  end: Int,
) -> Bool {
  every lower in 0..end {
    if should_join(alignment, scores, upper, lower) {
      any each in found {
        alignment.group_of.get(each.1.a) == upper and alignment.group_of.get(each.1.b) == lower
      }
    }
  }
}
