// Describes the links that `alike_groups` has found so far.
part of search

spec fn are_in_site(found: [(Int, Link)], alignment: Alignment) -> Bool {
  every each in found {
    each.1.a < alignment.group_of.size and each.1.b < alignment.group_of.size
  }
}

// There's a link from `upper` to each group below `end` that it should join.
spec fn has_joins(
  found: [(Int, Link)],
  alignment: Alignment,
  scores: Scores,
  upper: Int,
  end: Int,
) -> Bool {
  every lower in 0..end {
    if should_join(alignment, scores, upper, lower) {
      any each in found {
        alignment.group_of.get(each.1.a) == upper and alignment.group_of.get(each.1.b) == lower
      }
    }
  }
}
