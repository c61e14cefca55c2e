// Shows that fitting a gully back in can't make a loop, whichever fits are dropped along the way.
part of refit

spec fn are_rising(beds: [BedId], site: Site) -> Bool {
  (every bed in beds { bed < site.beds.size }) and every upper in 0..beds.size {
    every lower in 0..upper { site.is_below(beds[lower], beds[upper]) }
  }
}

spec fn are_moved(
  labels: [Size],
  from: Alignment,
  beds: [BedId],
  destinations: [GroupId?],
) -> Bool {
  labels.size == from.group_of.size
    and (every bed, label in labels {
      label == from.group_of[bed] or any at, destination in destinations {
        at < beds.size and from.matches(beds[at], bed) and destination == label
      }
    })
    and every a in 0..labels.size {
      every b in 0..labels.size {
        if from.matches(a, b) { labels[a] == labels[b] }
      }
    }
}

spec fn is_open_to(group: GroupId, removed: Alignment, bed: BedId) -> Bool {
  bed < removed.group_of.size
    and group < removed.groups.size
    and removed.are_unordered(removed.group_of[bed], group)
}

spec fn are_open_to(matches: [Match], removed: Alignment, bed: BedId) -> Bool {
  every each in matches { is_open_to(each.group, removed, bed) }
}

// No bed joins a group that's above or below it, or that's at or below one that a lower bed joins.
spec fn is_sound(groups: [GroupId?], removed: Alignment, beds: [BedId]) -> Bool {
  groups.size <= beds.size and every at, chosen in groups {
    if chosen is some(group) {
      is_open_to(group, removed, beds[at]) and every earlier in 0..at {
        if groups[earlier] is some(lower) { not removed.is_at_or_below(group, lower) }
      }
    }
  }
}

proof fn fit_is_consistent(removed: Alignment, beds: [BedId], groups: [GroupId?], labels: [Size]) {
  require are_rising(beds, removed.site), groups.size == beds.size, is_sound(groups, removed, beds)
  require are_moved(labels, removed, beds, groups)
  claim is_consistent(removed.site, labels)

  merges = range_list(0, beds.size).map(at => merge_at(at, removed, beds, groups))
  prove every upper in 0..beds.size {
    every lower in 0..upper {
      not removed.is_under_merge(merges[upper].from, merges[lower])
        and not removed.is_under_merge(merges[upper].into, merges[lower])
    }
  } by {
    never_crosses(removed, beds, groups, lower, upper)
  }

  removed.merges_are_consistent(merges, labels)
}

// A bed that's left alone merges with itself.
spec fn merge_at(at: Int, removed: Alignment, beds: [BedId], groups: [GroupId?]) -> Merge {
  own = removed.group_of.get(beds.get(at) else 0) else 0
  Merge {
    from: own,
    into: if 0 <= at < groups.size and groups[at] is some(group) { group } else { own },
  }
}

proof fn never_crosses(
  removed: Alignment,
  beds: [BedId],
  groups: [GroupId?],
  lower: Int,
  upper: Int,
) {
  require are_rising(beds, removed.site), groups.size == beds.size, is_sound(groups, removed, beds)
  require 0 <= lower < upper < beds.size

  spec first = merge_at(lower, removed, beds, groups)
  spec second = merge_at(upper, removed, beds, groups)
  claim not removed.is_under_merge(second.from, first)
    and not removed.is_under_merge(second.into, first)

  removed.stays_above(first.from, beds[lower], beds[upper])
  if removed.is_at_or_below(second.from, first.into) {
    removed.below_is_transitive(first.from, second.from, first.into)
  }
}

// `set` has all of `inner`, and the group of each match.
spec fn covers(set: BitSet, inner: BitSet, matches: [Match]) -> Bool {
  (every group: Int {
    if inner.has(group) { set.has(group) }
  }) and every each in matches { set.has(each.group) }
}

// The group is at or below one that the fit has joined.
spec fn Fit.is_past(self, group: Int, at_or_below: [BitSet]) -> Bool {
  any chosen in @groups {
    chosen is some(joined) and joined < at_or_below.size and at_or_below[joined].has(group)
  }
}

spec fn Fit.has_noted(self, group: Int, at_or_below: [BitSet]) -> Bool {
  @passed.has(group) or not @is_past(group, at_or_below)
}

spec fn Fit.has_noted_all(self, wanted: BitSet, at_or_below: [BitSet]) -> Bool {
  every group: Int {
    if wanted.has(group) { @has_noted(group, at_or_below) }
  }
}

// This is `shorter` and one more bed, which is left alone or has a match that `shorter` isn't past.
spec fn Fit.extends(self, shorter: Fit, matches: [Match], at_or_below: [BitSet]) -> Bool {
  @groups.size == shorter.groups.size + 1
    and (every at, chosen in shorter.groups { @groups[at] == chosen })
    and if @groups[shorter.groups.size] is some(group) {
      (any each in matches { each.group == group }) and not shorter.is_past(group, at_or_below)
    }
}

proof fn stay_sound(
  before: [Fit],
  after: [Fit],
  matches: [Match],
  at_or_below: [BitSet],
  removed: Alignment,
  beds: [BedId],
  at: Int,
) {
  require removed.is_tabled_in(at_or_below),
    0 <= at < beds.size,
    are_open_to(matches, removed, beds[at])
  require every fit in before {
    fit.groups.size == at and is_sound(fit.groups, removed, beds)
  }

  require every longer in after {
    any fit in before { longer.extends(fit, matches, at_or_below) }
  }

  claim every fit in after {
    fit.groups.size == at + 1 and is_sound(fit.groups, removed, beds)
  }
}
