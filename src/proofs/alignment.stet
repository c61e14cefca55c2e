// Shows that some merges make no loop, by giving each group a level. The groups under the first
// merge come first, then that merge, then the other groups under the second, and so on.
part of alignment

// They make none even if only some of a group's beds move.
pub proof fn Alignment.merges_are_consistent(self, merges: [Merge], labels: [Size]) {
  require @can_merge(merges), labels.size == @group_of.size
  require every bed, label in labels {
    label == @group_of[bed]
      or any merge in merges { merge.from == @group_of[bed] and merge.into == label }
  }

  claim is_consistent(@site, labels)

  prove every at, merge in merges {
    @level_of(merge.from, merges) == @level_of(merge.into, merges)
  } by {
    @merged_level(merges, at)
  }

  prove every bed in 1..labels.size {
    if @site.beds[bed - 1].gully == @site.beds[bed].gully {
      @level_of(@group_of[bed - 1], merges) < @level_of(@group_of[bed], merges)
    }
  } by {
    @level_rises(merges, @group_of[bed - 1], @group_of[bed])
  }

  prove are_levels_of(
    Levels { of_bed: @group_of.map(group => @level_of(group, merges)) },
    @site,
    labels,
  )
}

// The first merge that the group lies at or below, or the number of merges if there's none.
spec fn Alignment.stage_of(self, group: Int, merges: [Merge]) -> Int {
  claim 0 <= result <= merges.size
  claim result == merges.size or @is_under_merge(group, merges[result])
  claim every at in 0..result { not @is_under_merge(group, merges[at]) }

  merges.find_where(merge => @is_under_merge(group, merge)) else merges.size
}

spec fn Alignment.level_of(self, group: Int, merges: [Merge]) -> (Int, Int) {
  stage = @stage_of(group, merges)
  is_merged = stage < merges.size and (group == merges[stage].from or group == merges[stage].into)
  (stage, if is_merged { @groups.size } else { group })
}

proof fn Alignment.merged_level(self, merges: [Merge], at: Int) {
  require @can_merge(merges), 0 <= at < merges.size
  claim @level_of(merges[at].from, merges) == @level_of(merges[at].into, merges)
}

proof fn Alignment.level_rises(self, merges: [Merge], lower: Int, upper: Int) {
  require @can_merge(merges), @rests_on(upper, lower)
  claim @level_of(lower, merges) < @level_of(upper, merges)

  prove @is_at_or_below(lower, upper)

  stage = @stage_of(upper, merges)
  if stage < merges.size {
    merge = merges[stage]
    if @is_at_or_below(upper, merge.from) { @below_is_transitive(lower, upper, merge.from) }
  }
}

pub proof fn Alignment.below_is_transitive(self, lower: Int, middle: Int, upper: Int) {
  decreases max(upper, 0)
  require @is_at_or_below(lower, middle), @is_at_or_below(middle, upper)
  claim @is_at_or_below(lower, upper)

  prove every next in 0..upper {
    if @is_at_or_below(middle, next) { @is_at_or_below(lower, next) }
  } by {
    @below_is_transitive(lower, middle, next)
  }
}
