// Shows that the search upward takes only true steps, and misses no group.
part of contradiction

// Each group that was reached is waiting, or has had its beds climbed, or is the `current` one.
spec fn is_under_way(
  reached_by: Map<GroupId, Step>,
  waiting: Deque<GroupId>,
  current: GroupId?,
  alignment: Alignment,
  start: GroupId,
  goal: GroupId,
) -> Bool {
  leads_back(reached_by, alignment, start)
    and (every group in waiting { group == start or reached_by.has(group) })
    and (if current is some(group) { group == start or reached_by.has(group) })
    and every bed, group in alignment.group_of {
      if group == start or reached_by.has(group) {
        current == group
          or (any each in waiting { each == group })
          or is_climbed(bed, reached_by, alignment, goal)
      }
    }
}

// Each group was reached by a true step, from `start` or from another group that was reached.
spec fn leads_back(reached_by: Map<GroupId, Step>, alignment: Alignment, start: GroupId) -> Bool {
  every group, step in reached_by {
    alignment.site.is_below(step.lower, step.upper)
      and alignment.group_of[step.upper] == group
      and (alignment.group_of[step.lower] == start
        or reached_by.has(alignment.group_of[step.lower]))
  }
}

// The next bed up has been reached, unless there's none or it's past the goal.
spec fn is_climbed(
  bed: Int,
  reached_by: Map<GroupId, Step>,
  alignment: Alignment,
  goal: GroupId,
) -> Bool {
  beds = alignment.site.beds
  if 0 <= bed < beds.size - 1 and beds[bed].gully == beds[bed + 1].gully {
    alignment.group_of[bed + 1] > goal or reached_by.has(alignment.group_of[bed + 1])
  }
}

// Once nothing is waiting, the search has reached each group above the start, as far as `end`.
proof fn all_are_reached(
  reached_by: Map<GroupId, Step>,
  alignment: Alignment,
  start: GroupId,
  goal: GroupId,
  end: Int,
) {
  require 0 <= end <= goal
  require every bed, group in alignment.group_of {
    if group == start or reached_by.has(group) { is_climbed(bed, reached_by, alignment, goal) }
  }

  claim every group in 0..=end {
    if alignment.is_at_or_below(start, group) { group == start or reached_by.has(group) }
  }

  if end > 0 { all_are_reached(reached_by, alignment, start, goal, end - 1) }
}

// The gullies order the groups that a climb passes through.
proof fn climb_orders(climb: Climb, alignment: Alignment, at: Int) {
  require climb.is_true_of(alignment), 0 <= at < climb.steps.size
  claim alignment.group_of[climb.bottom] < alignment.group_of[climb.steps[at].upper]
  claim alignment.is_at_or_below(
    alignment.group_of[climb.bottom],
    alignment.group_of[climb.steps[at].upper],
  )

  if at > 0 { climb_orders(climb, alignment, at - 1) }
  alignment.stays_above(
    alignment.group_of[climb.bottom],
    climb.steps[at].lower,
    climb.steps[at].upper,
  )
}
