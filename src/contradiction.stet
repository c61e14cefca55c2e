// Explains why two groups can't be the same ash.
import ./alignment { Alignment, GroupId }
import ./site { BedId, Link }

// Two beds of one gully.
pub data Step { lower: BedId, upper: BedId }

// Returns the fewest steps that climb from one end of the link to the other, or none if the link
// contradicts nothing. Each step starts in the group where the one before it ended.
pub fn find(alignment: Alignment, link: Link) -> List<Step>? {
  group_of = alignment.group_of
  start = min(group_of[link.a], group_of[link.b])
  goal = max(group_of[link.a], group_of[link.b])

  var reached_by = Map<GroupId, Step>(), waiting = Deque<GroupId>()
  waiting.push_back(start)
  while not reached_by.has(goal) {
    for lower in alignment.groups[try waiting.pop_front()] {
      var upper = lower
      while alignment.site.bed_above(upper) is some(next) and group_of[next] <= goal {
        upper = next
        if reached_by.has(group_of[upper]) { continue }
        reached_by[group_of[upper]] = Step { lower, upper }
        waiting.push_back(group_of[upper])
      }
    }
  }

  var steps = List<Step>(), group = goal
  while reached_by.get(group) is some(step) {
    steps.push(step)
    group = group_of[step.lower]
  }

  steps.reversed()
}
