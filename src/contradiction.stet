// Explains why two groups can't be the same ash.
import bitset { BitSet }
import ./alignment { Alignment, GroupId }
import ./site { BedId, Link }

part proofs/contradiction

// Two beds of one gully.
pub data Step { lower: BedId, upper: BedId }

// Says that the bed `bottom` lies below the bed `top`. It climbs a gully in each step, and crosses
// to a matched bed in between.
pub data Climb { bottom: BedId, steps: List<Step>, top: BedId }

// The climb is true of this alignment, and leads from one end of the link to the other.
pub spec fn Climb.refutes(self, link: Link, alignment: Alignment) -> Bool {
  ((@bottom == link.a and @top == link.b) or (@bottom == link.b and @top == link.a))
    and @is_true_of(alignment)
}

pub spec fn Climb.is_true_of(self, alignment: Alignment) -> Bool {
  @steps.size > 0
    and (every step in @steps { alignment.site.is_below(step.lower, step.upper) })
    and alignment.matches(@bottom, @steps[0].lower)
    and (every at in 1..@steps.size { alignment.matches(@steps[at - 1].upper, @steps[at].lower) })
    and alignment.matches(@steps[@steps.size - 1].upper, @top)
}

// No more matches can undo a climb, or join its ends.
pub proof fn climb_lasts(climb: Climb, earlier: Alignment, later: Alignment) {
  require climb.is_true_of(earlier), later.keeps_all(earlier)
  claim climb.is_true_of(later)
  claim later.group_of[climb.bottom] < later.group_of[climb.top]
}

// Returns the climb with the fewest steps from one end of the link to the other, or none if the
// link contradicts nothing.
pub fn find(alignment: Alignment, link: Link) -> Climb? {
  claim if result is some(climb) { climb.refutes(link, alignment) }
  claim (result is none) == alignment.can_join(link)

  group_of = alignment.group_of
  is_rising = group_of[link.a] < group_of[link.b]
  (bottom, top) = if is_rising { (link.a, link.b) } else { (link.b, link.a) }
  reached_by = try search_upward(alignment, group_of[bottom], group_of[top])

  var steps = List<Step>(), group = group_of[top]
  while reached_by.get(group) is some(step) {
    invariant reached_by.has(group) or (group == group_of[bottom] and steps.size > 0)
    invariant every each in steps { alignment.site.is_below(each.lower, each.upper) }
    invariant every at in 1..steps.size { alignment.matches(steps[at].upper, steps[at - 1].lower) }
    invariant if steps.size == 0 {
      group == group_of[top]
    } else {
      alignment.matches(steps[0].upper, top) and group == group_of[steps[steps.size - 1].lower]
    }

    steps.push(step)
    group = group_of[step.lower]
  }

  climb = Climb { bottom, steps: steps.reversed(), top }
  proof climb_orders(climb, alignment, climb.steps.size - 1)
  climb
}

// Returns the step that first reached each group, or none if no steps lead to `goal`.
fn search_upward(alignment: Alignment, start: GroupId, goal: GroupId) -> Map<GroupId, Step>? {
  claim if result is some(found) { found.has(goal) and leads_back(found, alignment, start) }
  claim if result is none { start == goal or not alignment.is_at_or_below(start, goal) }

  group_of = alignment.group_of
  var reached_by = Map<GroupId, Step>(), waiting = Deque<GroupId>(), passed = BitSet.new()
  waiting.push_back(start)
  while not reached_by.has(goal) {
    invariant is_under_way(reached_by, waiting, none, alignment, start, goal)

    from = waiting.pop_front() else {
      proof all_are_reached(reached_by, alignment, start, goal, goal)
      return none
    }

    beds = alignment.groups[from]
    for at, lower in beds {
      invariant is_under_way(reached_by, waiting, from, alignment, start, goal)
      invariant every bed in beds[..at] { is_climbed(bed, reached_by, alignment, goal) }

      var upper = lower
      while alignment.site.bed_above(upper) is some(next) and group_of[next] <= goal {
        invariant is_under_way(reached_by, waiting, from, alignment, start, goal)
        invariant every bed in beds[..at] { is_climbed(bed, reached_by, alignment, goal) }
        invariant upper == lower
          or (alignment.site.is_below(lower, upper)
            and is_climbed(lower, reached_by, alignment, goal))

        upper = next
        if not reached_by.has(group_of[upper]) {
          reached_by[group_of[upper]] = Step { lower, upper }
          waiting.push_back(group_of[upper])
        }

        // Climbing the rest of the gully again would reach nothing new, and is slow if it's deep.
        if passed.has(upper) { break }
        passed.add(upper)
      }
    }
  }

  reached_by
}
