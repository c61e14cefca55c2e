import ./fixtures { SmallLink, has_contradiction, site_with, with_link }

test "a link has steps against it exactly when it's impossible, and each step is true" (
  drawn: List<SmallLink>,
) {
  site = site_with([3, 3, 2, 2])
  var current = Alignment.unmatched(site)
  for link in drawn.map(each => each.link()) {
    found = find(current, link)
    expect (found is not none) == has_contradiction(site, with_link(current.group_of, link))
    climb = found else {
      current = current.joined(link)
      continue
    }

    ends = [current.group_of[link.a], current.group_of[link.b]].sorted()
    expect [climb.bottom, climb.top].sorted() == [link.a, link.b].sorted()
    expect [current.group_of[climb.bottom], current.group_of[climb.top]] == ends

    var group = ends[0]
    for step in climb.steps {
      expect current.group_of[step.lower] == group
      expect site.beds[step.lower].gully == site.beds[step.upper].gully
      expect site.beds[step.lower].height < site.beds[step.upper].height
      group = current.group_of[step.upper]
    }

    expect group == ends[1]
    expect climb.steps.size == fewest_steps(current, ends[0], ends[1])
  }
}

fn fewest_steps(alignment: Alignment, start: GroupId, goal: GroupId) -> Int {
  var reached = Set.of([start]), steps = 0
  while not reached.has(goal) {
    before = copy reached
    for a, lower in alignment.site.beds {
      for b, upper in alignment.site.beds {
        is_step = lower.gully == upper.gully and lower.height < upper.height
        if is_step and before.has(alignment.group_of[a]) { reached.add(alignment.group_of[b]) }
      }
    }

    steps += 1
  }

  steps
}
