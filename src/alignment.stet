// Groups of matched beds, in one order that every gully agrees with.
//
// Other modules only propose which beds go together. `Alignment.of` decides whether they can, and
// there's no other way to make an Alignment.
import bitset { BitSet }
import graph
import ./site { BedId, Link, Site }

part proofs/alignment

// A position in the shared order, which starts from the bottom.
pub type GroupId = Size

pub type Alignment {
  pub readonly site: Frozen<Site>,
  pub readonly group_of: List<GroupId>,
  pub readonly groups: List<List<BedId>>,
}
  // Each bed is listed once, in its own group.
  claim @group_of.size == @site.beds.size
  claim lists_members(@groups, @group_of)
  claim every members in @groups { not members.is_empty() }
  // No group holds two beds of one gully.
  claim every a, one in @site.beds {
    every b, other in @site.beds {
      if a != b and one.gully == other.gully { @group_of[a] != @group_of[b] }
    }
  }
  // A bed that's lower in a gully is lower in the shared order.
  claim every a, one in @site.beds {
    every b, other in @site.beds {
      if one.gully == other.gully and one.height < other.height { @group_of[a] < @group_of[b] }
    }
  }

spec fn lists_members(groups: [List<BedId>], group_of: [GroupId]) -> Bool {
  (every bed, group in group_of { group < groups.size and groups[group].has(bed) })
    and every group, members in groups {
      every at, bed in members {
        bed < group_of.size and group_of[bed] == group and (at == 0 or members[at - 1] < bed)
      }
    }
}

// Groups the beds that have the same label. Returns none if a bed would then lie above itself.
pub fn Alignment.of(site: Frozen<Site>, labels: [Size]) -> Alignment? {
  require labels.size == site.beds.size
  claim if result is some(made) { identical(made.site, site) }
  claim if result is some(made) {
    every a in 0..labels.size {
      every b in 0..labels.size {
        (labels[a] == labels[b]) == (made.group_of[a] == made.group_of[b])
      }
    }
  }

  order = try labels_from_bottom(site, labels)
  group_of = positions_in(order, labels)
  proof rises_throughout(site, group_of, group_of.size)
  groups = members_of(group_of)
  Alignment { site, group_of, groups }
}

// A level for each bed. Levels are compared by their first number, and then by their second.
pub spec data Levels { of_bed: List<(Int, Int)> }

// Beds with the same label can be put on one level, without contradicting any gully.
pub spec fn is_consistent(site: Site, labels: [Size]) -> Bool {
  any levels: Levels { are_levels_of(levels, site, labels) }
}

pub spec fn are_levels_of(levels: Levels, site: Site, labels: [Size]) -> Bool {
  level = levels.of_bed
  level.size == labels.size == site.beds.size
    and (every a in 0..level.size {
      every b in 0..level.size {
        if labels[a] == labels[b] { level[a] == level[b] }
      }
    })
    and every bed in 1..level.size {
      if site.beds[bed - 1].gully == site.beds[bed].gully { level[bed - 1] < level[bed] }
    }
}

// The same as `of`, for labels that are proved to make no loop.
pub fn Alignment.of_consistent(site: Frozen<Site>, labels: [Size]) -> Alignment {
  proved require is_consistent(site, labels)

  Alignment.of(site, labels) else panic("the graph library reports a loop only if there is one")
}

// Puts each bed in a group of its own.
pub fn Alignment.unmatched(site: Frozen<Site>) -> Alignment {
  claim identical(result.site, site)
  claim every a in 0..site.beds.size {
    every b in 0..a { result.group_of[a] != result.group_of[b] }
  }

  labels = List.filled_by(site.beds.size, bed => Size(bed))
  prove are_levels_of(Levels { of_bed: labels.map(label => (0, Int(label))) }, site, labels)
  Alignment.of_consistent(site, labels)
}

// Lists the labels that are in use from the bottom up, or returns none if they form a loop.
fn labels_from_bottom(site: Site, labels: [Size]) -> List<Size>? {
  require labels.size == site.beds.size
  claim if result is some(order) {
    order.all_distinct(label => label)
      and (every label in labels { order.has(label) })
      and (every label in order { labels.has(label) })
      and every bed in 1..labels.size {
        if site.beds[bed - 1].gully == site.beds[bed].gully {
          precedes(order, labels[bed - 1], labels[bed])
        }
      }
  }

  members = members_of(labels)
  var edges = List<(Int, Int)>()
  for bed, label in labels {
    if site.bed_above(bed) is some(upper) { edges.push((labels[upper], label)) }
  }

  prove every bed in 1..labels.size {
    if site.beds[bed - 1].gully == site.beds[bed].gully {
      edges.has((labels[bed], labels[bed - 1]))
    }
  }

  sorted = try targets_first(members.size, edges)
  order = sorted.filter(label => not members[label].is_empty())
  prove every label in labels { label < members.size and not members[label].is_empty() }
  prove every label in labels { order.has(label) }
  prove every label in order { labels[members[label][0]] == label }
  order
}

// Orders the nodes so that each edge leads back to an earlier one, unless the edges form a loop.
fn targets_first(node_count: Size, edges: [(Int, Int)]) -> List<Size>? {
  claim if result is some(order) {
    order.all_distinct(node => node)
      and (every node in 0..node_count { order.has(node) })
      and (every node in order { node < node_count })
      and every edge in edges { precedes(order, edge.1, edge.0) }
  }

  linked = graph.Graph.from_edges(node_count, edges) else panic("there are under a billion beds")
  sorted = linked.reverse_toposort() catch graph.Cycle(_) { return none }
  order = sorted.map(node => Size(node))
  proof pigeonhole(range_list(0, node_count), node => node, order.map(node => Int(node)))
  prove every edge in edges {
    every at, node in sorted {
      if Int(node) == edge.0 {
        any earlier in 0..at { Int(sorted[earlier]) == edge.1 }
      }
    }
  }

  order
}

// Wherever `first` and `second` are in the order, `first` is earlier.
spec fn precedes(order: [Size], first: Int, second: Int) -> Bool {
  every j in 0..order.size {
    every i in 0..=j { not (order[i] == second and order[j] == first) }
  }
}

// Where each of the labels is in `order`.
fn positions_in(order: [Size], labels: [Size]) -> List<GroupId> {
  proved require every label in labels { order.has(label) }
  claim result.size == labels.size
  claim every bed, at in result { at < order.size and order[at] == labels[bed] }

  var positions = List.filled((order.max() else 0) + 1, GroupId(0))
  for at, label in order {
    invariant every done in order[..at] { positions[done] < at and order[positions[done]] == done }

    positions[label] = at
  }

  labels.map(label => positions[label])
}

fn members_of(group_of: [GroupId]) -> List<List<BedId>> {
  claim lists_members(result, group_of)
  claim result.is_empty() or group_of.has(result.size - 1)

  highest = group_of.max() else return []
  var groups = List.filled(highest + 1, List<BedId>())
  for bed, group in group_of { groups[group].push(bed) }

  groups
}

// A gully's beds are listed together, so ordering neighbours orders every pair of them.
proof fn rises_throughout(site: Site, group_of: [GroupId], end: Int) {
  require 0 <= end <= group_of.size == site.beds.size
  require every bed in 1..group_of.size {
    if site.beds[bed - 1].gully == site.beds[bed].gully { group_of[bed - 1] < group_of[bed] }
  }

  claim rises_up_to(site, group_of, end)

  if end > 0 { rises_throughout(site, group_of, end - 1) }
}

spec fn rises_up_to(site: Site, group_of: [GroupId], end: Int) -> Bool {
  every upper in 0..end {
    every lower in 0..upper {
      if site.beds[lower].gully == site.beds[upper].gully { group_of[lower] < group_of[upper] }
    }
  }
}

// All the beds in this bed's group.
pub fn Alignment.matched_with(self, bed: BedId) -> [BedId] { @groups[@group_of[bed]] }

pub fn Alignment.keeps(self, link: Link) -> Bool { @group_of[link.a] == @group_of[link.b] }

// Both beds exist, and they share a group. Claims say this where the code calls `keeps`.
pub spec fn Alignment.matches(self, a: BedId, b: BedId) -> Bool {
  a < @group_of.size and b < @group_of.size and @group_of[a] == @group_of[b]
}

// Beds that share a group in `earlier` share one here too.
pub spec fn Alignment.keeps_all(self, earlier: Alignment) -> Bool {
  identical(@site, earlier.site) and every a in 0..@site.beds.size {
    every b in 0..@site.beds.size {
      if earlier.group_of[a] == earlier.group_of[b] { @group_of[a] == @group_of[b] }
    }
  }
}

// Merges the groups of the link's two beds.
pub fn Alignment.joined(self, link: Link) -> Alignment {
  proved require @can_join(link)
  claim result.keeps_all(self) and result.keeps(link)

  // It matches nothing else.
  claim every other: Alignment {
    if other.keeps_all(self) and other.matches(link.a, link.b) { other.keeps_all(result) }
  }

  (kept, merged) = (@group_of[link.a], @group_of[link.b])
  labels = @group_of.map(group => if group == merged { kept } else { group })
  proof @merges_are_consistent([Merge { from: merged, into: kept }], labels)
  Alignment.of_consistent(@site, labels)
}

pub spec fn Alignment.can_join(self, link: Link) -> Bool {
  link.a < @group_of.size
    and link.b < @group_of.size
    and (@matches(link.a, link.b) or @are_unordered(@group_of[link.a], @group_of[link.b]))
}

// Splits groups, so that only the beds with the same label stay together.
pub fn Alignment.divided(self, labels: [Size]) -> Alignment {
  proved require @is_divided_by(labels)

  // Each bed can stay on the level of the group that it was in.
  prove are_levels_of(Levels { of_bed: @group_of.map(group => (0, Int(group))) }, @site, labels)
  Alignment.of_consistent(@site, labels)
}

// Beds of different groups have different labels.
pub spec fn Alignment.is_divided_by(self, labels: [Size]) -> Bool {
  labels.size == @group_of.size and every a in 0..labels.size {
    every b in 0..labels.size {
      if labels[a] == labels[b] { @matches(a, b) }
    }
  }
}

pub data Merge { from: GroupId, into: GroupId }

// No merge joins two groups that the gullies order, or lies at or below an earlier merge.
pub spec fn Alignment.can_merge(self, merges: [Merge]) -> Bool {
  every at, merge in merges {
    (merge.from == merge.into or @are_unordered(merge.from, merge.into))
      and every earlier in 0..at {
        not @is_under_merge(merge.from, merges[earlier])
          and not @is_under_merge(merge.into, merges[earlier])
      }
  }
}

pub spec fn Alignment.is_under_merge(self, group: Int, merge: Merge) -> Bool {
  @is_at_or_below(group, merge.from) or @is_at_or_below(group, merge.into)
}

// Some gully has a bed of `upper` directly above a bed of `lower`.
pub spec fn Alignment.rests_on(self, upper: Int, lower: Int) -> Bool {
  claim if result { 0 <= lower < upper < @groups.size }

  any bed in 1..@group_of.size {
    @site.beds[bed - 1].gully == @site.beds[bed].gully
      and @group_of[bed - 1] == lower
      and @group_of[bed] == upper
  }
}

// The groups are the same, or the gullies show that `lower` is the older.
pub spec fn Alignment.is_at_or_below(self, lower: Int, upper: Int) -> Bool {
  decreases max(upper, 0)
  claim if result { lower <= upper }

  lower == upper or any next in 0..upper { @rests_on(upper, next) and @is_at_or_below(lower, next) }
}

// A group that's at or below one bed is below the higher beds of that gully too.
pub proof fn Alignment.stays_above(self, group: Int, lower: BedId, upper: BedId) {
  require lower <= upper < @site.beds.size, @site.beds[lower].gully == @site.beds[upper].gully
  require @is_at_or_below(group, @group_of[lower])
  claim @is_at_or_below(group, @group_of[upper])

  if lower < upper { @stays_above(group, lower, upper - 1) }
}

// The groups are different, and the gullies don't say which is older.
pub spec fn Alignment.are_unordered(self, one: Int, other: Int) -> Bool {
  not @is_at_or_below(one, other) and not @is_at_or_below(other, one)
}

// For each group, itself and all the groups that the gullies show to be below it. Two groups that
// aren't in each other's sets could be either way round.
pub fn Alignment.at_or_below(self) -> List<BitSet> {
  claim @is_tabled_in(result)

  var sets = List.filled(@groups.size, BitSet.new())
  for group in 0..@groups.size {
    invariant every upper in 0..group {
      every lower in 0..@groups.size { sets[upper].has(lower) == @is_at_or_below(lower, upper) }
    }

    var set = BitSet.of([group])
    beneath = @next_below(group)
    for at, next in beneath {
      invariant every lower in 0..@groups.size {
        set.has(lower)
          == (lower == group or any done in beneath[..at] { @is_at_or_below(lower, done) })
      }

      set.add_all(sets[next])
    }

    sets[group] = set
  }

  sets
}

pub spec fn Alignment.is_tabled_in(self, at_or_below: [BitSet]) -> Bool {
  at_or_below.size == @groups.size and every upper, set in at_or_below {
    every lower in 0..@groups.size { set.has(lower) == @is_at_or_below(lower, upper) }
  }
}

// The groups that come next on the way down, in any of this group's gullies.
pub fn Alignment.next_below(self, group: GroupId) -> List<GroupId> {
  claim every lower in result { @rests_on(group, lower) }
  claim every lower in 0..@groups.size {
    if @rests_on(group, lower) { result.has(lower) }
  }

  @groups[group].filter_map(bed => @group_of[try @site.bed_below(bed)])
}
