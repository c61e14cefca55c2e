// Groups of matched beds, in one order that every gully agrees with.
//
// Other modules only propose which beds go together. `Alignment.of` decides whether they can, and
// there's no other way to make an Alignment.
import bitset { BitSet }
import graph
import ./site { BedId, Link, Site }

// A position in the shared order, which starts from the bottom.
pub type GroupId = Size

pub type Alignment {
  pub readonly site: Frozen<Site>,
  pub readonly group_of: List<GroupId>,
  pub readonly groups: List<List<BedId>>,
}
  // Each bed is listed once, in its own group.
  claim @group_of.size == @site.beds.size
  claim lists_members(@groups, @group_of)
  // No group holds two beds of one gully.
  claim every a, one in @site.beds {
    every b, other in @site.beds {
      if a != b and one.gully == other.gully { @group_of[a] != @group_of[b] }
    }
  }
  // A bed that's lower in a gully is lower in the shared order.
  claim every a, one in @site.beds {
    every b, other in @site.beds {
      if one.gully == other.gully and one.height < other.height { @group_of[a] < @group_of[b] }
    }
  }

spec fn lists_members(groups: [List<BedId>], group_of: [GroupId]) -> Bool {
  (every bed, group in group_of { group < groups.size and groups[group].has(bed) })
    and every group, members in groups {
      every at, bed in members {
        bed < group_of.size and group_of[bed] == group and (at == 0 or members[at - 1] < bed)
      }
    }
}

// Groups the beds that have the same label. Returns none if a bed would then lie above itself.
pub fn Alignment.of(site: Frozen<Site>, labels: [Size]) -> Alignment? {
  require labels.size == site.beds.size
  claim if result is some(made) { identical(made.site, site) }
  claim if result is some(made) {
    every a in 0..labels.size {
      every b in 0..labels.size {
        if labels[a] == labels[b] { made.group_of[a] == made.group_of[b] }
      }
    }
  }

  ranks = try rank_labels(site, labels)
  group_of = labels.map(label => ranks[label])
  if not rises_in_each_gully(site, group_of) { panic("the shared order contradicts a gully") }
  groups = members_of(group_of)
  Alignment { site, group_of, groups }
}

// Puts each bed in a group of its own.
pub fn Alignment.unmatched(site: Frozen<Site>) -> Alignment {
  claim identical(result.site, site)

  Alignment.of(site, List.filled_by(site.beds.size, bed => Size(bed)))
    else panic("gullies that aren't linked can't disagree")
}

// Numbers the labels that are in use from the bottom up, or returns none if they form a loop.
fn rank_labels(site: Site, labels: [Size]) -> List<GroupId>? {
  members = members_of(labels)
  var beneath = List.filled(members.size, List<Int>())
  for bed, label in labels {
    if site.bed_above(bed) is some(upper) { beneath[labels[upper]].push(label) }
  }

  order = graph.Graph.of_lists(beneath).reverse_toposort() catch graph.Cycle(_) { return none }
  var ranks = List.filled(members.size, GroupId(0))
  for rank, label in order.filter(label => not members[label].is_empty()) { ranks[label] = rank }
  ranks
}

fn members_of(group_of: [GroupId]) -> List<List<BedId>> {
  claim lists_members(result, group_of)

  highest = group_of.max() else return []
  var groups = List.filled(highest + 1, List<BedId>())
  for bed, group in group_of { groups[group].push(bed) }

  groups
}

fn rises_in_each_gully(site: Site, group_of: [GroupId]) -> Bool {
  require group_of.size == site.beds.size
  claim if result { rises_up_to(site, group_of, group_of.size) }

  for bed in 0..group_of.size {
    // A gully's beds are listed together, so comparing neighbours orders every pair of them.
    invariant rises_up_to(site, group_of, bed)

    is_lowest = bed == 0 or site.beds[bed - 1].gully != site.beds[bed].gully
    if not is_lowest and group_of[bed - 1] >= group_of[bed] { return false }
  }

  true
}

spec fn rises_up_to(site: Site, group_of: [GroupId], end: Int) -> Bool {
  every upper in 0..end {
    every lower in 0..upper {
      if site.beds[lower].gully == site.beds[upper].gully { group_of[lower] < group_of[upper] }
    }
  }
}

// All the beds in this bed's group.
pub fn Alignment.matched_with(self, bed: BedId) -> [BedId] { @groups[@group_of[bed]] }

pub fn Alignment.keeps(self, link: Link) -> Bool { @group_of[link.a] == @group_of[link.b] }

// Both beds exist, and they share a group.
pub spec fn Alignment.matches(self, a: BedId, b: BedId) -> Bool {
  a < @group_of.size and b < @group_of.size and @group_of[a] == @group_of[b]
}

// Beds that share a group in `earlier` share one here too.
pub spec fn Alignment.keeps_all(self, earlier: Alignment) -> Bool {
  identical(@site, earlier.site) and every a in 0..@site.beds.size {
    every b in 0..@site.beds.size {
      if earlier.group_of[a] == earlier.group_of[b] { @group_of[a] == @group_of[b] }
    }
  }
}

// Merges the groups of the link's two beds. Returns none if a bed would then lie above itself.
pub fn Alignment.joined(self, link: Link) -> Alignment? {
  claim if result is some(made) { made.keeps_all(self) and made.keeps(link) }

  (kept, merged) = (@group_of[link.a], @group_of[link.b])
  Alignment.of(@site, @group_of.map(group => if group == merged { kept } else { group }))
}

// For each group, itself and all the groups that the gullies show to be below it. Two groups that
// aren't in each other's sets could be either way round.
pub fn Alignment.at_or_below(self) -> List<BitSet> {
  var sets = List.filled(@groups.size, BitSet.new())
  for group in 0..@groups.size {
    var set = BitSet.of([group])
    for lower in @next_below(group) { set.add_all(sets[lower]) }
    sets[group] = set
  }

  sets
}

// The groups that come next on the way down, in any of this group's gullies.
pub fn Alignment.next_below(self, group: GroupId) -> List<GroupId> {
  @groups[group].filter_map(bed => @group_of[try @site.bed_below(bed)])
}
