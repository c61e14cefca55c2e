// The ash beds that were logged in each gully.

// Metres above the gully's own datum. Heights in different gullies can't be compared.
pub type Height = Decimal(3)

// The amount of each oxide that was measured in a bed's glass.
pub type Analysis = Map<Text, F64>

pub data Bed { gully: Text, name: Text, height: Height, analysis: Analysis = Map() }

// A position in `Site.beds`.
pub type BedId = Size

// Two beds that are said to be the same ash.
pub data Link { a: BedId, b: BedId }

// A gully's beds are `first..end`, from bottom to top.
pub data Gully { first: BedId, end: BedId }

pub fn Gully.beds(self) -> List<BedId> { List.filled_by(@end - @first, at => BedId(@first + at)) }

pub type Site { pub readonly beds: List<Bed> }
  // The beds are listed by gully and then from the bottom up, with no two in one place.
  claim every j in 0..@beds.size {
    every i in 0..j { comes_before(@beds[i], @beds[j]) }
  }
  // A label names one bed.
  claim @beds.all_distinct(bed => label_of(bed))

spec fn comes_before(a: Bed, b: Bed) -> Bool {
  a.gully < b.gully or (a.gully == b.gully and a.height < b.height)
}

spec fn label_of(bed: Bed) -> [u8] { bed.gully.bytes + ['/'] + bed.name.bytes }

pub type Ambiguity = same_name(Bed) | same_label(Bed, Bed) | same_height(Bed, Bed)

pub fn Site.of(logged: [Bed]) -> Site {
  // No bed is lost, repeated or changed.
  claim if succeeds { is_permutation(result.beds, logged) }

  var by_label = Map<Text, Size>()
  for at, bed in logged {
    invariant every done in logged[..at] { by_label.has(done.label()) }
    invariant logged[..at].all_distinct(each => label_of(each))

    if by_label.get(bed.label()) is some(earlier) {
      if logged[earlier].gully == bed.gully { fail Ambiguity.same_name(bed) }
      fail Ambiguity.same_label(logged[earlier], bed)
    }

    by_label[bed.label()] = at
  }

  beds = logged.sorted_by(bed => (bed.gully[..], bed.height))
  proof permutation_distinct(beds, logged, bed => label_of(bed))
  for i in 1..beds.size {
    if beds[i - 1].gully == beds[i].gully and beds[i - 1].height == beds[i].height {
      fail Ambiguity.same_height(beds[i - 1], beds[i])
    }
  }

  Site { beds }
}

// The same beds make the same site, whatever order they were logged in.
pub proof fn order_is_ignored(one: Site, other: Site) {
  require is_permutation(one.beds, other.beds)
  claim identical(one, other)

  permutation_sorted(one.beds, other.beds, (a, b) => comes_before(a, b))
}

pub fn Bed.label(self) -> Text {
  claim result.bytes == label_of(self)

  "{@gully}/{@name}"
}

pub fn Site.find(self, gully: Str, name: Str) -> BedId? {
  claim if result is some(found) {
    @beds[found].gully == gully and @beds[found].name == name
  } else {
    every bed in @beds { bed.gully != gully or bed.name != name }
  }

  @beds.find_where(bed => bed.gully == gully and bed.name == name)
}

// The oxides that were measured in any bed, in sorted order.
pub fn Site.oxides(self) -> List<Text> {
  claim result.all_distinct(oxide => oxide)
  claim every oxide: Text {
    result.has(oxide) == @beds.any(bed => bed.analysis.has(oxide))
  }

  Set.of(@beds.flat_map(bed => bed.analysis.keys())).keys().sorted()
}

// How many oxides were measured in both beds.
pub spec fn Site.oxides_shared(self, a: BedId, b: BedId) -> Int {
  if a >= @beds.size or b >= @beds.size { return 0 }
  @oxides().count(oxide => @beds[a].analysis.has(oxide) and @beds[b].analysis.has(oxide))
}

// Three oxides were measured in both beds, or else all of the site's were.
pub spec fn Site.has_enough_oxides(self, a: BedId, b: BedId) -> Bool {
  @oxides_shared(a, b) >= 3 or @oxides_shared(a, b) == @oxides().size
}

// Both beds are in one gully, and the first was logged at a lower height.
pub spec fn Site.is_below(self, lower: BedId, upper: BedId) -> Bool {
  lower < @beds.size
    and upper < @beds.size
    and @beds[lower].gully == @beds[upper].gully
    and @beds[lower].height < @beds[upper].height
}

// The next bed up in the same gully.
pub fn Site.bed_above(self, bed: BedId) -> BedId? {
  if bed + 1 < @beds.size and @beds[bed + 1].gully == @beds[bed].gully { bed + 1 } else { none }
}

// The next bed down in the same gully.
pub fn Site.bed_below(self, bed: BedId) -> BedId? {
  if bed > 0 and @beds[bed - 1].gully == @beds[bed].gully { bed - 1 } else { none }
}

// The range holds beds of one gully only.
pub spec fn Site.has_gully(self, gully: Gully) -> Bool {
  gully.first < gully.end <= @beds.size
    and every bed in gully.first..gully.end { @beds[bed].gully == @beds[gully.first].gully }
}

pub fn Site.gullies(self) -> List<Gully> {
  claim every gully in result { @has_gully(gully) }

  // No bed is left out, and no gully is cut in two.
  claim every bed in 0..@beds.size {
    any gully in result { gully.first <= bed < gully.end }
  }

  claim every gully in result { @bed_below(gully.first) is none }

  var gullies = List<Gully>(), first = 0
  for bed in 0..@beds.size {
    invariant first == bed or (bed < @beds.size and first < bed)
    invariant every done in 0..first {
      any gully in gullies { gully.first <= done < gully.end }
    }

    if @bed_above(bed) is none {
      gullies.push(Gully { first, end: bed + 1 })
      first = bed + 1
    }
  }

  gullies
}
