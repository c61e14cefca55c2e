// Finds the ash beds on either side of a fossil.
import ./site { Bed, BedId, Height, Site }

pub data Fossil { name: Text, gully: Text, height: Height }

// `within` is a bed at the fossil's own height.
pub data Bracket { below: BedId?, within: BedId?, above: BedId? }

spec fn is_under(bed: Bed, fossil: Fossil) -> Bool {
  bed.gully == fossil.gully and bed.height < fossil.height
}

spec fn is_level(bed: Bed, fossil: Fossil) -> Bool {
  bed.gully == fossil.gully and bed.height == fossil.height
}

spec fn is_over(bed: Bed, fossil: Fossil) -> Bool {
  bed.gully == fossil.gully and bed.height > fossil.height
}

pub fn bracket(site: Site, fossil: Fossil) -> Bracket {
  // Each bed that's named is in the fossil's gully, on the right side of it.
  claim if result.below is some(below) { is_under(site.beds[below], fossil) }
  claim if result.within is some(within) { is_level(site.beds[within], fossil) }
  claim if result.above is some(above) { is_over(site.beds[above], fossil) }

  // A bed at the fossil's own height is always named.
  claim every id, bed in site.beds {
    if is_level(bed, fossil) { result.within == id }
  }

  // The report takes three blanks to mean that the gully has no beds.
  claim (result.below is none and result.within is none and result.above is none)
    == site.beds.all(bed => bed.gully != fossil.gully)

  // If there's a bed on a side then one is named, and no other is nearer.
  claim every bed in site.beds {
    if is_under(bed, fossil) {
      result.below is some(below) and bed.height <= site.beds[below].height
    }
  }

  claim every bed in site.beds {
    if is_over(bed, fossil) {
      result.above is some(above) and site.beds[above].height <= bed.height
    }
  }

  Bracket {
    below: site.beds.find_last_where(
      bed => bed.gully == fossil.gully and bed.height < fossil.height
    ),
    within: site.beds.find_where(bed => bed.gully == fossil.gully and bed.height == fossil.height),
    above: site.beds.find_where(bed => bed.gully == fossil.gully and bed.height > fossil.height),
  }
}
