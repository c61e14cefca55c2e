// Decides whether two beds have enough oxides in common for their score to count.
import ./site { BedId, Site }

const min_oxides = 3

// Two beds share fewer oxides than a score needs.
pub data Shortfall { shared: Int, needed: Int }

pub spec fn Shortfall.is_true_of(self, site: Site, a: BedId, b: BedId) -> Bool {
  @shared == site.oxides_shared(a, b)
    and @needed == min(3, site.oxides().size)
    and @shared < @needed
}

// Says for each bed which of the site's oxides were measured. Every pair of beds is compared, and
// that would be slower by the oxides' names.
pub type Coverage { measured: List<List<Bool>> }

pub spec fn Coverage.is_of(self, site: Site) -> Bool {
  @measured == site.beds.map(bed => site.oxides().map(oxide => bed.analysis.has(oxide)))
}

pub fn Coverage.of(site: Site) -> Coverage {
  claim result.is_of(site)

  oxides = site.oxides()
  Coverage { measured: site.beds.map(bed => oxides.map(oxide => bed.analysis.has(oxide))) }
}

pub fn Coverage.shortfall(self, a: BedId, b: BedId) -> Shortfall? {
  claim every site: Site {
    if @is_of(site) {
      if result is some(found) {
        found.is_true_of(site, a, b)
      } else {
        site.has_enough_oxides(a, b)
      }
    }
  }

  (one, other) = (@measured[a], @measured[b])
  var shared = 0
  for at, is_measured in one {
    invariant every site: Site {
      if @is_of(site) {
        shared == site.oxides()[..at]
          .count(oxide => site.beds[a].analysis.has(oxide) and site.beds[b].analysis.has(oxide))
      }
    }

    if is_measured and other[at] { shared += 1 }
  }

  needed = min(min_oxides, one.size)
  if shared < needed { Shortfall { shared, needed } } else { none }
}
