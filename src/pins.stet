// Settles which of the geologists' pins can be kept, before any chemistry is looked at.
import ./alignment { Alignment }
import ./contradiction { Climb }
import ./site { Link, Site }

pub data Conflict { pin: Link, climb: Climb }

// `alignment` matches only the beds that the kept pins join.
pub data Pinned { alignment: Alignment, conflicts: List<Conflict> }

// Keeps each pin that agrees with the ones kept before it.
pub fn settle(site: Frozen<Site>, pins: [Link]) -> Pinned {
  require pins.all(pin => pin.a < site.beds.size and pin.b < site.beds.size)
  claim identical(result.alignment.site, site)
  claim every pin in pins {
    result.alignment.keeps(pin) or result.conflicts.any(conflict => conflict.pin == pin)
  }

  var alignment = Alignment.unmatched(site), conflicts = List<Conflict>()
  for pin in pins {
    if contradiction.find(alignment, pin) is some(climb) {
      conflicts.push(Conflict { pin, climb })
    } else {
      alignment = alignment.joined(pin) else panic("nothing contradicts the pin")
    }
  }

  Pinned { alignment, conflicts }
}
