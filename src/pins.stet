// Settles which of the geologists' pins can be kept, before any chemistry is looked at.
import ./alignment { Alignment }
import ./contradiction { Climb, climb_lasts }
import ./site { Link, Site }

part proofs/pins

pub data Conflict { pin: Link, climb: Climb }

// `alignment` matches only the beds that the kept pins join.
pub data Pinned { alignment: Alignment, conflicts: List<Conflict> }

pub spec fn are_settled(pins: [Link], alignment: Alignment, conflicts: [Conflict]) -> Bool {
  // The pins that are listed are exactly those that aren't kept.
  conflicts.map(conflict => conflict.pin) == pins.filter(pin => not alignment.matches(pin.a, pin.b))
    // Each reason is true.
    and (every conflict in conflicts { conflict.climb.refutes(conflict.pin, alignment) })
    // A pin is only given up if no alignment could keep it along with the pins kept before it.
    and every at, pin in pins {
      alignment.matches(pin.a, pin.b) or every other: Alignment {
        if keeps_as_many(other, alignment, pins, at) { not other.matches(pin.a, pin.b) }
      }
    }
}

// Of the first `count` pins, `other` keeps all those that `alignment` does.
pub spec fn keeps_as_many(
  other: Alignment,
  alignment: Alignment,
  pins: [Link],
  count: Int,
) -> Bool {
  identical(other.site, alignment.site) and every at, pin in pins {
    if at < count and alignment.matches(pin.a, pin.b) { other.matches(pin.a, pin.b) }
  }
}

// The alignment has no matches but those that follow from the pins that it keeps.
pub spec fn matches_only(alignment: Alignment, pins: [Link]) -> Bool {
  every other: Alignment {
    if keeps_as_many(other, alignment, pins, pins.size) { other.keeps_all(alignment) }
  }
}

// Keeps each pin that agrees with the ones kept before it.
pub fn settle(site: Frozen<Site>, pins: [Link]) -> Pinned {
  require pins.all(pin => pin.a < site.beds.size and pin.b < site.beds.size)
  claim identical(result.alignment.site, site)
  claim are_settled(pins, result.alignment, result.conflicts)
  claim matches_only(result.alignment, pins)

  var alignment = Alignment.unmatched(site), conflicts = List<Conflict>()
  for at, pin in pins {
    // Nothing but the kept pins has matched any beds, so a climb rests on those pins alone.
    invariant are_settled(pins[..at], alignment, conflicts) and matches_only(alignment, pins[..at])

    spec before = alignment
    if contradiction.find(alignment, pin) is some(climb) {
      proof after_conflict(pins[..at], alignment, conflicts, Conflict { pin, climb })
      conflicts.push(Conflict { pin, climb })
    } else {
      alignment = alignment.joined(pin)
      proof after_join(pins[..at], before, alignment, conflicts, pin)
    }
  }

  Pinned { alignment, conflicts }
}

// Matching more beds changes nothing about the pins.
pub proof fn stay_settled(
  pins: [Link],
  earlier: Alignment,
  later: Alignment,
  conflicts: [Conflict],
) {
  require are_settled(pins, earlier, conflicts), later.keeps_all(earlier)
  claim are_settled(pins, later, conflicts)
  claim every pin in pins { later.matches(pin.a, pin.b) == earlier.matches(pin.a, pin.b) }

  filter_same(
    pins,
    pin => not earlier.matches(pin.a, pin.b),
    pin => not later.matches(pin.a, pin.b),
  )
  prove every conflict in conflicts { conflict.climb.refutes(conflict.pin, later) }
}
