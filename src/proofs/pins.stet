// Shows that the pins stay settled as each is added.
part of pins

proof fn after_conflict(
  pins: [Link],
  alignment: Alignment,
  conflicts: [Conflict],
  added: Conflict,
) {
  require are_settled(pins, alignment, conflicts), matches_only(alignment, pins)
  require added.climb.refutes(added.pin, alignment)
  claim are_settled(pins + [added.pin], alignment, conflicts + [added])
  claim matches_only(alignment, pins + [added.pin])

  prove every other: Alignment {
    if other.keeps_all(alignment) { not other.matches(added.pin.a, added.pin.b) }
  } by {
    climb_lasts(added.climb, alignment, other)
  }

  with_one_more(pins, alignment, added.pin)
}

proof fn after_join(
  pins: [Link],
  earlier: Alignment,
  later: Alignment,
  conflicts: [Conflict],
  pin: Link,
) {
  require are_settled(pins, earlier, conflicts), matches_only(earlier, pins)
  require later.keeps_all(earlier), later.matches(pin.a, pin.b)
  require every other: Alignment {
    if other.keeps_all(earlier) and other.matches(pin.a, pin.b) { other.keeps_all(later) }
  }

  claim are_settled(pins + [pin], later, conflicts)
  claim matches_only(later, pins + [pin])

  stay_settled(pins, earlier, later, conflicts)
}

proof fn with_one_more(pins: [Link], alignment: Alignment, pin: Link) {
  claim every other: Alignment {
    every count in 0..=pins.size {
      if keeps_as_many(other, alignment, pins + [pin], count) {
        keeps_as_many(other, alignment, pins, count)
      }
    }
  }
}
