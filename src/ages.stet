// Carries the kept dates through the shared order, to limit the age of each group and fossil.
import bitset { BitSet }
import ./alignment { Alignment, GroupId }
import ./dates { Age, Date }
import ./fossils { Fossil, bracket }
import ./history {
  History, can_be_true, fossil_can_be, group_can_be, is_in_or_above, is_in_or_below, lower_end,
  upper_end, youngest, youngest_fits,
}
import ./site { BedId, Site }

part proofs/ages

// `bed` is the dated bed that sets the limit.
pub data Limit { age: Age, bed: BedId }

pub data Limits { at_least: Limit?, at_most: Limit? }

spec fn Limits.allow(self, age: Int) -> Bool {
  age >= 0
    and (if @at_least is some(limit) { limit.age.units <= age })
    and (if @at_most is some(limit) { age <= limit.age.units })
}

spec fn Limits.are_in_order(self) -> Bool {
  if @at_least is some(low) and @at_most is some(high) { low.age <= high.age }
}

// The limit is the highest lower end in or above the group, and names the first date to have it.
spec fn is_at_least(found: Limit?, group: Int, kept: [Date], alignment: Alignment) -> Bool {
  limit = found else return every date in kept { not is_in_or_above(date, group, alignment) }
  any named, setter in kept {
    is_in_or_above(setter, group, alignment)
      and limit.bed == setter.bed
      and limit.age.units == lower_end(setter)
      and every at, date in kept {
        if is_in_or_above(date, group, alignment) {
          lower_end(date) < lower_end(setter)
            or (lower_end(date) == lower_end(setter) and named <= at)
        }
      }
  }
}

// The limit is the lowest upper end in or below the group, and names the first date to have it.
spec fn is_at_most(found: Limit?, group: Int, kept: [Date], alignment: Alignment) -> Bool {
  limit = found else return every date in kept { not is_in_or_below(date, group, alignment) }
  any named, setter in kept {
    is_in_or_below(setter, group, alignment)
      and limit.bed == setter.bed
      and limit.age.units == upper_end(setter)
      and every at, date in kept {
        if is_in_or_below(date, group, alignment) {
          upper_end(date) > upper_end(setter)
            or (upper_end(date) == upper_end(setter) and named <= at)
        }
      }
  }
}

spec fn are_limits_of(group_ages: [Limits], kept: [Date], alignment: Alignment) -> Bool {
  group_ages.size == alignment.groups.size and every group, limits in group_ages {
    is_at_least(limits.at_least, group, kept, alignment)
      and is_at_most(limits.at_most, group, kept, alignment)
  }
}

pub fn of_groups(alignment: Alignment, kept: [Date]) -> List<Limits> {
  proved require can_be_true(kept, alignment)
  claim are_limits_of(result, kept, alignment)

  // The limits shut out no age that the group could have, and let in no other.
  claim every group, limits in result {
    every age: Int {
      limits.allow(age) == group_can_be(age, group, kept, alignment)
    }
  } by {
    group_is_exact(limits, group, age, kept, alignment)
  }

  claim every group, limits in result { limits.are_in_order() } by {
    stay_in_order(limits, group, group, kept, alignment)
  }

  at_or_below = alignment.at_or_below()
  List.filled_by(alignment.groups.size, group => Limits {
    at_least: highest_lower_end(group, kept, alignment, at_or_below),
    at_most: lowest_upper_end(group, kept, alignment, at_or_below),
  })
}

fn highest_lower_end(
  group: GroupId,
  kept: [Date],
  alignment: Alignment,
  at_or_below: [BitSet],
) -> Limit? {
  proved require alignment.is_tabled_in(at_or_below), group < alignment.groups.size
  claim is_at_least(result, group, kept, alignment)

  var highest: Limit? = none
  for date in kept {
    if not at_or_below[alignment.group_of[date.bed]].has(group) { continue }
    if highest is some(limit) and limit.age >= date.youngest() { continue }
    highest = Limit { age: date.youngest(), bed: date.bed }
  }

  highest
}

fn lowest_upper_end(
  group: GroupId,
  kept: [Date],
  alignment: Alignment,
  at_or_below: [BitSet],
) -> Limit? {
  proved require alignment.is_tabled_in(at_or_below), group < alignment.groups.size
  claim is_at_most(result, group, kept, alignment)

  var lowest: Limit? = none
  for date in kept {
    if not at_or_below[group].has(alignment.group_of[date.bed]) { continue }
    if lowest is some(limit) and limit.age <= date.oldest() { continue }
    lowest = Limit { age: date.oldest(), bed: date.bed }
  }

  lowest
}

// A fossil is no younger than the bed above it, and no older than the bed below.
pub fn of_fossil(alignment: Alignment, group_ages: [Limits], fossil: Fossil) -> Limits {
  // The limits shut out no age that the fossil could have, and let in no other.
  claim every kept: List<Date> {
    if can_be_true(kept, alignment) and are_limits_of(group_ages, kept, alignment) {
      are_exact_for(fossil, result, kept, alignment)
    }
  }

  beds = bracket(alignment.site, fossil)
  (under, over) = (beds.within else beds.below, beds.within else beds.above)
  limits = Limits {
    at_least: if over is some(bed) { group_ages[alignment.group_of[bed]].at_least } else { none },
    at_most: if under is some(bed) { group_ages[alignment.group_of[bed]].at_most } else { none },
  }

  prove are_nearest(under, over, fossil, alignment.site)
  prove every kept: List<Date> {
    if can_be_true(kept, alignment) and are_limits_of(group_ages, kept, alignment) {
      are_exact_for(fossil, limits, kept, alignment)
    }
  } by {
    fossil_is_exact(limits, fossil, under, over, kept, alignment)
  }

  limits
}

spec fn are_exact_for(fossil: Fossil, limits: Limits, kept: [Date], alignment: Alignment) -> Bool {
  limits.are_in_order() and every age: Int {
    limits.allow(age) == fossil_can_be(age, fossil, kept, alignment)
  }
}
