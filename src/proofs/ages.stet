// Shows that every age within the limits is possible, by giving a history that has it.
part of ages

proof fn group_is_exact(limits: Limits, group: Int, age: Int, kept: [Date], alignment: Alignment) {
  require can_be_true(kept, alignment), 0 <= group < alignment.groups.size
  require is_at_least(limits.at_least, group, kept, alignment)
  require is_at_most(limits.at_most, group, kept, alignment)
  claim limits.allow(age) == group_can_be(age, group, kept, alignment)

  if limits.allow(age) {
    youngest_fits(kept, alignment, group, age)

    // This is the history in which the group has that age.
    prove youngest(kept, alignment, group, age).age_of[group] == age
  }
}

proof fn stay_in_order(limits: Limits, lower: Int, upper: Int, kept: [Date], alignment: Alignment) {
  require can_be_true(kept, alignment), 0 <= lower, upper < alignment.groups.size
  require alignment.is_at_or_below(lower, upper)
  require is_at_least(limits.at_least, upper, kept, alignment)
  require is_at_most(limits.at_most, lower, kept, alignment)
  claim limits.are_in_order()
}

// They're the nearest beds in the fossil's gully that aren't above it, and that aren't below it.
spec fn are_nearest(under: BedId?, over: BedId?, fossil: Fossil, site: Site) -> Bool {
  beds = site.beds
  (if under is some(id) {
    id < beds.size and beds[id].gully == fossil.gully and beds[id].height <= fossil.height
  })
    and (if over is some(id) {
      id < beds.size and beds[id].gully == fossil.gully and beds[id].height >= fossil.height
    })
    and every id, bed in beds {
      if bed.gully == fossil.gully {
        (if bed.height <= fossil.height { under is some(nearest) and id <= nearest })
          and (if bed.height >= fossil.height { over is some(nearest) and id >= nearest })
      }
    }
}

proof fn fossil_is_exact(
  limits: Limits,
  fossil: Fossil,
  under: BedId?,
  over: BedId?,
  kept: [Date],
  alignment: Alignment,
) {
  require can_be_true(kept, alignment), are_nearest(under, over, fossil, alignment.site)
  require if over is some(bed) {
    is_at_least(limits.at_least, alignment.group_of[bed], kept, alignment)
  } else {
    limits.at_least is none
  }

  require if under is some(bed) {
    is_at_most(limits.at_most, alignment.group_of[bed], kept, alignment)
  } else {
    limits.at_most is none
  }

  claim are_exact_for(fossil, limits, kept, alignment)

  if under is some(lower) and over is some(upper) {
    alignment.stays_above(alignment.group_of[lower], lower, upper)
  }

  raised = if under is some(bed) { Int(alignment.group_of[bed]) } else { -1 }
  prove every age: Int {
    if limits.allow(age) { fossil_can_be(age, fossil, kept, alignment) }
  } by {
    youngest_fits(kept, alignment, raised, age)
    nearest_decide(
      youngest(kept, alignment, raised, age),
      fossil,
      age,
      under,
      over,
      kept,
      alignment,
    )
  }
}

// A fossil that fits between the nearest beds fits between all the others.
proof fn nearest_decide(
  history: History,
  fossil: Fossil,
  age: Int,
  under: BedId?,
  over: BedId?,
  kept: [Date],
  alignment: Alignment,
) {
  require history.fits(kept, alignment), are_nearest(under, over, fossil, alignment.site), age >= 0
  require if under is some(bed) { age <= history.age_of[alignment.group_of[bed]] }
  require if over is some(bed) { age >= history.age_of[alignment.group_of[bed]] }
  claim history.buries(fossil, age, alignment)

  group_of = alignment.group_of
  prove every id, bed in alignment.site.beds {
    if bed.gully == fossil.gully {
      (if bed.height <= fossil.height { age <= history.age_of[group_of[id]] })
        and (if bed.height >= fossil.height { age >= history.age_of[group_of[id]] })
    }
  } by {
    if under is some(nearest) and id <= nearest { alignment.stays_above(group_of[id], id, nearest) }
    if over is some(nearest) and id >= nearest {
      alignment.stays_above(group_of[nearest], nearest, id)
    }
  }
}
