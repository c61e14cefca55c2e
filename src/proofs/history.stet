// Shows that dates which agree in pairs can all be true, by making each group as young as it can
// be.
part of history

// The lower date's range doesn't end before the upper one's begins.
pub spec fn is_old_enough(lower: Date, upper: Date, alignment: Alignment) -> Bool {
  upper.bed < alignment.group_of.size
    and if is_in_or_below(lower, alignment.group_of[upper.bed], alignment) {
      lower_end(upper) <= upper_end(lower)
    }
}

pub spec fn agree_in_pairs(dates: [Date], alignment: Alignment) -> Bool {
  every lower in dates {
    every upper in dates { is_old_enough(lower, upper, alignment) }
  }
}

pub proof fn pairs_decide(dates: [Date], alignment: Alignment) {
  claim can_be_true(dates, alignment) == agree_in_pairs(dates, alignment)

  if agree_in_pairs(dates, alignment) { youngest_fits(dates, alignment, 0, 0) }
}

// The highest lower end in or above the group, or else 0.
pub spec fn least_age(group: Int, dates: [Date], alignment: Alignment) -> Int {
  claim result >= 0
  claim every date in dates {
    if is_in_or_above(date, group, alignment) { lower_end(date) <= result }
  }

  claim result == 0 or any date in dates {
    is_in_or_above(date, group, alignment) and lower_end(date) == result
  }

  last = dates.last() else return 0
  before = least_age(group, dates[..dates.size - 1], alignment)
  if is_in_or_above(last, group, alignment) { max(before, lower_end(last)) } else { before }
}

// Each group is as young as it can be, given that `raised` is at least `age` old.
pub spec fn youngest(dates: [Date], alignment: Alignment, raised: Int, age: Int) -> History {
  History {
    age_of: range_list(0, alignment.groups.size).map(group => {
      max(
        least_age(group, dates, alignment),
        if alignment.is_at_or_below(group, raised) { age } else { 0 },
      )
    }),
  }
}

pub proof fn youngest_fits(dates: [Date], alignment: Alignment, raised: Int, age: Int) {
  require agree_in_pairs(dates, alignment)
  require every date in dates {
    if is_in_or_below(date, raised, alignment) { age <= upper_end(date) }
  }

  claim youngest(dates, alignment, raised, age).fits(dates, alignment)

  history = youngest(dates, alignment, raised, age)
  prove every upper in 0..alignment.groups.size {
    every lower in 0..alignment.groups.size {
      if alignment.is_at_or_below(lower, upper) { history.age_of[lower] >= history.age_of[upper] }
    }
  } by {
    lower_is_older(dates, alignment, lower, upper)
    if alignment.is_at_or_below(upper, raised) {
      alignment.below_is_transitive(lower, upper, raised)
    }
  }
}

proof fn lower_is_older(dates: [Date], alignment: Alignment, lower: Int, upper: Int) {
  require alignment.is_at_or_below(lower, upper)
  claim least_age(lower, dates, alignment) >= least_age(upper, dates, alignment)

  prove every date in dates {
    if is_in_or_above(date, upper, alignment) { is_in_or_above(date, lower, alignment) }
  } by {
    alignment.below_is_transitive(lower, upper, alignment.group_of[date.bed])
  }
}
