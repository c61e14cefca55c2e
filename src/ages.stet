// Carries the kept dates through the shared order, to limit the age of each group and fossil.
import ./alignment { Alignment }
import ./dates { Age, Date }
import ./fossils { Bracket }
import ./site { BedId }

// `bed` is the dated bed that sets the limit.
pub data Limit { age: Age, bed: BedId }

pub data Limits { at_least: Limit?, at_most: Limit? }

// Where dates tie, the earlier one sets the limit.
pub fn of_groups(alignment: Alignment, kept: [Date]) -> List<Limits> {
  at_or_below = alignment.at_or_below()
  group_of = alignment.group_of
  List.filled_by(alignment.groups.size, group => {
    in_or_above = kept.filter(date => at_or_below[group_of[date.bed]].has(group))
    in_or_below = kept.filter(date => at_or_below[group].has(group_of[date.bed]))
    Limits { at_least: highest_lower_end(in_or_above), at_most: lowest_upper_end(in_or_below) }
  })
}

// A fossil is no younger than the bed above it, and no older than the bed below.
pub fn of_fossil(alignment: Alignment, group_ages: [Limits], beds: Bracket) -> Limits {
  group_of = alignment.group_of
  if beds.within is some(bed) { return group_ages[group_of[bed]] }
  Limits {
    at_least: if beds.above is some(bed) { group_ages[group_of[bed]].at_least } else { none },
    at_most: if beds.below is some(bed) { group_ages[group_of[bed]].at_most } else { none },
  }
}

fn highest_lower_end(dates: [Date]) -> Limit? {
  date = try dates.max_by(each => each.youngest())
  Limit { age: date.youngest(), bed: date.bed }
}

fn lowest_upper_end(dates: [Date]) -> Limit? {
  date = try dates.min_by(each => each.oldest())
  Limit { age: date.oldest(), bed: date.bed }
}
