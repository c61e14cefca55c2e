// Settles which of the dates measured on beds can be kept, once the beds have been matched.
import bitset { BitSet }
import ./alignment { Alignment }
import ./contradiction { Climb }
import ./history { can_be_true, is_old_enough, lower_end, pairs_decide, upper_end }
import ./site { BedId, Link }

// Millions of years.
pub type Age = Decimal(6)

// An age or an error, as the sheet gives it.
pub type Measurement = Age where 0 <= it <= 5000

pub data Date { bed: BedId, age: Measurement, error: Measurement }

pub fn Date.youngest(self) -> Age {
  claim result.units == lower_end(self)

  if @error > @age { 0 } else { @age - @error }
}

pub fn Date.oldest(self) -> Age {
  claim result.units == upper_end(self)

  @age + @error
}

// Why the ages of two dated beds depend on each other.
pub type Relation = one_bed | one_group | ordered(Climb)

// `earlier` is the position in the sheet of a date that was kept.
pub data Conflict { earlier: Size, relation: Relation }

pub data Verdict { date: Date, conflict: Conflict? }

// A chain leads up from the bed whose date is too young.
spec fn Relation.explains(self, kept: Date, refused: Date, alignment: Alignment) -> Bool {
  (younger, older) = if kept.age < refused.age { (kept, refused) } else { (refused, kept) }
  upper_end(younger) < lower_end(older) and match self {
    :one_bed => kept.bed == refused.bed
    :one_group => kept.bed != refused.bed and alignment.matches(kept.bed, refused.bed)
    :ordered(climb) =>
      climb.bottom == younger.bed and climb.top == older.bed and climb.is_true_of(alignment)
  }
}

// It names the first kept date in `before` that this date can't be true with, and says why.
spec fn Conflict.is_true_of(self, date: Date, before: [Verdict], alignment: Alignment) -> Bool {
  @earlier < before.size
    and before[@earlier].conflict is none
    and not can_be_true([before[@earlier].date, date], alignment)
    and (every verdict in before[..@earlier] {
      if verdict.conflict is none { can_be_true([verdict.date, date], alignment) }
    })
    and @relation.explains(before[@earlier].date, date, alignment)
}

// Keeps each date that can be true together with the ones kept before it.
pub fn settle(alignment: Alignment, dates: [Date]) -> List<Verdict> {
  require dates.all(date => date.bed < alignment.group_of.size)
  claim result.map(verdict => verdict.date) == dates
  claim can_be_true(kept_in(result), alignment)
  claim every at, verdict in result {
    if verdict.conflict is some(conflict) {
      conflict.is_true_of(verdict.date, result[..at], alignment)
    }
  }

  at_or_below = alignment.at_or_below()
  var verdicts = List<Verdict>()
  for date in dates {
    invariant every one in verdicts {
      every other in verdicts {
        if one.conflict is none and other.conflict is none {
          is_old_enough(one.date, other.date, alignment)
        }
      }
    }

    verdicts.push(Verdict {
      date,
      conflict: first_conflict(date, verdicts, alignment, at_or_below),
    })
  }

  proof pairs_decide(kept_in(verdicts), alignment)
  verdicts
}

// Comparing dates in pairs is enough, since dates that agree in pairs can all be true at once.
fn first_conflict(
  date: Date,
  before: [Verdict],
  alignment: Alignment,
  at_or_below: [BitSet],
) -> Conflict? {
  proved require alignment.is_tabled_in(at_or_below), date.bed < alignment.group_of.size
  proved require every verdict in before { verdict.date.bed < alignment.group_of.size }
  claim if result is some(conflict) {
    conflict.is_true_of(date, before, alignment)
  } else {
    every verdict in before {
      if verdict.conflict is none {
        is_old_enough(date, verdict.date, alignment)
          and is_old_enough(verdict.date, date, alignment)
      }
    }
  }

  prove every verdict in before {
    can_be_true([verdict.date, date], alignment)
      == (is_old_enough(date, verdict.date, alignment)
        and is_old_enough(verdict.date, date, alignment))
  } by {
    pairs_decide([verdict.date, date], alignment)
  }

  earlier = try before.find_where(each => {
    each.conflict is none
      and (is_too_young(date, each.date, alignment, at_or_below)
        or is_too_young(each.date, date, alignment, at_or_below))
  })

  Conflict { earlier, relation: relation_between(alignment, before[earlier].date.bed, date.bed) }
}

pub fn kept_in(verdicts: [Verdict]) -> List<Date> {
  claim every date: Date {
    result.has(date) == verdicts.has(Verdict { date, conflict: none })
  }

  verdicts.filter(verdict => verdict.conflict is none).map(verdict => verdict.date)
}

// The rocks make `lower` at least as old as `upper`, but all of its range is younger.
fn is_too_young(lower: Date, upper: Date, alignment: Alignment, at_or_below: [BitSet]) -> Bool {
  lower.oldest() < upper.youngest()
    and at_or_below[alignment.group_of[upper.bed]].has(alignment.group_of[lower.bed])
}

fn relation_between(alignment: Alignment, a: BedId, b: BedId) -> Relation {
  link = Link { a, b }
  if a == b { return :one_bed }
  if alignment.keeps(link) { return :one_group }
  :ordered(contradiction.find(alignment, link) else panic("the gullies order the two groups"))
}
