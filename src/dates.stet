// Settles which of the dates measured on beds can be kept, once the beds have been matched.
import bitset { BitSet }
import ./alignment { Alignment }
import ./contradiction { Climb }
import ./site { BedId, Link }

// Millions of years.
pub type Age = Decimal(6)

// An age or an error, as the sheet gives it.
pub type Measurement = Age where 0 <= it <= 5000

pub data Date { bed: BedId, age: Measurement, error: Measurement }

pub fn Date.youngest(self) -> Age {
  if @error > @age { 0 } else { @age - @error }
}

pub fn Date.oldest(self) -> Age { @age + @error }

// Why the ages of two dated beds depend on each other.
pub type Relation = one_bed | one_group | ordered(Climb)

// `earlier` is the position in the sheet of a date that was kept.
pub data Conflict { earlier: Size, relation: Relation }

pub data Verdict { date: Date, conflict: Conflict? }

// Keeps each date that can be true together with the ones kept before it.
pub fn settle(alignment: Alignment, dates: [Date]) -> List<Verdict> {
  at_or_below = alignment.at_or_below()
  var verdicts = List<Verdict>()
  for date in dates {
    // Comparing dates in pairs is enough, since dates that agree in pairs can all be true at once.
    first_against = verdicts.find_where(each => {
      each.conflict is none
        and (is_too_young(date, each.date, alignment, at_or_below)
          or is_too_young(each.date, date, alignment, at_or_below))
    })

    conflict = first_against.map(earlier => Conflict {
      earlier,
      relation: relation_between(alignment, verdicts[earlier].date.bed, date.bed),
    })

    verdicts.push(Verdict { date, conflict })
  }

  verdicts
}

pub fn kept_in(verdicts: [Verdict]) -> List<Date> {
  verdicts.filter(verdict => verdict.conflict is none).map(verdict => verdict.date)
}

// The rocks make `lower` at least as old as `upper`, but all of its range is younger.
fn is_too_young(lower: Date, upper: Date, alignment: Alignment, at_or_below: [BitSet]) -> Bool {
  lower.oldest() < upper.youngest()
    and at_or_below[alignment.group_of[upper.bed]].has(alignment.group_of[lower.bed])
}

fn relation_between(alignment: Alignment, a: BedId, b: BedId) -> Relation {
  link = Link { a, b }
  if a == b { return :one_bed }
  if alignment.keeps(link) { return :one_group }
  :ordered(contradiction.find(alignment, link) else panic("the gullies order the two groups"))
}
