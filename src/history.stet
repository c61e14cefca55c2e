// What it means for dates to be true. Only claims use this, and it counts ages in years.
import ./alignment { Alignment }
import ./dates { Date }
import ./fossils { Fossil }

part proofs/history

// An age for each group.
pub spec data History { age_of: List<Int> }

pub spec fn can_be_true(dates: [Date], alignment: Alignment) -> Bool {
  any history: History { history.fits(dates, alignment) }
}

pub spec fn group_can_be(age: Int, group: Int, dates: [Date], alignment: Alignment) -> Bool {
  any history: History {
    history.fits(dates, alignment) and history.age_of.get(group) == age
  }
}

pub spec fn fossil_can_be(age: Int, fossil: Fossil, dates: [Date], alignment: Alignment) -> Bool {
  any history: History {
    history.fits(dates, alignment) and history.buries(fossil, age, alignment)
  }
}

// The fossil is no older than any bed under it in its gully, and no younger than any over it.
pub spec fn History.buries(self, fossil: Fossil, age: Int, alignment: Alignment) -> Bool {
  age >= 0 and @age_of.size == alignment.groups.size and every id, bed in alignment.site.beds {
    if bed.gully == fossil.gully {
      (if bed.height <= fossil.height { age <= @age_of[alignment.group_of[id]] })
        and (if bed.height >= fossil.height { age >= @age_of[alignment.group_of[id]] })
    }
  }
}

// No group is younger than one that lies above it, and each dated bed is within its error.
pub spec fn History.fits(self, dates: [Date], alignment: Alignment) -> Bool {
  @age_of.size == alignment.groups.size
    and (every age in @age_of { age >= 0 })
    and (every upper in 0..@age_of.size {
      every lower in 0..@age_of.size {
        if alignment.is_at_or_below(lower, upper) { @age_of[lower] >= @age_of[upper] }
      }
    })
    and every date in dates {
      date.bed < alignment.group_of.size
        and lower_end(date) <= @age_of[alignment.group_of[date.bed]] <= upper_end(date)
    }
}

pub spec fn lower_end(date: Date) -> Int { max(date.age.units - date.error.units, 0) }
pub spec fn upper_end(date: Date) -> Int { date.age.units + date.error.units }

pub spec fn is_in_or_above(date: Date, group: Int, alignment: Alignment) -> Bool {
  date.bed < alignment.group_of.size
    and alignment.is_at_or_below(group, alignment.group_of[date.bed])
}

pub spec fn is_in_or_below(date: Date, group: Int, alignment: Alignment) -> Bool {
  date.bed < alignment.group_of.size
    and alignment.is_at_or_below(alignment.group_of[date.bed], group)
}
