// Reads the sheets of beds, pins, fossils, dates and names.
import ./csv_sheet { Mistake, Row, Sheet }
import ./dates { Age, Date, Measurement }
import ./fossils { Fossil }
import ./name_rules
import ./names { Naming }
import ./oxides { ChosenOxides, bed_columns, oxide_columns }
import ./site { Analysis, Bed, BedId, Height, Link, Site }
import ./spelling { Spellings, spelled_out }

// Nothing is kept of a column that isn't used but its heading.
pub data LoggedBeds { site: Site, unused_columns: List<Text> }

pub fn read_beds(text: Str, chosen: ChosenOxides?) -> LoggedBeds {
  sheet = Sheet.read(text, bed_columns)
  other_columns = sheet.columns.filter(column => not bed_columns.has(column))
  oxides = oxide_columns(other_columns, chosen)
  var beds = List<Bed>(), gullies = Spellings.in_any_case()
  for row in sheet.rows {
    beds.push(Bed {
      gully: spelled_one_way(row, "gully", edit gullies),
      name: row.text("bed"),
      height: height_in(row),
      analysis: analysis_in(row, oxides),
    })
  }

  site = Site.of(beds) catch e {
    message = match e {
      :same_name(bed) => "{bed.label()} is listed twice"
      :same_label(a, b) =>
        "beds in the gullies {a.gully} and {b.gully} would both print as {a.label()}"
      :same_height(a, b) => "{a.label()} and {b.label()} are at the same height"
    }

    fail Mistake { message }
  }

  LoggedBeds { site, unused_columns: other_columns.filter(column => not oxides.has(column)) }
}

pub fn read_pins(text: Str, site: Site) -> List<Link> {
  var pins = List<Link>()
  for row in Sheet.read(text, ["gully_a", "bed_a", "gully_b", "bed_b"]).rows {
    pins.push(Link {
      a: bed_in(row, site, "gully_a", "bed_a"),
      b: bed_in(row, site, "gully_b", "bed_b"),
    })
  }

  pins
}

pub fn read_fossils(text: Str, site: Site) -> List<Fossil> {
  var fossils = List<Fossil>(), gullies = Spellings.in_any_case()
  for bed in site.beds { _ = gullies.add(bed.gully) }

  for row in Sheet.read(text, ["fossil", "gully", "height"]).rows {
    gully = spelled_one_way(row, "gully", edit gullies)
    fossils.push(Fossil { name: row.text("fossil"), gully, height: height_in(row) })
  }

  fossils
}

pub fn read_dates(text: Str, site: Site) -> List<Date> {
  var dates = List<Date>()
  for row in Sheet.read(text, ["gully", "bed", "age", "error"]).rows {
    dates.push(Date {
      bed: bed_in(row, site, "gully", "bed"),
      age: measurement_in(row, "age"),
      error: measurement_in(row, "error"),
    })
  }

  dates
}

pub fn read_names(text: Str, site: Site) -> List<Naming> {
  var namings = List<Naming>(), tuffs = Spellings.by_case()
  for row in Sheet.read(text, ["gully", "bed", "name"]).rows {
    bed = bed_in(row, site, "gully", "bed")
    name = spelled_one_way(row, "name", edit tuffs)
    if name_rules.problem_with(name) is some(problem) { fail row.mistake(problem) }
    namings.push(Naming { bed, name })
  }

  namings
}

// If "Area 103" and "Area103" were taken for two gullies, that gully's beds could match each other.
// If they were taken for two tuffs, one could read as lying above itself.
fn spelled_one_way(row: Row, column: Str, edit spellings: Spellings) -> Text {
  name = row.text(column)
  if spellings.add(name) is some(known) {
    fail row.mistake("the {column} {spelled_out(name)} is spelled {spelled_out(known)} elsewhere")
  }

  name
}

fn height_in(row: Row) -> Height {
  cell = row.text("height")
  Height.read(cell)
    else fail row.mistake("height has to be metres, with at most 3 decimals, not \"{cell}\"")
}

fn measurement_in(row: Row, column: Str) -> Measurement {
  cell = row.text(column)
  if Age.read(cell) is some(number) and Measurement.of(number) is some(measurement) {
    return measurement
  }

  fail row.mistake(
    "{column} has to be millions of years from 0 to 5000, with at most 6 decimals, not \"{cell}\""
  )
}

fn analysis_in(row: Row, oxides: [Text]) -> Analysis {
  var analysis = Map<Text, F64>()
  for oxide in oxides {
    cell = row.cells.get(oxide) else continue
    if cell.to_float() is some(amount) and amount >= 0.0 {
      analysis[oxide] = amount
    } else {
      fail row.mistake("the oxide {oxide} has to be blank or a number from 0 up, not \"{cell}\"")
    }
  }

  analysis
}

fn bed_in(row: Row, site: Site, gully_column: Str, bed_column: Str) -> BedId {
  (gully, name) = (row.text(gully_column), row.text(bed_column))
  site.find(gully, name) else fail row.mistake("there's no bed {gully}/{name}")
}
