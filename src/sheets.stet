// Reads the CSV sheets of beds, pins, fossils, dates and names.
import csv
import unicode
import ./dates { Age, Date, Measurement }
import ./dittos
import ./fossils { Fossil }
import ./names { Naming }
import ./site { Analysis, Bed, BedId, Height, Link, Site }
import ./spelling { Spellings, letters_of, spelled_out }

pub data Mistake { message: Text }

fn Mistake.on_line(line: Size, problem: Str) -> Mistake {
  Mistake { message: "line {line}: {problem}" }
}

const bed_columns: List<Text> = ["gully", "bed", "height"]

const default_oxides: List<Text> = [
  "SiO2", "TiO2", "Al2O3", "Fe2O3", "FeO", "MnO", "MgO", "CaO", "Na2O", "K2O", "P2O5", "Cl", "F",
]

// The columns to use in place of the default oxides, as in "Zr, Nb, CaO".
pub type ChosenOxides { names: List<Text> }

pub ChosenOxides is Shown {
  fn text(self) -> Text { @names.join(",") }
}

pub ChosenOxides is FromText {
  misfit = "must be names between commas, none of them blank, gully, bed or height"

  fn read(text: Str) -> ChosenOxides? {
    names = text.split(',').map(name => "{unicode.trim(name)}")
    if names.any(name => name.is_empty() or bed_columns.has(name.lower_ascii())) { return none }
    ChosenOxides { names }
  }
}

// Nothing is kept of a column that isn't used but its heading.
pub data LoggedBeds { site: Site, unused_columns: List<Text> }

pub fn read_beds(text: Str, chosen: ChosenOxides? = none) -> LoggedBeds {
  sheet = Sheet.read(text, bed_columns)
  other_columns = sheet.columns.filter(column => not bed_columns.has(column))
  oxides = oxide_columns(other_columns, chosen)
  var beds = List<Bed>(), gullies = Spellings.in_any_case()
  for row in sheet.rows {
    beds.push(Bed {
      gully: row.spelled_one_way("gully", edit gullies),
      name: row.text("bed"),
      height: row.height(),
      analysis: row.analysis(oxides),
    })
  }

  site = Site.of(beds) catch e {
    message = match e {
      :same_name(bed) => "{bed.label()} is listed twice"
      :same_label(a, b) =>
        "beds in the gullies {a.gully} and {b.gully} would both print as {a.label()}"
      :same_height(a, b) => "{a.label()} and {b.label()} are at the same height"
    }

    fail Mistake { message }
  }

  LoggedBeds { site, unused_columns: other_columns.filter(column => not oxides.has(column)) }
}

// The columns that are headed by a listed oxide, as the sheet spells and orders them.
fn oxide_columns(columns: [Text], chosen: ChosenOxides?) -> List<Text> {
  listed = chosen?.names else default_oxides
  for oxide in listed {
    match columns.filter(column => unicode.equals_no_case(column, oxide)) {
      [] if chosen is not none => fail Mistake { message: "there's no column named {oxide}" }
      [one, other, ..] => fail Mistake {
        message: "{one} and {other} are two columns for one oxide",
      }
      else => {}
    }
  }

  columns.filter(column => listed.any(oxide => unicode.equals_no_case(column, oxide)))
}

pub fn read_pins(text: Str, site: Site) -> List<Link> {
  var pins = List<Link>()
  for row in Sheet.read(text, ["gully_a", "bed_a", "gully_b", "bed_b"]).rows {
    pins.push(Link { a: row.bed(site, "gully_a", "bed_a"), b: row.bed(site, "gully_b", "bed_b") })
  }

  pins
}

pub fn read_fossils(text: Str, site: Site) -> List<Fossil> {
  var fossils = List<Fossil>(), gullies = Spellings.in_any_case()
  for bed in site.beds { _ = gullies.add(bed.gully) }

  for row in Sheet.read(text, ["fossil", "gully", "height"]).rows {
    gully = row.spelled_one_way("gully", edit gullies)
    fossils.push(Fossil { name: row.text("fossil"), gully, height: row.height() })
  }

  fossils
}

pub fn read_dates(text: Str, site: Site) -> List<Date> {
  var dates = List<Date>()
  for row in Sheet.read(text, ["gully", "bed", "age", "error"]).rows {
    dates.push(Date {
      bed: row.bed(site, "gully", "bed"),
      age: row.measurement("age"),
      error: row.measurement("error"),
    })
  }

  dates
}

pub fn read_names(text: Str, site: Site) -> List<Naming> {
  var namings = List<Naming>(), tuffs = Spellings.by_case()
  for row in Sheet.read(text, ["gully", "bed", "name"]).rows {
    namings.push(Naming { bed: row.bed(site, "gully", "bed"), name: row.tuff_name(edit tuffs) })
  }

  namings
}

// `cells` has only those that aren't blank, by column.
type Row { line: Size, cells: Map<Text, Text> }

// `columns` has only those with a name.
type Sheet { columns: List<Text>, rows: List<Row> }

// This finds the headings itself, since csv.named_reader wouldn't skip every blank row.
fn Sheet.read(text: Str, required: [Text]) -> Sheet {
  if dittos.first_line(text) is some(line) {
    fail Mistake.on_line(
      line,
      "a quote opens a cell that runs on into the next line. "
        + "If it's a ditto mark, write the value out",
    )
  }

  var reader = csv.reader(text, ',')
  headings = next_cells(edit reader) else []
  names: List<Text> = headings.map(heading => {
    if required.has(heading.lower_ascii()) { heading.lower_ascii() } else { heading }
  })

  named = names.filter(name => not name.is_empty())
  if Set.of(named).size < named.size {
    fail Mistake.on_line(reader.line, "two columns have the same name")
  }

  for name in required {
    if not names.has(name) { fail Mistake { message: "there's no column named {name}" } }
  }

  var rows = List<Row>()
  while next_cells(edit reader) is some(cells) {
    if cells.size != names.size {
      fail Mistake.on_line(reader.line, "a row has a different number of cells than the header")
    }

    var row = Row { line: reader.line, cells: Map() }
    for at, cell in cells {
      if cell.is_empty() { continue }
      if names[at].is_empty() { fail row.mistake("\"{cell}\" is in a column with no name") }
      row.cells[names[at]] = cell
    }

    rows.push(row)
  }

  Sheet { columns: named, rows }
}

// The trimmed cells of the next row that isn't blank.
fn next_cells(edit reader: csv.Reader) -> List<Text>? {
  loop {
    has_row = reader.next() catch e { fail Mistake.on_line(e.line, "{e.kind.message()}") }
    if not has_row { return none }
    cells = reader.row.map(cell => "{unicode.trim(cell)}")
    if cells.any(cell => not cell.is_empty()) { return cells }
  }
}

fn Row.mistake(self, problem: Str) -> Mistake { Mistake.on_line(@line, problem) }

fn Row.text(self, column: Str) -> Text {
  @cells.get(column) else fail @mistake("{column} is blank")
}

// If "Area 103" and "Area103" were taken for two gullies, that gully's beds could match each other.
// If they were taken for two tuffs, one could read as lying above itself.
fn Row.spelled_one_way(self, column: Str, edit spellings: Spellings) -> Text {
  name = @text(column)
  if spellings.add(name) is some(known) {
    fail @mistake("the {column} {spelled_out(name)} is spelled {spelled_out(known)} elsewhere")
  }

  name
}

// The report writes "," between groups, "=" between a group's names, and "-" for no group.
fn Row.tuff_name(self, edit tuffs: Spellings) -> Text {
  name = @spelled_one_way("name", edit tuffs)
  if name.has(',') { fail @mistake("the name \"{name}\" has a comma in it") }
  if name.has('=') {
    fail @mistake("the name \"{name}\" has \"=\" in it, so give each name its own row")
  }

  if letters_of(name) is "" | "-" {
    fail @mistake("the name \"{spelled_out(name)}\" would read as no group")
  }

  name
}

fn Row.height(self) -> Height {
  cell = @text("height")
  Height.read(cell)
    else fail @mistake("height has to be metres, with at most 3 decimals, not \"{cell}\"")
}

fn Row.measurement(self, column: Str) -> Measurement {
  cell = @text(column)
  if Age.read(cell) is some(number) and Measurement.of(number) is some(measurement) {
    return measurement
  }

  fail @mistake(
    "{column} has to be millions of years from 0 to 5000, with at most 6 decimals, not \"{cell}\""
  )
}

fn Row.analysis(self, oxides: [Text]) -> Analysis {
  var analysis = Map<Text, F64>()
  for oxide in oxides {
    cell = @cells.get(oxide) else continue
    if cell.to_float() is some(amount) and amount >= 0.0 {
      analysis[oxide] = amount
    } else {
      fail @mistake("the oxide {oxide} has to be blank or a number from 0 up, not \"{cell}\"")
    }
  }

  analysis
}

fn Row.bed(self, site: Site, gully_column: Str, bed_column: Str) -> BedId {
  (gully, name) = (@text(gully_column), @text(bed_column))
  site.find(gully, name) else fail @mistake("there's no bed {gully}/{name}")
}
