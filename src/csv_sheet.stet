// Reads a CSV sheet as rows of named cells, whatever the sheet is about.
import csv
import unicode
import ./dittos

pub data Mistake { message: Text }

fn Mistake.on_line(line: Size, problem: Str) -> Mistake {
  Mistake { message: "line {line}: {problem}" }
}

// `cells` has only those that aren't blank, by column.
pub type Row { line: Size, pub readonly cells: Map<Text, Text> }

// `columns` has only those with a name.
pub type Sheet { pub readonly columns: List<Text>, pub readonly rows: List<Row> }

// This finds the headings itself, since csv.named_reader wouldn't skip every blank row.
pub fn Sheet.read(text: Str, required: [Text]) -> Sheet {
  if dittos.line_of_first_run_on_cell(text) is some(line) {
    fail Mistake.on_line(
      line,
      "a quote opens a cell that runs on into the next line. "
        + "If it's a ditto mark, write the value out",
    )
  }

  var reader = csv.reader(text, ',')
  headings = next_cells(edit reader) else []
  names: List<Text> = headings.map(heading => {
    if required.has(heading.lower_ascii()) { heading.lower_ascii() } else { heading }
  })

  named = names.filter(name => not name.is_empty())
  if Set.of(named).size < named.size {
    fail Mistake.on_line(reader.line, "two columns have the same name")
  }

  for name in required {
    if not names.has(name) { fail Mistake { message: "there's no column named {name}" } }
  }

  var rows = List<Row>()
  while next_cells(edit reader) is some(cells) {
    if cells.size != names.size {
      fail Mistake.on_line(reader.line, "a row has a different number of cells than the header")
    }

    var row = Row { line: reader.line, cells: Map() }
    for at, cell in cells {
      if cell.is_empty() { continue }
      if names[at].is_empty() { fail row.mistake("\"{cell}\" is in a column with no name") }
      row.cells[names[at]] = cell
    }

    rows.push(row)
  }

  Sheet { columns: named, rows }
}

// The trimmed cells of the next row that isn't blank.
fn next_cells(edit reader: csv.Reader) -> List<Text>? {
  loop {
    has_row = reader.next() catch e { fail Mistake.on_line(e.line, "{e.kind.message()}") }
    if not has_row { return none }
    cells = reader.row.map(cell => "{unicode.trim(cell)}")
    if cells.any(cell => not cell.is_empty()) { return cells }
  }
}

pub fn Row.mistake(self, problem: Str) -> Mistake { Mistake.on_line(@line, problem) }

pub fn Row.text(self, column: Str) -> Text {
  @cells.get(column) else fail @mistake("{column} is blank")
}
