import random
import ./csv_sheet { Mistake }
import ./sheets {
  heading, mistake_in, read_dates, read_fossils, read_names, read_pins, site_in, two_bed_site,
}

const run_on_problem =
  "a quote opens a cell that runs on into the next line. If it's a ditto mark, write the value out"

table Kind | headings: Str                 | cells: Str {
  beds     | "gully,bed,height"            | "A,b#,#"
  pins     | "gully_a,bed_a,gully_b,bed_b" | "A,x,B,x"
  fossils  | "fossil,gully,height"         | "f#,A,#"
  dates    | "gully,bed,age,error"         | "A,x,#,1"
  names    | "gully,bed,name"              | "A,x,T#"
}

fn Kind.count_rows(self, sheet: Str) -> Int {
  site = two_bed_site()
  match self {
    :beds => site_in(sheet).beds.size
    :pins => read_pins(sheet, site).size
    :fossils => read_fossils(sheet, site).size
    :dates => read_dates(sheet, site).size
    :names => read_names(sheet, site).size
  }
}

const safe_notes: List<Text> = [
  "",
  "grey",
  `""`,
  `""""`,
  `", and fine"`,
  `" "", as above"`,
  "\"grey,\nfine\"",
  "\" grey\n\n,\"",
  "\"\"\"\n\"\"\"",
  "\"6\"\",\n7\"\"\n\"",
]

// Bare ditto marks, and the cells that CSV can't tell from a pair of them.
const run_on_notes: List<Text> = [
  `"`,
  `"`,
  `"`,
  `" `,
  "\"\t\u{a0}",
  "\"\ngrey\"",
  "\" , \"\"grey\"\"\nfine\"",
  "\"\rgrey\"",
]

test "every row that's typed is read, or else the first ditto's line is named" (
  kind: Kind,
  seed: u32,
) {
  var rng = random.new(seed)
  ending = ["\n", "\r\n"][rng.below(2)]
  var sheet: Text = ["", "\u{feff}"][rng.below(2)], first_run_on: Int? = none
  (column, row_count) = (rng.below(kind.headings.count(",") + 2), rng.below(6))
  for row in 0..=row_count {
    var cells = kind.cells.replace("#", "{row}").split(',').map(cell => "{cell}")
    var notes = List.filled_by(2, _ => safe_notes[rng.below(safe_notes.size)])
    if row == 0 {
      cells = kind.headings.split(',').map(cell => "{cell}")
      notes = ["\"field\nnote\"", "remark"]
    }

    if rng.chance(0.2) {
      notes[1] = run_on_notes[rng.below(run_on_notes.size)]
      first_run_on = first_run_on else (1 + sheet.count("\n") + notes[0].count("\n"))
    }

    cells.insert(column, notes.join(","))
    sheet += "{cells.join(",")}\n".replace("\n", ending)
  }

  if first_run_on is some(line) {
    expect kind.count_rows(sheet) fails Mistake { message: "line {line}: {run_on_problem}" }
  } else {
    expect kind.count_rows(sheet) == row_count
  }
}

test "ditto marks are refused in a column that's used, and on rows that hold nothing else" {
  rows = each("\",y,2,2\n\",z,3,3", "A,\",2,2\nA,\",3,3", "A,y,2,\"\nA,z,3,\"", "\"\n\"")
  expect mistake_in("{heading}A,x,1,2\n{rows}") == "line 3: {run_on_problem}"
}
