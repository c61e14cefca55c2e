// The modules that the readers call are tested through these helpers too.
pub const heading = "gully,bed,height,FeO\n"

pub fn mistake_in(text: Str) -> Text {
  _ = read_beds(text, none) catch e { return e.message }
  "no mistake"
}

pub fn site_in(text: Str) -> Site { read_beds(text, none).site }

// A/x is bed 0, though B/x comes first in the sheet.
pub fn two_bed_site() -> Site { site_in("{heading}B,x,1,2\nA,x,1,2") }

test "mistakes in the beds are refused, and named" {
  expect mistake_in("") == "there's no column named gully"
  expect mistake_in("gully,bed,FeO\n") == "there's no column named height"
  expect mistake_in("gully,bed,height,\nA,x,1,2") == `line 2: "2" is in a column with no name`
  expect mistake_in("{heading}A,,1,2") == "line 2: bed is blank"
  expect mistake_in("{heading}A,x,1").starts_with("line 2: ")
  expect mistake_in("{heading}A,x,1,2\nA,x,2,2") == "A/x is listed twice"
  expect mistake_in("{heading}A,x,1,2\nA,y,1.0,2") == "A/x and A/y are at the same height"
  expect mistake_in("{heading}A,x,1,2\na,y,2,2") == "line 3: the gully a is spelled A elsewhere"
}

test "a height has to be exact" {
  cell = each("1m", "1.0001", "1e30")
  expect mistake_in("{heading}A,x,{cell},2")
    == "line 2: height has to be metres, with at most 3 decimals, not \"{cell}\""
}

test "an amount has to be a number that could be measured" {
  cell = each("-0.1", "nan", "inf", "1e999", "n.d.")
  expect mistake_in("{heading}A,x,1,{cell}")
    == "line 2: the oxide FeO has to be blank or a number from 0 up, not \"{cell}\""
}

test "a pin has to name beds that exist" {
  site = two_bed_site()
  expect read_pins("gully_a,bed_a,gully_b,bed_b\nB,x,A,x", site) == [Link { a: 1, b: 0 }]
  expect read_pins("gully_a,bed_a,gully_b,bed_b\nB,x,A,y", site) fails Mistake {
    message: "line 2: there's no bed A/y",
  }
}

test "a fossil may be in a gully with no ash, but not in a misspelled one" {
  site = site_in("{heading}A,x,1,2")
  expect read_fossils("fossil,gully,height,finder\njaw,Z,2.5,Kamoya", site)
    == [Fossil { name: "jaw", gully: "Z", height: 2.5 }]
  expect read_fossils("fossil,gully,height\njaw,a,2.5", site) fails Mistake {
    message: "line 2: the gully a is spelled A elsewhere",
  }
}

fn dates_in(text: Str) -> List<Date> { read_dates(text, two_bed_site()) }

test "dates are read in order, under headings in any case and order" {
  expect dates_in(
    "\nError,lab,AGE,bed,gully\n0,run 7,5000,x,B\n,,\n5000,, 0.000001 ,x,B\n1E-06,,0,x,A"
  )
    == [
      Date { bed: 1, age: 5000, error: 0 },
      Date { bed: 1, age: 0.000001, error: 5000 },
      Date { bed: 0, age: 0, error: 0.000001 },
    ]
}

test "a date needs both numbers, and a bed that exists" {
  (sheet, message) = each(
    ("gully,bed,age\nA,x,1", "there's no column named error"),
    ("gully,bed,age,error\nA,x,1,", "line 2: error is blank"),
    ("gully,bed,age,error\nA,x,,1", "line 2: age is blank"),
    ("gully,bed,age,error\nA,y,1,1", "line 2: there's no bed A/y"),
  )
  expect dates_in(sheet) fails Mistake { message }
}

test "an age or an error has to be exact, and from 0 to 5000" {
  cell = each("-0.000001", "5000.000001", "1.0000001", "1e30", "nan", "1.5 Ma", "2%")
  (column, cells) = each(("age", "{cell},1"), ("error", "1,{cell}"))
  expect dates_in("gully,bed,age,error\nA,x,{cells}") fails Mistake {
    message: "line 2: {column} has to be millions of years from 0 to 5000, "
      + "with at most 6 decimals, not \"{cell}\"",
  }
}

pub fn names_in(text: Str) -> List<Naming> { read_names(text, two_bed_site()) }

test "names are read in order, as written but for the spaces at their ends" {
  expect names_in("\nName,note,BED,Gully\n  Lower  Okote\u{a0},grey,x,B\n,,\nKBS,,x,A\nkbs,,x,A")
    == [
      Naming { bed: 1, name: "Lower  Okote" },
      Naming { bed: 0, name: "KBS" },
      Naming { bed: 0, name: "kbs" },
    ]
}

test "a name needs a bed that exists, and can't be blank or hold a comma" {
  (sheet, message) = each(
    ("gully,bed\nA,x", "there's no column named name"),
    ("gully,bed,name\nA,y,KBS", "line 2: there's no bed A/y"),
    ("gully,bed,name\nA,x, ", "line 2: name is blank"),
    ("gully,bed,name\nA,x,\"Okote, lower\"", `line 2: the name "Okote, lower" has a comma in it`),
    (
      "gully,bed,name\nA,x,Okote, lower",
      "line 2: a row has a different number of cells than the header",
    ),
  )
  expect names_in(sheet) fails Mistake { message }
}
