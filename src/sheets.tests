const heading = "gully,bed,height,FeO\n"

fn mistake_in(text: Str) -> Text {
  _ = read_beds(text) catch e { return e.message }
  "no mistake"
}

test "a sheet is read as a spreadsheet saves it" {
  site =
    read_beds("\u{feff}Height, Gully ,FeO,BED,CaO,\r\n,,,,,\r\n-1.5,\"Aloe, N\", 3.1 ,T1,,\r\n")
  analysis: Analysis = Map.of_pairs([("FeO", 3.1)])
  expect site.beds == [Bed { gully: "Aloe, N", name: "T1", height: -1.5, analysis }]
}

test "mistakes in the beds are refused, and named" {
  expect mistake_in("") == "there's no column named gully"
  expect mistake_in("gully,bed,FeO\n") == "there's no column named height"
  expect mistake_in("gully,bed,height,\nA,x,1,2") == `line 2: "2" is in a column with no name`
  expect mistake_in("{heading}A,,1,2") == "line 2: bed is blank"
  expect mistake_in("{heading}A,x,1").starts_with("line 2: ")
  expect mistake_in("{heading}A,x,1,2\nA,x,2,2") == "A/x is listed twice"
  expect mistake_in("{heading}A,x,1,2\nA,y,1.0,2") == "A/x and A/y are at the same height"
  expect mistake_in("{heading}A,x,1,2\na,y,2,2") == "line 3: the gully a is spelled A elsewhere"
}

test "a gully isn't taken for two because of a space or an unseen character" {
  (typed, shown) = each(
    ("Aloe  N", "Aloe  N"),
    ("Aloe\u{a0}N", "Aloe<U+00A0>N"),
    ("Aloe N\u{200e}", "Aloe N<U+200E>"),
  )
  expect mistake_in("{heading}Aloe N,x,1,2\n{typed},y,2,2")
    == "line 3: the gully {shown} is spelled Aloe N elsewhere"
}

test "a height has to be exact" {
  cell = each("1m", "1.0001", "1e30")
  expect mistake_in("{heading}A,x,{cell},2")
    == "line 2: height has to be metres, with at most 3 decimals, not \"{cell}\""
}

test "an amount has to be a number that could be measured" {
  cell = each("-0.1", "nan", "inf", "1e999", "n.d.")
  expect mistake_in("{heading}A,x,1,{cell}")
    == "line 2: the oxide FeO has to be blank or a number from 0 up, not \"{cell}\""
}

test "a pin has to name beds that exist" {
  site = read_beds("{heading}B,x,1,2\nA,x,1,2")
  expect read_pins("gully_a,bed_a,gully_b,bed_b\nB,x,A,x", site) == [Link { a: 1, b: 0 }]
  expect read_pins("gully_a,bed_a,gully_b,bed_b\nB,x,A,y", site) fails Mistake {
    message: "line 2: there's no bed A/y",
  }
}

test "a fossil may be in a gully with no ash, but not in a misspelled one" {
  site = read_beds("{heading}A,x,1,2")
  expect read_fossils("fossil,gully,height,finder\njaw,Z,2.5,Kamoya", site)
    == [Fossil { name: "jaw", gully: "Z", height: 2.5 }]
  expect read_fossils("fossil,gully,height\njaw,a,2.5", site) fails Mistake {
    message: "line 2: the gully a is spelled A elsewhere",
  }
}

test "a damaged sheet is read or refused, without a panic" (position: u16, new_byte: u8?) {
  var input = concat([heading, "A,x,1.5,2\nA,\"y\",2.5,\nB,x,-1,0.25\n"])
  index = Int(position) % input.size
  if new_byte is some(byte) { input[index] = byte } else { input.truncate(index) }
  _ = mistake_in(input.utf8_lossy())
}
