import random
import ./sheets { heading, mistake_in, site_in }
import ./site { Analysis, Bed }

test "a sheet is read as a spreadsheet saves it" {
  site = site_in("\u{feff}Height, Gully ,FeO,BED,CaO,\r\n,,,,,\r\n-1.5,\"Aloe, N\", 3.1 ,T1,,\r\n")
  analysis: Analysis = Map.of_pairs([("FeO", 3.1)])
  expect site.beds == [Bed { gully: "Aloe, N", name: "T1", height: -1.5, analysis }]
}

test "a blank row is skipped, even above the headings or with too few cells" {
  sheet = each(",,,\n{heading}A,x,1,2", "{heading}A,x,1,2\n \n", "{heading},,\nA,x,1,2")
  expect site_in(sheet).beds.size == 1
}

test "blank rows of any width, anywhere, change nothing but the line numbers" (seed: u32) {
  var rng = random.new(seed), sheet = ""
  lines = [heading, "A,x,1,2\n", "B,y,1,\n"]
  for line in [lines[0], lines[1], lines[2], ""] {
    for _ in 0..rng.below(3) {
      cells = List.filled_by(rng.below(7), _ => ["", " ", "\t", `""`][rng.below(4)])
      sheet += "{cells.join(",")}\n"
    }

    sheet += line
  }

  expect site_in(sheet).beds == site_in(lines.join("")).beds
  expect mistake_in("{sheet}C,,1,2") == "line {sheet.count("\n") + 1}: bed is blank"
}

test "a row has to be as wide as the headings, and no heading may repeat" {
  expect mistake_in(heading + each("A,x,1", "A,x,1,2,", "A,x,1,2,3"))
    == "line 2: a row has a different number of cells than the header"
  expect mistake_in("gully,bed,height,FeO,{each("FeO", " FeO ", "Height")}")
    == "line 1: two columns have the same name"
  expect mistake_in("gully,bed,height,,\nA,x,1,,") == "no mistake"
}

test "invalid CSV is a mistake too, on its own line" {
  expect mistake_in("{heading}A,x,1,2\nA,\"y,2,2") == "line 3: a quote isn't closed"
}

test "a damaged sheet is read or refused, without a panic" (position: u16, new_byte: u8?) {
  var input = concat([heading, "A,x,1.5,2\nA,\"y\",2.5,\nB,x,-1,0.25\n"])
  index = Int(position) % input.size
  if new_byte is some(byte) { input[index] = byte } else { input.truncate(index) }
  _ = mistake_in(input.utf8_lossy())
}
