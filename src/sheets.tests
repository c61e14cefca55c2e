import random { Rng }
import unicode

pub const heading = "gully,bed,height,FeO\n"

pub fn mistake_in(text: Str) -> Text {
  _ = read_beds(text, none) catch e { return e.message }
  "no mistake"
}

pub fn site_in(text: Str) -> Site { read_beds(text, none).site }

// A/x is bed 0, though B/x comes first in the sheet.
pub fn two_bed_site() -> Site { site_in("{heading}B,x,1,2\nA,x,1,2") }

test "mistakes in the beds are refused, and named" {
  expect mistake_in("") == "there's no column named gully"
  expect mistake_in("gully,bed,FeO\n") == "there's no column named height"
  expect mistake_in("gully,bed,height,\nA,x,1,2") == `line 2: "2" is in a column with no name`
  expect mistake_in("{heading}A,,1,2") == "line 2: bed is blank"
  expect mistake_in("{heading}A,x,1").starts_with("line 2: ")
  expect mistake_in("{heading}A,x,1,2\nA,x,2,2") == "A/x is listed twice"
  expect mistake_in("{heading}A,x,1,2\nA,y,1.0,2") == "A/x and A/y are at the same height"
  expect mistake_in("{heading}A,x,1,2\na,y,2,2") == "line 3: the gully a is spelled A elsewhere"
}

test "a gully isn't taken for two because of a space or an unseen character" {
  (typed, shown) = each(
    ("Aloe  N", "Aloe  N"),
    ("Aloe\u{a0}N", "Aloe<U+00A0>N"),
    ("Aloe N\u{200e}", "Aloe N<U+200E>"),
  )
  expect mistake_in("{heading}Aloe N,x,1,2\n{typed},y,2,2")
    == "line 3: the gully {shown} is spelled Aloe N elsewhere"
}

test "a gully isn't taken for two because a space is missing, or has no width" {
  (known, typed, shown) = each(
    ("Area 103", "Area103", "Area103"),
    ("Aloe-N", "Aloe - N", "Aloe - N"),
    ("Area 103", "Area\u{200b}103", "Area<U+200B>103"),
    ("1 11", "1\u{200b}11", "1<U+200B>11"),
    ("111", "1\u{200b}11", "1<U+200B>11"),
  )
  problem = "the gully {shown} is spelled {known} elsewhere"
  expect mistake_in("{heading}{known},x,1,2\n{typed},y,2,2") == "line 3: {problem}"
  expect read_fossils(
    "fossil,gully,height\njaw,{typed},2",
    site_in("{heading}{known},x,1,2"),
  ) fails Mistake { message: "line 2: {problem}" }
}

test "two ways to type an accent are told apart in the message" {
  expect mistake_in("{heading}Kar\u{ee},x,1,2\nKari\u{302},y,2,2")
    == "line 3: the gully Kari<U+0302> is spelled Kar\u{ee} elsewhere"
}

// What's typed between two letters. A zero-width space could be meant as a space, or as nothing.
type Gap = closed | spaced | zero_width

// There's a gap before each letter, and one at the end.
data Typed { letters: List<Text>, gaps: List<Gap>, text: Text }

fn typed(letters: [Text], edit rng: Rng) -> Typed {
  spaces = [" ", "  ", "\t", "\n", "\u{a0}", "\u{2009}", "\u{202f}", "\u{3000}", " \u{200b}"]
  unseen = ["\u{ad}", "\u{200d}", "\u{200e}", "\u{2060}", "\u{feff}"]
  gaps = List.filled_by(letters.size + 1, _ => Gap.all[rng.below(Gap.all.size)])
  var text = ""
  for at, gap in gaps {
    if rng.chance(0.1) { text += unseen[rng.below(unseen.size)] }
    text += match gap {
      :closed => ""
      :spaced => spaces[rng.below(spaces.size)]
      :zero_width => "\u{200b}"
    }

    letter = letters.get(at) else break
    text += if rng.chance(0.5) { unicode.nfd(letter) } else { letter }
  }

  // A cell that begins with a line break is refused as a ditto mark.
  Typed { letters, gaps, text: text.trim_prefix("\n") }
}

// Two typings of a name. The second may have a letter changed, or its case.
fn typed_twice(edit rng: Rng) -> (Typed, Typed) {
  alphabet: List<Text> = ["a", "N", "\u{ee}", "i", "-", "1", "1", "1", "0", "\u{663}"]
  var letters = List.filled_by(2 + rng.below(5), _ => alphabet[rng.below(alphabet.size)])
  one = typed(letters, edit rng)
  if rng.chance(0.1) { return (one, one) }

  at = rng.below(letters.size)
  if rng.chance(0.2) { letters[at] = alphabet[rng.below(alphabet.size)] }
  if rng.chance(0.2) { letters = letters.map(letter => unicode.upper(letter)) }
  (one, typed(letters, edit rng))
}

// One has a space between two digits, where the other has none.
fn are_numbered_apart(one: Typed, other: Typed) -> Bool {
  digits: List<Text> = ["0", "1", "\u{663}"]
  for at in 1..one.letters.size {
    gaps = [one.gaps[at], other.gaps[at]]
    if digits.has(one.letters[at - 1]) and digits.has(one.letters[at]) {
      if gaps.has(:closed) and gaps.has(:spaced) { return true }
    }
  }

  false
}

test "gullies that read alike are one gully or are refused, and others stay apart" (seed: u32) {
  var rng = random.new(seed)
  (one, other) = typed_twice(edit rng)
  first_row = "{heading}\"{one.text}\",x,1,2\n"
  site = site_in(first_row)
  beds = "{first_row}\"{other.text}\",y,2,2"
  fossils = "fossil,gully,height\njaw,\"{other.text}\",2"
  has_same_letters = unicode.upper(one.letters.join("")) == unicode.upper(other.letters.join(""))
  is_same = unicode.trim(one.text) == unicode.trim(other.text)
  if has_same_letters and not are_numbered_apart(one, other) and not is_same {
    expect mistake_in(beds).contains(" is spelled ")
    expect read_fossils(fossils, site) fails Mistake { .. }
  } else {
    expect site_in(beds).gullies().size == if is_same { 1 } else { 2 }
    expect (read_fossils(fossils, site)[0].gully == site.beds[0].gully) == is_same
  }
}

test "names that read differently are different gullies" {
  expect site_in("{heading}1 11,x,1,2\n11 1,x,1,2\n111,x,1,2").gullies().size == 3
}

test "a height has to be exact" {
  cell = each("1m", "1.0001", "1e30")
  expect mistake_in("{heading}A,x,{cell},2")
    == "line 2: height has to be metres, with at most 3 decimals, not \"{cell}\""
}

test "an amount has to be a number that could be measured" {
  cell = each("-0.1", "nan", "inf", "1e999", "n.d.")
  expect mistake_in("{heading}A,x,1,{cell}")
    == "line 2: the oxide FeO has to be blank or a number from 0 up, not \"{cell}\""
}

test "a pin has to name beds that exist" {
  site = two_bed_site()
  expect read_pins("gully_a,bed_a,gully_b,bed_b\nB,x,A,x", site) == [Link { a: 1, b: 0 }]
  expect read_pins("gully_a,bed_a,gully_b,bed_b\nB,x,A,y", site) fails Mistake {
    message: "line 2: there's no bed A/y",
  }
}

test "a fossil may be in a gully with no ash, but not in a misspelled one" {
  site = site_in("{heading}A,x,1,2")
  expect read_fossils("fossil,gully,height,finder\njaw,Z,2.5,Kamoya", site)
    == [Fossil { name: "jaw", gully: "Z", height: 2.5 }]
  expect read_fossils("fossil,gully,height\njaw,a,2.5", site) fails Mistake {
    message: "line 2: the gully a is spelled A elsewhere",
  }
}

fn dates_in(text: Str) -> List<Date> { read_dates(text, two_bed_site()) }

test "dates are read in order, under headings in any case and order" {
  expect dates_in(
    "\nError,lab,AGE,bed,gully\n0,run 7,5000,x,B\n,,\n5000,, 0.000001 ,x,B\n1E-06,,0,x,A"
  )
    == [
      Date { bed: 1, age: 5000, error: 0 },
      Date { bed: 1, age: 0.000001, error: 5000 },
      Date { bed: 0, age: 0, error: 0.000001 },
    ]
}

test "a date needs both numbers, and a bed that exists" {
  (sheet, message) = each(
    ("gully,bed,age\nA,x,1", "there's no column named error"),
    ("gully,bed,age,error\nA,x,1,", "line 2: error is blank"),
    ("gully,bed,age,error\nA,x,,1", "line 2: age is blank"),
    ("gully,bed,age,error\nA,y,1,1", "line 2: there's no bed A/y"),
  )
  expect dates_in(sheet) fails Mistake { message }
}

test "an age or an error has to be exact, and from 0 to 5000" {
  cell = each("-0.000001", "5000.000001", "1.0000001", "1e30", "nan", "1.5 Ma", "2%")
  (column, cells) = each(("age", "{cell},1"), ("error", "1,{cell}"))
  expect dates_in("gully,bed,age,error\nA,x,{cells}") fails Mistake {
    message: "line 2: {column} has to be millions of years from 0 to 5000, "
      + "with at most 6 decimals, not \"{cell}\"",
  }
}

fn names_in(text: Str) -> List<Naming> { read_names(text, two_bed_site()) }

test "names are read in order, as written but for the spaces at their ends" {
  expect names_in("\nName,note,BED,Gully\n  Lower  Okote\u{a0},grey,x,B\n,,\nKBS,,x,A\nkbs,,x,A")
    == [
      Naming { bed: 1, name: "Lower  Okote" },
      Naming { bed: 0, name: "KBS" },
      Naming { bed: 0, name: "kbs" },
    ]
}

test "a name needs a bed that exists, and can't be blank or hold a comma" {
  (sheet, message) = each(
    ("gully,bed\nA,x", "there's no column named name"),
    ("gully,bed,name\nA,y,KBS", "line 2: there's no bed A/y"),
    ("gully,bed,name\nA,x, ", "line 2: name is blank"),
    ("gully,bed,name\nA,x,\"Okote, lower\"", `line 2: the name "Okote, lower" has a comma in it`),
    (
      "gully,bed,name\nA,x,Okote, lower",
      "line 2: a row has a different number of cells than the header",
    ),
  )
  expect names_in(sheet) fails Mistake { message }
}

test "two names that read alike are refused, unless they're the same or differ in case" (
  seed: u32,
) {
  var rng = random.new(seed)
  (one, other) = typed_twice(edit rng)
  sheet = "gully,bed,name\nA,x,\"{one.text}\"\n{["A", "B"][rng.below(2)]},x,\"{other.text}\""
  written: List<Text> = [unicode.trim(one.text), unicode.trim(other.text)]
  if one.letters == other.letters
      and not are_numbered_apart(one, other)
      and written[0] != written[1] {
    expect names_in(sheet) fails Mistake { .. }
  } else {
    expect names_in(sheet).map(naming => naming.name) == written
  }
}

// The report writes "=" between a group's names, "," between groups, and "-" for no group.
test "a name is read exactly if it would read as one name in the report" (seed: u32) {
  var rng = random.new(seed)
  letters: List<Text> =
    List.filled_by(rng.below(4), _ => ["K", "2", "-", "-", "=", ","][rng.below(6)])
  name = typed(letters, edit rng).text
  sheet = "gully,bed,name\nA,x,\"{name}\""
  if letters.is_empty() or letters == ["-"] or letters.has("=") or letters.has(",") {
    expect names_in(sheet) fails Mistake { .. }
  } else {
    expect names_in(sheet) == [Naming { bed: 0, name: unicode.trim(name) }]
  }
}
