import random { Rng }
import ./csv_sheet { Mistake }
import ./sheets { heading, mistake_in, names_in, read_fossils, site_in }

test "a gully isn't taken for two because of a space or an unseen character" {
  (typed, shown) = each(
    ("Aloe  N", "Aloe  N"),
    ("Aloe\u{a0}N", "Aloe<U+00A0>N"),
    ("Aloe N\u{200e}", "Aloe N<U+200E>"),
  )
  expect mistake_in("{heading}Aloe N,x,1,2\n{typed},y,2,2")
    == "line 3: the gully {shown} is spelled Aloe N elsewhere"
}

test "a gully isn't taken for two because a space is missing, or has no width" {
  (known, typed, shown) = each(
    ("Area 103", "Area103", "Area103"),
    ("Aloe-N", "Aloe - N", "Aloe - N"),
    ("Area 103", "Area\u{200b}103", "Area<U+200B>103"),
    ("1 11", "1\u{200b}11", "1<U+200B>11"),
    ("111", "1\u{200b}11", "1<U+200B>11"),
  )
  problem = "the gully {shown} is spelled {known} elsewhere"
  expect mistake_in("{heading}{known},x,1,2\n{typed},y,2,2") == "line 3: {problem}"
  expect read_fossils(
    "fossil,gully,height\njaw,{typed},2",
    site_in("{heading}{known},x,1,2"),
  ) fails Mistake { message: "line 2: {problem}" }
}

test "two ways to type an accent are told apart in the message" {
  expect mistake_in("{heading}Kar\u{ee},x,1,2\nKari\u{302},y,2,2")
    == "line 3: the gully Kari<U+0302> is spelled Kar\u{ee} elsewhere"
}

test "names that read differently are different gullies" {
  expect site_in("{heading}1 11,x,1,2\n11 1,x,1,2\n111,x,1,2").gullies().size == 3
}

// The generator knows what it typed, so it judges two names without any of spelling.stet's code.

// What's typed between two letters. A zero-width space could be meant as a space, or as nothing.
pub type TypedGap = closed | spaced | zero_width

// There's a gap before each letter, and one at the end.
pub data Typed { letters: List<Text>, gaps: List<TypedGap>, text: Text }

pub fn typed(letters: [Text], edit rng: Rng) -> Typed {
  spaces = [" ", "  ", "\t", "\n", "\u{a0}", "\u{2009}", "\u{202f}", "\u{3000}", " \u{200b}"]
  unseen = ["\u{ad}", "\u{200d}", "\u{200e}", "\u{2060}", "\u{feff}"]
  gaps = List.filled_by(letters.size + 1, _ => TypedGap.all[rng.below(TypedGap.all.size)])
  var text = ""
  for at, gap in gaps {
    if rng.chance(0.1) { text += unseen[rng.below(unseen.size)] }
    text += match gap {
      :closed => ""
      :spaced => spaces[rng.below(spaces.size)]
      :zero_width => "\u{200b}"
    }

    letter = letters.get(at) else break
    text += if rng.chance(0.5) { unicode.nfd(letter) } else { letter }
  }

  // A cell that begins with a line break is refused as a ditto mark.
  Typed { letters, gaps, text: text.trim_prefix("\n") }
}

// Two typings of a name. The second may have a letter changed, or its case.
fn typed_twice(edit rng: Rng) -> (Typed, Typed) {
  alphabet: List<Text> = ["a", "N", "\u{ee}", "i", "-", "1", "1", "1", "0", "\u{663}"]
  var letters = List.filled_by(2 + rng.below(5), _ => alphabet[rng.below(alphabet.size)])
  one = typed(letters, edit rng)
  if rng.chance(0.1) { return (one, one) }

  at = rng.below(letters.size)
  if rng.chance(0.2) { letters[at] = alphabet[rng.below(alphabet.size)] }
  if rng.chance(0.2) { letters = letters.map(letter => unicode.upper(letter)) }
  (one, typed(letters, edit rng))
}

// One has a space between two digits, where the other has none.
fn are_typed_apart(one: Typed, other: Typed) -> Bool {
  digits: List<Text> = ["0", "1", "\u{663}"]
  for at in 1..one.letters.size {
    gaps = [one.gaps[at], other.gaps[at]]
    if digits.has(one.letters[at - 1]) and digits.has(one.letters[at]) {
      if gaps.has(:closed) and gaps.has(:spaced) { return true }
    }
  }

  false
}

test "gullies that read alike are one gully or are refused, and others stay apart" (seed: u32) {
  var rng = random.new(seed)
  (one, other) = typed_twice(edit rng)
  first_row = "{heading}\"{one.text}\",x,1,2\n"
  site = site_in(first_row)
  beds = "{first_row}\"{other.text}\",y,2,2"
  fossils = "fossil,gully,height\njaw,\"{other.text}\",2"
  has_same_letters = unicode.upper(one.letters.join("")) == unicode.upper(other.letters.join(""))
  is_same = unicode.trim(one.text) == unicode.trim(other.text)
  if has_same_letters and not are_typed_apart(one, other) and not is_same {
    expect mistake_in(beds).contains(" is spelled ")
    expect read_fossils(fossils, site) fails Mistake { .. }
  } else {
    expect site_in(beds).gullies().size == if is_same { 1 } else { 2 }
    expect (read_fossils(fossils, site)[0].gully == site.beds[0].gully) == is_same
  }
}

test "two names that read alike are refused, unless they're the same or differ in case" (
  seed: u32,
) {
  var rng = random.new(seed)
  (one, other) = typed_twice(edit rng)
  sheet = "gully,bed,name\nA,x,\"{one.text}\"\n{["A", "B"][rng.below(2)]},x,\"{other.text}\""
  written: List<Text> = [unicode.trim(one.text), unicode.trim(other.text)]
  if one.letters == other.letters and not are_typed_apart(one, other) and written[0] != written[1] {
    expect names_in(sheet) fails Mistake { .. }
  } else {
    expect names_in(sheet).map(naming => naming.name) == written
  }
}
