// Finds names that differ only in how they were typed: in spacing, in characters that don't show,
// or in whether an accent is a character of its own.
import unicode

// The names that have been seen, by their letters.
pub type Spellings { ignores_case: Bool, by_letters: Map<Text, List<Text>> }

pub fn Spellings.in_any_case() -> Spellings { Spellings { ignores_case: true, by_letters: Map() } }
pub fn Spellings.by_case() -> Spellings { Spellings { ignores_case: false, by_letters: Map() } }

// Adds the name, or else returns the other way in which it has already been spelled.
pub fn Spellings.add(edit self, name: Str) -> Text? {
  letters = letters_of(name)
  key = if @ignores_case { unicode.name_key(letters) } else { unicode.nfc(letters) }
  edit seen = @by_letters.get_or_insert(key, [])
  if seen.has(name) { return none }
  if seen.first_where(other => not are_numbered_apart(name, other)) is some(other) { return other }
  seen.push(name)
  none
}

// The name without its spaces, or its characters that don't show.
pub fn letters_of(name: Str) -> Text { unicode.split_where(name, is_blank).join("") }

fn is_blank(char: Char) -> Bool { char.is_space() or unicode.is_default_ignorable(char) }

// A zero-width space may stand for a space, but it reads as none. So it parts no two names.
type Gap = closed | spaced | zero_width

// Of two names with the same letters, only one has a space between two of its digits, as with
// "1 11" and "111".
fn are_numbered_apart(one: Str, other: Str) -> Bool {
  others = gaps_between_digits(other)
  for at, gap in gaps_between_digits(one) {
    if (gap, others[at]) is (:closed, :spaced) | (:spaced, :closed) { return true }
  }

  false
}

fn gaps_between_digits(name: Str) -> List<Gap> {
  var gaps = List<Gap>(), gap = Gap.closed, follows_digit = false
  for char in name.chars {
    if char.is_space() {
      gap = :spaced
    } else if char == '\u{200b}' and gap == :closed {
      gap = :zero_width
    } else if not is_blank(char) {
      if follows_digit and unicode.is_digit(char) { gaps.push(gap) }
      (gap, follows_digit) = (:closed, unicode.is_digit(char))
    }
  }

  gaps
}

// Shows the characters that a reader would miss, as in "Aloe<U+00A0>North".
pub fn spelled_out(name: Str) -> Text {
  var text = ""
  for char in name.chars {
    takes_no_room = unicode.is_default_ignorable(char) or unicode.char_width(char) == 0
    if takes_no_room or (char.is_space() and char != ' ') {
      text += "<U+{Int(char).hex(4).upper_ascii()}>"
    } else {
      text.push_char(char)
    }
  }

  text
}
