import random
import unicode
import ./csv_sheet { Mistake }
import ./names { Naming }
import ./sheets { names_in }
import ./spelling { typed }

// The report writes "=" between a group's names, "," between groups, and "-" for no group.
test "a name is read exactly if it would read as one name in the report" (seed: u32) {
  var rng = random.new(seed)
  letters: List<Text> =
    List.filled_by(rng.below(4), _ => ["K", "2", "-", "-", "=", ","][rng.below(6)])
  name = typed(letters, edit rng).text
  sheet = "gully,bed,name\nA,x,\"{name}\""
  if letters.is_empty() or letters == ["-"] or letters.has("=") or letters.has(",") {
    expect names_in(sheet) fails Mistake { .. }
  } else {
    expect names_in(sheet) == [Naming { bed: 0, name: unicode.trim(name) }]
  }
}
