// Says what a tuff can't be called, because the report would then be misread.
import ./spelling { letters_of, spelled_out }

// The report writes "," between groups, "=" between a group's names, and "-" for no group.
pub fn problem_with(name: Str) -> Text? {
  if name.has(',') { return "the name \"{name}\" has a comma in it" }
  if name.has('=') {
    return "the name \"{name}\" has \"=\" in it, so give each name its own row"
  }

  if letters_of(name) is "" | "-" {
    return "the name \"{spelled_out(name)}\" would read as no group"
  }

  none
}
