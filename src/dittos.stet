// Finds a ditto mark that CSV would take for an opening quote, with the next row inside it.

// The line of the first quoted cell that spans lines and begins, spaces aside, with a comma or a
// line break. This looks at the text and not at csv's cells, since the next quote often leaves the
// sheet invalid, and csv would then name that later line.
pub fn line_of_first_run_on_cell(sheet: Str) -> Size? {
  var rest = sheet.trim_prefix("\u{feff}")
  while rest.cut('"') is (before, some(inside)) {
    // A quote in the middle of a cell is left for csv to refuse.
    if before.bytes.last() is some(byte) and byte != ',' and byte != '\n' { return none }

    (cell, after) = cut_at_closing_quote(inside)
    if runs_on(cell) { return 1 + sheet[..sheet.size - inside.size].count("\n") }
    rest = after
  }

  none
}

// A doubled quote doesn't close a cell, and one that's never closed takes the rest of the sheet.
fn cut_at_closing_quote(text: Str) -> (Str, Str) {
  var rest = text
  while rest.cut('"') is (_, some(after)) {
    rest = after.strip_prefix("\"") else return (text[..text.size - after.size - 1], after)
  }

  (text, "")
}

fn runs_on(cell: Str) -> Bool {
  if not cell.has('\n') and not cell.has('\r') { return false }
  cell.chars.first_where(char => char is '\n' | '\r' or not char.is_space())
    is some(',' | '\n' | '\r')
}
