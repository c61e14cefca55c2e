// Reads a printed report back, and expects each thing that it says to be true of the survey.
import ./surveys { Dating, Find, Pair, Survey, in_millions, threshold_percent }

// `level_of` has each bed's group as it was printed, from 1 at the bottom.
type Reading {
  survey: Survey,
  level_of: List<Int>,
  called: Map<Int, Text>,  // by level
  counted_percents: Map<Pair, Int>,
  at_least_as_old: List<Pair>,  // `a` is in the group of `b`, or below it in its gully
}

pub fn expect_true_report(report: Str, survey: Survey) {
  rows = groups_from_bottom(report)
  reading = read_groups(rows, survey)
  reading.expect_evidence()
  reading.expect_columns(rows)
  reading.expect_pins(section(report, "Pins"))
  reading.expect_doubts(section(report, "Matches to check"))
  reading.expect_links(section(report, "Old links"))
  reading.expect_fossils(section(report, "Fossils"))
  kept = reading.expect_dates(section(report, "Dates"))
  reading.expect_ages(section(report, "Group ages"), section(report, "Fossil ages"), kept)

  gully_count = Set.of(survey.beds.map(bed => bed.gully)).size
  expect report.words().filter_map(word => word.to_int())[..2] == [survey.beds.size, gully_count]
}

// Expects the reports to match line for line, but for padding and what the groups are called.
pub fn expect_only_renamed(named: Str, numbered: Str) {
  var renames = Map<Text, Text>()
  for at, row in groups_from_bottom(named) { renames["G{at + 1}"] = row[0] }

  expect named.lines().map(line => line.words().list().join(" "))
    == numbered.lines().map(line => line.words().map(word => renamed(word, renames)).join(" "))
}

fn renamed(word: Str, renames: Map<Text, Text>) -> Text {
  number = word.trim_chars(ascii_set("(),"))
  name = renames.get(number) else return word
  word.replace(number, name)
}

fn groups_from_bottom(report: Str) -> List<List<Text>> {
  section(report, "Shared bed order")[2..].map(cells).reversed()
}

fn section(report: Str, title: Str) -> List<Text> {
  text = report.split_text("\n\n").first_where(each => each.starts_with(title)) else return []
  text.lines().map(line => "{line.trim()}")
}

fn cells(row: Str) -> List<Text> {
  row.split_text("  ").map(cell => "{cell.trim()}").filter(cell => not cell.is_empty())
}

fn bed_labeled(survey: Survey, label: Str) -> Size {
  survey.beds.find_where(bed => bed.label() == label) else panic("there's no such bed")
}

fn score_text(percent: Int?) -> Text {
  known = percent else return "-"
  "{known / 100}.{(known % 100).zero_pad(2)}0"
}

fn read_groups(rows: [List<Text>], survey: Survey) -> Reading {
  var level_of = List.filled(survey.beds.size, 0)
  for at, row in rows {
    for label in row[3].split_text(" = ") {
      bed = bed_labeled(survey, label)
      expect level_of[bed] == 0
      level_of[bed] = at + 1
    }
  }

  expect not level_of.has(0)
  var at_least_as_old = List<Pair>()
  for a, one in survey.beds {
    for b, other in survey.beds {
      if one.is_below(other) { expect level_of[a] < level_of[b] }
      if one.is_below(other) or level_of[a] == level_of[b] { at_least_as_old.push(Pair { a, b }) }
    }
  }

  called = Map.of(level_of, level => (level, expected_name(level, level_of, survey)))
  Reading { survey, level_of, called, counted_percents: survey.counted_percents(), at_least_as_old }
}

fn names_at(level: Int, level_of: [Int], survey: Survey) -> List<Text> {
  var names = List<Text>()
  for tuff in survey.names {
    if level_of[tuff.bed] == level { names.push_unique(tuff.name) }
  }

  names
}

// The slow model of naming. It compares the group with the group of every other bed.
fn expected_name(level: Int, level_of: [Int], survey: Survey) -> Text {
  names = names_at(level, level_of, survey)
  if names.is_empty() { return "G{level}" }

  (short, long) = (names.join(" = "), "{names.join(" = ")} (G{level})")
  for other in level_of {
    if other == level { continue }
    others = names_at(other, level_of, survey)
    other_short = if others.is_empty() { "G{other}" } else { others.join(" = ") }
    for text in names + [short, long] {
      if text == other_short or others.has(text) { return long }
      if not others.is_empty() and text == "{other_short} (G{other})" { return long }
    }
  }

  short
}

fn Reading.beds_where(self, is_wanted: fn(Size) -> Bool) -> List<Size> {
  List.filled_by(@level_of.size, bed => Size(bed)).filter(is_wanted)
}

fn Reading.bed_below(self, find: Find) -> Size? {
  beds = @survey.beds
  @beds_where(bed => beds[bed].is_below(find)).max_by(bed => beds[bed].height)
}

fn Reading.bed_above(self, find: Find) -> Size? {
  beds = @survey.beds
  @beds_where(bed => find.is_below(beds[bed])).min_by(bed => beds[bed].height)
}

fn Reading.bed_at(self, find: Find) -> Size? {
  @survey.beds.find_where(bed => bed.gully == find.gully and bed.height == find.height)
}

fn Reading.lowest_percent(self, level: Int, other_level: Int) -> Int? {
  @counted_percents
    .filter_map((pair, percent) => {
      if @level_of[pair.a] == level and @level_of[pair.b] == other_level { percent } else { none }
    })
    .min()
}

// Within each group, pins and alike pairs with enough oxides lead from any bed to any other.
fn Reading.expect_evidence(self) {
  alike = @counted_percents.filter_map((pair, percent) => {
    if percent >= threshold_percent { pair } else { none }
  })

  var parts = List.filled_by(@level_of.size, bed => Int(bed))
  for pair in @survey.pins + alike {
    if @level_of[pair.a] != @level_of[pair.b] { continue }
    parts = parts.map(label => if label == parts[pair.a] { parts[pair.b] } else { label })
  }

  expect Set.of(parts).size == Set.of(@level_of).size
}

fn Reading.expect_columns(self, rows: [List<Text>]) {
  // No two groups read as one, so none seems to lie above itself.
  expect Set.of(rows.map(row => row[0])).size == rows.size

  for at, row in rows {
    level = at + 1
    members = @beds_where(bed => @level_of[bed] == level)
    var beneath = members.filter_map(bed => @level_of[try @bed_below(@survey.beds[bed])]).sorted()
    beneath.dedup()
    lies_above: Text = if beneath.is_empty() {
      "-"
    } else {
      beneath.map(each => @called[each]).join(", ")
    }

    expect row[..3] == [@called[level], lies_above, score_text(@lowest_percent(level, level))]
  }
}

fn Reading.pair_text(self, pair: Pair) -> Text {
  "{@survey.beds[pair.a].label()} = {@survey.beds[pair.b].label()}"
}

// Expects a sentence such as "X is below Y = Z" to lead from one of the pair to the other. Only
// beds with the same label may be called equal.
fn Reading.expect_climb(self, sentence: Str, pair: Pair, labels: [Int]) {
  words = sentence
    .replace(", which is below ", " < ")
    .replace(" is below ", " < ")
    .words()
    .map(word => "{word}")
  expect words.has("<") and words.size % 2 == 1

  beds = List.filled_by(words.size / 2 + 1, at => bed_labeled(@survey, words[2 * at]))
  expect [beds[0], beds[beds.size - 1]].sorted() == [pair.a, pair.b].sorted()
  for at in 1..beds.size {
    (one, next) = (beds[at - 1], beds[at])
    if words[2 * at - 1] == "<" {
      expect @survey.beds[one].is_below(@survey.beds[next])
    } else {
      expect words[2 * at - 1] == "=" and one != next and labels[one] == labels[next]
    }
  }
}

// A conflict has to follow from the pins that were kept before it, and not from chemistry.
fn Reading.expect_pins(self, lines: [Text]) {
  var pinned = List.filled_by(@level_of.size, bed => Int(bed)), kept = 0, conflicting = 0
  for pin in @survey.pins {
    if @level_of[pin.a] == @level_of[pin.b] {
      pinned = pinned.map(label => if label == pinned[pin.a] { pinned[pin.b] } else { label })
      kept += 1
    } else {
      conflicting += 1
      expect lines[2 * conflicting - 1] == @pair_text(pin)
      sentence =
        lines[2 * conflicting].strip_prefix("conflicts because ") else panic("there's no reason")
      @expect_climb(sentence, pin, pinned)
    }
  }

  if @survey.pins.is_empty() {
    expect lines.is_empty()
  } else {
    expect lines[0] == "Pins: {kept} kept, {conflicting} conflicting"
    expect lines.size == 1 + 2 * conflicting
  }
}

// The slow model of doubt. It compares each of a bed's scores outside its group with each inside.
fn Reading.expect_doubts(self, lines: [Text]) {
  beds = @survey.beds
  in_order = @beds_where(_ => true).sorted_by(bed => (beds[bed].gully[..], beds[bed].height))
  kept_pins = @survey.pins.filter(pin => @level_of[pin.a] == @level_of[pin.b])
  var expected = List<Text>()
  for bed in in_order {
    if @level_of.count(level => level == @level_of[bed]) == 1 { continue }
    if kept_pins.any(pin => pin.a == bed or pin.b == bed) { continue }

    var inside = List<Int>(), outside = List<(Size, Int)>()
    for other in in_order {
      percent = @counted_percents.get(Pair { a: bed, b: other }) else continue
      if @level_of[other] == @level_of[bed] {
        inside.push(percent)
      } else {
        outside.push((other, percent))
      }
    }

    rivals = outside.filter(((_, percent)) => inside.all(own => percent >= own))
    (rival, highest) =
      rivals.first_where(((_, percent)) => rivals.all(each => percent >= each.1)) else continue
    expected.push(
      "{beds[bed].label()} scores {score_text(highest)} with {beds[rival].label()}, "
        + "and at best {score_text(inside.max())} in its own group"
    )
  }

  if not expected.is_empty() { expected.insert(0, "Matches to check: {expected.size}") }
  expect lines == expected
}

fn Reading.expect_links(self, lines: [Text]) {
  broken = @survey.links.filter(link => @level_of[link.a] != @level_of[link.b])
  kept = @survey.links.count(link => @level_of[link.a] == @level_of[link.b])
  expect lines[0] == "Old links: {kept} kept, {broken.size} rejected"
  expect lines.size == 1 + 2 * broken.size

  for link in broken {
    heading = "{@pair_text(link)} (score {score_text(@survey.percents[link])})"
    at = lines.find(heading) else panic("a broken link isn't listed")
    reason = lines[at + 1].strip_prefix("rejected because ") else panic("there's no reason")
    if not @counted_percents.has(link) {
      (shared, needed) = (@survey.oxides_shared(link), @survey.oxides_needed())
      expect reason == "its beds share only {shared} of the {needed} oxides needed"
    } else if reason.strip_prefix("it implies ") is some(implied) {
      @expect_unlike(implied, link)
    } else {
      @expect_climb(reason, link, @level_of)
    }
  }
}

// Expects "X = Y, which scores only S" to name the least alike pair that the link would match.
fn Reading.expect_unlike(self, sentence: Str, link: Pair) {
  words = sentence.replace(",", "").words().map(word => "{word}")
  implied = Pair { a: bed_labeled(@survey, words[0]), b: bed_labeled(@survey, words[2]) }
  percent = @counted_percents[implied]
  expect sentence == "{@pair_text(implied)}, which scores only {score_text(percent)}"
  expect @level_of[implied.a] == @level_of[link.a] and @level_of[implied.b] == @level_of[link.b]
  expect percent < threshold_percent
    and percent == @lowest_percent(@level_of[link.a], @level_of[link.b])
}

fn Reading.bed_text(self, found: Size?) -> Text {
  bed = found else return "-"
  "{@survey.beds[bed].label()} ({@called[@level_of[bed]]})"
}

fn Reading.expect_fossils(self, lines: [Text]) {
  expect lines.size == if @survey.fossils.is_empty() { 0 } else { 2 + @survey.fossils.size }
  for at, fossil in @survey.fossils {
    var row: List<Text> = [
      fossil.name,
      fossil.gully,
      "{fossil.metres()} m",
      @bed_text(@bed_below(fossil)),
      @bed_text(@bed_above(fossil)),
    ]
    within = @bed_at(fossil)
    if within is not none { row.push("within {@bed_text(within)}") }
    if @survey.beds.all(bed => bed.gully != fossil.gully) {
      row.push("no beds are logged in this gully")
    }

    expect cells(lines[2 + at]) == row
  }
}

data Range { low: Int? = none, high: Int? = none }

// The slow model of dating. It narrows each bed's range by its own dates, and then by the ranges of
// the beds in its group and its gully, until nothing changes.
fn Reading.ranges(self, dates: [Dating]) -> List<Range> {
  var ranges = List.filled(@level_of.size, Range {})
  for date in dates {
    ranges[date.bed].raise(max(date.age - date.error, 0))
    ranges[date.bed].lower(date.age + date.error)
  }

  loop {
    before = copy ranges
    for pair in @at_least_as_old {
      ranges[pair.a].raise(ranges[pair.b].low)
      ranges[pair.b].lower(ranges[pair.a].high)
    }

    if ranges == before { return ranges }
  }
}

fn Range.raise(edit self, end: Int?) {
  if end is some(age) { @low = max(@low else age, age) }
}

fn Range.lower(edit self, end: Int?) {
  if end is some(age) { @high = min(@high else age, age) }
}

fn Reading.can_be_true(self, dates: [Dating]) -> Bool {
  not @ranges(dates)
    .any(range => range.low is some(low) and range.high is some(high) and low > high)
}

fn Reading.date_text(self, date: Dating) -> Text {
  "{@survey.beds[date.bed].label()} at {in_millions(date.age)} ± {in_millions(date.error)} Ma"
}

// Returns the dates that should be kept.
fn Reading.expect_dates(self, lines: [Text]) -> List<Dating> {
  var kept = List<Dating>(), conflicting = 0
  for date in @survey.dates {
    if @can_be_true(kept + [date]) {
      kept.push(date)
      continue
    }

    conflicting += 1
    earlier = kept.first_where(each => not @can_be_true([each, date]))
      else panic("no single date rules this one out")
    expect lines[2 * conflicting - 1] == @date_text(date)
    reason = lines[2 * conflicting].strip_prefix("conflicts with {@date_text(earlier)}, because ")
      else panic("the wrong date is named")
    @expect_relation(reason, earlier, date)
  }

  if @survey.dates.is_empty() {
    expect lines.is_empty()
  } else {
    expect lines[0] == "Dates: {kept.size} kept, {conflicting} conflicting"
    expect lines.size == 1 + 2 * conflicting
  }

  kept
}

fn Reading.expect_relation(self, reason: Str, earlier: Dating, later: Dating) {
  pair = Pair { a: earlier.bed, b: later.bed }
  if pair.a == pair.b {
    expect reason == "they date one bed"
  } else if @level_of[pair.a] == @level_of[pair.b] {
    expect reason == @pair_text(pair)
  } else {
    // A chain only explains the conflict if it starts from the bed that was dated as the younger.
    younger = if earlier.age < later.age { earlier } else { later }
    expect reason.starts_with("{@survey.beds[younger.bed].label()} ")
    @expect_climb(reason, pair, @level_of)
  }
}

// Each limit names the first kept date that would set it alone.
fn Reading.limit_texts(self, kept: [Dating], end_of: fn(Range) -> Int?) -> List<Text> {
  (together, alone) = (@ranges(kept), kept.map(date => @ranges([date])))
  List.filled_by(together.size, bed => {
    age = end_of(together[bed]) else return "-"
    at = alone.find_where(ranges => end_of(ranges[bed]) == age) else panic("no date sets it")
    "{in_millions(age)} Ma ({@survey.beds[kept[at].bed].label()})"
  })
}

fn Reading.expect_ages(self, group_lines: [Text], fossil_lines: [Text], kept: [Dating]) {
  if @survey.dates.is_empty() {
    expect group_lines.is_empty() and fossil_lines.is_empty()
    return
  }

  at_least = @limit_texts(kept, range => range.low)
  at_most = @limit_texts(kept, range => range.high)
  expect group_lines.size == 2 + Set.of(@level_of).size
  for bed, level in @level_of {
    expect cells(group_lines[group_lines.size - level])
      == [@called[level], at_least[bed], at_most[bed]]
  }

  expect fossil_lines.size == if @survey.fossils.is_empty() { 0 } else { 2 + @survey.fossils.size }
  for at, fossil in @survey.fossils {
    within = @bed_at(fossil)
    expect cells(fossil_lines[2 + at]) == [
      fossil.name,
      (within else @bed_above(fossil)).map(bed => at_least[bed]) else "-",
      (within else @bed_below(fossil)).map(bed => at_most[bed]) else "-",
    ]
  }
}
