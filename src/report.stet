// Writes a correlation out for a geologist to read. It only words what `correlate` has worked out.
import printf
import unicode
import ./ages { Limit, Limits }
import ./contradiction { Climb }
import ./correlation { Correlation }
import ./dates { Age, Date, Relation, Verdict }
import ./old_links { Reason }
import ./scores { Score }
import ./site { BedId, Link, Site }

pub fn write(found: Correlation, unused_columns: [Text]) -> Text {
  var sections: List<Text> = [summary(found, unused_columns)]
  if not found.pins.is_empty() { sections.push(pins_section(found)) }
  sections.push(order_section(found))
  if not found.doubts.is_empty() { sections.push(doubts_section(found)) }
  sections.push(old_links_section(found))
  if not found.fossils.is_empty() { sections.push(fossils_section(found)) }
  if found.dating is some(dating) {
    sections.push(dates_section(found.alignment.site, dating.verdicts))
    sections.push(group_ages_section(found, dating.group_ages))
    if not found.fossils.is_empty() {
      sections.push(fossil_ages_section(found, dating.fossil_ages))
    }
  }

  sections.join("\n")
}

// The unused columns are listed so that a mistyped oxide gets noticed.
fn summary(found: Correlation, unused_columns: [Text]) -> Text {
  site = found.alignment.site
  beds = site.beds.size.with_noun("bed", "beds")
  gullies = site.gullies().size.with_noun("gully", "gullies")
  var text =
    line("{beds} in {gullies}, matched at a threshold of {found.old_results.scores.threshold}")
  text += line("Oxides: {list_or_dash(site.oxides())}")
  if not unused_columns.is_empty() {
    text += line("Not used: {unused_columns.sorted().join(", ")}")
  }

  text
}

fn pins_section(found: Correlation) -> Text {
  kept = found.pins.size - found.conflicts.size
  var text = line("Pins: {kept} kept, {found.conflicts.size} conflicting")
  for conflict in found.conflicts {
    text += line("  {link_text(found.alignment.site, conflict.pin)}")
    text += line("    conflicts because {climb_text(found.alignment.site, conflict.climb)}")
  }

  text
}

fn order_section(found: Correlation) -> Text {
  alignment = found.alignment
  var rows: List<List<Text>> = [["Group", "Lies above", "Lowest score", "Beds"]]
  for at, group in reverse found.groups {
    rows.push([
      group.name,
      list_or_dash(group.lies_above.map(lower => found.groups[lower].name)),
      score_text(group.lowest_score),
      alignment.groups[at].map(bed => alignment.site.beds[bed].label()).join(" = "),
    ])
  }

  line("Shared bed order, from the top down") + indented_table(rows)
}

fn doubts_section(found: Correlation) -> Text {
  beds = found.alignment.site.beds
  var text = line("Matches to check: {found.doubts.size}")
  for doubt in found.doubts {
    outside = "{score_text(doubt.with_rival)} with {beds[doubt.rival].label()}"
    inside = "{score_text(doubt.in_group)} in its own group"
    text += line("  {beds[doubt.bed].label()} scores {outside}, and at best {inside}")
  }

  text
}

fn old_links_section(found: Correlation) -> Text {
  kept = found.old_results.links.size - found.rejections.size
  var text = line("Old links: {kept} kept, {found.rejections.size} rejected")
  for rejection in found.rejections {
    link = link_text(found.alignment.site, rejection.link)
    text += line("  {link} (score {score_text(rejection.score)})")
    text += line("    rejected because {reason_text(found, rejection.reason)}")
  }

  text
}

fn fossils_section(found: Correlation) -> Text {
  var rows: List<List<Text>> = [["Fossil", "Gully", "Height", "Bed below", "Bed above"]]
  for bracketed in found.fossils {
    (fossil, beds) = (bracketed.fossil, bracketed.beds)
    var row: List<Text> = [
      fossil.name,
      fossil.gully,
      "{fossil.height.text().without_trailing_zeros()} m",
      bed_and_group(found, beds.below),
      bed_and_group(found, beds.above),
    ]
    if beds.within is not none {
      row.push("within {bed_and_group(found, beds.within)}")
    } else if beds.below is none and beds.above is none {
      row.push("no beds are logged in this gully")
    }

    rows.push(row)
  }

  line("Fossils") + indented_table(rows)
}

fn dates_section(site: Site, verdicts: [Verdict]) -> Text {
  kept = verdicts.count(verdict => verdict.conflict is none)
  var text = line("Dates: {kept} kept, {verdicts.size - kept} conflicting")
  for verdict in verdicts {
    conflict = verdict.conflict else continue
    earlier = verdicts[conflict.earlier].date
    reason = relation_text(site, conflict.relation, Link { a: earlier.bed, b: verdict.date.bed })
    text += line("  {date_text(site, verdict.date)}")
    text += line("    conflicts with {date_text(site, earlier)}, because {reason}")
  }

  text
}

fn group_ages_section(found: Correlation, group_ages: [Limits]) -> Text {
  var rows: List<List<Text>> = [["Group", "At least", "At most"]]
  for group, limits in reverse group_ages {
    rows.push(limits_row(found.alignment.site, found.groups[group].name, limits))
  }

  line("Group ages") + indented_table(rows)
}

fn fossil_ages_section(found: Correlation, fossil_ages: [Limits]) -> Text {
  var rows: List<List<Text>> = [["Fossil", "At least", "At most"]]
  for at, limits in fossil_ages {
    rows.push(limits_row(found.alignment.site, found.fossils[at].fossil.name, limits))
  }

  line("Fossil ages") + indented_table(rows)
}

fn limits_row(site: Site, name: Str, limits: Limits) -> List<Text> {
  [name, limit_text(site, limits.at_least), limit_text(site, limits.at_most)]
}

fn limit_text(site: Site, found: Limit?) -> Text {
  limit = found else return "-"
  "{age_text(limit.age)} Ma ({site.beds[limit.bed].label()})"
}

fn relation_text(site: Site, relation: Relation, beds: Link) -> Text {
  match relation {
    :one_bed => "they date one bed"
    :one_group => link_text(site, beds)
    :ordered(climb) => climb_text(site, climb)
  }
}

fn date_text(site: Site, date: Date) -> Text {
  "{site.beds[date.bed].label()} at {age_text(date.age)} ± {age_text(date.error)} Ma"
}

fn reason_text(found: Correlation, reason: Reason) -> Text {
  site = found.alignment.site
  match reason {
    :too_few_oxides(oxides) =>
      "its beds share only {oxides.shared} of the {oxides.needed} oxides needed"
    :contradicts(climb) => climb_text(site, climb)
    :unlike(weakest) => {
      implied = link_text(site, weakest.link)
      score = low_score_text(weakest.score, found.old_results.scores.threshold)
      "it implies {implied}, which scores {score}"
    }
  }
}

// Rounding can lift a score that's below the threshold up to it, or past it.
fn low_score_text(score: Score, threshold: Score) -> Text {
  printed = score_text(score)
  rounded = printed.to_float() else panic("a score prints as a number")
  if rounded < threshold { "only {printed}" } else { "just under {threshold}" }
}

// Writes a climb as in "A/1 is below A/2 = B/1".
fn climb_text(site: Site, climb: Climb) -> Text {
  beds = site.beds
  var text = beds[climb.bottom].label(), reached = climb.bottom
  for at, step in climb.steps {
    if step.lower != reached { text += " = {beds[step.lower].label()}" }
    if at > 0 { text += ", which" }
    text += " is below {beds[step.upper].label()}"
    reached = step.upper
  }

  if climb.top != reached { text += " = {beds[climb.top].label()}" }
  text
}

fn bed_and_group(found: Correlation, named: BedId?) -> Text {
  bed = named else return "-"
  "{found.alignment.site.beds[bed].label()} ({found.groups[found.alignment.group_of[bed]].name})"
}

fn link_text(site: Site, link: Link) -> Text {
  "{site.beds[link.a].label()} = {site.beds[link.b].label()}"
}

fn age_text(age: Age) -> Text { age.text().without_trailing_zeros() }
fn score_text(score: Score?) -> Text { score?.to_fixed(3) else "-" }

fn list_or_dash(items: [Text]) -> Text {
  if items.is_empty() { "-" } else { items.join(", ") }
}

// A name from a sheet could hold a line break or a terminal's escape code.
fn line(text: Str) -> Text { "{printf.replace_control_chars(text)}\n" }

fn indented_table(rows: [List<Text>]) -> Text {
  unicode.format_table(rows, []).lines().map(row => "  {row}\n").join("")
}
