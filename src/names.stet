// Calls each group by the names that were given to its beds.
import ./alignment { Alignment, GroupId }
import ./site { BedId }

// A row of the sheet of names.
pub data Naming { bed: BedId, name: Text }

// What the report calls each group. If a name could be taken for another group's, the number stays
// beside it. Otherwise unmatched beds would read as one ash, or KBS as lying above KBS.
pub fn of_groups(alignment: Alignment, namings: [Naming]) -> List<Text> {
  given = given_to_groups(alignment, namings)
  aliases = List.filled_by(given.size, group => aliases_of(group, given[group]))
  shared = in_several(aliases)
  List.filled_by(given.size, group => {
    if given[group].is_empty() { return number(group) }
    name = joined(given[group])
    if aliases[group].any(alias => shared.has(alias)) { with_number(name, group) } else { name }
  })
}

// The names of each group's beds, once each and in the sheet's order.
fn given_to_groups(alignment: Alignment, namings: [Naming]) -> List<List<Text>> {
  var given = List.filled(alignment.groups.size, List<Text>())
  for naming in namings { given[alignment.group_of[naming.bed]].push(naming.name) }

  given.map(names => Set.of(names).keys())
}

// All that a reader could take to mean this group. A name in the sheet may itself be written as
// "G2", "KBS = H2" or "KBS (G2)".
fn aliases_of(group: GroupId, names: [Text]) -> List<Text> {
  if names.is_empty() { return [number(group)] }
  names + [joined(names), with_number(joined(names), group)]
}

// The texts that are in more than one of the lists.
fn in_several(lists: [List<Text>]) -> Set<Text> {
  var seen = Set<Text>(), repeated = Set<Text>()
  for texts in lists {
    repeated.extend(texts.filter(text => seen.has(text)))
    seen.extend(texts)
  }

  repeated
}

fn joined(names: [Text]) -> Text { names.join(" = ") }
fn with_number(name: Str, group: GroupId) -> Text { "{name} ({number(group)})" }
fn number(group: GroupId) -> Text { "G{group + 1}" }
