// Calls each group by the names that were given to its beds.
import ./alignment { Alignment, GroupId }
import ./site { BedId }

// A row of the sheet of names.
pub data Naming { bed: BedId, name: Text }

// What the report calls each group.
pub fn of_groups(alignment: Alignment, namings: [Naming]) -> List<Text> {
  given = given_to_groups(alignment, namings)
  List.filled_by(given.size, group => name_or_number(group, given[group]))
}

// The names of each group's beds, once each and in the sheet's order.
fn given_to_groups(alignment: Alignment, namings: [Naming]) -> List<List<Text>> {
  var given = List.filled(alignment.groups.size, List<Text>())
  for naming in namings { given[alignment.group_of[naming.bed]].push(naming.name) }

  given.map(names => Set.of(names).keys())
}

fn name_or_number(group: GroupId, names: [Text]) -> Text {
  if names.is_empty() { number(group) } else { names.join(" = ") }
}

fn number(group: GroupId) -> Text { "G{group + 1}" }
