// Calls each group by the names that were given to its beds.
import ./alignment { Alignment, GroupId }
import ./site { BedId }

// A row of the sheet of names.
pub data Naming { bed: BedId, name: Text }

spec fn is_for(naming: Naming, group: Int, alignment: Alignment) -> Bool {
  naming.bed < alignment.group_of.size and alignment.group_of[naming.bed] == group
}

// What the report calls each group. If a name could be taken for another group's, the number stays
// beside it. Otherwise unmatched beds would read as one ash, or KBS as lying above KBS.
pub fn of_groups(alignment: Alignment, namings: [Naming]) -> List<Text> {
  claim result.size == alignment.groups.size

  // No two groups go by the same text, so none can read as lying above itself.
  claim result.all_distinct(name => name)

  // A group goes by its beds' names, and by its number alone only if they have none.
  claim every group, name in result {
    if not namings.any(naming => is_for(naming, group, alignment)) { name == "G{group + 1}" }
  }

  claim every group, names in given_to_groups(alignment, namings) {
    if not names.is_empty() {
      result[group] == names.join(" = ") or result[group] == "{names.join(" = ")} (G{group + 1})"
    }
  }

  // A name on two groups never stands alone, as if their beds were one ash.
  claim every group, names in given_to_groups(alignment, namings) {
    every other, others in given_to_groups(alignment, namings) {
      if other != group and names.any(name => others.has(name)) {
        result[group] == "{names.join(" = ")} (G{group + 1})"
      }
    }
  }

  given = given_to_groups(alignment, namings)
  aliases = List.filled_by(given.size, group => aliases_of(group, given[group]))
  shared = in_several(aliases)
  prove every group, names in given {
    every name in names { aliases[group].has(name) }
  }

  List.filled_by(given.size, group => {
    if given[group].is_empty() { return number(group) }
    name = joined(given[group])
    if aliases[group].any(alias => shared.has(alias)) { with_number(name, group) } else { name }
  })
}

// The names of each group's beds, once each and in the sheet's order.
fn given_to_groups(alignment: Alignment, namings: [Naming]) -> List<List<Text>> {
  claim result.size == alignment.groups.size
  claim every names in result { names.all_distinct(name => name) }
  claim every group, names in result {
    every name: Text {
      names.has(name)
        == namings.any(naming => is_for(naming, group, alignment) and naming.name == name)
    }
  }

  var given = List.filled(alignment.groups.size, List<Text>())
  for at, naming in namings {
    invariant every group, names in given {
      names == namings[..at].filter(each => is_for(each, group, alignment)).map(each => each.name)
    }

    given[alignment.group_of[naming.bed]].push(naming.name)
  }

  given.map(names => Set.of(names).keys())
}

// All that a reader could take to mean this group. A name in the sheet may itself be written as
// "G2" or "KBS (G2)". The sheet refuses one written as "KBS = H2", but that's only tested. Listing
// the joined names lets `of_groups` prove that no two groups go by one text, whatever it's given.
fn aliases_of(group: GroupId, names: [Text]) -> List<Text> {
  if names.is_empty() { return [number(group)] }
  names + [joined(names), with_number(joined(names), group)]
}

// The text is in more than one of the lists before `end`.
spec fn is_in_several(text: Text, lists: [List<Text>], end: Int) -> Bool {
  end <= lists.size and any j in 0..end {
    any i in 0..j { lists[i].has(text) and lists[j].has(text) }
  }
}

fn in_several(lists: [List<Text>]) -> Set<Text> {
  claim every text: Text { result.has(text) == is_in_several(text, lists, lists.size) }

  var seen = Set<Text>(), repeated = Set<Text>()
  for at, texts in lists {
    invariant every text: Text {
      seen.has(text) == any i in 0..at { lists[i].has(text) }
    }

    invariant every text: Text { repeated.has(text) == is_in_several(text, lists, at) }

    repeated.extend(texts.filter(text => seen.has(text)))
    seen.extend(texts)
  }

  repeated
}

fn joined(names: [Text]) -> Text { names.join(" = ") }
fn with_number(name: Str, group: GroupId) -> Text { "{name} ({number(group)})" }
fn number(group: GroupId) -> Text { "G{group + 1}" }
