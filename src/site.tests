fn bed(gully: Str, name: Str, height: Height) -> Bed { Bed { gully, name, height } }

test "beds are put in order, by gully and then by height" {
  site = Site.of([bed("B", "x", 1), bed("A", "x", 10), bed("A", "y", -2.5)])
  expect site.beds.map(each => each.label()) == ["A/y", "A/x", "B/x"]
  expect site.gullies() == [Gully { first: 0, end: 2 }, Gully { first: 2, end: 3 }]
  expect site.bed_above(0) == 1 and site.bed_above(1) is none and site.bed_above(2) is none
  expect site.bed_below(1) == 0 and site.bed_below(0) is none and site.bed_below(2) is none
  expect site.find("B", "x") == 2 and site.find("B", "y") is none
}

test "a gully can't have two beds with one name, or at one height" {
  expect Site.of([bed("A", "x", 1), bed("A", "x", 2)]) fails :same_name(_)
  expect Site.of([bed("A", "x", 1), bed("B", "x", 1), bed("A", "y", 1)]) fails :same_height(_, _)
}

test "beds are refused for their slashes only if their labels are the same" {
  names: List<Text> = ["a", "/", "a/", "/a", "a/a", "//"]
  (one, other) = (bed(each(names), each(names), 1), bed(each(names), each(names), 2))
  if "{one.gully}/{one.name}" == "{other.gully}/{other.name}" {
    expect Site.of([one, bed("b", "a", 1), other]) fails _
  } else {
    expect Site.of([one, bed("b", "a", 1), other]).beds.size == 3
  }
}

expect Site.of([]).gullies().is_empty()
