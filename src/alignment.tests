import ./fixtures { has_contradiction, outline, site_with }

type Label = Int where 0 <= it <= 5

test "groups are put in order from the bottom, whatever their labels" {
  site = site_with([3, 2])
  made = Alignment.of(site, [7, 0, 3, 7, 3]) else panic("these groups agree")
  expect outline(site, made.groups) == "A1=B1 A2 A3=B2"
}

test "links that agree in each pair of gullies can still make a loop through three" {
  expect Alignment.of(site_with([2, 2, 2]), [0, 1, 1, 2, 2, 0]) is none
}

test "groups are refused exactly when a bed would lie above itself" (drawn: [Label; 7]) {
  site = site_with([3, 2, 2])
  labels = drawn.map(label => Size(label))
  proposed = Alignment.of(site, labels)
  expect (proposed is none) == has_contradiction(site, labels)

  made = proposed else return
  expect made.groups.size == Set.of(labels).size
  expect made.groups.all(group => Set.of(group.map(bed => labels[bed])).size == 1)
}

test "a site with no beds has no groups" {
  expect Alignment.unmatched(site_with([])).groups.is_empty()
}
