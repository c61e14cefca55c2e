import ./fixtures { name_of, site_with }

// Each bed is at the height of its number.
fn around(gully: Str, height: Height) -> Text {
  site = site_with([2, 3, 2])
  found = bracket(site, Fossil { name: "jaw", gully, height })
  beds = [found.below, found.within, found.above]
  beds.map(each => if each is some(bed) { name_of(site, bed) } else { "-" }).join(" ")
}

expect around("B", 2.001) == "B2 - B3"
expect around("B", 2) == "B1 B2 B3"
expect around("B", -4) == "- - B1"
expect around("B", 9) == "B3 - -"
expect around("Z", 1.5) == "- - -"
