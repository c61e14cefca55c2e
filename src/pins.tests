import ./fixtures { SmallLink, has_contradiction, links_in, name_of, site_with, with_link }

fn conflicting(pins: Str) -> Text {
  site = site_with([2, 2, 2])
  conflicts = settle(site, links_in(site, pins)).conflicts
  conflicts.map(each => "{name_of(site, each.pin.a)}={name_of(site, each.pin.b)}").join(" ")
}

test "of pins that can't all hold, the later one is reported" {
  expect conflicting("A1=B2 A2=B1") == "A2=B1"
  expect conflicting("A2=B1 A1=B2") == "A1=B2"
  expect conflicting("A2=B1 B2=C1 C2=A1") == "C2=A1"
  expect conflicting("A1=B1 B1=C1 C1=A2 A2=C2") == "C1=A2"
  expect conflicting("A1=A2") == "A1=A2"
}

test "a pin that says nothing new is kept" { expect conflicting("A1=B1 B1=A1 A1=B1 C1=C1") == "" }

test "pins are settled as a slow model settles them" (drawn: List<SmallLink>) {
  site = site_with([3, 3, 2, 2])
  pins = drawn.map(each => each.link())
  var labels = List.filled_by(10, bed => Size(bed)), refused = List<Link>()
  for pin in pins {
    tried = with_link(labels, pin)
    if has_contradiction(site, tried) { refused.push(pin) } else { labels = tried }
  }

  pinned = settle(site, pins)
  expect pinned.conflicts.map(conflict => conflict.pin) == refused
  for a in 0..10 {
    for b in 0..10 {
      expect pinned.alignment.keeps(Link { a, b }) == (labels[a] == labels[b])
    }
  }
}
