import random
import ./fixtures {
  SmallLink, has_contradiction, links_in, random_links, scores_by, scores_for, site_with,
}
import ./pins
import ./site { Site }

fn aligned(bed_counts: [Int], listed: [(Str, Int)], pinned: Str = "") -> Text {
  site = site_with(bed_counts)
  start = pins.settle(site, links_in(site, pinned)).alignment
  fixtures.outline(site, align(start, scores_for(site, listed)).groups)
}

test "a loop through three gullies loses its weakest link" {
  expect aligned([2, 2, 2], [("A2=B1", 93), ("B2=C1", 98), ("A1=C2", 97)]) == "B1 B2=C1 A1=C2 A2"
  expect aligned([2, 2, 2], [("A2=B1", 98), ("B2=C1", 93), ("A1=C2", 97)]) == "C1 A1=C2 A2=B1 B2"
  expect aligned([2, 2, 2], [("A2=B1", 98), ("B2=C1", 97), ("A1=C2", 93)]) == "A1 A2=B1 B2=C1 C2"
}

test "a pin holds against better chemistry" {
  expect aligned([2, 2], [("A1=B1 A2=B2", 100)]) == "A1=B1 A2=B2"
  expect aligned([2, 2], [("A1=B1 A2=B2", 100)], "A2=B1") == "A1 A2=B1 B2"
}

test "two pinned pairs that are alike become one group" {
  expect aligned([1, 1, 1, 1], [("A1=C1 A1=D1 B1=C1 B1=D1", 95)], "A1=B1 C1=D1") == "A1=B1=C1=D1"
}

test "a pinned pair leaves its first match for a better one" {
  listed = [
    ("A1=C1 B1=C1", 96),
    ("D1=E1 D1=F1 E1=F1", 99),
    ("A1=D1 A1=E1 A1=F1 B1=D1 B1=E1 B1=F1", 94),
  ]
  expect aligned([1; 6], listed, "A1=B1").words().has("A1=B1=D1=E1=F1")
}

test "pinning two matches that the search finds by itself doesn't make them one ash" {
  listed = [("A1=B1 C1=D1", 99), ("A1=E1 B1=E1 C1=F1 D1=F1", 93), ("A1=C1 A1=D1 B1=C1 B1=D1", 92)]
  groups = aligned([1; 6], listed, each("", "A1=B1 C1=D1"))
  expect groups.words().list().sorted() == ["A1=B1=E1", "C1=D1=F1"]
}

test "two unlike pairs aren't left matched once the bed between them has moved" {
  listed = [
    ("A1=B1 C1=D1 F1=G1 F1=H1 F1=I1 G1=H1 G1=I1 H1=I1", 99),
    ("A1=E1 B1=E1", 96),
    ("E1=F1 E1=G1 E1=H1 E1=I1", 95),
    ("C1=E1 D1=E1", 93),
    ("A1=C1 A1=D1 B1=C1 B1=D1", 89),
  ]
  groups = aligned([1; 9], listed, each("", "A1=B1 C1=D1"))
  expect groups.words().list().sorted() == ["A1=B1", "C1=D1", "E1=F1=G1=H1=I1"]
}

test "beds with nothing to compare aren't matched" {
  scores = Scores { rows: [[], [none]], threshold: 0.0 }
  expect align(Alignment.unmatched(site_with([1, 1])), scores).groups.size == 2
}

test "the search stops only when no refit and no join would gain" (
  drawn: List<SmallLink>,
  seed: u32,
) {
  site = site_with([3, 3, 2, 2])
  var rng = random.new(seed)
  scores = scores_by(site, _ => 82 + rng.below(19))
  pinned = pins.settle(site, drawn.map(each => each.link())).alignment
  found = align(pinned, scores)
  gain = fixtures.gain_of_labels(scores, found.group_of)

  for gully in site.gullies() {
    expect fixtures.gain_of_labels(scores, refit(found, scores, gully, pinned).group_of) <= gain
  }

  for b in 0..10 {
    for a in 0..b {
      joined = fixtures.with_link(found.group_of, Link { a, b })
      expect fixtures.gain_of_labels(scores, joined) <= gain or has_contradiction(site, joined)
    }
  }
}

test "the search stops only when no bed would gain by moving, with those pinned to it" (seed: u32) {
  var rng = random.new(seed)
  site = site_with(List.filled_by(8, _ => 1 + rng.below(2)))
  scores = scores_by(site, _ => 82 + rng.below(19))
  pinned = pins.settle(site, random_links(site, 6, edit rng)).alignment
  found = align(pinned, scores)
  gain = fixtures.gain_of_labels(scores, found.group_of)
  for beds in pinned.groups {
    // The last label puts them on their own.
    for label in 0..=found.groups.size {
      var moved = copy found.group_of
      for bed in beds { moved[bed] = label }
      expect fixtures.gain_of_labels(scores, moved) <= gain or has_contradiction(site, moved)
    }
  }
}

test "a group is split just where no pin or alike pair connects it" (seed: u32) {
  var rng = random.new(seed)
  site = fixtures.random_site(edit rng)
  scores = fixtures.patchy_scores(site, edit rng)
  links = random_links(site, 40, edit rng)
  pinned = pins.settle(site, links[..links.size / 4]).alignment
  start = pins.settle(site, links).alignment

  var expected = copy pinned.group_of
  for b in 0..site.beds.size {
    for a in 0..b {
      if start.keeps(Link { a, b }) and scores.between(a, b) is some(score) and score >= 0.9 {
        expected = fixtures.with_link(expected, Link { a, b })
      }
    }
  }

  // The search ends only because a split raises the merit.
  split = split_loose_groups(start, pinned, scores)
  if split is some(better) { expect merit(better, scores) > merit(start, scores) }

  found = split else start
  for b in 0..site.beds.size {
    for a in 0..b {
      expect found.keeps(Link { a, b }) == (expected[a] == expected[b])
    }
  }
}

// Tries every way of grouping the beds from `bed` on.
fn best_gain(site: Site, scores: Scores, take labels: List<Size>, bed: Size) -> Int {
  if bed == labels.size { return fixtures.gain_of_labels(scores, labels) }

  var best = best_gain(site, scores, labels, bed + 1)
  for earlier in 0..bed {
    if labels[earlier] != earlier { continue }
    labels[bed] = earlier
    if has_contradiction(site, labels) { continue }
    best = max(best, best_gain(site, scores, labels, bed + 1))
  }

  best
}

// The search is local, so the next two tests measure it on fixed seeds.
test "on small sites with random scores, the search gets 98% of the best possible gain" {
  set_time_limit(120s)
  site = site_with([2, 2, 2, 2])
  var found = 0, possible = 0
  for seed in 0..100 {
    var rng = random.new(seed)
    scores = scores_by(site, _ => 82 + rng.below(19))
    found += scores.total_gain(align(Alignment.unmatched(site), scores).groups)
    possible += best_gain(site, scores, List.filled_by(8, bed => Size(bed)), 0)
  }

  expect found * 100 >= possible * 98
}

test "where eruptions look alike and half the beds are missing, it gains as much as the truth" {
  volcano_count = each(3, 8, 20)
  var rng = random.new(each(0..20))
  volcano_of = List.filled_by(20, _ => rng.below(volcano_count))
  var eruption_of = List<Size>(), bed_counts = List<Int>()
  for _ in 0..12 {
    preserved = List.filled_by(20, eruption => Size(eruption)).filter(_ => rng.chance(0.5))
    eruption_of.extend(preserved)
    bed_counts.push(preserved.size)
  }

  site = site_with(bed_counts)
  scores = scores_by(site, link => {
    (one, other) = (eruption_of[link.a], eruption_of[link.b])
    if one == other { return 94 + rng.below(6) }
    if volcano_of[one] == volcano_of[other] { 90 + rng.below(8) } else { 70 }
  })

  // Pins that are true shouldn't lead it astray.
  true_pins = random_links(site, each(0, 1000), edit rng)
    .filter(pin => eruption_of[pin.a] == eruption_of[pin.b])
  found = align(pins.settle(site, true_pins).alignment, scores)
  expect scores.total_gain(found.groups) >= fixtures.gain_of_labels(scores, eruption_of)
}
