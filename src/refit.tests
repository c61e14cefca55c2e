import random
import ./fixtures { SmallLink, has_contradiction, links_in, scores_by, scores_for, site_with }
import ./pins
import ./site { Link, Site }

test "a gully can match groups either way round, if nothing else orders them" {
  site = site_with([1, 1, 2])
  wanted = each("A1=C1 B1=C2", "A1=C2 B1=C1")
  scores = scores_for(site, [(wanted, 99)])
  fitted = refit(Alignment.unmatched(site), scores, site.gullies()[2], [false; 4])
  expect links_in(site, wanted).all(link => fitted.keeps(link))
}

test "two good matches beat a better one that crosses them" {
  site = site_with([3, 3])
  scores = scores_for(site, [("A3=B1", 99), ("A1=B2 A2=B3", 96)])
  fitted = refit(Alignment.unmatched(site), scores, site.gullies()[1], [false; 6])
  expect fixtures.outline(site, fitted.groups) == "B1 A1=B2 A2=B3 A3"
}

// Tries every label for each of the beds. Labels from 10 up leave a bed on its own.
fn best_gain(site: Site, scores: Scores, take labels: List<Size>, beds: [BedId]) -> Int? {
  bed = beds.first() else {
    if has_contradiction(site, labels) { return none }
    return fixtures.gain_of_labels(scores, labels)
  }

  var gains = List<Int>()
  for label in 0..=10 {
    labels[bed] = if label == 10 { 10 + bed } else { label }
    if best_gain(site, scores, labels, beds[1..]) is some(gain) { gains.push(gain) }
  }

  gains.max()
}

type GullyIndex = Int where 0 <= it < 4

test "a refit is as good as the best of all placements, and moves only free beds" (
  drawn: List<SmallLink>,
  is_pinned: [Bool; 10],
  index: GullyIndex,
  seed: u32,
) {
  site = site_with([3, 3, 2, 2])
  var rng = random.new(seed)
  scores = scores_by(site, _ => 82 + rng.below(19))
  current = pins.settle(site, drawn.map(each => each.link())).alignment
  gully = site.gullies()[index]
  beds = List.filled_by(10, bed => BedId(bed))
  free = beds[gully.first..gully.end].filter(bed => not is_pinned[bed])

  fitted = refit(current, scores, gully, is_pinned)
  expect scores.total_gain(fitted.groups) == best_gain(site, scores, current.group_of, free)

  others = beds.filter(bed => not free.has(bed))
  for a in others {
    for b in others {
      expect fitted.keeps(Link { a, b }) == current.keeps(Link { a, b })
    }
  }
}
