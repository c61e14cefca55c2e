import random
import ./fixtures {
  SmallLink, has_contradiction, links_in, patchy_scores, random_links, random_site, scores_by,
  scores_for, site_with,
}
import ./pins
import ./scores { Score }
import ./search
import ./site { Link, Site }

test "a gully can match groups either way round, if nothing else orders them" {
  site = site_with([1, 1, 2])
  wanted = each("A1=C1 B1=C2", "A1=C2 B1=C1")
  scores = scores_for(site, [(wanted, 99)])
  fitted = refit(Alignment.unmatched(site), scores, site.gullies()[2], [false; 4])
  expect links_in(site, wanted).all(link => fitted.keeps(link))
}

test "two good matches beat a better one that crosses them" {
  site = site_with([3, 3])
  scores = scores_for(site, [("A3=B1", 99), ("A1=B2 A2=B3", 96)])
  fitted = refit(Alignment.unmatched(site), scores, site.gullies()[1], [false; 6])
  expect fixtures.outline(site, fitted.groups) == "B1 A1=B2 A2=B3 A3"
}

// Tries every label for each of the beds. Labels from 10 up leave a bed on its own.
fn best_gain(site: Site, scores: Scores, take labels: List<Size>, beds: [BedId]) -> Int? {
  bed = beds.first() else {
    if has_contradiction(site, labels) { return none }
    return fixtures.gain_of_labels(scores, labels)
  }

  var gains = List<Int>()
  for label in 0..=10 {
    labels[bed] = if label == 10 { 10 + bed } else { label }
    if best_gain(site, scores, labels, beds[1..]) is some(gain) { gains.push(gain) }
  }

  gains.max()
}

type GullyIndex = Int where 0 <= it < 4

test "a refit is as good as the best of all placements, and moves only free beds" (
  drawn: List<SmallLink>,
  is_pinned: [Bool; 10],
  index: GullyIndex,
  seed: u32,
) {
  site = site_with([3, 3, 2, 2])
  var rng = random.new(seed)
  scores = scores_by(site, _ => 82 + rng.below(19))
  current = pins.settle(site, drawn.map(each => each.link())).alignment
  gully = site.gullies()[index]
  beds = List.filled_by(10, bed => BedId(bed))
  free = beds[gully.first..gully.end].filter(bed => not is_pinned[bed])

  fitted = refit(current, scores, gully, is_pinned)
  expect scores.total_gain(fitted.groups) == best_gain(site, scores, current.group_of, free)

  others = beds.filter(bed => not free.has(bed))
  for a in others {
    for b in others {
      expect fitted.keeps(Link { a, b }) == current.keeps(Link { a, b })
    }
  }
}

test "a refit that carries too few partial fits settles for less" {
  site = site_with([3, 3])
  scores = scores_for(site, [("A3=B1", 99), ("A1=B2 A2=B3", 96)])
  (max_fits, expected) = each((1, "A1 A2 A3=B1 B2 B3"), (2, "B1 A1=B2 A2=B3 A3"))
  fitted = refit(Alignment.unmatched(site), scores, site.gullies()[1], [false; 6], max_fits)
  expect fixtures.outline(site, fitted.groups) == expected
}

type SmallLimit = Int where 1 <= it <= 3

test "at its limit, a refit moves only free beds, and only to groups that gain" (
  seed: u32,
  max_fits: SmallLimit,
) {
  var rng = random.new(seed)
  site = random_site(edit rng)
  scores = patchy_scores(site, edit rng)
  current = pins.settle(site, random_links(site, 12, edit rng)).alignment
  is_pinned = site.beds.map(_ => rng.chance(0.2))
  for gully in site.gullies() {
    fitted = refit(current, scores, gully, is_pinned, max_fits)
    expect not has_contradiction(site, fitted.group_of)

    free = gully.beds().filter(bed => not is_pinned[bed])
    for bed in 0..site.beds.size {
      group = fitted.matched_with(bed)
      if free.has(bed) {
        expect group == [bed] or scores.gain_between([bed], group) > 0
      } else {
        expect group.filter(other => not free.has(other))
          == current.matched_with(bed).filter(other => not free.has(other))
      }
    }
  }
}

// A1=B2 is by far the best match, but needs B1 to be left alone. B1 gains a little from each higher
// bed of A, and more the higher it is, so each of those decoys makes a fit that ranks above that.
fn with_decoys(count: Size) -> (Alignment, Scores) {
  var rows = List.filled(1 + count, List<Score?>())
  rows.push([none] + List.filled_by(count, at => some(Score(0.9 + F64(at) / 10_000.0))))
  rows.push([some(Score(1.0))] + List.filled(count, some(Score(0.9))))
  (Alignment.unmatched(site_with([1 + count, 2])), Scores { rows, threshold: 0.9 })
}

test "a refit misses the best fit only past its limit, and the search doesn't lose by that" {
  decoy_count = each(63, 64)
  (unmatched, scores) = with_decoys(decoy_count)
  site = unmatched.site
  best = links_in(site, "A1=B2")[0]
  found = search.align(unmatched, scores)
  expect found.keeps(best)

  fitted = refit(found, scores, site.gullies()[1], site.beds.map(_ => false))
  expect fitted.keeps(best) == (decoy_count == 63)
  expect not has_contradiction(site, fitted.group_of)
}

// Nothing orders the beds of the one-bed gullies, so each set of them that the long gully's lower
// beds have taken is a different partial fit. Half of the 30 can be taken in 155 million ways.
test "the limit keeps a refit quick where the partial fits would grow exponentially" {
  site = site_with(List.filled(30, 1) + [30])
  var rng = random.new(1)
  scores = scores_by(site, link => if link.b < 30 { 0 } else { 90 + rng.below(11) })
  fitted = refit(Alignment.unmatched(site), scores, site.gullies()[30], [false; 60])
  expect fitted.groups.all(group => group.size == 2)
    and not has_contradiction(site, fitted.group_of)
}
