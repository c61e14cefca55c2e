import random
import ./fixtures {
  SmallLink, has_contradiction, links_in, patchy_scores, random_links, random_site, scores_by,
  scores_for, site_with,
}
import ./pins
import ./scores { Score }
import ./search
import ./site { Link, Site }

fn refit_unmatched(
  site: Frozen<Site>,
  scores: Scores,
  gully_index: Size,
  max_fits: Int = default_max_fits,
) -> Alignment {
  unmatched = Alignment.unmatched(site)
  refit(unmatched, scores, site.gullies()[gully_index], unmatched, max_fits)
}

test "a gully can match groups either way round, if nothing else orders them" {
  site = site_with([1, 1, 2])
  wanted = each("A1=C1 B1=C2", "A1=C2 B1=C1")
  scores = scores_for(site, [(wanted, 99)])
  fitted = refit_unmatched(site, scores, 2)
  expect links_in(site, wanted).all(link => fitted.keeps(link))
}

test "two good matches beat a better one that crosses them" {
  site = site_with([3, 3])
  scores = scores_for(site, [("A3=B1", 99), ("A1=B2 A2=B3", 96)])
  fitted = refit_unmatched(site, scores, 1)
  expect fixtures.outline(site, fitted.groups) == "B1 A1=B2 A2=B3 A3"
}

// Tries every label for each of the sets of beds. Labels from 10 up leave a set on its own.
fn best_gain(site: Site, scores: Scores, take labels: List<Size>, sets: [List<BedId>]) -> Int? {
  beds = sets.first() else {
    if has_contradiction(site, labels) { return none }
    return fixtures.gain_of_labels(scores, labels)
  }

  var gains = List<Int>()
  for label in 0..=10 {
    for bed in beds {
      labels[bed] = if label == 10 { 10 + beds[0] } else { label }
    }

    if best_gain(site, scores, labels, sets[1..]) is some(gain) { gains.push(gain) }
  }

  gains.max()
}

// Each of the gully's beds, with those that are pinned to it.
fn moving_sets(gully: Gully, pinned: Alignment) -> List<List<BedId>> {
  pinned.groups.filter(beds => beds.any(bed => gully.first <= bed < gully.end))
}

fn expect_only_these_moved(sets: [List<BedId>], before: Alignment, after: Alignment) {
  moving = sets.join([])
  for bed in 0..before.site.beds.size {
    if moving.has(bed) { continue }
    expect after.matched_with(bed).filter(other => not moving.has(other))
      == before.matched_with(bed).filter(other => not moving.has(other))
  }

  for beds in sets {
    expect beds.all(bed => after.keeps(Link { a: beds[0], b: bed }))
  }
}

type GullyIndex = Int where 0 <= it < 4

test "a refit is as good as the best of all placements, and moves only the gully and its pins" (
  drawn_pins: List<SmallLink>,
  drawn_matches: List<SmallLink>,
  index: GullyIndex,
  seed: u32,
) {
  site = site_with([3, 3, 2, 2])
  var rng = random.new(seed)
  scores = scores_by(site, _ => 82 + rng.below(19))
  pinned = pins.settle(site, drawn_pins.map(each => each.link())).alignment
  current = pins.settle(site, (drawn_pins + drawn_matches).map(each => each.link())).alignment
  gully = site.gullies()[index]
  sets = moving_sets(gully, pinned)

  fitted = refit(current, scores, gully, pinned)
  expect scores.total_gain(fitted.groups) == best_gain(site, scores, current.group_of, sets)
  expect_only_these_moved(sets, current, fitted)
}

test "a refit that carries too few partial fits settles for less" {
  site = site_with([3, 3])
  scores = scores_for(site, [("A3=B1", 99), ("A1=B2 A2=B3", 96)])
  (max_fits, expected) = each((1, "A1 A2 A3=B1 B2 B3"), (2, "B1 A1=B2 A2=B3 A3"))
  fitted = refit_unmatched(site, scores, 1, max_fits)
  expect fixtures.outline(site, fitted.groups) == expected
}

type SmallLimit = Int where 1 <= it <= 3

test "at its limit, a refit moves only the gully and its pins, and only to groups that gain" (
  seed: u32,
  max_fits: SmallLimit,
) {
  var rng = random.new(seed)
  site = random_site(edit rng)
  scores = patchy_scores(site, edit rng)
  links = random_links(site, 12, edit rng)
  pinned = pins.settle(site, links[..rng.below(links.size + 1)]).alignment
  current = pins.settle(site, links).alignment
  for gully in site.gullies() {
    fitted = refit(current, scores, gully, pinned, max_fits)
    expect not has_contradiction(site, fitted.group_of)

    sets = moving_sets(gully, pinned)
    expect_only_these_moved(sets, current, fitted)
    for beds in sets {
      joined = fitted.matched_with(beds[0]).filter(bed => not beds.has(bed))
      expect joined.is_empty() or scores.gain_between(beds, joined) > 0
    }
  }
}

// A1=B2 is by far the best match, but needs B1 to be left alone. B1 gains a little from each higher
// bed of A, and more the higher it is, so each of those decoys makes a fit that ranks above that.
fn with_decoys(count: Size) -> (Alignment, Scores) {
  var rows = List.filled(1 + count, List<Score?>())
  rows.push([none] + List.filled_by(count, at => some(Score(0.9 + F64(at) / 10_000.0))))
  rows.push([some(Score(1.0))] + List.filled(count, some(Score(0.9))))
  (Alignment.unmatched(site_with([1 + count, 2])), Scores { rows, threshold: 0.9 })
}

test "a refit misses the best fit only past its limit, and the search doesn't lose by that" {
  decoy_count = each(63, 64)
  (unmatched, scores) = with_decoys(decoy_count)
  site = unmatched.site
  best = links_in(site, "A1=B2")[0]
  found = search.align(unmatched, scores)
  expect found.keeps(best)

  fitted = refit(found, scores, site.gullies()[1], unmatched)
  expect fitted.keeps(best) == (decoy_count == 63)
  expect not has_contradiction(site, fitted.group_of)
}

// Nothing orders the beds of the one-bed gullies, so each set of them that the long gully's lower
// beds have taken is a different partial fit. Half of the 30 can be taken in 155 million ways.
test "the limit keeps a refit quick where the partial fits would grow exponentially" {
  site = site_with(List.filled(30, 1) + [30])
  var rng = random.new(1)
  scores = scores_by(site, link => if link.b < 30 { 0 } else { 90 + rng.below(11) })
  fitted = refit_unmatched(site, scores, 30)
  expect fitted.groups.all(group => group.size == 2)
    and not has_contradiction(site, fitted.group_of)
}
