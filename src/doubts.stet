// Finds the beds that chemistry could as well have put in another group.
import ./alignment { Alignment }
import ./scores { Score, Scores }
import ./site { BedId, Link }

// `bed` scores `with_rival` with a bed outside its group, and at best `in_group` with one inside.
pub data Doubt { bed: BedId, rival: BedId, with_rival: Score, in_group: Score }

// The bed shares a group, and scores at least as high with some bed outside it as with every bed
// in it.
spec fn is_doubtful(bed: BedId, alignment: Alignment, scores: Scores) -> Bool {
  count = alignment.group_of.size
  (any mate in 0..count { mate != bed and alignment.matches(bed, mate) })
    and any rival in 0..count {
      not alignment.matches(bed, rival)
        and scores.score_of(bed, rival) is some(outside)
        and every mate in 0..count {
          if alignment.matches(bed, mate) and scores.score_of(bed, mate) is some(inside) {
            outside >= inside
          }
        }
    }
}

spec fn is_pinned(bed: BedId, alignment: Alignment, pins: [Link]) -> Bool {
  any pin in pins {
    (pin.a == bed or pin.b == bed) and alignment.matches(pin.a, pin.b)
  }
}

// Both scores are the highest on their side, and no earlier bed ties with the rival.
spec fn Doubt.is_true_of(self, alignment: Alignment, scores: Scores) -> Bool {
  count = alignment.group_of.size
  @bed < count
    and @rival < count
    and not alignment.matches(@bed, @rival)
    and scores.score_of(@bed, @rival) == @with_rival
    and (any mate in 0..count {
      alignment.matches(@bed, mate) and scores.score_of(@bed, mate) == @in_group
    })
    and every other in 0..count {
      if scores.score_of(@bed, other) is some(score) {
        if alignment.matches(@bed, other) {
          score <= @in_group
        } else {
          score < @with_rival or (score == @with_rival and other >= @rival)
        }
      }
    }
}

// Of the beds before `end`, the list has exactly the doubtful ones that no kept pin names.
pub spec fn are_listed(
  doubts: [Doubt],
  alignment: Alignment,
  scores: Scores,
  pins: [Link],
  end: Int,
) -> Bool {
  (every bed in 0..end {
    doubts.any(doubt => doubt.bed == bed)
      == (is_doubtful(bed, alignment, scores) and not is_pinned(bed, alignment, pins))
  })
    and (every doubt in doubts { doubt.bed < end and doubt.is_true_of(alignment, scores) })
    // Each is listed once, by gully name and then from the bottom up.
    and every at in 1..doubts.size { doubts[at - 1].bed < doubts[at].bed }
}

pub fn find(alignment: Alignment, scores: Scores, pins: [Link]) -> List<Doubt> {
  claim are_listed(result, alignment, scores, pins, alignment.group_of.size)

  pinned = Set.of(pins.filter(pin => alignment.keeps(pin)).flat_map(pin => [pin.a, pin.b]))
  var doubts = List<Doubt>()
  for bed in 0..alignment.group_of.size {
    invariant are_listed(doubts, alignment, scores, pins, bed)

    if pinned.has(bed) { continue }
    if doubt_about(bed, alignment, scores) is some(doubt) { doubts.push(doubt) }
  }

  doubts
}

fn doubt_about(bed: BedId, alignment: Alignment, scores: Scores) -> Doubt? {
  claim (result is not none) == is_doubtful(bed, alignment, scores)
  claim if result is some(doubt) { doubt.bed == bed and doubt.is_true_of(alignment, scores) }

  if alignment.matched_with(bed).size == 1 { return none }

  own = closest(bed, :inside, alignment, scores)
    else panic("a bed that no pin names is only matched by a score")
  rival = try closest(bed, :outside, alignment, scores)
  if rival.score < own.score { return none }
  Doubt { bed, rival: rival.bed, with_rival: rival.score, in_group: own.score }
}

type Side = inside | outside
data Likeness { bed: BedId, score: Score }

// The first of the beds that score highest with `bed`, on one side of its group.
fn closest(bed: BedId, side: Side, alignment: Alignment, scores: Scores) -> Likeness? {
  require bed < alignment.group_of.size
  claim if result is some(found) {
    found.bed < alignment.group_of.size
      and alignment.matches(bed, found.bed) == (side == :inside)
      and scores.score_of(bed, found.bed) == found.score
  }

  claim every other in 0..alignment.group_of.size {
    if alignment.matches(bed, other) == (side == :inside)
        and scores.score_of(bed, other) is some(score) {
      result is some(found)
        and (score < found.score or (score == found.score and other >= found.bed))
    }
  }

  var best: Likeness? = none
  for other in 0..alignment.group_of.size {
    if alignment.keeps(Link { a: bed, b: other }) != (side == :inside) { continue }
    score = scores.between(bed, other) else continue
    if best is some(known) and known.score >= score { continue }
    best = Likeness { bed: other, score }
  }

  best
}
