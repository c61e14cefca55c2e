// Finds the beds that chemistry could as well have put in another group.
import ./alignment { Alignment }
import ./scores { Score, Scores }
import ./site { BedId, Link }

// `bed` scores `with_rival` with a bed outside its group, and at best `in_group` with one inside.
pub data Doubt { bed: BedId, rival: BedId, with_rival: Score, in_group: Score }

// Lists the beds by gully name, and then from the bottom up.
pub fn find(alignment: Alignment, scores: Scores, pins: [Link]) -> List<Doubt> {
  pinned = Set.of(pins.filter(pin => alignment.keeps(pin)).flat_map(pin => [pin.a, pin.b]))
  var doubts = List<Doubt>()
  for bed in 0..alignment.group_of.size {
    if pinned.has(bed) { continue }
    if doubt_about(bed, alignment, scores) is some(doubt) { doubts.push(doubt) }
  }

  doubts
}

fn doubt_about(bed: BedId, alignment: Alignment, scores: Scores) -> Doubt? {
  if alignment.matched_with(bed).size == 1 { return none }

  var inside: Likeness? = none, outside: Likeness? = none
  for other, group in alignment.group_of {
    score = scores.between(bed, other) else continue
    edit best = if group == alignment.group_of[bed] { inside } else { outside }

    // The earlier bed wins a tie.
    if best is some(known) and known.score >= score { continue }
    best = Likeness { bed: other, score }
  }

  own = inside else panic("a bed that no pin names is only matched by a score")
  rival = try outside
  if rival.score < own.score { return none }
  Doubt { bed, rival: rival.bed, with_rival: rival.score, in_group: own.score }
}

data Likeness { bed: BedId, score: Score }
