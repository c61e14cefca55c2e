// What the old module says of a site, and what each match is worth to the new alignment.
import tasks
import ./coverage { Coverage }
import ./old_module { Comparison, OldModule }
import ./site { BedId, Link, Site }

// Chemical likeness, where 1 is identical.
pub type Score = F64 where 0.0 <= it <= 1.0

pub data Scores {
  // Each bed's row has its scores against the beds of all the gullies before its own.
  rows: List<List<Score?>>,
  threshold: Score,
}

pub data ScoredLink { link: Link, score: Score }

// `scores` has only those that count, so each link carries the old module's score for it.
pub data OldResults { scores: Scores, links: List<ScoredLink> }

// The old module's answer doesn't fit the question.
pub data WrongAnswer {}

pub fn ask_old_module(site: Site, threshold: Score) -> OldResults {
  claim if succeeds { result.scores.rest_on_enough_oxides(site) }

  analyses = site.beds.map(bed => bed.analysis)
  gullies = site.gullies()
  var rows = List.filled(site.beds.size, List<Score?>()), links = List<ScoredLink>()
  for at, one in gullies {
    for other in gullies[at + 1..] {
      first = analyses[one.first..one.end]
      second = analyses[other.first..other.end]

      // The call panics if Python exits, or if its answer isn't a Comparison.
      answer = tasks.isolated(() => OldModule.compare(first, second, threshold))
      if not has_shape(answer, first.size, second.size) { fail WrongAnswer {} }

      for row in answer.scores {
        for column, score in row { rows[other.first + column].push(checked_score(score)) }
      }

      for (row, column) in answer.links {
        score = checked_score(answer.scores[row][column]) else fail WrongAnswer {}
        links.push(ScoredLink { link: Link { a: one.first + row, b: other.first + column }, score })
      }
    }
  }

  var scores = Scores { rows, threshold }
  scores.drop_if_too_few_oxides(site)
  OldResults { scores, links }
}

// Leaves each pair that has too few oxides in common with no score.
fn Scores.drop_if_too_few_oxides(edit self, site: Site) {
  claim every a in 0..site.beds.size {
    every b in 0..site.beds.size {
      @score_of(a, b) == if site.has_enough_oxides(a, b) { (old self).score_of(a, b) } else { none }
    }
  }

  coverage = Coverage.of(site)
  for b, edit row in @rows {
    invariant every done in 0..b { is_counted_row(@rows[done], (old @rows)[done], site, done) }

    drop_in_row_if_too_few_oxides(edit row, b, coverage)
  }
}

fn drop_in_row_if_too_few_oxides(edit row: List<Score?>, b: BedId, coverage: Coverage) {
  claim every site: Site {
    if coverage.is_of(site) { is_counted_row(row, old row, site, b) }
  }

  for a, edit score in row {
    if coverage.shortfall(a, b) is not none { score = none }
  }
}

// Of the scores that were given for bed `b`, the row has exactly those that rest on enough oxides.
spec fn is_counted_row(row: [Score?], given: [Score?], site: Site, b: BedId) -> Bool {
  row.size == given.size and every a, score in row {
    score == if site.has_enough_oxides(a, b) { given[a] } else { none }
  }
}

fn has_shape(answer: Comparison, row_count: Size, column_count: Size) -> Bool {
  answer.scores.size == row_count
    and answer.scores.all(row => row.size == column_count)
    and answer.links.all(((row, column)) => row < row_count and column < column_count)
}

fn checked_score(score: F64?) -> Score? {
  number = try score
  checked = Score.of(number) else fail WrongAnswer {}
  checked
}

// Returns none for beds of one gully, and for beds with too few oxides to compare.
pub fn Scores.between(self, a: BedId, b: BedId) -> Score? {
  claim result == @score_of(a, b)

  try @rows[max(a, b)].get(min(a, b))
}

pub spec fn Scores.score_of(self, a: BedId, b: BedId) -> Score? {
  (earlier, later) = if a < b { (a, b) } else { (b, a) }
  if later < @rows.size and earlier < @rows[later].size { @rows[later][earlier] } else { none }
}

pub spec fn Scores.rest_on_enough_oxides(self, site: Site) -> Bool {
  every a in 0..site.beds.size {
    every b in 0..site.beds.size {
      if @score_of(a, b) is not none { site.has_enough_oxides(a, b) }
    }
  }
}

// The least alike pair that has a bed from each list, or none if no pair has a score.
pub fn Scores.weakest(self, one: [BedId], other: [BedId]) -> ScoredLink? {
  claim if result is some(found) {
    one.has(found.link.a)
      and other.has(found.link.b)
      and @score_of(found.link.a, found.link.b) == found.score
  }

  claim every a in one {
    every b in other {
      if @score_of(a, b) is some(score) { result is some(found) and found.score <= score }
    }
  }

  pairs = one.flat_map(a => other.filter_map(b => {
    ScoredLink { link: Link { a, b }, score: try @between(a, b) }
  }))

  prove every a in one {
    every b in other {
      if @score_of(a, b) is some(score) {
        any pair in pairs { pair.score == score }
      }
    }
  }

  pairs.min_by(pair => pair.score)
}

// Gains are whole numbers, so that a total doesn't depend on the order that it's added in.
const gain_per_score = 1_000_000.0

// What's gained by having two beds in one group: how far their score is above the threshold. It's
// positive from the threshold up, where the old module would link them too, and negative below it.
pub fn Scores.gain(self, a: BedId, b: BedId) -> Int {
  claim if @score_of(a, b) is some(score) {
    if score >= @threshold { result > 0 } else { result < 0 }
  } else {
    result == 0
  }

  score = @between(a, b) else return 0
  margin = ((score - @threshold).abs() * gain_per_score).to_int() else panic("scores are finite")
  if score >= @threshold { margin + 1 } else { -margin - 1 }
}

// Some pair with a bed from each list has a score, and no such pair's is below the threshold.
pub spec fn Scores.are_all_alike(self, one: [BedId], other: [BedId]) -> Bool {
  (any a in one {
    any b in other { @score_of(a, b) is not none }
  })
    and every a in one {
      every b in other {
        if @score_of(a, b) is some(score) { score >= @threshold }
      }
    }
}

pub fn Scores.gain_between(self, one: [BedId], other: [BedId]) -> Int {
  claim if @are_all_alike(one, other) { result > 0 }

  var total = 0
  for i, a in one {
    invariant if @are_all_alike(one, other) {
      total > 0
        or (total == 0 and every done in one[..i] {
          every b in other { @score_of(done, b) is none }
        })
    }

    spec before = total
    for j, b in other {
      invariant if @are_all_alike(one, other) {
        total > before
          or (total == before and every done in other[..j] { @score_of(a, done) is none })
      }

      total += @gain(a, b)
    }
  }

  total
}

// The gain of every pair of beds that share a group. The search tries to make this large.
pub fn Scores.total_gain(self, groups: [List<BedId>]) -> Int {
  var total = 0
  for group in groups {
    for at, bed in group { total += @gain_between([bed], group[..at]) }
  }

  total
}
