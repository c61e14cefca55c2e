// Finds the old module's links that the alignment rejects, and says why.
import ./alignment { Alignment }
import ./contradiction { Climb }
import ./coverage { Coverage, Shortfall }
import ./scores { Score, ScoredLink, Scores }
import ./search { is_finished }
import ./site { Link }

pub type Reason =
  | too_few_oxides(Shortfall)
  | contradicts(Climb)
  | unlike(weakest: ScoredLink)  // The two beds are alike, but their groups aren't.

pub data Rejection { link: Link, score: Score, reason: Reason }

pub spec fn Reason.is_true_of(self, link: Link, alignment: Alignment, scores: Scores) -> Bool {
  // Having too few oxides comes ahead of any other reason.
  has_enough = alignment.site.has_enough_oxides(link.a, link.b)
  match self {
    :too_few_oxides(shortfall) => shortfall.is_true_of(alignment.site, link.a, link.b)
    :contradicts(climb) => has_enough and climb.refutes(link, alignment)
    :unlike(weakest) => has_enough
      and alignment.matches(link.a, weakest.link.a)
      and alignment.matches(link.b, weakest.link.b)
      and scores.score_of(weakest.link.a, weakest.link.b) == weakest.score
      and weakest.score < scores.threshold
      and alignment.are_unordered(alignment.group_of[link.a], alignment.group_of[link.b])
  }
}

pub spec fn are_rejected(
  links: [ScoredLink],
  alignment: Alignment,
  scores: Scores,
  rejections: [Rejection],
) -> Bool {
  // The links that are listed are exactly those that aren't kept, each with its own score.
  rejections.map(each => ScoredLink { link: each.link, score: each.score })
      == links.filter(each => not alignment.matches(each.link.a, each.link.b))
    // Each reason is true.
    and every rejection in rejections {
      rejection.reason.is_true_of(rejection.link, alignment, scores)
    }
}

pub fn rejected(alignment: Alignment, scores: Scores, links: [ScoredLink]) -> List<Rejection> {
  proved require is_finished(alignment, scores)
  claim are_rejected(links, alignment, scores, result)

  coverage = Coverage.of(alignment.site)
  broken = links.filter(each => not alignment.keeps(each.link))
  broken.map(each => {
    Rejection {
      link: each.link,
      score: each.score,
      reason: reason_against(alignment, scores, coverage, each.link),
    }
  })
}

fn reason_against(alignment: Alignment, scores: Scores, coverage: Coverage, link: Link) -> Reason {
  proved require is_finished(alignment, scores), not alignment.matches(link.a, link.b)
  proved require coverage.is_of(alignment.site)
  claim result.is_true_of(link, alignment, scores)

  if coverage.shortfall(link.a, link.b) is some(shortfall) { return :too_few_oxides(shortfall) }
  if contradiction.find(alignment, link) is some(climb) { return :contradicts(climb) }

  (one, other) = (alignment.matched_with(link.a), alignment.matched_with(link.b))

  // The search would have joined the groups if no pair were below the threshold.
  prove not scores.are_all_alike(one, other) or not scores.are_all_alike(other, one)
  prove not scores.are_all_alike(one, other)
  weakest = scores.weakest(one, other)
  :unlike(weakest else panic("an old link with enough oxides has a score"))
}
