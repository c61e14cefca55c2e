// Finds the old module's links that the alignment rejects, and says why.
import ./alignment { Alignment }
import ./contradiction { Climb }
import ./scores { ScoredLink, Scores }
import ./search { is_finished }
import ./site { Link }

pub type Reason =
  | contradicts(Climb)
  | unlike(weakest: ScoredLink)  // The two beds are alike, but their groups aren't.

pub data Rejection { link: Link, reason: Reason }

pub spec fn Rejection.is_true_of(self, alignment: Alignment, scores: Scores) -> Bool {
  match @reason {
    :contradicts(climb) => climb.refutes(@link, alignment)
    :unlike(weakest) => alignment.matches(@link.a, weakest.link.a)
      and alignment.matches(@link.b, weakest.link.b)
      and scores.score_of(weakest.link.a, weakest.link.b) == weakest.score
      and weakest.score < scores.threshold
      and alignment.are_unordered(alignment.group_of[@link.a], alignment.group_of[@link.b])
  }
}

pub fn rejected(alignment: Alignment, scores: Scores, links: [Link]) -> List<Rejection> {
  proved require is_finished(alignment, scores)
  claim every rejection in result { rejection.is_true_of(alignment, scores) }
  claim result.map(rejection => rejection.link)
    == links.filter(link => { alignment.group_of[link.a] != alignment.group_of[link.b] })

  broken = links.filter(link => not alignment.keeps(link))
  broken.map(link => Rejection { link, reason: reason_against(alignment, scores, link) })
}

fn reason_against(alignment: Alignment, scores: Scores, link: Link) -> Reason {
  proved require is_finished(alignment, scores), not alignment.matches(link.a, link.b)
  claim Rejection { link, reason: result }.is_true_of(alignment, scores)

  if contradiction.find(alignment, link) is some(climb) { return :contradicts(climb) }

  (one, other) = (alignment.matched_with(link.a), alignment.matched_with(link.b))

  // The search would have joined the groups if no pair were below the threshold.
  prove not scores.are_all_alike(one, other) or not scores.are_all_alike(other, one)
  prove not scores.are_all_alike(one, other)
  weakest = scores.weakest(one, other)
  :unlike(weakest else panic("an old link has a score"))
}
