// Finds the old module's links that the alignment rejects, and says why.
import ./alignment { Alignment }
import ./contradiction { Climb }
import ./scores { ScoredLink, Scores }
import ./site { Link }

pub type Reason =
  | contradicts(Climb)
  | unlike(weakest: ScoredLink)  // The two beds are alike, but their groups aren't.

pub data Rejection { link: Link, reason: Reason }

// `alignment` has to be a finished search's, which leaves alike groups apart only if it must.
pub fn rejected(alignment: Alignment, scores: Scores, links: [Link]) -> List<Rejection> {
  claim result.map(rejection => rejection.link)
    == links.filter(link => { alignment.group_of[link.a] != alignment.group_of[link.b] })

  broken = links.filter(link => not alignment.keeps(link))
  broken.map(link => Rejection { link, reason: reason_against(alignment, scores, link) })
}

fn reason_against(alignment: Alignment, scores: Scores, link: Link) -> Reason {
  if contradiction.find(alignment, link) is some(climb) { return :contradicts(climb) }

  weakest = scores.weakest(alignment.matched_with(link.a), alignment.matched_with(link.b))
  :unlike(weakest else panic("an old link has a score"))
}
