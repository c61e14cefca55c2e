import random
import ./fixtures {
  has_contradiction, links_in, scores_by, scores_for, site_with, with_link, with_scores,
}

test "a chain of alike beds isn't followed to an unlike one" {
  site = site_with([1, 1, 1])
  scores = scores_for(site, [("A1=B1", 95), ("B1=C1", 91), ("A1=C1", 86)])
  found = search.align(Alignment.unmatched(site), scores)
  weakest = ScoredLink { link: Link { a: 0, b: 2 }, score: 0.86 }
  expect rejected(found, scores, with_scores(links_in(site, "A1=B1 B1=C1"), scores))
    == [Rejection { link: Link { a: 1, b: 2 }, score: 0.91, reason: :unlike(weakest) }]
}

test "the reason for each rejection is true" (seed: u32) {
  site = site_with([3, 3, 2, 2])
  var rng = random.new(seed), links = List<Link>()
  scores = scores_by(site, link => {
    percent = 82 + rng.below(19)
    if percent >= 90 { links.push(link) }
    percent
  })

  found = search.align(Alignment.unmatched(site), scores)
  for rejection in rejected(found, scores, with_scores(links, scores)) {
    joined = with_link(found.group_of, rejection.link)
    expect (rejection.reason is :contradicts(_)) == has_contradiction(site, joined)
    if rejection.reason is :unlike(weakest) {
      expect weakest.score < 0.9 and scores.between(weakest.link.a, weakest.link.b) == weakest.score
      expect found.matched_with(rejection.link.a).has(weakest.link.a)
      expect found.matched_with(rejection.link.b).has(weakest.link.b)
    }
  }
}
