import ./site { Bed, Height }

fn bed(gully: Str, height: Height, amounts: [(Text, F64)]) -> Bed {
  Bed { gully, name: "{height}", height, analysis: Map.of_pairs(amounts) }
}

fn score_of(one: [(Text, F64)], other: [(Text, F64)]) -> Score? {
  ask_old_module(Site.of([bed("A", 1, one), bed("B", 1, other)]), 0.9).scores.between(0, 1)
}

test "a score is the mean ratio of the oxides that both beds have" {
  expect score_of([("Fe", 1.0), ("Ca", 4.0)], [("Fe", 2.0), ("Ca", 3.0)]) == 0.625
  three: List<(Text, F64)> = [("Ca", 4.0), ("Mg", 4.0), ("Mn", 4.0)]
  expect score_of([("Fe", 1.0)] + three, [("Ca", 3.0), ("Mg", 3.0), ("Mn", 3.0)]) == 0.75
  expect score_of([("Fe", 0.0), ("Ca", 4.0)], [("Fe", 0.0), ("Ca", 3.0)]) == 0.75
  expect score_of([("Fe", 0.0), ("Ca", 4.0)], [("Fe", 1.0), ("Ca", 4.0)]) == 0.5
  expect score_of([("Fe", 1.0)], [("Ca", 1.0)]) is none
  expect score_of([("Fe", 0.0)], [("Fe", 0.0)]) is none
}

test "a score with too few oxides doesn't count, but its link keeps it" {
  site = Site.of([bed("A", 1, [("Fe", 1.0), ("Ca", 4.0)]), bed("B", 1, [("Ca", 3.0)])])
  results = ask_old_module(site, 0.7)
  expect results.scores.between(0, 1) is none
  expect results.links == [ScoredLink { link: Link { a: 0, b: 1 }, score: 0.75 }]
}

test "each score and link reaches the right pair of beds" {
  site = Site.of([
    bed("A", 1, [("Fe", 1.0)]),
    bed("A", 2, [("Fe", 2.0)]),
    bed("B", 1, [("Fe", 2.1)]),
    bed("C", 1, [("Fe", 7.0)]),
    bed("C", 2, [("Fe", 2.2)]),
    bed("C", 3, [("Fe", 1.05)]),
  ])
  iron = [1.0, 2.0, 2.1, 7.0, 2.2, 1.05]
  results = ask_old_module(site, 0.9)
  expect results.links.map(each => (each.link.a, each.link.b)) == [(1, 2), (0, 5), (1, 4), (2, 4)]
  for a, one in site.beds {
    for b, other in site.beds {
      if one.gully == other.gully {
        expect results.scores.between(a, b) is none
      } else {
        expect results.scores.between(a, b) == min(iron[a], iron[b]) / max(iron[a], iron[b])
      }
    }
  }
}

test "a match gains from the threshold up, and loses below it" {
  scores = Scores { rows: [[], [0.5], [0.499_999_999_9], [none], [0.75]], threshold: 0.5 }
  expect [1, 2, 3, 4].map(other => scores.gain(0, other)) == [1, -1, 0, 250_001]
}

test "an answer of the wrong shape, or with an impossible score, is refused" {
  OldModule.compare.answer_next(
    each(
      Comparison { scores: [], links: [] },
      Comparison { scores: [[0.5, 0.5]], links: [] },
      Comparison { scores: [[1.5]], links: [] },
      Comparison { scores: [[F64.nan()]], links: [] },
      Comparison { scores: [[0.5]], links: [(0, 1)] },
      Comparison { scores: [[0.5]], links: [(1, 0)] },
      Comparison { scores: [[none]], links: [(0, 0)] },
    )
  )
  expect score_of([], []) fails WrongAnswer {}
}
