import random
import ./correlation { correlate }
import ./fixtures { links_in, scores_for, site_with, with_scores }
import ./fossils { Fossil }
import ./scores { OldResults, Scores }

// The scores are made up, in percent, so this needs neither sheets nor the old module.
fn report_from_scores(
  bed_counts: [Int],
  listed: [(Str, Int)],
  pins: Str,
  fossils: [Fossil] = [],
) -> Text {
  site = site_with(bed_counts)
  links =
    listed.filter(((_, percent)) => percent >= 90).flat_map(((text, _)) => links_in(site, text))
  scores = scores_for(site, listed)
  old_results = OldResults { scores, links: with_scores(links, scores) }
  write(correlate(site, links_in(site, pins), fossils, [], [], old_results), [])
}

test "a loop through three gullies is spelled out" {
  expect report_from_scores([2, 2, 2], [("A2=B1", 98), ("B2=C1", 97), ("A1=C2", 93)], "") == """
    6 beds in 3 gullies, matched at a threshold of 0.9
    Oxides: -

    Shared bed order, from the top down
      Group  Lies above  Lowest score  Beds
      G4     G3          -             C/2
      G3     G2          0.970         B/2 = C/1
      G2     G1          0.980         A/2 = B/1
      G1     -           -             A/1

    Old links: 2 kept, 1 rejected
      A/1 = C/2 (score 0.930)
        rejected because A/1 is below A/2 = B/1, which is below B/2 = C/1, which is below C/2

    """
}

test "a conflict is traced from one end of the pin to the other" {
  expect report_from_scores([1, 2, 1], [], "A1=B2 B1=C1 A1=C1").contains("""
    Pins: 2 kept, 1 conflicting
      A/1 = C/1
        conflicts because C/1 = B/1 is below B/2 = A/1

    """)
}

test "a link between unlike groups names their least alike beds" {
  expect report_from_scores([1, 1, 1], [("A1=B1", 95), ("B1=C1", 91), ("A1=C1", 86)], "")
    .ends_with("rejected because it implies A/1 = C/1, which scores only 0.860\n")
}

fn from_millionths(count: Int) -> Score { Score(F64(count) / 1_000_000.0) }

// The threshold has from one to six decimals, and the score is up to 0.002 below it.
test "a score that's called too low reads as below the threshold" (seed: u32) {
  var rng = random.new(seed)
  step = Int(10).pow(rng.below(6))
  limit = step * (1 + rng.below(1_000_000 / step))
  (threshold, low) =
    (from_millionths(limit), from_millionths(limit - 1 - rng.below(min(limit, 2000))))
  scores = Scores { rows: [[], [low]], threshold }
  old_results = OldResults { scores, links: with_scores([Link { a: 0, b: 1 }], scores) }
  report = write(correlate(site_with([1, 1]), [], [], [], [], old_results), [])

  rounded = low.to_fixed(3)
  expect report.contains("threshold of {threshold}\n") and report.contains("(score {rounded})\n")
  if rounded.replace(".", "").to_int() is some(thousandths) and thousandths * 1000 < limit {
    expect report.ends_with(", which scores only {rounded}\n")
  } else {
    expect report.ends_with(", which scores just under {threshold}\n")
  }
}

test "a group isn't said to lie above one that no gully relates it to" {
  expect report_from_scores([1, 1], [], "").contains("G2     -           -             B/1\n")
}

test "a fossil in a gully with no ash is still listed" {
  expect report_from_scores([1], [], "", [Fossil { name: "jaw", gully: "Z", height: 10 }])
    .ends_with("jaw     Z      10 m    -          -          no beds are logged in this gully\n")
}
