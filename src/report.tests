import random
import ./correlation { correlate }
import ./fixtures { links_in, scores_for, site_with, with_scores }
import ./fossils { Fossil }
import ./scores { OldResults, Scores, ask_old_module }
import ./sheets

fn report_on(bed_counts: [Int], listed: [(Str, Int)], pins: Str, fossils: [Fossil] = []) -> Text {
  site = site_with(bed_counts)
  links =
    listed.filter(((_, percent)) => percent >= 90).flat_map(((text, _)) => links_in(site, text))
  scores = scores_for(site, listed)
  old_results = OldResults { scores, links: with_scores(links, scores) }
  write(correlate(site, links_in(site, pins), fossils, [], [], old_results), [])
}

fn report_on_sheet(text: Str) -> Text {
  logged = sheets.read_beds(text, none)
  site = Frozen.of(logged.site)
  write(correlate(site, [], [], [], [], ask_old_module(site, 0.92)), logged.unused_columns)
}

test "a loop through three gullies is spelled out" {
  expect report_on([2, 2, 2], [("A2=B1", 98), ("B2=C1", 97), ("A1=C2", 93)], "") == """
    6 beds in 3 gullies, matched at a threshold of 0.9
    Oxides: -

    Shared bed order, from the top down
      Group  Lies above  Lowest score  Beds
      G4     G3          -             C/2
      G3     G2          0.970         B/2 = C/1
      G2     G1          0.980         A/2 = B/1
      G1     -           -             A/1

    Old links: 2 kept, 1 rejected
      A/1 = C/2 (score 0.930)
        rejected because A/1 is below A/2 = B/1, which is below B/2 = C/1, which is below C/2

    """
}

test "a conflict is traced from one end of the pin to the other" {
  expect report_on([1, 2, 1], [], "A1=B2 B1=C1 A1=C1").contains("""
    Pins: 2 kept, 1 conflicting
      A/1 = C/1
        conflicts because C/1 = B/1 is below B/2 = A/1

    """)
}

test "a link between unlike groups names their least alike beds" {
  expect report_on([1, 1, 1], [("A1=B1", 95), ("B1=C1", 91), ("A1=C1", 86)], "")
    .ends_with("rejected because it implies A/1 = C/1, which scores only 0.860\n")
}

fn from_millionths(count: Int) -> Score { Score(F64(count) / 1_000_000.0) }

// The threshold has from one to six decimals, and the score is up to 0.002 below it.
test "a score that's called too low reads as below the threshold" (seed: u32) {
  var rng = random.new(seed)
  step = Int(10).pow(rng.below(6))
  limit = step * (1 + rng.below(1_000_000 / step))
  (threshold, low) =
    (from_millionths(limit), from_millionths(limit - 1 - rng.below(min(limit, 2000))))
  scores = Scores { rows: [[], [low]], threshold }
  old_results = OldResults { scores, links: with_scores([Link { a: 0, b: 1 }], scores) }
  report = write(correlate(site_with([1, 1]), [], [], [], [], old_results), [])

  rounded = low.to_fixed(3)
  expect report.contains("threshold of {threshold}\n") and report.contains("(score {rounded})\n")
  if rounded.replace(".", "").to_int() is some(thousandths) and thousandths * 1000 < limit {
    expect report.ends_with(", which scores only {rounded}\n")
  } else {
    expect report.ends_with(", which scores just under {threshold}\n")
  }
}

test "a group isn't said to lie above one that no gully relates it to" {
  expect report_on([1, 1], [], "").contains("G2     -           -             B/1\n")
}

test "a fossil in a gully with no ash is still listed" {
  expect report_on([1], [], "", [Fossil { name: "jaw", gully: "Z", height: 10 }])
    .ends_with("jaw     Z      10 m    -          -          no beds are logged in this gully\n")
}

// E is all that relates A and B to C and D, and it ends up with the last three.
test "beds with no oxide in common aren't left matched once the bed between them has moved" {
  report = report_on_sheet("""
    gully,bed,height,FeO,MnO,MgO,CaO,Na2O,K2O,TiO2,Cl,F
    A,x,1,10,10,10,,,,,,
    B,x,1,10,10,10,,,,,,
    C,x,1,,,,10,10,10,,,
    D,x,1,,,,10,10,10,,,
    E,x,1,9.4,9.4,9.4,9.21,9.21,9.21,1,1,1
    F,x,1,8.5,8.5,8.5,8.35,8.35,8.35,1,1,1
    G,x,1,8.5,8.5,8.5,8.35,8.35,8.35,1,1,1
    H,x,1,8.5,8.5,8.5,8.35,8.35,8.35,1,1,1
    """)
  for group in ["A/x = B/x", "C/x = D/x", "E/x = F/x = G/x = H/x"] {
    expect report.contains("  {group}\n")
  }
}

test "a name can't put control characters in the report" {
  sheet = "gully,bed,height,FeO,\u{1b}Fe\n\u{1b}A,x,1,1,\n\u{1b}A,y,2,2,\nB,x,1,2,\nB,y,2,1,"
  report = report_on_sheet(sheet)
  expect report.contains("1 rejected") and not report.contains("\u{1b}")
}

// With so few different amounts, many matches tie.
test "the order of the beds' rows doesn't change the report" (seed: u32) {
  var rng = random.new(seed)
  var rows = List.filled_by(12, at => "g{rng.below(4)},b{at},{at},{20 + rng.below(4)}\n")
  before = report_on_sheet("gully,bed,height,FeO\n" + rows.join(""))
  rng.shuffle(edit rows)
  expect report_on_sheet("gully,bed,height,FeO\n" + rows.join("")) == before
}
