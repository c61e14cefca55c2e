// What decides the matches, and what doesn't.
import random
import ../main { Command, pin_between_them, two_alike_beds }

test "alike beds are matched" {
  report = Command { beds: two_alike_beds }.report()
  expect report.contains("0.950         A/x = B/y\n")
  expect report.ends_with("Old links: 1 kept, 0 rejected\n")
}

test "the threshold applies to both the old links and the new" {
  report = Command { beds: two_alike_beds, options: ["--threshold", "0.96"] }.report()
  expect not report.contains("A/x = B/y")
  expect report.ends_with("Old links: 0 kept, 0 rejected\n")
}

test "a link is rejected if it implies a score below the chosen threshold" {
  beds = """
    gully,bed,height,SiO2,CaO,FeO
    A,x,1,70,1,2
    B,y,1,70,0.95,1.9
    C,z,1,70,0.9,1.8
    """
  expect Command { beds, options: ["--threshold", "0.96"] }.report() == """
    3 beds in 3 gullies, matched at a threshold of 0.96
    Oxides: CaO, FeO, SiO2

    Shared bed order, from the top down
      Group  Lies above  Lowest score  Beds
      G2     -           -             C/z
      G1     -           0.967         A/x = B/y

    Old links: 1 kept, 1 rejected
      B/y = C/z (score 0.965)
        rejected because it implies A/x = C/z, which scores only 0.933

    """
}

test "a score that rounds up to the threshold is said to be just under it" {
  beds = "gully,bed,height,SiO2\nAloe,x,1,75\nBaobab,y,1,74.97\nCroton,z,1,68.98\n"
  expect Command { beds }.report() == """
    3 beds in 3 gullies, matched at a threshold of 0.92
    Oxides: SiO2

    Shared bed order, from the top down
      Group  Lies above  Lowest score  Beds
      G2     -           -             Croton/z
      G1     -           1.000         Aloe/x = Baobab/y

    Old links: 1 kept, 1 rejected
      Baobab/y = Croton/z (score 0.920)
        rejected because it implies Aloe/x = Croton/z, which scores just under 0.92

    """
}

test "a pin holds below the threshold" {
  command = Command {
    beds: two_alike_beds,
    pins: pin_between_them,
    options: ["--threshold", "0.96"],
  }

  expect command.report().contains("0.950         A/x = B/y\n")
}

test "true pins don't merge two eruptions that are told apart without them" {
  beds = """
    gully,bed,height,Fe2O3,CaO,K2O,Na2O,MgO
    A,late,3,3.37,2.78,2.76,4.76,1.61
    B,middle,2,3.30,2.39,2.55,4.65,1.37
    B,late,3,3.38,2.74,2.60,5.00,1.68
    C,early,1,3.59,2.82,2.39,5.01,1.59
    C,late,3,3.24,2.81,2.73,4.86,1.58
    D,early,1,3.77,2.74,2.42,4.97,1.57
    D,middle,2,3.34,2.44,2.47,4.79,1.36
    """
  pins: Text? = each(none, "gully_a,bed_a,gully_b,bed_b\nA,late,B,late\nC,early,D,early\n")
  report = Command { beds, pins }.report()
  for group in ["A/late = B/late = C/late", "B/middle = D/middle", "C/early = D/early"] {
    expect report.contains("  {group}\n")
  }
}

// E is all that relates A and B to C and D, and it ends up with the last three.
test "beds with no oxide in common aren't left matched once the bed between them has moved" {
  beds = """
    gully,bed,height,FeO,MnO,MgO,CaO,Na2O,K2O,TiO2,Cl,F
    A,x,1,10,10,10,,,,,,
    B,x,1,10,10,10,,,,,,
    C,x,1,,,,10,10,10,,,
    D,x,1,,,,10,10,10,,,
    E,x,1,9.4,9.4,9.4,9.21,9.21,9.21,1,1,1
    F,x,1,8.5,8.5,8.5,8.35,8.35,8.35,1,1,1
    G,x,1,8.5,8.5,8.5,8.35,8.35,8.35,1,1,1
    H,x,1,8.5,8.5,8.5,8.35,8.35,8.35,1,1,1
    """
  report = Command { beds }.report()
  for group in ["A/x = B/x", "C/x = D/x", "E/x = F/x = G/x = H/x"] {
    expect report.contains("  {group}\n")
  }
}

// With so few different amounts, many matches tie.
test "the order of the beds' rows doesn't change the report" (seed: u32) {
  var rng = random.new(seed)
  var rows = List.filled_by(12, at => "g{rng.below(4)},b{at},{at},{20 + rng.below(4)}\n")
  before = Command { beds: "gully,bed,height,FeO\n" + rows.join("") }.report()
  rng.shuffle(edit rows)
  expect Command { beds: "gully,bed,height,FeO\n" + rows.join("") }.report() == before
}
