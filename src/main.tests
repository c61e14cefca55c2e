import random
import sim
import system { FakeDisk, FakeEnv, FakeLog, FakeStdout }
import ./old_module { Comparison, OldModule }
import ./printed { expect_only_renamed, expect_true_report }
import ./site { Analysis }
import ./surveys { Survey }

// A run of the whole command. Each sheet is saved under its own name, as in pins.csv.
pub data Command {
  beds: Text,
  fossils: Text? = none,
  pins: Text? = none,
  dates: Text? = none,
  names: Text? = none,
  leading_options: List<Text> = [],  // These go before beds.csv, and all the others after it.
  options: List<Text> = [],
}

data Outcome { exit_code: u8, output: Text, errors: List<Text> }

fn Command.outcome(self) -> Outcome {
  var disk = FakeDisk.new(), arguments = @leading_options + ["beds.csv"]
  disk.files["beds.csv"] = copy @beds.bytes
  sheets = [("fossils", @fossils), ("pins", @pins), ("dates", @dates), ("names", @names)]
  for (name, given) in sheets {
    sheet = given else continue
    disk.files["{name}.csv"] = copy sheet.bytes
    arguments.extend(["--{name}", "{name}.csv"])
  }

  with Env = FakeEnv { arguments: arguments + @options },
      Fs, Disk = take disk,
      Log = FakeLog.new(),
      Stdout, Console = FakeStdout.new() {
    exit_code = main()
    Outcome { exit_code, output: Stdout.out.utf8_lossy(), errors: Log.lines }
  }
}

// Expects the command to succeed, and returns what it printed.
pub fn Command.report(self) -> Text {
  outcome = @outcome()
  expect outcome.exit_code == 0 and outcome.errors.is_empty()
  outcome.output
}

// Expects this exit code, no report and one message, which it returns without the program's name.
pub fn Command.refusal(self, exit_code: u8) -> Text {
  outcome = @outcome()
  expect outcome.exit_code == exit_code and outcome.output.is_empty() and outcome.errors.size == 1
  outcome.errors[0].strip_prefix("ashlink: ") else panic("a message names the program")
}

// The same, for a mistake in a sheet.
pub fn Command.mistake(self) -> Text { @refusal(1) }

// They score 0.95.
pub const two_alike_beds = "gully,bed,height,FeO\nA,x,1,19\nB,y,1,20\n"
pub const pin_between_them = "gully_a,bed_a,gully_b,bed_b\nA,x,B,y\n"

test "alike beds are matched" {
  report = Command { beds: two_alike_beds }.report()
  expect report.contains("0.950         A/x = B/y\n")
  expect report.ends_with("Old links: 1 kept, 0 rejected\n")
}

test "the threshold applies to both the old links and the new" {
  report = Command { beds: two_alike_beds, options: ["--threshold", "0.96"] }.report()
  expect not report.contains("A/x = B/y")
  expect report.ends_with("Old links: 0 kept, 0 rejected\n")
}

test "a pin holds below the threshold" {
  command = Command {
    beds: two_alike_beds,
    pins: pin_between_them,
    options: ["--threshold", "0.96"],
  }

  expect command.report().contains("0.950         A/x = B/y\n")
}

test "true pins don't merge two eruptions that are told apart without them" {
  beds = """
    gully,bed,height,Fe2O3,CaO,K2O,Na2O,MgO
    A,late,3,3.37,2.78,2.76,4.76,1.61
    B,middle,2,3.30,2.39,2.55,4.65,1.37
    B,late,3,3.38,2.74,2.60,5.00,1.68
    C,early,1,3.59,2.82,2.39,5.01,1.59
    C,late,3,3.24,2.81,2.73,4.86,1.58
    D,early,1,3.77,2.74,2.42,4.97,1.57
    D,middle,2,3.34,2.44,2.47,4.79,1.36
    """
  pins: Text? = each(none, "gully_a,bed_a,gully_b,bed_b\nA,late,B,late\nC,early,D,early\n")
  report = Command { beds, pins }.report()
  for group in ["A/late = B/late = C/late", "B/middle = D/middle", "C/early = D/early"] {
    expect report.contains("  {group}\n")
  }
}

test "a score that rounds up to the threshold is said to be just under it" {
  beds = "gully,bed,height,SiO2\nAloe,x,1,75\nBaobab,y,1,74.97\nCroton,z,1,68.98\n"
  expect Command { beds }.report() == """
    3 beds in 3 gullies, matched at a threshold of 0.92
    Oxides: SiO2

    Shared bed order, from the top down
      Group  Lies above  Lowest score  Beds
      G2     -           -             Croton/z
      G1     -           1.000         Aloe/x = Baobab/y

    Old links: 1 kept, 1 rejected
      Baobab/y = Croton/z (score 0.920)
        rejected because it implies Aloe/x = Croton/z, which scores just under 0.92

    """
}

const two_groups = """
  gully,bed,height,Al2O3,CaO,Fe2O3
  Aloe,A1,1,10,1,5
  Baobab,B1,1,10,1,5
  Baobab,B2,3,13,0.3,2
  """

test "a group goes by the name of its bed, and the others keep their numbers" {
  names = "gully,bed,name\nAloe,A1,KBS"
  expect Command { beds: two_groups, names }.report() == """
    3 beds in 2 gullies, matched at a threshold of 0.92
    Oxides: Al2O3, CaO, Fe2O3

    Shared bed order, from the top down
      Group  Lies above  Lowest score  Beds
      G2     KBS         -             Baobab/B2
      KBS    -           1.000         Aloe/A1 = Baobab/B1

    Old links: 1 kept, 0 rejected

    """
}

test "a sheet with no names changes nothing" {
  names = "gully,bed,name\n"
  expect Command { beds: two_groups, names }.report() == Command { beds: two_groups }.report()
}

test "a group with several names shows each once, in the sheet's order" {
  fossils = "fossil,gully,height\nTusk,Aloe,0.5\nJaw,Baobab,1"
  names = "gully,bed,name\nBaobab,B1,KBS\nAloe,A1,H2\nAloe,A1,KBS"
  expect Command { beds: two_groups, fossils, names }.report() == """
    3 beds in 2 gullies, matched at a threshold of 0.92
    Oxides: Al2O3, CaO, Fe2O3

    Shared bed order, from the top down
      Group     Lies above  Lowest score  Beds
      G2        KBS = H2    -             Baobab/B2
      KBS = H2  -           1.000         Aloe/A1 = Baobab/B1

    Old links: 1 kept, 0 rejected

    Fossils
      Fossil  Gully   Height  Bed below  Bed above
      Tusk    Aloe    0.5 m   -          Aloe/A1 (KBS = H2)
      Jaw     Baobab  1 m     -          Baobab/B2 (G2)      within Baobab/B1 (KBS = H2)

    """
}

test "the group ages go by name too" {
  dates = "gully,bed,age,error\nAloe,A1,1.87,0.02"
  names = "Name,note,BED,Gully\n  Lower Okote ,grey,B2,Baobab\n,,,\nKBS,,A1,Aloe"
  expect Command { beds: two_groups, dates, names }.report() == """
    3 beds in 2 gullies, matched at a threshold of 0.92
    Oxides: Al2O3, CaO, Fe2O3

    Shared bed order, from the top down
      Group        Lies above  Lowest score  Beds
      Lower Okote  KBS         -             Baobab/B2
      KBS          -           1.000         Aloe/A1 = Baobab/B1

    Old links: 1 kept, 0 rejected

    Dates: 1 kept, 0 conflicting

    Group ages
      Group        At least           At most
      Lower Okote  -                  1.89 Ma (Aloe/A1)
      KBS          1.85 Ma (Aloe/A1)  1.89 Ma (Aloe/A1)

    """
}

test "one name on two groups doesn't put a tuff above itself" {
  fossils = "fossil,gully,height\nJaw,Baobab,2"
  names = "gully,bed,name\nAloe,A1,KBS\nBaobab,B2,KBS"
  expect Command { beds: two_groups, fossils, names }.report() == """
    3 beds in 2 gullies, matched at a threshold of 0.92
    Oxides: Al2O3, CaO, Fe2O3

    Shared bed order, from the top down
      Group     Lies above  Lowest score  Beds
      KBS (G2)  KBS (G1)    -             Baobab/B2
      KBS (G1)  -           1.000         Aloe/A1 = Baobab/B1

    Old links: 1 kept, 0 rejected

    Fossils
      Fossil  Gully   Height  Bed below             Bed above
      Jaw     Baobab  2 m     Baobab/B1 (KBS (G1))  Baobab/B2 (KBS (G2))

    """
}

test "a mistake in the names exits with 1, and names the sheet" {
  (row, problem) = each(
    ("A,A9,KBS", "there's no bed A/A9"),
    ("A,x, ", "name is blank"),
    (`A,x,"Okote, lower"`, `the name "Okote, lower" has a comma in it`),
  )
  names = "gully,bed,name\n{row}"
  expect Command { beds: two_alike_beds, names }.mistake() == "names.csv: line 2: {problem}"
}

test "names that would put a tuff above itself are a mistake in the sheet" {
  (rows, problem) = each(
    (
      "Baobab,B1,KBS = H2\nBaobab,B2,KBS",
      `line 2: the name "KBS = H2" has "=" in it, so give each name its own row`,
    ),
    (
      "Baobab,B1,KBS Tuff\nBaobab,B2,KBS\u{a0}Tuff",
      "line 3: the name KBS<U+00A0>Tuff is spelled KBS Tuff elsewhere",
    ),
    ("Baobab,B1,-", `line 2: the name "-" would read as no group`),
    ("Baobab,B1,\u{200b}", `line 2: the name "<U+200B>" would read as no group`),
  )
  names = "gully,bed,name\n{rows}"
  expect Command { beds: two_groups, names }.mistake() == "names.csv: {problem}"
}

test "names and notes that only come close to a mistake are read" {
  beds = "gully,bed,height,SiO2,CaO,FeO,note\n1 11,x,1,70,1,2,\"grey,\nfine\"\n"
    + "1 11,y,2,60,3,6,\"\"\"\"\n11 1,x,1,70,1,2,\"\"\"\"\n"
  names = "gully,bed,name\n1 11,x,KBS-2\n1 11,y,kbs-2\n"
  expect Command { beds, names }.report() == """
    3 beds in 2 gullies, matched at a threshold of 0.92
    Oxides: CaO, FeO, SiO2
    Not used: note

    Shared bed order, from the top down
      Group  Lies above  Lowest score  Beds
      kbs-2  KBS-2       -             1 11/y
      KBS-2  -           1.000         1 11/x = 11 1/x

    Old links: 1 kept, 0 rejected

    """
}

test "a group's name can't put control characters in the report" {
  names = "gully,bed,name\nAloe,A1,\"K\nB\u{1b}S\""
  report = Command { beds: two_groups, names }.report()
  expect report.count("K\u{fffd}B\u{fffd}S") == 2 and not report.contains("\u{1b}")
}

const old_ash_beside_a_widespread_one = """
  gully,bed,height,SiO2,CaO,FeO
  A,old,1,70,1.0,2.0
  A,young,5,70,1.08,2.16
  B,old,1,70,1.0,2.0
  C,young,1,70,1.08,2.16
  D,young,1,70,1.08,2.16
  """

test "a bed that's drawn away from its twin is listed to check" {
  fossils = "fossil,gully,height\njaw,B,1"
  dates = "gully,bed,age,error\nA,old,1.9,0.01\nA,young,1.5,0.01"
  report = Command { beds: old_ash_beside_a_widespread_one, fossils, dates }.report()
  expect report == """
    5 beds in 4 gullies, matched at a threshold of 0.92
    Oxides: CaO, FeO, SiO2

    Shared bed order, from the top down
      Group  Lies above  Lowest score  Beds
      G2     G1          0.951         A/young = B/old = C/young = D/young
      G1     -           -             A/old

    Matches to check: 1
      B/old scores 1.000 with A/old, and at best 0.951 in its own group

    Old links: 5 kept, 1 rejected
      A/old = B/old (score 1.000)
        rejected because A/old is below A/young = B/old

    Fossils
      Fossil  Gully  Height  Bed below  Bed above
      jaw     B      1 m     -          -          within B/old (G2)

    Dates: 2 kept, 0 conflicting

    Group ages
      Group  At least           At most
      G2     1.49 Ma (A/young)  1.51 Ma (A/young)
      G1     1.89 Ma (A/old)    1.91 Ma (A/old)

    Fossil ages
      Fossil  At least           At most
      jaw     1.49 Ma (A/young)  1.51 Ma (A/young)

    """
}

test "a tie is listed to check, unless a kept pin names the bed" {
  beds = """
    gully,bed,height,SiO2,CaO,FeO
    D,z,1,70,0.97,2
    C,y,1,70,1,2
    B,x,1,70,1,2
    A,late,3,70,1,2
    A,middle,2,70,1,2
    A,old,1,70,1,2
    """
  pins = "gully_a,bed_a,gully_b,bed_b\nA,old,C,y"
  expect Command { beds, pins }.report() == """
    6 beds in 4 gullies, matched at a threshold of 0.92
    Oxides: CaO, FeO, SiO2

    Pins: 1 kept, 0 conflicting

    Shared bed order, from the top down
      Group  Lies above  Lowest score  Beds
      G3     G2          -             A/late
      G2     G1          -             A/middle
      G1     -           0.990         A/old = B/x = C/y = D/z

    Matches to check: 2
      B/x scores 1.000 with A/middle, and at best 1.000 in its own group
      D/z scores 0.990 with A/middle, and at best 0.990 in its own group

    Old links: 6 kept, 0 rejected

    """
}

test "a pin settles a doubtful match" {
  pins = "gully_a,bed_a,gully_b,bed_b\nA,old,B,old"
  report = Command { beds: old_ash_beside_a_widespread_one, pins }.report()
  expect report.contains("  A/old = B/old\n") and not report.contains("Matches to check")
}

test "scores that only tie once they're rounded raise no doubt" {
  beds = "gully,bed,height,SiO2\nA,old,1,75\nA,young,2,74.99\nB,x,1,75"
  report = Command { beds }.report()
  expect report.contains("  A/old = B/x\n") and not report.contains("Matches to check")
}

test "a sheet may have no beds" {
  expect Command { beds: "gully,bed,height\n" }.report().starts_with("0 beds in 0 gullies")
}

test "a mistake in a sheet exits with 1, and prints no report" {
  expect Command { beds: "gully,bed,height\n", pins: pin_between_them }.mistake()
    == "pins.csv: line 2: there's no bed A/x"
}

test "two beds that would print alike are a mistake in the sheet" {
  expect Command { beds: "gully,bed,height,SiO2\nA/b,x,1,75\nA,b/x,1,74.97\n" }.mistake()
    == "beds.csv: beds in the gullies A/b and A would both print as A/b/x"
}

test "a missing space doesn't make two gullies of one" {
  beds = """
    gully,bed,height,SiO2,CaO,FeO
    Area 103,T1,1,70,1,2
    Area 103,T2,2,60,3,6
    Area103,T3,3,70,1,2
    """
  expect Command { beds }.mistake()
    == "beds.csv: line 4: the gully Area103 is spelled Area 103 elsewhere"
}

test "ditto marks don't lose a row" {
  beds = """
    gully,bed,height,SiO2,CaO,FeO,note
    A,1,1,70,1,2,grey
    A,2,2,60,2,3,"
    A,3,3,50,3,4,"
    A,4,4,40,4,5,white
    """
  expect Command { beds }.mistake()
    == "beds.csv: line 3: a quote opens a cell that runs on into the next line. "
      + "If it's a ditto mark, write the value out"
}

test "a missing file exits with 2" {
  expect Command { beds: two_alike_beds, options: ["--fossils", "lost.csv"] }.refusal(2)
    == `"lost.csv": no such file or folder`
}

test "a threshold that isn't a score exits with 2" {
  options: List<Text> = ["--threshold", each("92", "-0.1", "nan")]
  expect Command { beds: two_alike_beds, options }.refusal(2).contains("--threshold")
}

test "a second sheet of pins doesn't drop the first" {
  command = Command {
    beds: two_alike_beds,
    pins: pin_between_them,
    options: ["--pins", "yours.csv"],
  }

  expect command.refusal(2) == "--pins was given twice (see --help)"
}

test "no option may be given twice, even with the same value" {
  (option, value) = each(
    ("--fossils", "sheet"),
    ("--pins", "sheet"),
    ("--dates", "sheet"),
    ("--names", "sheet"),
    ("--threshold", "0.92"),
    ("--oxides", "FeO"),
  )
  again: List<Text> = each([option, value], ["{option}={value}"])
  command = Command { beds: two_alike_beds, leading_options: [option, value], options: again }
  expect command.refusal(2) == "{option} was given twice (see --help)"
}

test "a wrong answer from the old module exits with 4" {
  OldModule.compare.answer_next(Comparison { scores: [[95.0]], links: [] })
  expect Command { beds: two_alike_beds }.refusal(4)
    == "the old module gave an impossible score or link"
}

type BrokenModule {}

BrokenModule is OldModule {
  fn compare(self, _first: [Analysis], _second: [Analysis], _threshold: F64) -> Comparison {
    fail glue.LibraryError { message: "KeyError" }
  }
}

test "an exception in the old module exits with 4" with OldModule = BrokenModule {} {
  expect Command { beds: two_alike_beds }.refusal(4) == "the old module failed: KeyError"
}

// A call into Python panics if the module exits or is killed, or if its answer has the wrong type.
type CrashingModule {}

CrashingModule is OldModule {
  fn compare(self, _first: [Analysis], _second: [Analysis], _threshold: F64) -> Comparison {
    panic("the library's process ended")
  }
}

test "a crash in the old module exits with 4" with OldModule = CrashingModule {} {
  sim.allow_panics(1)
  expect Command { beds: two_alike_beds }.refusal(4)
    == "the old module stopped, or gave the wrong kind of answer"
}

test "all that the report says is true of the sheets and the old module's answers" (seed: u32) {
  var rng = random.new(seed)
  survey = Survey.drawn(edit rng)
  expect_true_report(survey.report(), survey)
}

test "dates only add to the end of the report" (seed: u32) {
  var rng = random.new(seed)
  survey = Survey.drawn(edit rng)
  before_dates = survey.report().cut_text("\nDates: ").0
  expect before_dates == Survey { ..survey, dates: [] }.report()
}

test "names change nothing but what the groups are called, and do so throughout" (seed: u32) {
  var rng = random.new(seed)
  survey = Survey.drawn(edit rng)
  expect_only_renamed(survey.report(), Survey { ..survey, names: [] }.report())
}
