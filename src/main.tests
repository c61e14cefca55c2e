import random
import sim
import system { FakeDisk, FakeEnv, FakeLog, FakeStdout }
import ./old_module { Comparison, OldModule }
import ./printed { expect_only_renamed, expect_true_report }
import ./site { Analysis }
import ./surveys { Survey }

// A run of the whole command. Each sheet is saved under its own name, as in pins.csv.
pub data Command {
  beds: Text,
  fossils: Text? = none,
  pins: Text? = none,
  dates: Text? = none,
  names: Text? = none,
  leading_options: List<Text> = [],  // These go before beds.csv, and all the others after it.
  options: List<Text> = [],
}

data Outcome { exit_code: u8, output: Text, errors: List<Text> }

fn Command.outcome(self) -> Outcome {
  var disk = FakeDisk.new(), arguments = @leading_options + ["beds.csv"]
  disk.files["beds.csv"] = copy @beds.bytes
  sheets = [("fossils", @fossils), ("pins", @pins), ("dates", @dates), ("names", @names)]
  for (name, given) in sheets {
    sheet = given else continue
    disk.files["{name}.csv"] = copy sheet.bytes
    arguments.extend(["--{name}", "{name}.csv"])
  }

  with Env = FakeEnv { arguments: arguments + @options },
      Fs, Disk = take disk,
      Log = FakeLog.new(),
      Stdout, Console = FakeStdout.new() {
    exit_code = main()
    Outcome { exit_code, output: Stdout.out.utf8_lossy(), errors: Log.lines }
  }
}

// Expects the command to succeed, and returns what it printed.
pub fn Command.report(self) -> Text {
  outcome = @outcome()
  expect outcome.exit_code == 0 and outcome.errors.is_empty()
  outcome.output
}

// Expects this exit code, no report and one message, which it returns without the program's name.
pub fn Command.refusal(self, exit_code: u8) -> Text {
  outcome = @outcome()
  expect outcome.exit_code == exit_code and outcome.output.is_empty() and outcome.errors.size == 1
  outcome.errors[0].strip_prefix("ashlink: ") else panic("a message names the program")
}

// The same, for a mistake in a sheet.
pub fn Command.mistake(self) -> Text { @refusal(1) }

// They score 0.95.
pub const two_alike_beds = "gully,bed,height,FeO\nA,x,1,19\nB,y,1,20\n"
pub const pin_between_them = "gully_a,bed_a,gully_b,bed_b\nA,x,B,y\n"

test "alike beds are matched" {
  report = Command { beds: two_alike_beds }.report()
  expect report.contains("0.950         A/x = B/y\n")
  expect report.ends_with("Old links: 1 kept, 0 rejected\n")
}

test "the threshold applies to both the old links and the new" {
  report = Command { beds: two_alike_beds, options: ["--threshold", "0.96"] }.report()
  expect not report.contains("A/x = B/y")
  expect report.ends_with("Old links: 0 kept, 0 rejected\n")
}

test "a pin holds below the threshold" {
  command = Command {
    beds: two_alike_beds,
    pins: pin_between_them,
    options: ["--threshold", "0.96"],
  }

  expect command.report().contains("0.950         A/x = B/y\n")
}

test "true pins don't merge two eruptions that are told apart without them" {
  beds = """
    gully,bed,height,Fe2O3,CaO,K2O,Na2O,MgO
    A,late,3,3.37,2.78,2.76,4.76,1.61
    B,middle,2,3.30,2.39,2.55,4.65,1.37
    B,late,3,3.38,2.74,2.60,5.00,1.68
    C,early,1,3.59,2.82,2.39,5.01,1.59
    C,late,3,3.24,2.81,2.73,4.86,1.58
    D,early,1,3.77,2.74,2.42,4.97,1.57
    D,middle,2,3.34,2.44,2.47,4.79,1.36
    """
  pins: Text? = each(none, "gully_a,bed_a,gully_b,bed_b\nA,late,B,late\nC,early,D,early\n")
  report = Command { beds, pins }.report()
  for group in ["A/late = B/late = C/late", "B/middle = D/middle", "C/early = D/early"] {
    expect report.contains("  {group}\n")
  }
}

test "a score that rounds up to the threshold is said to be just under it" {
  beds = "gully,bed,height,SiO2\nAloe,x,1,75\nBaobab,y,1,74.97\nCroton,z,1,68.98\n"
  expect Command { beds }.report() == """
    3 beds in 3 gullies, matched at a threshold of 0.92
    Oxides: SiO2

    Shared bed order, from the top down
      Group  Lies above  Lowest score  Beds
      G2     -           -             Croton/z
      G1     -           1.000         Aloe/x = Baobab/y

    Old links: 1 kept, 1 rejected
      Baobab/y = Croton/z (score 0.920)
        rejected because it implies Aloe/x = Croton/z, which scores just under 0.92

    """
}

test "names and notes that only come close to a mistake are read" {
  beds = "gully,bed,height,SiO2,CaO,FeO,note\n1 11,x,1,70,1,2,\"grey,\nfine\"\n"
    + "1 11,y,2,60,3,6,\"\"\"\"\n11 1,x,1,70,1,2,\"\"\"\"\n"
  names = "gully,bed,name\n1 11,x,KBS-2\n1 11,y,kbs-2\n"
  expect Command { beds, names }.report() == """
    3 beds in 2 gullies, matched at a threshold of 0.92
    Oxides: CaO, FeO, SiO2
    Not used: note

    Shared bed order, from the top down
      Group  Lies above  Lowest score  Beds
      kbs-2  KBS-2       -             1 11/y
      KBS-2  -           1.000         1 11/x = 11 1/x

    Old links: 1 kept, 0 rejected

    """
}

test "a sheet may have no beds" {
  expect Command { beds: "gully,bed,height\n" }.report().starts_with("0 beds in 0 gullies")
}

test "a mistake in a sheet exits with 1, and prints no report" {
  expect Command { beds: "gully,bed,height\n", pins: pin_between_them }.mistake()
    == "pins.csv: line 2: there's no bed A/x"
}

test "two beds that would print alike are a mistake in the sheet" {
  expect Command { beds: "gully,bed,height,SiO2\nA/b,x,1,75\nA,b/x,1,74.97\n" }.mistake()
    == "beds.csv: beds in the gullies A/b and A would both print as A/b/x"
}

test "a missing space doesn't make two gullies of one" {
  beds = """
    gully,bed,height,SiO2,CaO,FeO
    Area 103,T1,1,70,1,2
    Area 103,T2,2,60,3,6
    Area103,T3,3,70,1,2
    """
  expect Command { beds }.mistake()
    == "beds.csv: line 4: the gully Area103 is spelled Area 103 elsewhere"
}

test "ditto marks don't lose a row" {
  beds = """
    gully,bed,height,SiO2,CaO,FeO,note
    A,1,1,70,1,2,grey
    A,2,2,60,2,3,"
    A,3,3,50,3,4,"
    A,4,4,40,4,5,white
    """
  expect Command { beds }.mistake()
    == "beds.csv: line 3: a quote opens a cell that runs on into the next line. "
      + "If it's a ditto mark, write the value out"
}

test "a missing file exits with 2" {
  expect Command { beds: two_alike_beds, options: ["--fossils", "lost.csv"] }.refusal(2)
    == `"lost.csv": no such file or folder`
}

test "a threshold that isn't a score exits with 2" {
  options: List<Text> = ["--threshold", each("92", "-0.1", "nan")]
  expect Command { beds: two_alike_beds, options }.refusal(2).contains("--threshold")
}

test "a second sheet of pins doesn't drop the first" {
  command = Command {
    beds: two_alike_beds,
    pins: pin_between_them,
    options: ["--pins", "yours.csv"],
  }

  expect command.refusal(2) == "--pins was given twice (see --help)"
}

test "no option may be given twice, even with the same value" {
  (option, value) = each(
    ("--fossils", "sheet"),
    ("--pins", "sheet"),
    ("--dates", "sheet"),
    ("--names", "sheet"),
    ("--threshold", "0.92"),
    ("--oxides", "FeO"),
  )
  again: List<Text> = each([option, value], ["{option}={value}"])
  command = Command { beds: two_alike_beds, leading_options: [option, value], options: again }
  expect command.refusal(2) == "{option} was given twice (see --help)"
}

test "a wrong answer from the old module exits with 4" {
  OldModule.compare.answer_next(Comparison { scores: [[95.0]], links: [] })
  expect Command { beds: two_alike_beds }.refusal(4)
    == "the old module gave an impossible score or link"
}

type BrokenModule {}

BrokenModule is OldModule {
  fn compare(self, _first: [Analysis], _second: [Analysis], _threshold: F64) -> Comparison {
    fail glue.LibraryError { message: "KeyError" }
  }
}

test "an exception in the old module exits with 4" with OldModule = BrokenModule {} {
  expect Command { beds: two_alike_beds }.refusal(4) == "the old module failed: KeyError"
}

// A call into Python panics if the module exits or is killed, or if its answer has the wrong type.
type CrashingModule {}

CrashingModule is OldModule {
  fn compare(self, _first: [Analysis], _second: [Analysis], _threshold: F64) -> Comparison {
    panic("the library's process ended")
  }
}

test "a crash in the old module exits with 4" with OldModule = CrashingModule {} {
  sim.allow_panics(1)
  expect Command { beds: two_alike_beds }.refusal(4)
    == "the old module stopped, or gave the wrong kind of answer"
}

test "all that the report says is true of the sheets and the old module's answers" (seed: u32) {
  var rng = random.new(seed)
  survey = Survey.drawn(edit rng)
  expect_true_report(survey.report(), survey)
}

test "dates only add to the end of the report" (seed: u32) {
  var rng = random.new(seed)
  survey = Survey.drawn(edit rng)
  before_dates = survey.report().cut_text("\nDates: ").0
  expect before_dates == Survey { ..survey, dates: [] }.report()
}

test "names change nothing but what the groups are called, and do so throughout" (seed: u32) {
  var rng = random.new(seed)
  survey = Survey.drawn(edit rng)
  expect_only_renamed(survey.report(), Survey { ..survey, names: [] }.report())
}
