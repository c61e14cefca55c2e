// The one way in which tests run the command, and the tests of its command line. The command's
// other tests are in end_to_end/, by subject.
import system { FakeDisk, FakeEnv, FakeLog, FakeStdout }

// A run of the whole command. Each sheet is saved under its own name, as in pins.csv.
pub data Command {
  beds: Text,
  fossils: Text? = none,
  pins: Text? = none,
  dates: Text? = none,
  names: Text? = none,
  leading_options: List<Text> = [],  // These go before beds.csv, and all the others after it.
  options: List<Text> = [],
}

data Outcome { exit_code: u8, output: Text, errors: List<Text> }

fn Command.outcome(self) -> Outcome {
  var disk = FakeDisk.new(), arguments = @leading_options + ["beds.csv"]
  disk.files["beds.csv"] = copy @beds.bytes
  sheets = [("fossils", @fossils), ("pins", @pins), ("dates", @dates), ("names", @names)]
  for (name, given) in sheets {
    sheet = given else continue
    disk.files["{name}.csv"] = copy sheet.bytes
    arguments.extend(["--{name}", "{name}.csv"])
  }

  with Env = FakeEnv { arguments: arguments + @options },
      Fs, Disk = take disk,
      Log = FakeLog.new(),
      Stdout, Console = FakeStdout.new() {
    exit_code = main()
    Outcome { exit_code, output: Stdout.out.utf8_lossy(), errors: Log.lines }
  }
}

// Expects the command to succeed, and returns what it printed.
pub fn Command.report(self) -> Text {
  outcome = @outcome()
  expect outcome.exit_code == 0 and outcome.errors.is_empty()
  outcome.output
}

// Expects this exit code, no report and one message, which it returns without the program's name.
pub fn Command.refusal(self, exit_code: u8) -> Text {
  outcome = @outcome()
  expect outcome.exit_code == exit_code and outcome.output.is_empty() and outcome.errors.size == 1
  outcome.errors[0].strip_prefix("ashlink: ") else panic("a message names the program")
}

// The same, for a mistake in a sheet.
pub fn Command.mistake(self) -> Text { @refusal(1) }

// They score 0.95.
pub const two_alike_beds = "gully,bed,height,FeO\nA,x,1,19\nB,y,1,20\n"
pub const pin_between_them = "gully_a,bed_a,gully_b,bed_b\nA,x,B,y\n"

test "a missing file exits with 2" {
  expect Command { beds: two_alike_beds, options: ["--fossils", "lost.csv"] }.refusal(2)
    == `"lost.csv": no such file or folder`
}

test "a threshold that isn't a score exits with 2" {
  options: List<Text> = ["--threshold", each("92", "-0.1", "nan")]
  expect Command { beds: two_alike_beds, options }.refusal(2).contains("--threshold")
}

test "a second sheet of pins doesn't drop the first" {
  command = Command {
    beds: two_alike_beds,
    pins: pin_between_them,
    options: ["--pins", "yours.csv"],
  }

  expect command.refusal(2) == "--pins was given twice (see --help)"
}

test "no option may be given twice, even with the same value" {
  (option, value) = each(
    ("--fossils", "sheet"),
    ("--pins", "sheet"),
    ("--dates", "sheet"),
    ("--names", "sheet"),
    ("--threshold", "0.92"),
    ("--oxides", "FeO"),
  )
  again: List<Text> = each([option, value], ["{option}={value}"])
  command = Command { beds: two_alike_beds, leading_options: [option, value], options: again }
  expect command.refusal(2) == "{option} was given twice (see --help)"
}
