// ashlink BEDS [--fossils FILE] [--pins FILE] [--dates FILE] [--names FILE] [--threshold SCORE]
//   [--oxides NAMES]
//
// Reads the sheets, has the old Python module score the beds, and prints one consistent alignment.
import cli
import glue
import io
import system
import tasks
import ./correlation { correlate }
import ./csv_sheet { Mistake }
import ./dates { Date }
import ./fossils { Fossil }
import ./names { Naming }
import ./oxides { ChosenOxides }
import ./report
import ./scores { Score, WrongAnswer, ask_old_module }
import ./sheets
import ./site { Link }

// Matches ash beds between gullies, without contradicting the order of any.
data Options {
  beds: cli.File,  // a CSV file with gully, bed, height and a column for each oxide
  fossils: cli.File?,  // a CSV file with fossil, gully and height
  pins: cli.File?,  // a CSV file with gully_a, bed_a, gully_b and bed_b, surest first
  dates: cli.File?,  // a CSV file with gully, bed, age and error in Ma, surest first
  names: cli.File?,  // a CSV file with gully, bed and name, to call the groups by
  threshold: Score = 0.92,  // the lowest score that suggests the same ash
  oxides: ChosenOxides?,  // the columns to match on, as in Zr,Nb,CaO, in place of the usual oxides
}

Options is cli.Cli {
  beds as "BEDS", threshold as "--threshold SCORE", oxides as "--oxides NAMES"
}

table Cause   | exit_code: u8 {
  bad_sheet   | 1
  unreadable  | 2
  lost_output | 3
  old_module  | 4
}

type Failure { cause: Cause, message: Text }

fn read_sheet<T: Owned>(file: cli.File, parse: fn(Str) -> T fails Mistake) -> T {
  text = io.read_text(file.path()) catch e { fail Failure { cause: :unreadable, message: "{e}" } }
  parse(text) catch e {
    fail Failure { cause: :bad_sheet, message: "{file}: {e.message}" }
  }
}

fn run(options: Options) {
  logged = read_sheet(options.beds, text => sheets.read_beds(text, options.oxides))
  site = Frozen.of(take logged.site)
  var pins = List<Link>(), fossils = List<Fossil>(), dates = List<Date>(), namings = List<Naming>()
  if options.pins is some(file) {
    pins = read_sheet(file, text => sheets.read_pins(text, site))
  }

  if options.fossils is some(file) {
    fossils = read_sheet(file, text => sheets.read_fossils(text, site))
  }

  if options.dates is some(file) {
    dates = read_sheet(file, text => sheets.read_dates(text, site))
  }

  if options.names is some(file) {
    namings = read_sheet(file, text => sheets.read_names(text, site))
  }

  old_results = ask_old_module(site, options.threshold) catch e {
    message: Text = match e {
      glue.LibraryError(raised) => "the old module failed: {raised.message}"
      tasks.StopReport(_) => "the old module stopped, or gave the wrong kind of answer"
      WrongAnswer(_) => "the old module gave an impossible score or link"
    }

    fail Failure { cause: :old_module, message }
  }

  found = correlate(site, pins, old_results)
  io.write_stdout(report.write(found, fossils, logged.unused_columns, dates, namings)) catch e {
    fail Failure { cause: :lost_output, message: "the report is incomplete: {e}" }
  }
}

fn main() -> u8 {
  options = cli.read<Options>("ashlink", reject_repeats: true) catch e { return cli.report(e) }
  run(options) catch e {
    return io.report(e.cause.exit_code, "ashlink: {system.unquoted_line(e.message)}")
  }

  0
}
