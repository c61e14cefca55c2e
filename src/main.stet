// ashlink BEDS [--fossils FILE] [--pins FILE] [--dates FILE] [--names FILE] [--threshold SCORE]
//   [--oxides NAMES]
//
// Reads the sheets, has the old Python module score the beds, and prints one consistent alignment.
import cli
import glue
import io
import system
import tasks
import ./correlation { correlate }
import ./csv_sheet { Mistake }
import ./oxides { ChosenOxides }
import ./report
import ./scores { Score, WrongAnswer, ask_old_module }
import ./sheets
import ./site { Site }

// Matches ash beds between gullies, without contradicting the order of any.
data Options {
  beds: cli.File,  // a CSV file with gully, bed, height and a column for each oxide
  fossils: cli.File?,  // a CSV file with fossil, gully and height
  pins: cli.File?,  // a CSV file with gully_a, bed_a, gully_b and bed_b, surest first
  dates: cli.File?,  // a CSV file with gully, bed, age and error in Ma, surest first
  names: cli.File?,  // a CSV file with gully, bed and name, to call the groups by
  threshold: Score = 0.92,  // the lowest score that suggests the same ash
  oxides: ChosenOxides?,  // the columns to match on, as in Zr,Nb,CaO, in place of the usual oxides
}

Options is cli.Cli {
  beds as "BEDS", threshold as "--threshold SCORE", oxides as "--oxides NAMES"
}

table Cause   | exit_code: u8 {
  bad_sheet   | 1
  unreadable  | 2
  lost_output | 3
  old_module  | 4
}

type Failure { cause: Cause, message: Text }

fn read_sheet<T: Owned>(file: cli.File, parse: fn(Str) -> T fails Mistake) -> T {
  text = io.read_text(file.path()) catch e { fail Failure { cause: :unreadable, message: "{e}" } }
  parse(text) catch e {
    fail Failure { cause: :bad_sheet, message: "{file}: {e.message}" }
  }
}

// A sheet that isn't given has no rows.
fn read_optional<T: Owned>(
  given: cli.File?,
  site: Site,
  parse: fn(Str, Site) -> List<T> fails Mistake,
) -> List<T> {
  file = given else return []
  read_sheet(file, text => parse(text, site))
}

fn run(options: Options) {
  logged = read_sheet(options.beds, text => sheets.read_beds(text, options.oxides))
  site = Frozen.of(take logged.site)
  pins = read_optional(options.pins, site, sheets.read_pins)
  fossils = read_optional(options.fossils, site, sheets.read_fossils)
  dates = read_optional(options.dates, site, sheets.read_dates)
  namings = read_optional(options.names, site, sheets.read_names)

  old_results = ask_old_module(site, options.threshold) catch e {
    message: Text = match e {
      glue.LibraryError(raised) => "the old module failed: {raised.message}"
      tasks.StopReport(_) => "the old module stopped, or gave the wrong kind of answer"
      WrongAnswer(_) => "the old module gave an impossible score or link"
    }

    fail Failure { cause: :old_module, message }
  }

  found = correlate(site, pins, fossils, dates, namings, old_results)
  io.write_stdout(report.write(found, logged.unused_columns)) catch e {
    fail Failure { cause: :lost_output, message: "the report is incomplete: {e}" }
  }
}

fn main() -> u8 {
  options = cli.read<Options>("ashlink", reject_repeats: true) catch e { return cli.report(e) }
  run(options) catch e {
    return io.report(e.cause.exit_code, "ashlink: {system.unquoted_line(e.message)}")
  }

  0
}
