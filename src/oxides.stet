// Decides which columns of the sheet of beds are the oxides to match on.
import unicode
import ./csv_sheet { Mistake }

// These place a bed, so they can't be oxides.
pub const bed_columns: List<Text> = ["gully", "bed", "height"]

const default_oxides: List<Text> = [
  "SiO2", "TiO2", "Al2O3", "Fe2O3", "FeO", "MnO", "MgO", "CaO", "Na2O", "K2O", "P2O5", "Cl", "F",
]

// The columns to use in place of the default oxides, as in "Zr, Nb, CaO".
pub type ChosenOxides { names: List<Text> }

pub ChosenOxides is Shown {
  fn text(self) -> Text { @names.join(",") }
}

pub ChosenOxides is FromText {
  misfit = "must be names between commas, none of them blank, gully, bed or height"

  fn read(text: Str) -> ChosenOxides? {
    names = text.split(',').map(name => "{unicode.trim(name)}")
    if names.any(name => name.is_empty() or bed_columns.has(name.lower_ascii())) { return none }
    ChosenOxides { names }
  }
}

// The columns that are headed by a listed oxide, as the sheet spells and orders them.
pub fn oxide_columns(columns: [Text], chosen: ChosenOxides?) -> List<Text> {
  listed = chosen?.names else default_oxides
  for oxide in listed {
    match columns.filter(column => unicode.equals_no_case(column, oxide)) {
      [] if chosen is not none => fail Mistake { message: "there's no column named {oxide}" }
      [one, other, ..] => fail Mistake {
        message: "{one} and {other} are two columns for one oxide",
      }
      else => {}
    }
  }

  columns.filter(column => listed.any(oxide => unicode.equals_no_case(column, oxide)))
}
