// The dates that were measured on beds.
import ./site { BedId }

// Millions of years.
pub type Age = Decimal(6)

// An age or an error, as the sheet gives it.
pub type Measurement = Age where 0 <= it <= 5000

pub data Date { bed: BedId, age: Measurement, error: Measurement }
