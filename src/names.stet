// Calls each group by the names that were given to its beds.
import ./site { BedId }

// A row of the sheet of names.
pub data Naming { bed: BedId, name: Text }
