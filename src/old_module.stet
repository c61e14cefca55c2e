// Calls the old Python module, legacy/ashmatch.py. old_module.py answers the port.
import glue
import ./site { Analysis }

// The rows are the first gully's beds, and the columns are the second's.
pub data Comparison {
  scores: List<List<F64?>>,  // A score is none if the two beds have no oxide to compare.
  links: List<(Size, Size)>,
}

pub port OldModule {
  compare(first: [Analysis], second: [Analysis], threshold: F64) readonly -> Comparison
    fails glue.LibraryError
}
