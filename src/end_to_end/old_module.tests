// How the command ends if the old Python module fails.
import glue
import sim
import ../main { Command, two_alike_beds }
import ../old_module { Comparison, OldModule }
import ../site { Analysis }

type BrokenModule {}

BrokenModule is OldModule {
  fn compare(self, _first: [Analysis], _second: [Analysis], _threshold: F64) -> Comparison {
    fail glue.LibraryError { message: "KeyError" }
  }
}

// A call into Python panics if the module exits or is killed, or if its answer has the wrong type.
type CrashingModule {}

CrashingModule is OldModule {
  fn compare(self, _first: [Analysis], _second: [Analysis], _threshold: F64) -> Comparison {
    panic("the library's process ended")
  }
}

test "a wrong answer from the old module exits with 4" {
  OldModule.compare.answer_next(Comparison { scores: [[95.0]], links: [] })
  expect Command { beds: two_alike_beds }.refusal(4)
    == "the old module gave an impossible score or link"
}

test "an exception in the old module exits with 4" with OldModule = BrokenModule {} {
  expect Command { beds: two_alike_beds }.refusal(4) == "the old module failed: KeyError"
}

test "a crash in the old module exits with 4" with OldModule = CrashingModule {} {
  sim.allow_panics(1)
  expect Command { beds: two_alike_beds }.refusal(4)
    == "the old module stopped, or gave the wrong kind of answer"
}
