// Runs the command on generated surveys, and judges the whole of each report.
import random
import ./printed { expect_only_renamed, expect_true_report }
import ./surveys { Survey }

test "all that the report says is true of the sheets and the old module's answers" (seed: u32) {
  var rng = random.new(seed)
  survey = Survey.drawn(edit rng)
  expect_true_report(survey.report(), survey)
}

test "dates only add to the end of the report" (seed: u32) {
  var rng = random.new(seed)
  survey = Survey.drawn(edit rng)
  before_dates = survey.report().cut_text("\nDates: ").0
  expect before_dates == Survey { ..survey, dates: [] }.report()
}

test "names change nothing but what the groups are called, and do so throughout" (seed: u32) {
  var rng = random.new(seed)
  survey = Survey.drawn(edit rng)
  expect_only_renamed(survey.report(), Survey { ..survey, names: [] }.report())
}
