import crc
import fdr { Series }
import random

// A digest of every answer in a long run, with overlapping tests and a quiet spell in the middle.
fn digest_of_answers(take series: Series) -> Text {
  var rng = random.new(14), sum: u64 = 0
  for hour in 0..5000 {
    ticket = series.ask()
    var answers = "{ticket.test} {ticket.threshold} {ticket.warning?.next_threshold else -1.0}"
    if hour >= 5 {
      due = series.pending_tests()[rng.below(6)]
      outcome = series.report(due, if 500 < hour < 4000 { 0.9 } else { rng.float().powi(3) })
      answers.add(" {outcome.verdict} {outcome.threshold} {outcome.warning?.allowance else -1.0}")
    }

    sum = crc.crc64(sum, "{answers} {series.allowance_units()}\n")
  }

  sum.hex(16)
}

// The last version without floors gave these digests.
test "a series with no floor gives every answer as before" {
  expect digest_of_answers(Series.lord()) == "a78dda358a118620"
  expect digest_of_answers(Series.saffron()) == "a8d2e806655b1335"
}
