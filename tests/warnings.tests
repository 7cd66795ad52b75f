import fdr { Series }

// `finish` picks a pending test, and gives it a p-value in 255ths.
type Step = start | finish(u8, u8)

fn threshold_if_asked(take series: Series) -> F64 { series.ask().threshold }

test "a warning gives the threshold that an ask right then would" (
  uses_lord: Bool,
  steps: List<Step>,
) {
  var series = if uses_lord { Series.lord(warn_at: 1.0) } else { Series.saffron(warn_at: 1.0) }
  for step in steps {
    waiting = series.pending_tests()
    warning = match step {
      :finish(pick, result) if not waiting.is_empty() =>
        series.report(waiting[pick % waiting.size], F64(result) / 255.0).warning
      :start | :finish(_, _) => series.ask().warning
    }

    expect warning == series.warning()
    if series.allowance() <= 1.0 { expect warning?.next_threshold == threshold_if_asked(series) }
  }
}

test "the next threshold stops at the cap" {
  var series = Series.lord(warn_at: 1.0)
  for _ in 0..10 { _ = series.ask() }
  for number in 1..=10 { _ = series.report(number, 0.0) }
  expect series.warning()?.next_threshold == 0.05
}
