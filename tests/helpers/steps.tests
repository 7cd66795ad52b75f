// Calls for a test to draw at random, and play on a series.
import fdr { Outcome, Series, Ticket }

// Each test chooses what it draws for a p-value and for a floor. A u8 picks a pending test.
pub type Step<PValue, Floor> = ask | report(u8, PValue) | cancel(u8) | set_floor(Floor)

// Returns none if no test is pending.
pub fn pick_from(pending: [Int], pick: u8) -> Int? {
  if pending.is_empty() { none } else { pending[pick % pending.size] }
}

pub type Answer = asked(Ticket) | decided(Outcome) | floor_set

// Makes the call, after turning what was drawn into a p-value or a floor. Returns none, and calls
// nothing, if the step needs a pending test and there isn't one.
pub fn Step.play(
  self,
  edit series: Series,
  to_p_value: fn(PValue) -> F64,
  to_floor: fn(Floor) -> F64,
) -> Answer? {
  pending = series.pending_tests()
  match self {
    :ask => :asked(series.ask())
    :report(pick, drawn) => :decided(series.report(try pick_from(pending, pick), to_p_value(drawn)))
    :cancel(pick) => :decided(series.cancel(try pick_from(pending, pick)))
    :set_floor(drawn) => {
      series.set_floor(to_floor(drawn))
      :floor_set
    }
  }
}

pub fn in_255ths(drawn: u8) -> F64 { F64(drawn) / 255.0 }

pub fn in_ten_thousandths(drawn: u8) -> F64 { F64(drawn) / 10_000.0 }
