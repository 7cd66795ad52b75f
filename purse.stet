// Holds allowance, and sets the pace at which it's spent.
//
// LORD and SAFFRON spread each deposit over all the tests that follow it, by a falling sequence
// that adds up to 1. Done as the papers write it, each test has to revisit every deposit. Here the
// sequence is a mix of geometric ones: a deposit is split among pots, and each test takes a fixed
// fraction of what's left in each pot. So only the pots' balances have to be kept.
//
// Each pot gets half as much as the one before and lasts four times as long, which gives the nth
// test after a deposit about 0.45 / n^1.5 of it.
import bytes { Bytes }
import json { Json }
import ./units { Amount, most }

// The slowest pot lasts for hundreds of millions of tests.
const pot_count = 16

pub type Purse { pub readonly pots: [Amount; pot_count] }
  claim @pots.sum() <= most

pub Purse is Json, Bytes

pub fn Purse.empty() -> Purse {
  claim result.total() == 0

  Purse { pots: [0; pot_count] }
}

pub fn Purse.total(self) -> Amount { @pots.sum() }

// What a pot gets of a deposit: 1/2 for the first, 1/4 for the second and so on, and the rest for
// the last.
spec fn part_of(amount: Int, pot: Int) -> Int {
  left = amount.ceil_div(1 << pot)
  if pot == pot_count - 1 { left } else { left / 2 }
}

pub fn Purse.deposit(edit self, amount: Amount) {
  proved require @total() + amount <= most
  claim @total() == (old self).total() + amount
  claim every pot in 0..pot_count { @pots[pot] == (old @pots)[pot] + part_of(amount, pot) }

  var rest = amount
  for pot in 0..pot_count - 1 {
    @pots[pot] += rest / 2
    rest -= rest / 2
  }

  @pots[pot_count - 1] += rest
}

spec fn share_of(balance: Int, pot: Int) -> Int { balance.ceil_div(1 << (2 * pot + 1)) }

// One test's share is 1/2 of the first pot, 1/8 of the second, 1/32 of the third and so on, each
// rounded up.
pub spec fn Purse.is_share_of(self, whole: Purse) -> Bool {
  every pot in 0..pot_count { @pots[pot] == share_of(whole.pots[pot], pot) }
}

// What `draw` would take out.
pub fn Purse.next_share(self) -> Purse {
  claim result.is_share_of(self)

  var share = Purse.empty()
  for pot in 0..pot_count {
    invariant every done in 0..pot { share.pots[done] == share_of(@pots[done], done) }
    invariant every each_pot in 0..pot_count { share.pots[each_pot] <= @pots[each_pot] }

    // Rounding down would strand the last units in each pot.
    share.pots[pot] = units.divide_up(@pots[pot], 2 << (2 * pot))
  }

  share
}

// Takes out one test's share.
pub fn Purse.draw(edit self) -> Purse {
  claim result.total() == (old self).next_share().total()
  claim @total() + result.total() == (old self).total()
  claim result.is_share_of(old self)
  claim every pot in 0..pot_count { @pots[pot] == (old @pots)[pot] - result.pots[pot] }

  // No test is starved while there's allowance, and none takes much more than half of it.
  claim (result.total() > 0) == ((old self).total() > 0)
  claim 2 * result.total() <= (old self).total() + 2 * pot_count

  drawn = @next_share()
  for pot in 0..pot_count { @pots[pot] -= drawn.pots[pot] }
  drawn
}

pub spec fn Purse.is_sum_of(self, a: Purse, b: Purse) -> Bool {
  every pot in 0..pot_count { @pots[pot] == a.pots[pot] + b.pots[pot] }
}

// Returns what was drawn to the pots that it came from.
pub fn Purse.put_back(edit self, drawn: Purse) {
  proved require @total() + drawn.total() <= most
  claim @total() == (old self).total() + drawn.total()
  claim every pot in 0..pot_count { @pots[pot] == (old @pots)[pot] + drawn.pots[pot] }

  for pot in 0..pot_count { @pots[pot] += drawn.pots[pot] }
}
