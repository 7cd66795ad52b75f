// Sets the significance threshold for each test in an unending series, so that few of its
// discoveries are false alarms. Ask for a threshold before each test, and report its p-value later.

pub module

part saving

must only panic explicitly

import bytes { Bytes }
import crc
import json { Json }
import ./plan { Level, Plan, Rule }
import ./purse { Purse }
import ./units { Chance }

pub type Amount = units.Amount

pub type Total = units.Total

pub type BadSetting = plan.BadSetting

pub type Verdict = discovery | no_discovery

// Says that the allowance is nearly exhausted, or that the next test can use very little of it.
// Testing can go on and stays sound, but without a floor only a very strong result will be a
// discovery. The next threshold is what `ask` would give now.
pub data Warning { allowance: F64, pending_count: Size, next_threshold: F64 }

Warning is Shown {
  fn text(self) -> Text {
    pending = @pending_count.with_noun("test", "tests")
    "the allowance is nearly exhausted: {@allowance} is left, with {pending} pending"
      + ", and the next threshold is {@next_threshold}"
  }
}

// The answer to `ask`. Tests are numbered from 1. A test is on the floor if its stake paid for less
// than the floor, so that it needed a grant.
pub data Ticket { test: Int, threshold: F64, warning: Warning?, on_floor: Bool }

// The answer to `report` or `cancel`. The verdict is final, and on_floor is as it was on the test's
// ticket.
pub data Outcome { verdict: Verdict, threshold: F64, warning: Warning?, on_floor: Bool }

// Why `report` or `cancel` was refused. A caller that repeats one learns the verdict that stands.
pub type BadReport = unknown_test | already_decided(Verdict) | not_a_p_value

BadReport is Shown {
  fn text(self) -> Text {
    match self {
      :unknown_test => "no test has been given that number"
      :already_decided(verdict) => "the test already has its verdict: {verdict.name}"
      :not_a_p_value => "a p-value must be from 0 to 1"
    }
  }
}

// The stake is what was drawn from the purse to pay for the threshold. A grant pays the rest for a
// test on the floor, and no other test has one.
data Pending { threshold: Chance, stake: Purse, grant: Amount = 0 }

// A test that's neither pending nor a discovery found nothing, so it takes no memory.
pub type Series {
  plan: Plan,
  purse: Purse,
  pub readonly test_count: Size,
  pending: Map<Int, Pending>,
  discoveries: Set<Int>,

  // What the allowance paid of the prices of the decided tests that weren't refunded or cancelled.
  spent: Amount,

  // What those tests staked beyond their prices, because a threshold was capped or rounded down.
  forfeited: Amount,

  // The lowest threshold that the next test can get.
  floor_units: Chance,

  // All the grants that haven't been taken back, and those of them whose tests are decided. The
  // first is `granted` elsewhere, and keeps this name only because importers have recorded it.
  grants: Total,
  spent_grants: Total,
}
  claim every test, _ in @pending { 1 <= test <= @test_count and not @discoveries.has(test) }
  claim every test in @discoveries { 1 <= test <= @test_count }

  // A pending test's threshold is the highest that its stake pays for, unless a grant makes the
  // stake up to just its price. Neither a threshold nor the floor is ever past the cap.
  //
  // `is_paid_for` implies the other two claims on each entry, that it's within the cap and that it
  // has paid in full. They stay because importers have recorded them: dropping one would fail their
  // checks until they vouched for their saves (see AGENTS.md).
  claim every _, entry in @pending { entry.is_paid_for(@plan) }
  claim every _, entry in @pending { entry.threshold <= @plan.highest_threshold() }
  claim @floor_units <= @plan.highest_threshold()

  // Each pending test has paid in full, and every unit that was earned is accounted for. Grants are
  // no part of that sum, so none of them reaches the allowance.
  claim every _, entry in @pending {
    @plan.price_of(entry.threshold) <= entry.stake.total() + entry.grant
  }

  claim @purse.total() + @pending.values().sum(entry => entry.stake.total()) + @spent + @forfeited
    == @plan.earned(@discoveries.size)

  // So is every unit that was granted.
  claim @pending.values().sum(entry => entry.grant) + @spent_grants == @grants

  // No verdict is ever revised.
  claim every method {
    every test: Int {
      (old self).verdict(test) is none or @verdict(test) == (old self).verdict(test)
    }
  }

  claim every method { @plan == old @plan }
  claim every method except [set_floor] { @floor_units == old @floor_units }

  // Nothing is granted without a floor.
  claim every method {
    if old @floor_units == 0 { @granted_units() <= (old self).granted_units() }
  }

  // A test keeps its threshold until it has a verdict.
  claim every method {
    every test: Int {
      if (old self).threshold(test) is not none and @verdict(test) is none {
        identical(@threshold(test), (old self).threshold(test))
      }
    }
  }

  // It keeps its stake and its grant too, whatever happens to the floor.
  claim every method {
    every test: Int {
      if (old @pending).has(test) and @pending.has(test) {
        identical(@pending[test], (old @pending)[test])
      }
    }
  }

fn Pending.is_paid_for(self, chosen: Plan) -> Bool {
  if @grant == 0 { return @threshold == chosen.threshold_for(@stake.total()) }
  @threshold <= chosen.highest_threshold()
    and @stake.total() + @grant == chosen.price_of(@threshold)
}

// Undoes what `ask` paid for this test, for a refund or a cancel. The stake returns to the purse.
// The grant never came from the allowance and mustn't go into it, so it's just taken back.
fn Pending.undo_payment(self, edit funds: Purse, edit granted: Total) {
  proved require funds.total() + @stake.total() <= units.most and @grant <= granted

  funds.put_back(@stake)
  granted -= @grant
}

fn Pending.outcome(self, verdict: Verdict, warning: Warning?) -> Outcome {
  Outcome { verdict, threshold: units.to_float(@threshold), warning, on_floor: @grant > 0 }
}

// The papers' estimate of the number of false alarms. It's the price of every threshold that has
// been given out and not refunded or cancelled, so a pending test counts in full.
pub spec fn Series.risk(self) -> Int {
  @spent + @spent_grants + @pending.values().sum(entry => @plan.price_of(entry.threshold))
}

// With nothing granted, this is the bound that LORD's and SAFFRON's guarantees rest on. It would
// hold even if the whole allowance were spent, and no pending test found anything.
pub proof fn risk_is_earned(series: Series) {
  claim series.allowance_units() >= 0
  claim series.risk() + series.allowance_units()
    <= series.plan.alpha * max(series.discovery_count(), 1) + series.granted_units()
}

// Starts a series under LORD, where every test pays for its threshold.
//
// alpha is the share of discoveries that may be false alarms. The starting allowance is half of
// alpha unless it's given. The series warns while its allowance is at or below warn_at, which is a
// twentieth of the starting allowance unless it's given. It also warns while its next threshold is
// at or below warn_threshold, which is alpha / 50,000 unless it's given.
//
// No threshold is below the floor, which can be from 0 to alpha. What the allowance doesn't pay of
// it is granted, and once anything is, alpha no longer bounds the share of false alarms.
pub fn Series.lord(
  alpha: F64 = 0.05,
  starting_allowance: F64? = none,
  warn_at: F64? = none,
  warn_threshold: F64? = none,
  floor: F64 = 0.0,
) -> Series fails BadSetting {
  claim succeeds
    == (plan.are_valid(alpha, starting_allowance, warn_at, warn_threshold)
      and plan.is_valid_floor(floor, units.from_float(alpha) else 0))
  claim if succeeds {
    result.is_new()
      and result.plan.rule is :lord
      and result.plan.has_settings(alpha, starting_allowance, warn_at, warn_threshold)
      and units.is_near(result.floor_units, floor)
  }

  start(Plan.new(:lord, alpha, starting_allowance, warn_at, warn_threshold), floor)
}

// Starts a series under SAFFRON, where a test pays 1 / (1 - lambda) times its threshold, and gets
// it all back if its p-value is no more than lambda. The floor can be from 0 to lambda, and the
// other settings are as for LORD.
pub fn Series.saffron(
  alpha: F64 = 0.05,
  starting_allowance: F64? = none,
  warn_at: F64? = none,
  lambda: F64 = 0.5,
  warn_threshold: F64? = none,
  floor: F64 = 0.0,
) -> Series fails BadSetting {
  claim succeeds
    == (plan.are_valid(alpha, starting_allowance, warn_at, warn_threshold)
      and 0 < (units.from_float(lambda) else 0) < units.one
      and plan.is_valid_floor(floor, units.from_float(lambda) else 0))
  claim if succeeds {
    result.is_new()
      and result.plan.rule is :saffron(kept)
      and units.is_near(kept, lambda)
      and result.plan.has_settings(alpha, starting_allowance, warn_at, warn_threshold)
      and units.is_near(result.floor_units, floor)
  }

  cutoff = plan.to_level(lambda) else fail :lambda
  start(Plan.new(:saffron(cutoff), alpha, starting_allowance, warn_at, warn_threshold), floor)
}

// A new series has run no test and taken no risk, and has just its starting allowance.
pub spec fn Series.is_new(self) -> Bool {
  @test_count == 0
    and @discovery_count() == 0
    and @risk() == 0
    and @granted_units() == 0
    and @allowance_units() == @plan.starting_allowance
}

fn start(settings: Plan, floor: F64) -> Series fails BadSetting {
  claim succeeds == plan.is_valid_floor(floor, settings.highest_threshold())
  claim if succeeds {
    result.is_new() and result.plan == settings and units.is_near(result.floor_units, floor)
  }

  var funds = Purse.empty()
  funds.deposit(settings.starting_allowance)
  Series {
    plan: settings,
    purse: funds,
    test_count: 0,
    pending: Map(),
    discoveries: Set(),
    spent: 0,
    forfeited: 0,
    floor_units: settings.to_floor(floor),
    grants: 0,
    spent_grants: 0,
  }
}

// Starts a test, fixes its threshold and pays for it. Call this before you look at the test's data.
pub fn Series.ask(edit self) -> Ticket {
  // The test is a new one, and is left pending with the threshold on its ticket.
  claim result.test == @test_count == old @test_count + 1
  claim (old self).threshold(result.test) is none and (old self).verdict(result.test) is none
  claim identical(@threshold(result.test), some(result.threshold))
  claim identical(result.threshold, (old self).next_threshold())
  claim every test: Int { @verdict(test) == (old self).verdict(test) }
  claim identical(result.warning, @warning())

  // Just before, there was a warning exactly if the allowance or this threshold was low, and it
  // gave this very threshold.
  claim ((old self).warning() is not none)
    == ((old self).allowance_units() <= @plan.warn_at
      or result.threshold <= units.to_float(@plan.warn_threshold))
  claim if (old self).warning() is some(warned) {
    identical(warned.next_threshold, result.threshold)
  }

  // It's paid for now, out of the allowance and any grant.
  claim @pending.get(result.test) is some(added)
    and identical(result.threshold, units.to_float(added.threshold))
    and @risk() == (old self).risk() + @plan.price_of(added.threshold)
    and @allowance_units() == (old self).allowance_units() - added.stake.total()
    and @granted_units() == (old self).granted_units() + added.grant

  // It stakes its share of the allowance, and gets at least the highest threshold that the stake
  // pays for.
  claim @pending[result.test].stake.is_share_of(old @purse)
  claim (old @purse).is_sum_of(@purse, @pending[result.test].stake)
  claim {
    given = @pending[result.test].threshold
    paid = (old self).allowance_units() - @allowance_units()
    given == @plan.highest_threshold() or @plan.price_of(given + 1) > paid
  }

  // It's on the floor exactly if its stake can't pay for the floor. Then it gets the floor, and is
  // granted just the difference. Any other test is granted nothing.
  claim result.threshold >= (old self).floor()
  claim {
    paid = (old self).allowance_units() - @allowance_units()
    shortfall = @plan.price_of(old @floor_units) - paid
    result.on_floor == (shortfall > 0)
      and @granted_units() == (old self).granted_units() + max(shortfall, 0)
  }

  claim if result.on_floor { identical(result.threshold, (old self).floor()) }
  claim result.on_floor == (@pending[result.test].grant > 0)

  // Under LORD, a threshold is 0 only if the allowance is empty and there's no floor.
  claim if @plan.rule is :lord {
    (result.threshold > 0.0) == ((old self).allowance_units() > 0 or @floor_units > 0)
  }

  // The float that the user is given risks no more than was paid, to within a quarter of a unit.
  claim (result.threshold * 1e15 - F64(@pending[result.test].threshold)).abs() <= 0.25
  claim 0.0 <= result.threshold <= units.to_float(@plan.highest_threshold())

  stake = @purse.draw()
  paid_for = @plan.threshold_for(stake.total())
  on_floor = paid_for < @floor_units
  threshold = if on_floor { @floor_units } else { paid_for }
  grant = if on_floor { @plan.price_of(threshold) - stake.total() } else { 0 }

  // Four claims compare the threshold as a float, where the code compares units. Each needs to know
  // that the two agree, for one pair of numbers.
  proof units.floats_lose_nothing(threshold, @plan.warn_threshold)  // A low one was warned of.
  proof units.floats_lose_nothing(@floor_units, threshold)  // It's at least the floor.
  proof units.floats_lose_nothing(threshold, 0)  // Under LORD, it's 0 only if nothing pays for it.
  proof units.floats_lose_nothing(threshold, @plan.highest_threshold())  // It's at most the cap.

  @grants = @grants.checked_add(grant) else panic("the grants add up to more than an i128 holds")
  @test_count += 1
  @pending[@test_count] = Pending { threshold, stake, grant }
  Ticket { test: @test_count, threshold: units.to_float(threshold), warning: @warning(), on_floor }
}

// Decides a pending test, which is a discovery if its p-value is at or below its threshold. Tests
// can be reported in any order. To abandon one, report a p-value of 1. Never round a p-value down,
// since 0 is a discovery at any threshold.
pub fn Series.report(edit self, test: Int, p_value: F64) -> Outcome fails BadReport {
  claim succeeds == ((old self).threshold(test) is not none and 0.0 <= p_value <= 1.0)
  claim if fails { identical(self, old self) }

  // A repeated report is told the verdict that stands, whatever its p-value.
  claim if (old self).verdict(test) is some(standing) { fails :already_decided(standing) }

  claim if succeeds {
    identical(some(result.threshold), (old self).threshold(test))
      and (result.verdict == :discovery) == (p_value <= result.threshold)
      and @verdict(test) == result.verdict
      and result.on_floor == ((old @pending)[test].grant > 0)
      and identical(result.warning, @warning())
  }

  // No p-value is a discovery unless its test paid for it, and none is missed that was paid for.
  claim if succeeds {
    paid_for = F64((old @pending)[test].threshold)
    match result.verdict {
      :discovery => p_value * 1e15 <= paid_for + 0.5
      :no_discovery => p_value * 1e15 >= paid_for - 0.5
    }
  }

  // However much has been earned, a p-value past the cap is no discovery. Nor is an abandoned test.
  claim if succeeds and result.verdict == :discovery {
    p_value <= units.to_float(@plan.highest_threshold()) and p_value < 1.0
  }

  claim every other: Int {
    other == test or @verdict(other) == (old self).verdict(other)
  }

  // Only a refund takes back risk, and only a refund or a discovery adds to the allowance. A
  // refund returns just the stake, and takes back the grant.
  claim if succeeds {
    was = (old @pending)[test]
    is_refunded = @plan.refunds(p_value)
    reward = @plan.earned(@discovery_count()) - @plan.earned((old self).discovery_count())
    @discovery_count()
        == (old self).discovery_count() + (if result.verdict == :discovery { 1 } else { 0 })
      and @risk()
        == (old self).risk() - (if is_refunded { @plan.price_of(was.threshold) } else { 0 })
      and @allowance_units()
        == (old self).allowance_units() + reward + (if is_refunded { was.stake.total() } else { 0 })
      and @granted_units() == (old self).granted_units() - (if is_refunded { was.grant } else { 0 })
  }

  // A test that finds nothing leaves the purse just as it was while the test was pending.
  claim if succeeds and result.verdict == :no_discovery and not @plan.refunds(p_value) {
    identical(@purse, old @purse)
  }

  // So does one that's abandoned, under any settings.
  claim if succeeds and p_value == 1.0 { identical(@purse, old @purse) }

  if @verdict(test) is some(standing) { fail :already_decided(standing) }
  if not 0.0 <= p_value <= 1.0 { fail :not_a_p_value }
  entry = @pending.swap_remove(test) else fail :unknown_test

  // The grant is already part of the total, so spending it can't overflow.
  prove @pending.values().sum(other => other.grant) >= 0
  prove @spent_grants + entry.grant <= @grants

  if @plan.refunds(p_value) {
    entry.undo_payment(edit @purse, edit @grants)
  } else {
    paid = @plan.price_of(entry.threshold) - entry.grant
    @spent += paid
    @forfeited += entry.stake.total() - paid
    @spent_grants += entry.grant
  }

  threshold = units.to_float(entry.threshold)
  proof units.comparing_is_close(p_value, entry.threshold)
  proof units.floats_lose_nothing(entry.threshold, @plan.highest_threshold())
  verdict: Verdict = if p_value <= threshold { :discovery } else { :no_discovery }
  if verdict == :discovery {
    @purse.deposit(@plan.earned(@discoveries.size + 1) - @plan.earned(@discoveries.size))
    @discoveries.add(test)
  }

  entry.outcome(verdict, @warning())
}

// Decides a pending test that was never run as no discovery, and returns all that it took from the
// allowance. This is only for a test whose data nobody has looked at. Cancelling one because its
// result looked dull voids the guarantee, so report that result, or abandon the test.
pub fn Series.cancel(edit self, test: Int) -> Outcome fails BadReport {
  claim succeeds == ((old self).threshold(test) is not none)
  claim if fails { identical(self, old self) }
  claim if (old self).verdict(test) is some(standing) { fails :already_decided(standing) }
  claim if not 1 <= test <= old @test_count { fails :unknown_test }

  claim if succeeds {
    result.verdict == :no_discovery
      and @verdict(test) == :no_discovery
      and identical(some(result.threshold), (old self).threshold(test))
      and result.on_floor == ((old @pending)[test].grant > 0)
      and identical(result.warning, @warning())
      and @pending.size == (old @pending).size - 1
  }

  // It earns nothing, its number stays used, and no other test is decided.
  claim identical(self, Series { ..old self, purse: @purse, pending: @pending, grants: @grants })
  claim every other: Int {
    other == test or @verdict(other) == (old self).verdict(other)
  }

  // The whole stake returns to the pots that it came from. The grant and the risk are taken back.
  claim if succeeds {
    was = (old @pending)[test]
    @purse.is_sum_of(old @purse, was.stake)
      and @allowance_units() == (old self).allowance_units() + was.stake.total()
      and @granted_units() == (old self).granted_units() - was.grant
      and @risk() == (old self).risk() - @plan.price_of(was.threshold)
  }

  if @verdict(test) is some(standing) { fail :already_decided(standing) }
  entry = @pending.swap_remove(test) else fail :unknown_test
  entry.undo_payment(edit @purse, edit @grants)
  entry.outcome(:no_discovery, @warning())
}

// Returns none if the test is pending, or hasn't been started.
pub fn Series.verdict(self, test: Int) -> Verdict? {
  // Every test that was started is either pending or decided, and never both.
  claim (result is not none) == (1 <= test <= @test_count and @threshold(test) is none)
  claim (result == :discovery) == @discoveries.has(test)

  if not 1 <= test <= @test_count or @pending.has(test) { return none }
  if @discoveries.has(test) { :discovery } else { :no_discovery }
}

// Returns none unless the test is pending.
pub fn Series.threshold(self, test: Int) -> F64? {
  claim (result is not none) == @pending.has(test)
  claim if result is some(given) { identical(given, F64(@pending[test].threshold) / 1e15) }

  units.to_float((try @pending.get(test)).threshold)
}

// The tests that are waiting for a report, oldest first.
pub fn Series.pending_tests(self) -> List<Int> {
  claim result.is_sorted() and result.size == @pending.size
  claim every test: Int { result.has(test) == (@threshold(test) is not none) }

  @pending.keys().sorted()
}

pub fn Series.discovery_count(self) -> Size { @discoveries.size }

// What's left to spend, on the same scale as alpha. Pending tests have already been paid for.
pub fn Series.allowance(self) -> F64 {
  claim identical(result, F64(@allowance_units()) / 1e15)

  units.to_float(@allowance_units())
}

// The exact allowance, where a probability of 1 is 10^15 units.
pub fn Series.allowance_units(self) -> Amount { @purse.total() }

// The lowest threshold that `ask` will give.
pub fn Series.floor(self) -> F64 {
  claim identical(result, F64(@floor_units) / 1e15)

  units.to_float(@floor_units)
}

// Raises or lowers the floor, from 0 to the cap, for the tests that are asked for afterwards.
pub fn Series.set_floor(edit self, floor: F64) fails BadSetting {
  claim if plan.is_valid_floor(floor, @plan.highest_threshold()) { succeeds } else { fails :floor }
  claim if fails { identical(self, old self) } else { units.is_near(@floor_units, floor) }
  claim identical(self, Series { ..old self, floor_units: @floor_units })

  @floor_units = @plan.to_floor(floor)
}

// The risk that the floor has added, on the same scale as alpha. It's the total of the grants that
// no refund or `cancel` has taken back, so those of pending and abandoned tests count in full.
pub fn Series.granted(self) -> F64 {
  claim identical(result, F64(@granted_units()) / 1e15)

  units.to_float(@granted_units())
}

// Exactly what was granted, where a probability of 1 is 10^15 units.
pub fn Series.granted_units(self) -> Total { @grants }

// The threshold that `ask` would give now. Looking spends nothing.
pub fn Series.next_threshold(self) -> F64 { units.to_float(@next_threshold_units()) }

fn Series.next_threshold_units(self) -> Chance {
  max(@plan.threshold_for(@purse.next_share().total()), @floor_units)
}

// Returns a warning for as long as the allowance is at or below warn_at, or the next threshold is
// at or below warn_threshold.
pub fn Series.warning(self) -> Warning? {
  claim (result is not none)
    == (@allowance_units() <= @plan.warn_at or @next_threshold_units() <= @plan.warn_threshold)
  claim if result is some(given) {
    identical(given.allowance, @allowance())
      and given.pending_count == @pending.size
      and identical(given.next_threshold, @next_threshold())
  }

  next = @next_threshold_units()
  if @allowance_units() > @plan.warn_at and next > @plan.warn_threshold { return none }
  Warning {
    allowance: @allowance(),
    pending_count: @pending.size,
    next_threshold: units.to_float(next),
  }
}
