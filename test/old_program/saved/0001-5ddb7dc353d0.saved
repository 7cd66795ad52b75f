// `stet accept` wrote this. Don't edit it (stet doc SCHEMAS).
stet 55
program src/main.stet
holds 7d63895507dd6d16 i128 in bytes

type ./src/main.Monitors in bytes by std/format.Coded<std/bytes.Format<std/bytes.Anywhere>>
  sum -	9ea77f75f6f89cea099280721a14b956 read
  step 1 ce2a0fdd	-	c58a0c093b2b0244	new

type ./src/main.Named in bytes by std/format.Coded<std/bytes.Format<std/bytes.Anywhere>>
  sum -	4fce44ff7345f5f85ea7a70b2082bdb8 read
  step 1 ce2a0fdd	-	1eab2111062db03d	new

type array<./from_deps/stats_fdr/fdr.Series,2> in bytes by std/format.Coded<std/bytes.Format<std/bytes.Anywhere>>
  sum -	f502a0a963b3146618d02fef9c2fb610 read
  step 1 ce2a0fdd	-	6976e9c0c0c272da	new

type list<./from_deps/stats_fdr/fdr.Series> in bytes by std/format.Coded<std/bytes.Format<std/bytes.Anywhere>>
  sum -	4b4980608130fa6d868b8af2b6a67625 read
  step 1 ce2a0fdd	-	e713a5648ec14014	new

copy from_deps/stats_fdr/fdr.stet	import
  import bytes { Bytes }
  import json { Json }
  import ./plan { Plan }
  import ./purse { Purse }
  import ./units { Chance }

copy from_deps/stats_fdr/fdr.stet	Amount
  pub type Amount = units.Amount

copy from_deps/stats_fdr/fdr.stet	Pending
  data Pending { threshold: Chance, stake: Purse }

copy from_deps/stats_fdr/fdr.stet	Series
  pub type Series {
    plan: Plan,
    purse: Purse,
    pub readonly test_count: Size,
    pending: Map<Int, Pending>,
    discoveries: Set<Int>,

    spent: Amount,

    forfeited: Amount,
  }
    claim every test, _ in @pending { 1 <= test <= @test_count and not @discoveries.has(test) }
    claim every test in @discoveries { 1 <= test <= @test_count }

    claim every _, entry in @pending { entry.threshold == @plan.threshold_for(entry.stake.total()) }
    claim every _, entry in @pending { entry.threshold <= @plan.highest_threshold() }

    claim every _, entry in @pending { @plan.price_of(entry.threshold) <= entry.stake.total() }
    claim @purse.total() + @pending.values().sum(entry => entry.stake.total()) + @spent + @forfeited
      == @plan.earned(@discoveries.size)

copy from_deps/stats_fdr/fdr.stet	Series is Json, Bytes
  pub Series is Json, Bytes { is_saved = true }

copy from_deps/stats_fdr/plan.stet	import
  import ./units { Amount, Chance, one }

copy from_deps/stats_fdr/plan.stet	Level
  pub type Level = Chance where 0 < it < one

copy from_deps/stats_fdr/plan.stet	Rule
  pub type Rule = lord | saffron(lambda: Level)

copy from_deps/stats_fdr/plan.stet	Plan
  pub data Plan { rule: Rule, alpha: Level, starting_allowance: Level, warn_at: Chance }
    where starting_allowance <= alpha

copy from_deps/stats_fdr/plan.stet	Plan.earned
  pub fn Plan.earned(self, discoveries: Size) -> Amount {
    if discoveries == 0 { @starting_allowance } else { i128(@alpha) * discoveries }
  }

copy from_deps/stats_fdr/plan.stet	Plan.highest_threshold
  pub fn Plan.highest_threshold(self) -> Level {
    match @rule {
      :lord => @alpha
      :saffron(lambda) => lambda
    }
  }

copy from_deps/stats_fdr/plan.stet	Plan.chance_of_paying
  fn Plan.chance_of_paying(self) -> Chance {
    match @rule {
      :lord => one
      :saffron(lambda) => one - lambda
    }
  }

copy from_deps/stats_fdr/plan.stet	Plan.price_of
  pub fn Plan.price_of(self, threshold: Chance) -> Amount {
    units.divide_up(i128(threshold) * one, @chance_of_paying())
  }

copy from_deps/stats_fdr/plan.stet	Plan.threshold_for
  pub fn Plan.threshold_for(self, stake: Amount) -> Chance {
    if stake >= @price_of(@highest_threshold()) { return @highest_threshold() }
    Int(stake * @chance_of_paying() / one)
  }

copy from_deps/stats_fdr/purse.stet	import
  import bytes { Bytes }
  import json { Json }
  import ./units { Amount, most }

copy from_deps/stats_fdr/purse.stet	pot_count
  const pot_count = 16

copy from_deps/stats_fdr/purse.stet	Purse
  pub type Purse { pots: [Amount; pot_count] }
    claim @pots.sum() <= most

copy from_deps/stats_fdr/purse.stet	Purse is Json, Bytes
  pub Purse is Json, Bytes

copy from_deps/stats_fdr/purse.stet	Purse.total
  pub fn Purse.total(self) -> Amount { @pots.sum() }

copy from_deps/stats_fdr/units.stet	one
  pub const one = 1_000_000_000_000_000

copy from_deps/stats_fdr/units.stet	Chance
  pub type Chance = Int where 0 <= it <= one

copy from_deps/stats_fdr/units.stet	most
  pub const most: i128 = i128(one) << 56

copy from_deps/stats_fdr/units.stet	Amount
  pub type Amount = i128 where 0 <= it <= most

copy from_deps/stats_fdr/units.stet	divide_up
  pub fn divide_up(amount: Amount, divisor: Int) -> Amount {
    require divisor > 0

    if amount == 0 { 0 } else { (amount - 1) / divisor + 1 }
  }

copy src/main.stet	import
  import bytes { Bytes }
  import ../from_deps/stats_fdr/fdr { Series }

copy src/main.stet	Monitors
  data Monitors is Bytes { all: List<Series> }

copy src/main.stet	Named
  data Named is Bytes { by_name: Map<Text, Series> }
