// Saves a series, and reads every version's saves. They have had three layouts:
// - An original save has `plan`, and no checksum.
// - A checksummed save has `settings`, which adds warn_threshold, and a `checksum`.
// - A floored save, which is what's written today, adds the floor and the grants.
part of fdr

// A series has to outlast its process, since starting again would grant a second allowance.
pub Series is Json, Bytes { is_saved = true }

// A series as it's written, in any layout. Callers need it for the items of a list in bytes: a list
// of original saves was written as a table, and only a list of plain records reads one. A Series
// can't be such a record, since its checksum is worked out as it's written.
//
// `plan` became `settings` so that a damaged save can't lose its checksum and pass for an original
// one. A format's `version` wouldn't do, since it isn't written when a series is inside a caller's
// type that doesn't say `is_saved`.
//
// The floor and the grants are 0 in a layout that has no place for them.
pub type Save {
  plan: EarlierPlan?,
  settings: Plan?,
  purse: Purse,
  test_count: Size,
  pending: Map<Int, Pending>,
  discoveries: Set<Int>,
  spent: Amount,
  forfeited: Amount,
  floor: Chance = 0,
  granted: Total = 0,
  spent_grants: Total = 0,
  checksum: Text?,
}
  // A reader tests these, which are proved to be enough for the claims on Series.
  claim every test, _ in @pending { 1 <= test <= @test_count and not @discoveries.has(test) }
  claim every test in @discoveries { 1 <= test <= @test_count }
  claim if plan_of(@settings, @plan) is some(chosen) {
    every _, entry in @pending { entry.is_paid_for(chosen) }
  }

  claim if plan_of(@settings, @plan) is some(chosen) { @floor <= chosen.highest_threshold() }
  claim @pending.values().sum(entry => entry.grant) + @spent_grants == @granted

  claim if plan_of(@settings, @plan) is some(chosen) {
    @purse.total() + @pending.values().sum(entry => entry.stake.total()) + @spent + @forfeited
      == chosen.earned(@discoveries.size)
  }

pub Save is Json, Bytes

// The settings of an original save. This type, `earlier` and `is_earlier` all mean that layout, and
// keep their names only because importers have recorded them (see AGENTS.md).
data EarlierPlan { rule: Rule, alpha: Level, starting_allowance: Level, warn_at: Chance }
  where starting_allowance <= alpha

fn plan_of(settings: Plan?, earlier: EarlierPlan?) -> Plan? {
  if settings is not none { return settings }
  EarlierPlan { rule, alpha, starting_allowance, warn_at } = try earlier
  Plan {
    rule,
    alpha,
    starting_allowance,
    warn_at,
    warn_threshold: plan.default_warn_threshold(alpha),
  }
}

pub Series is StandIn {
  rejection = "is damaged: its settings or its checksum are missing, or the checksum doesn't match"

  fn stand_in(self) -> Save {
    Save {
      plan: none,
      settings: @plan,
      purse: @purse,
      test_count: @test_count,
      pending: @pending,
      discoveries: @discoveries,
      spent: @spent,
      forfeited: @forfeited,
      floor: @floor_units,
      granted: @grants,
      spent_grants: @spent_grants,
      checksum: @checksum(),
    }
  }

  fn from_stand_in(take save: Save) -> Series? {
    series = Series {
      plan: try plan_of(save.settings, save.plan),
      purse: save.purse,
      test_count: save.test_count,
      pending: take save.pending,
      discoveries: take save.discoveries,
      spent: save.spent,
      forfeited: save.forfeited,
      floor_units: save.floor,
      grants: save.granted,
      spent_grants: save.spent_grants,
    }

    // Only an original save is trusted without a checksum. Floors came after checksums, so a save
    // that has a floor or grants and no checksum was damaged or forged, and no version wrote it.
    is_earlier =
      save.settings is none and save.checksum is none and not series.has_floor_or_grants()
    if is_earlier or save.checksum == series.checksum() { series } else { none }
  }
}

pub data DamagedSave {}

DamagedSave is Shown {
  fn text(self) -> Text { "a saved series is damaged" }
}

// Returns the series as a Save, with its checksum.
pub fn Series.to_save(self) -> Save { @stand_in() }

// Returns the series that was saved. Reading a Save doesn't test its checksum, but this does. It
// fails rather than return none, so that a list can't lose a series in silence.
pub fn Save.to_series(self) -> Series fails DamagedSave {
  Series.from_stand_in(self) else fail DamagedSave {}
}

// `grants` is the sum of spent_grants and the pending tests' grants, and none of those is negative.
// So if it's 0, they all are.
fn Series.has_floor_or_grants(self) -> Bool { @floor_units > 0 or @grants > 0 }

// A save has everything in its series, and the checksum never refuses one that's undamaged.
pub proof fn reads_back(series: Series) {
  claim identical(Series.from_stand_in(series.stand_in()), some(series))
}

// The CRC-64 of every number in the series, in hex. It's of the numbers and not of their encoding,
// which a database or a later Stet may change. Saves depend on this exact layout.
fn Series.checksum(self) -> Text {
  // These patterns name every field, so that a new one can't be left out by mistake.
  Series {
    plan: chosen,
    purse: funds,
    test_count,
    pending,
    discoveries,
    spent,
    forfeited,
    floor_units,
    grants,
    spent_grants,
  } = self

  Plan { rule, alpha, starting_allowance, warn_at, warn_threshold } = chosen

  var numbers = List<u8>()
  lambda = match rule {
    :lord => 0
    :saffron(cutoff) => cutoff
  }

  for setting in [lambda, alpha, starting_allowance, warn_at, warn_threshold] {
    put_number(edit numbers, setting)
  }

  for pot in funds.pots { put_number(edit numbers, pot) }
  put_number(edit numbers, test_count)

  put_number(edit numbers, pending.size)
  for test, entry in pending {
    Pending { threshold, stake, grant: _ } = entry
    put_number(edit numbers, test)
    put_number(edit numbers, threshold)
    for pot in stake.pots { put_number(edit numbers, pot) }
  }

  put_number(edit numbers, discoveries.size)
  for test in discoveries { put_number(edit numbers, test) }
  put_number(edit numbers, spent)
  put_number(edit numbers, forfeited)

  // These are left out when they're all 0, which gives the checksum of a checksummed save.
  if @has_floor_or_grants() {
    for number in [floor_units, grants, spent_grants] { put_number(edit numbers, number) }
    for _, entry in pending { put_number(edit numbers, entry.grant) }
  }

  crc.crc64(0, numbers).hex(16)
}

fn put_number(edit out: List<u8>, number: i128) {
  out.put_le64(u64.wrap(number))
  out.put_le64(u64.wrap(number >> 64))
}
