// Writes saves that the package never would. Their checksums are right, so that only the reader's
// other checks can refuse them.
import bytes { Bytes }
import crc
import fdr { Series }
import json { Json }

// The saved layout, with none of its rules.
pub type Rule = lord | saffron(Int)

pub data Settings {
  rule: Rule,
  alpha: Int,
  starting_allowance: Int,
  warn_at: Int,
  warn_threshold: Int,
}

pub data Plan { rule: Rule, alpha: Int, starting_allowance: Int, warn_at: Int }
pub data Purse { pots: [i128; 16] }
pub data Pending { threshold: Int, stake: Purse, grant: i128 }

pub data Raw is Json, Bytes {
  plan: Plan?,
  settings: Settings?,
  purse: Purse,
  test_count: Int,
  pending: Map<Int, Pending>,
  discoveries: List<Box<Int>>,  // In bytes, a Set is written like this, and a List<Int> is packed.
  spent: i128,
  forfeited: i128,
  floor: Int,
  granted: i128,
  spent_grants: i128,
  checksum: Text?,
}

// The layout from before there were floors.
pub data FloorlessPending { threshold: Int, stake: Purse }

pub data Floorless is Json, Bytes {
  plan: Plan?,
  settings: Settings?,
  purse: Purse,
  test_count: Int,
  pending: Map<Int, FloorlessPending>,
  discoveries: List<Box<Int>>,
  spent: i128,
  forfeited: i128,
  checksum: Text?,
}

// The layout from before there were checksums.
pub data Earliest is Json, Bytes {
  plan: Plan,
  purse: Purse,
  test_count: Int,
  pending: Map<Int, FloorlessPending>,
  discoveries: List<Box<Int>>,
  spent: i128,
  forfeited: i128,
}

// These leave out what the layout has no place for.
pub fn Raw.of_series(series: Series) -> Raw { json.decode<Raw>(json.encode(series)) }

pub fn Floorless.of_series(series: Series) -> Floorless {
  json.decode<Floorless>(json.encode(series))
}

pub fn Earliest.of_series(series: Series) -> Earliest {
  json.decode<Earliest>(json.encode(series).replace(`"settings":`, `"plan":`))
}

// The floor and the grants, or nothing if they're all 0.
fn Raw.floor_numbers(self) -> List<i128> {
  var numbers: List<i128> = [@floor, @granted, @spent_grants]
  for _, entry in @pending { numbers.push(entry.grant) }
  if numbers.any(number => number != 0) { numbers } else { [] }
}

fn checksum_of(raw: Raw, settings: Settings) -> Text {
  var numbers: List<i128> = [if settings.rule is :saffron(lambda) { lambda } else { 0 }]
  numbers.append([
    settings.alpha,
    settings.starting_allowance,
    settings.warn_at,
    settings.warn_threshold,
  ])
  numbers.extend(raw.purse.pots)
  numbers.append([raw.test_count, raw.pending.size])
  for number, entry in raw.pending {
    numbers.append([number, entry.threshold])
    numbers.extend(entry.stake.pots)
  }

  numbers.push(raw.discoveries.size)
  for number in raw.discoveries { numbers.push(number.value) }
  numbers.append([raw.spent, raw.forfeited])
  numbers.append(raw.floor_numbers())

  var sum: u64 = 0
  for number in numbers {
    for shift in 0..128 by 8 { sum = crc.crc64(sum, [u8.wrap(number >> shift)]) }
  }

  sum.hex(16)
}

// An earlier save has no checksum. A floorless one is from the version that came next.
pub type Form =
  | new_json
  | new_bytes
  | floorless_json
  | floorless_bytes
  | earlier_json
  | earlier_bytes

// Takes a new save's JSON that has been edited, rewrites it in this form, and reads that. A save
// with a floor or grants keeps those fields in every form.
pub fn Form.read_forged(self, edited: Str) -> Series? {
  var raw = json.decode<Raw>(edited)
  settings = raw.settings else panic("not a new save")
  raw.checksum = checksum_of(raw, settings)
  if self is :earlier_json | :earlier_bytes {
    Settings { rule, alpha, starting_allowance, warn_at, .. } = settings
    plan = Plan { rule, alpha, starting_allowance, warn_at }
    raw = Raw { ..raw, plan, settings: none, checksum: none }
  }

  if self is :new_json | :new_bytes or not raw.floor_numbers().is_empty() { return @read(raw) }
  @read(json.decode<Floorless>(json.encode(raw)))
}

fn Form.read<T: Json + Bytes<bytes.Anywhere>>(self, save: T) -> Series? {
  match self {
    :new_json | :floorless_json | :earlier_json => json.try_decode<Series>(json.encode(save))
    :new_bytes | :floorless_bytes | :earlier_bytes => bytes.try_decode<Series>(bytes.encode(save))
  }
}
