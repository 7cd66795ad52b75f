// The three layouts that saves have had, with none of their rules. They and their checksum are the
// tests' own, and must stay apart from saving.stet, which they check.
import bytes { Bytes }
import crc
import fdr { Series }
import json { Json }
import ./formats { Format }

// Each layout after the first is named for what it added. Today's saves are floored.
pub type Layout = original | checksummed | floored

pub type Rule = lord | saffron(Int)

pub data Settings {
  rule: Rule,
  alpha: Int,
  starting_allowance: Int,
  warn_at: Int,
  warn_threshold: Int,
}

pub data OriginalPlan { rule: Rule, alpha: Int, starting_allowance: Int, warn_at: Int }
pub data Purse { pots: [i128; 16] }
pub data Pending { threshold: Int, stake: Purse, grant: i128 }

pub data Floored is Json, Bytes {
  plan: OriginalPlan?,
  settings: Settings?,
  purse: Purse,
  test_count: Int,
  pending: Map<Int, Pending>,
  discoveries: List<Box<Int>>,  // In bytes, a Set is written like this, and a List<Int> is packed.
  spent: i128,
  forfeited: i128,
  floor: Int,
  granted: i128,
  spent_grants: i128,
  checksum: Text?,
}

pub data OriginalPending { threshold: Int, stake: Purse }

pub data Checksummed is Json, Bytes {
  plan: OriginalPlan?,
  settings: Settings?,
  purse: Purse,
  test_count: Int,
  pending: Map<Int, OriginalPending>,
  discoveries: List<Box<Int>>,
  spent: i128,
  forfeited: i128,
  checksum: Text?,
}

pub data Original is Json, Bytes {
  plan: OriginalPlan,
  purse: Purse,
  test_count: Int,
  pending: Map<Int, OriginalPending>,
  discoveries: List<Box<Int>>,
  spent: i128,
  forfeited: i128,
}

pub fn Floored.of_series(series: Series) -> Floored { json.decode<Floored>(json.encode(series)) }

// These two leave out what their layout has no place for.
pub fn Floored.to_checksummed(self) -> Checksummed { json.decode<Checksummed>(json.encode(self)) }

pub fn Floored.to_original(self) -> Original {
  json.decode<Original>(json.encode(self).replace(`"settings":`, `"plan":`))
}

// The floor and the grants, or nothing if they're all 0.
fn Floored.floor_numbers(self) -> List<i128> {
  var numbers: List<i128> = [@floor, @granted, @spent_grants]
  for _, entry in @pending { numbers.push(entry.grant) }
  if numbers.any(number => number != 0) { numbers } else { [] }
}

fn Floored.correct_checksum(self) -> Text {
  settings = @settings else panic("a floored save has settings")
  var numbers: List<i128> = [if settings.rule is :saffron(lambda) { lambda } else { 0 }]
  numbers.append([
    settings.alpha,
    settings.starting_allowance,
    settings.warn_at,
    settings.warn_threshold,
  ])
  numbers.extend(@purse.pots)
  numbers.append([@test_count, @pending.size])
  for number, entry in @pending {
    numbers.append([number, entry.threshold])
    numbers.extend(entry.stake.pots)
  }

  numbers.push(@discoveries.size)
  for number in @discoveries { numbers.push(number.value) }
  numbers.append([@spent, @forfeited])
  numbers.append(@floor_numbers())

  var sum: u64 = 0
  for number in numbers {
    for shift in 0..128 by 8 { sum = crc.crc64(sum, [u8.wrap(number >> shift)]) }
  }

  sum.hex(16)
}

// Takes a floored save's JSON that has been edited, writes it in this layout, and reads that. Any
// checksum is made right, so that only the reader's other checks can refuse the save.
pub fn Layout.read_forged(self, format: Format, edited: Str) -> Series? {
  var save = json.decode<Floored>(edited)
  save.checksum = save.correct_checksum()
  expect self == :floored or save.floor_numbers().is_empty()
  format.read(match self {
    :original => format.write(save.to_original())
    :checksummed => format.write(save.to_checksummed())
    :floored => format.write(save)
  })
}

// Makes each change in the series' save, gives it a correct checksum, and reads it.
pub fn forge(series: Series, changes: [(Str, Str)]) -> Series? {
  var saved = json.encode(series)
  for (good, bad) in changes {
    expect saved.count(good) == 1
    saved = saved.replace(good, bad)
  }

  Layout.floored.read_forged(each(Format.all), saved)
}
