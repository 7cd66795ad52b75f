# fdr
A system that tests something every hour at a fixed threshold raises false alarms forever. This package sets the threshold for each test in an unending series, so that on average at most a share `alpha` of its discoveries are false. It spends from a running allowance, and refills it after discoveries, by the online rules LORD and SAFFRON.

Add it to a program with `stet add PATH/TO/THIS/FOLDER stats/fdr`.

```stet
import stats/fdr { Series }

fn main() {
  var series = Series.saffron(alpha: 0.05)

  // Ask before you look at a test's data. Any number of tests can be pending.
  first = series.ask()
  second = series.ask()
  Console.print("{first.threshold.to_fixed(5)} {second.threshold.to_fixed(5)}")  // 0.00357 0.00196

  // Report the p-values as they arrive, in any order.
  Console.print("{series.report(second.test, 0.0004).verdict}")  // discovery
  outcome = series.report(first.test, 0.03)
  Console.print("{outcome.verdict}")  // no_discovery
  if outcome.warning is some(warning) { Log.line("{warning}") }
}
```

`stet run demo/main.stet` simulates a year of hourly tests. A fixed threshold of 0.05 raises 120 true alarms and 435 false ones, LORD 110 and none, and SAFFRON 119 and 3.

## Calls
| Call | What it does |
|-|-|
| `Series.lord(…)` | Starts a series in which every test pays its threshold, which is capped at `alpha`. |
| `Series.saffron(…)` | Starts one in which a test pays its threshold / (1 − `lambda`), and is refunded if its p-value is at most `lambda`. Thresholds are capped at `lambda`. It usually finds more. |
| `ask()` | Starts a test. Returns its number, its threshold and any warning. |
| `report(test, p_value)` | Returns the final verdict, the threshold and any warning. A p-value at or below the threshold is a discovery. To abandon a test, report 1. It fails with `:unknown_test`, `:not_a_p_value` or `:already_decided(verdict)`. |
| `verdict(test)`, `threshold(test)` | Return a decided test's verdict and a pending test's threshold, or else none. |
| `pending_tests()`, `test_count`, `discovery_count()` | Say where the series stands. |
| `allowance()`, `allowance_units()` | Return what's left to spend, as a float or in whole units of 10⁻¹⁵. |
| `next_threshold()` | Returns the threshold that `ask` would give now, and spends nothing. |
| `warning()` | Returns a warning while the allowance is nearly exhausted, or the next threshold is tiny. It has the `allowance`, the `pending_count` and the `next_threshold`, which is what `ask` would give now. You can go on testing, but only a very strong result will be a discovery. |

A test whose threshold is capped still pays what the uncapped one would have cost. That can be far more than its price, as when a batch of discoveries has just been reported.

| Setting | Default | Meaning |
|-|-|-|
| `alpha` | 0.05 | The share of discoveries that may be false. Each discovery earns this much allowance. |
| `starting_allowance` | `alpha` / 2 | An advance on the first discovery, of at most `alpha`. |
| `warn_at` | `starting_allowance` / 20 | The series warns while its allowance is at or below this. |
| `lambda` | 0.5 | SAFFRON's cutoff for a refund. |
| `warn_threshold` | `alpha` / 50,000 | The series also warns while its next threshold is at or below this. After many discoveries, that comes long before the allowance is low. |

## Surviving a restart
A new series is a new allowance, so keep one series and save it, as JSON or bytes. Save it after `ask` and before you run the test, and after `report` and before you act on the verdict. Spending from a copy or an older save voids the guarantee. This example needs `may edit ./` in your program's limits.

```stet
import io
import json
import stats/fdr { Series }

fn load() -> Series {
  saved = io.read("series.json") catch io.Error { reason: :missing, .. } { return Series.saffron() }
  json.decode<Series>(saved)
}

fn main() {
  _lock = io.lock("./")
  var series = load()
  ticket = series.ask()
  io.save("series.json", json.encode(series))
  Console.print("test {ticket.test} has a threshold of {ticket.threshold}")
}
```

Each save carries a checksum of everything in the series, so a damaged one fails to read. JSON whose spacing or order of keys has changed still reads. The checksum doesn't stop deliberate forgery, since anyone can work it out again, and it can't tell that a save is an older copy.

Saves from earlier versions still read. They have no checksum, and are protected once they're saved again. Earlier versions can't read the new saves.

If your program recorded its saved types with an earlier version, `stet check` will ask once whether old data is read as it was. It is, so give one `stet accept` all the `:same` and `OLD=NEW` words that it prints, and never `:lost`. A series can be a field of your own saved type, but not a `format.Flat` one.

## The statistics
The rules are LORD++ (Ramdas and others, 2017) and SAFFRON (Ramdas and others, 2018), with pending tests treated as in Zrnic, Ramdas and Jordan (2021). Those papers bound the false discovery rate when the p-values of noise are valid and independent, and the timing of tests and reports doesn't depend on them. Tests on overlapping data aren't independent.

Both rules spread each deposit over the tests that follow it. Here the nth test gets

    γ(n) = Σ w·r·(1 − r)^(n − 1)   over k = 0 to 15, where r = 2^−(2k + 1) and w = 2^−min(k + 1, 15)

which is about 0.45 / n^1.5. Other tools default to other sequences, so their thresholds differ. This one lets `ask` and `report` take constant time, about 0.2 µs for the pair. Memory grows only with pending tests and discoveries.

## What's proved
Thresholds and verdicts:
- A test keeps the threshold that `ask` returned until it's decided, and it's a discovery exactly when its p-value is at or below that threshold.
- No call revises a verdict. A report is accepted exactly when its test is pending and its p-value is from 0 to 1. One that's refused changes nothing, and one that's repeated is told the verdict that stands.
- Each test takes a stake out of the allowance, and gets the highest threshold that the stake pays for, up to the cap. That the stakes follow the spending sequence is only tested. Under LORD a threshold is 0 only when the allowance is empty.
- No threshold passes the cap, so no p-value above the cap is a discovery. A test that's abandoned is never a discovery, and is never refunded.
- Every test that was started is either pending or decided, and `pending_tests` lists just the pending ones, oldest first.

The allowance:
- It never goes negative, and every unit that was earned is accounted for.
- A test is paid for in full when it's asked for. If it then finds nothing and gets no refund, the allowance stays just as it was while the test was pending.
- The prices of all tests that are pending or weren't refunded, plus the allowance, never exceed `alpha` times the number of discoveries, or `alpha` if there are none. This is the bound that the papers' guarantees rest on.
- `ask`, `report` and `warning` return a warning exactly when they leave the allowance at or below `warn_at`, or the next threshold at or below `warn_threshold`. It says how much is left, how many tests are pending, and the threshold that an `ask` right then would give.

Floats and units:
- The accounts above are exact, in units of 10⁻¹⁵. The float that you're given as a threshold, and that your p-value is judged by, is within a quarter of a unit of the threshold that was paid for. `allowance()` is the units divided by 10¹⁵, in floating point.
- A series starts under the rule that you chose, with each setting within three quarters of a unit of what you gave. Settings are accepted exactly when they're in range after that rounding, or before it for `warn_at` and `warn_threshold`.

Saves:
- What's handed to the format to write has everything in the series, and passes the reader's checks and the checksum. Writing it as JSON or bytes and reading that back is only tested.

The proofs are about the calls on one series. They don't cover a caller who looks at the data before `ask`, or who spends from a copy or an older save.

## What's checked at run time
- Each time that a series is read, its accounts have to add up, no test can be both pending and a discovery, and each pending threshold has to be just what its stake pays for, up to the cap. Otherwise it's refused.
- A save is also refused if its checksum, a CRC-64, is missing or doesn't match.
- A save from an earlier version has no checksum, so damage that keeps the rules goes unnoticed, as it would in a forgery. That can change the number of tests, which ones were discoveries, `warn_at`, `alpha` before the first discovery, or `lambda` while no test is pending. A verdict could then be revised, or the share of false alarms pass the one that you chose.
- `ask` panics if a series has already had 2⁵⁶ tests.

## What's only tested
- Over a run of tests, the shares add up to the spending sequence above and the thresholds match the published formulas, within the limits in NOTES.md. Smaller p-values never lead to lower thresholds.
- The false discovery rate stays under `alpha` in simulations. The theorem itself is the papers'.
- Settings round to the nearest unit, and `alpha` and `lambda` have the defaults above.
- A refusal of a setting, an unknown test or a bad p-value gives the right reason, and a warning has the right text.
- A saved series reads back and carries on the same, even if the first version of this package saved it. One from an earlier version gets the default `warn_threshold`.
- With any one bit flipped, or with wider random damage, a save that has a checksum is refused or reads as exactly the series that was saved.
