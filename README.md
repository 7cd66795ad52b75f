# fdr
A system that tests something every hour at a fixed threshold raises false alarms forever. This package sets the threshold for each test in an unending series, so that on average at most a share `alpha` of its discoveries are false. It spends from a running allowance, and refills it after discoveries, by the online rules LORD and SAFFRON. An optional [floor](#the-floor) keeps a quiet series listening, and gives up that bound.

Add it to a program with `stet add PATH/TO/THIS/FOLDER stats/fdr`.

```stet
import stats/fdr { Series }

fn main() {
  var series = Series.saffron(alpha: 0.05)

  // Ask before you look at a test's data. Any number of tests can be pending.
  first = series.ask()
  second = series.ask()
  Console.print("{first.threshold.to_fixed(5)} {second.threshold.to_fixed(5)}")  // 0.00357 0.00196

  // Report the p-values as they arrive, in any order.
  Console.print("{series.report(second.test, 0.0004).verdict}")  // discovery
  outcome = series.report(first.test, 0.03)
  Console.print("{outcome.verdict}")  // no_discovery
  if outcome.warning is some(warning) { Log.line("{warning}") }
}
```

That starts a new series each time it's run. A real program has to [save its series](#surviving-a-restart), and carry on from it.

**Report p-values in full, or round them up.** A p-value of 0 is a discovery at any threshold, and the package can't tell that it was rounded. Rounding to the nearest 0.001 raises about 4.5 false alarms in a year of hourly tests on noise. If k of n permutations are at least as extreme as your data, report (k + 1) / (n + 1), and never k / n.

Such a p-value has a least value, such as 1 / 1,001 for 1,000 permutations, and can't meet a threshold below that. A quiet series soon gives such thresholds. A [floor](#the-floor) a little above the least value prevents it, such as 0.001 here, at the usual cost in false alarms, which is about nine a year of hourly tests. A floor of exactly the least value may be rounded to just below it.

**If your tests share data,** as with a rolling window, [hold their reports](#rolling-windows).

`stet run demo/main.stet` simulates a year of hourly tests. A fixed threshold of 0.05 raises 120 true alarms and 435 false ones, LORD 110 and none, and SAFFRON 119 and 3. It then shows a six-hour incident after a quiet year. LORD misses it with no floor. With a floor of 0.0001 it catches five of the six hours, and has raised one false alarm in the year.

## Calls
| Call | What it does |
|-|-|
| `Series.lord(…)` | Starts a series in which every test pays its threshold, which is capped at `alpha`. |
| `Series.saffron(…)` | Starts one in which a test pays its threshold / (1 − `lambda`), and is refunded if its p-value is at most `lambda`. Thresholds are capped at `lambda`. It usually finds more. |
| `ask()` | Starts a test. Returns its number, its threshold, whether it's `on_floor` and any warning. |
| `report(test, p_value)` | Returns the final verdict, the threshold, whether the test was `on_floor` when it was asked for, and any warning. A p-value at or below the threshold is a discovery, so never round one down. To abandon a test at its full price, report 1. It fails with `:unknown_test`, `:not_a_p_value` or `:already_decided(verdict)`. |
| `cancel(test)` | Decides a test that was [never run](#cancel-or-abandon) as no discovery, and returns all that it took from the allowance. It answers as `report` does, and fails with `:unknown_test` or `:already_decided(verdict)`. |
| `verdict(test)`, `threshold(test)` | Return a decided test's verdict and a pending test's threshold, or else none. |
| `pending_tests()`, `test_count`, `discovery_count()` | Say where the series stands. |
| `allowance()`, `allowance_units()` | Return what's left to spend, as a float or in whole units of 10⁻¹⁵. |
| `floor()`, `set_floor(floor)` | Return the floor, and raise or lower it for the tests that are asked for afterwards. A bad one fails with `:floor`, and changes nothing. |
| `granted()`, `granted_units()` | Return the risk that the floor has added, as a float or in whole units. |
| `next_threshold()` | Returns the threshold that `ask` would give now, floor included, and spends nothing. |
| `warning()` | Returns a warning while the allowance is nearly exhausted, or the next threshold is tiny. It has the `allowance`, the `pending_count` and the `next_threshold`, which is what `ask` would give now. You can go on testing, but without a floor only a very strong result will be a discovery. |
| `to_save()`, `Save.to_series()` | Turn a series into an item for a [list that's saved as bytes](#lists-of-series), and back. `to_series` fails with `DamagedSave` if the checksum is wrong. |

A test whose threshold is capped still pays what the uncapped one would have cost. That can be far more than its price, as when a batch of discoveries has just been reported.

| Setting | Default | Meaning |
|-|-|-|
| `alpha` | 0.05 | The share of discoveries that may be false. Each discovery earns this much allowance. |
| `starting_allowance` | `alpha` / 2 | An advance on the first discovery, of at most `alpha`. |
| `warn_at` | `starting_allowance` / 20 | The series warns while its allowance is at or below this. |
| `lambda` | 0.5 | SAFFRON's cutoff for a refund. |
| `warn_threshold` | `alpha` / 50,000 | The series also warns while its next threshold is at or below this. After many discoveries, that comes long before the allowance is low. |
| `floor` | 0 | No threshold is below this. It can be from 0 to the cap. |

## Rolling windows
Tests on overlapping data aren't independent. One run of noise makes several discoveries in a row, and each pays for the next. **So hold each report until you've asked for every test that overlaps it.** If you test the last 24 hours each hour, report test i just after you ask for test i + 23. Then no threshold depends on a result that shares its data. Ask on a fixed schedule, since you have already seen part of each window.

**You can still raise an alarm at once,** by comparing the p-value with the ticket's `threshold`. If it's at or below that, `report` will call it a discovery. The series doesn't have the p-value until then, so save it with the series, and report that very number. Don't cancel a test once any of its window has been looked at.

In simulations of that hourly test, with a tenth of the tests real, about 15% of LORD's discoveries and 30% of SAFFRON's were false when each was reported at once. With the reports held it was about 3%, against an `alpha` of 5%.

The papers back this only in part. For tests that are held like this, Zrnic, Ramdas and Jordan (2021) bound the *marginal* false discovery rate, which is the expected number of false discoveries over the expected number of all discoveries (counting none as one). That needs tests that don't overlap to be independent, and doesn't cover a floor. That the average share of false discoveries stays under `alpha` too is backed only by simulation.

## Cancel or abandon
**Cancel a test only if nobody has looked at its data,** as when the data never arrived. No risk was taken, so `cancel(test)` returns all that the test took from the allowance, even what it paid beyond the price of a capped threshold. Later tests draw on that at the same pace as on a SAFFRON refund. Under LORD, twelve missed tests just after a first discovery take the next threshold from 0.011 to 0.00045, and cancelling them brings it back to 0.011.

**Abandon it,** by `report(test, 1.0)`, if anyone has seen any of its data and you have no p-value to report. That costs its full price, and is always safe. So abandon a test whenever you aren't sure, as after a crash that may have come while it ran.

**Cancelling a test because its result looked dull voids the guarantee, and the package can't tell the difference.** The same goes for a program that drops dull data before you see it.

Either way, the test is decided as no discovery and earns nothing. It still counts in `test_count`, its number isn't used again, and other pending tests keep their thresholds. If a cancelled test's data turns up after all, `ask` for a new test before you look at it.

Cancelling a test [on the floor](#the-floor) returns just its stake, which is less than its price. A grant paid the rest, and that comes off `granted()` and doesn't become allowance.

## The floor
A series that finds nothing goes deaf. After a quiet year of hourly tests, the threshold is about 1e-8, and a six-hour incident of 3.5 sigma is caught about one time in ten. With `Series.lord(floor: 0.0001)`, it's caught 96 times in 100.

**To choose a floor,** divide the false alarms a year that you can bear by your tests a year. A test of noise at the floor raises an alarm with just that chance, under either rule. These alarms are on top of those that the allowance pays for.

| Tests | One false alarm in ten years | One a year | One a month |
|-|-|-|-|
| Daily | 0.00027 | 0.0027 | 0.032 |
| Hourly | 0.000011 | 0.00011 | 0.0013 |
| Each minute | 0.00000019 | 0.0000019 | 0.000022 |

**What you give up.** Once anything is granted, `alpha` no longer bounds the share of false discoveries. If there's nothing to find, a series with a floor goes on raising alarms, and all of them are false. Instead, the expected number of false alarms is at most `alpha` times the expected discoveries (counting none as one), plus the expected grants.

Each test takes its usual stake from the allowance, whatever the floor. If that pays for less than the floor, the test is *on the floor*. It gets the floor as its threshold, and a *grant* of the floor's price less its stake. A grant pays for that test alone. It never becomes allowance, and is never paid back out of it. A discovery on the floor earns what any other does.

`granted()` adds up the grants, including those of pending and abandoned tests. When SAFFRON refunds a test, or you cancel one, the stake returns and the grant is taken back. SAFFRON's price is the floor / (1 − `lambda`), so its grants are larger, but on noise they average about the same as LORD's.

A floor above `warn_threshold` ends the warning about a tiny threshold. The warning about a low allowance still comes.

## Surviving a restart
A new series is a new allowance, so keep one series and save it, as JSON or bytes. **Save it after every call that changes it, which is `ask`, `report`, `cancel` and `set_floor`, and before you act on the answer.** So save before you run a test, and before you use a verdict. A restart undoes a call that wasn't saved, so a cancelled test would be pending again, and could get another verdict. Spending from a copy or an older save voids the guarantee.

Start a series only when you're told to, and never over a save. A missing save may just mean the wrong folder, so it's an error. Run this example once with the argument `begin`, and then with none for each test. It needs `may edit ./` in your program's limits.

```stet
import error
import io
import json
import stats/fdr { Series }

fn load() -> Series {
  saved = io.read("series.json") catch io.Error { reason: :missing, .. } {
    fail error.other("no series.json here. Find your save, or run with `begin` for a new series")
  }

  json.decode<Series>(saved)
}

fn ask() {
  var series = load()
  ticket = series.ask()
  io.save("series.json", json.encode(series))
  Console.print("test {ticket.test} has a threshold of {ticket.threshold}")
}

fn main() {
  _lock = io.lock("./")
  match Env.args() {
    [] => ask()
    ["begin"] => io.save_new("series.json", json.encode(Series.saffron()))  // Fails if there's one.
    else => fail error.other("the only argument is `begin`")
  }
}
```

Each save carries a checksum of everything in the series, so a damaged one fails to read. JSON whose spacing or order of keys has changed still reads. The checksum doesn't stop deliberate forgery, since anyone can work it out again, and it can't tell that a save is an older copy.

Saves from earlier versions still read, and those from before there were floors have a floor of 0 and nothing granted. The oldest have no checksum, and are protected once they're saved again. A [list of those in bytes](#lists-of-series) takes one more step. Don't count on an earlier version to read a new save.

A series can be a field of your own saved type, but not a `format.Flat` one.

### Lists of series
**A list, an array or a `Deque` of series that was saved as bytes before there were checksums doesn't read as a list of `Series`,** wherever it's held. Stet wrote it as a table, and doesn't read a table into a type that works out a checksum. Read its items as `Save` instead, which gives every series whole, whichever version wrote the list. So `List<Series>` becomes `List<Save>` in what you save, and likewise for `[Save; 2]`, `Deque<Save>` and `Map<Text, List<Save>>`.

```stet
import bytes
import io
import stats/fdr { DamagedSave, Save, Series }

fn load_all() -> List<Series> {
  saves = bytes.try_decode<List<Save>>(io.read("all.bin")) else fail DamagedSave {}
  saves.map(save => save.to_series())
}

fn save_all(all: [Series]) { io.save("all.bin", bytes.encode(all.map(series => series.to_save()))) }
```

Go on reading it that way, since a list of `Save` is a table too. Convert every item, as above: `to_series` is what tests a checksum, and an old series only gets one from `to_save`. Each series has its own checksum, so none of them covers the list's order or your own fields.

JSON needs no such change. Nor does a series by itself, or one that's directly in a field, an optional, a tuple or a Map.

### Upgrading a program that has recorded its saved types
Change nothing else in those types until you've finished, since step 3 vouches for them.

1. Run `stet add PATH/TO/THIS/FOLDER stats/fdr`.
2. If you've ever used a version without checksums, change the items of each [list of series](#lists-of-series) that you read or write as bytes to `Save`.
3. Run `stet accept`. If it refuses, run it again with all the `:same` and `OLD=NEW` words that it has printed so far, and never `:lost`. Repeat that until it passes, since it asks in several rounds, and for more than `stet check` does. Where it prints `NEW` itself, write `from_deps/stats_fdr/fdr.Save`.

## The statistics
The rules are LORD++ (Ramdas and others, 2017) and SAFFRON (Ramdas and others, 2018), with pending tests treated as in Zrnic, Ramdas and Jordan (2021). With nothing granted, those papers bound the false discovery rate when the p-values of noise are valid and independent, and the timing of tests and reports doesn't depend on them. The bound with grants needs the same, and a floor that's set before you look at a test's data. Which tests you cancel, and when, mustn't depend on the p-values either. Tests on overlapping data aren't independent, so [hold their reports](#rolling-windows).

Both rules spread each deposit over the tests that follow it. Here the nth test gets

    γ(n) = Σ w·r·(1 − r)^(n − 1)   over k = 0 to 15, where r = 2^−(2k + 1) and w = 2^−min(k + 1, 15)

which is about 0.45 / n^1.5. Other tools default to other sequences, so their thresholds differ. This one lets `ask`, `report` and `cancel` take constant time, about 0.2 µs for an `ask` and either of the others. Memory grows only with pending tests and discoveries.

## What's proved
The proofs cover the verdicts and the accounts of one series. They don't cover the share of false alarms itself, which rests on [the papers](#the-statistics) and is only tested here. Nor do they cover a caller who looks at the data before `ask` or `cancel`, or who carries on from a copy or an older save, where a verdict can change.

A test's *stake* is what it takes from the allowance. Its *price* is what its threshold costs: the threshold itself under LORD, and the threshold / (1 − `lambda`) under SAFFRON. The *cap* is `alpha` under LORD, and `lambda` under SAFFRON.

Thresholds and verdicts:
- A test keeps the threshold that `ask` returned until it's decided. One that's reported is a discovery exactly when its p-value is at or below that threshold.
- No call revises a verdict. A report is accepted exactly when its test is pending and its p-value is from 0 to 1. One that's refused changes nothing, and one that's repeated is told the verdict that stands.
- Each test gets the highest threshold that its stake pays for, up to the cap, or the floor if that's higher. That the stakes follow the spending sequence is only tested.
- Under LORD a threshold is 0 only when the allowance is empty and there's no floor.
- `next_threshold()` is the threshold that an `ask` right then would give.
- No threshold passes the cap, so no p-value above the cap is a discovery. A test that's abandoned is never a discovery, and is never refunded.
- Every test that was started is either pending or decided, and `pending_tests` lists just the pending ones, oldest first.

The allowance:
- It never goes negative. Every unit that was earned is still in it, is staked on a pending test, was spent, or was lost because a stake was more than its test's price.
- A test is paid for in full when it's asked for, by its stake and any grant. A report never takes any more, and only a discovery, a refund or a cancel adds to the allowance.
- Add up the allowance and the prices of all tests that weren't refunded or cancelled, including pending ones. That's never more than `alpha` for each discovery (counting none as one), plus what was granted. With nothing granted, this is the bound that the papers' guarantees rest on.
- `ask`, `report`, `cancel` and `warning` return a warning exactly when they leave the allowance at or below `warn_at`, or the next threshold at or below `warn_threshold`. It says how much is left, how many tests are pending, and the threshold that an `ask` right then would give.

Cancelling:
- `cancel` is accepted exactly when its test is pending. Otherwise it changes nothing, and says that the test is unknown or gives the verdict that stands.
- A cancelled test is never a discovery, and earns nothing. The answer gives that test's threshold, `test_count` stays the same, and no other test is decided.
- The allowance gets back exactly what the test took from it, and any grant is taken back. So a test that's asked for and then cancelled at once leaves the allowance, the grants and the next threshold just as they were.

The floor:
- No test's threshold is below the floor that was set when it was asked for.
- A test is on the floor exactly when its stake is less than the floor's price. It's then granted just the difference, and no other test is granted anything. `ask`, `report` and `cancel` all say whether it was.
- `granted_units()` rises by each grant, and falls by it only if its test is refunded or cancelled.
- No granted unit reaches the allowance. A refund or a cancel returns just the stake, and a discovery earns the same on or off the floor.
- Only `set_floor` changes the floor, and it changes nothing else. If it's refused, it changes nothing at all.
- While the floor is 0 nothing is granted, so a series whose floor has always been 0 has no grants.

Floats and units:
- The accounts above are exact, in units of 10⁻¹⁵. The float that you're given as a threshold, and that your p-value is judged by, is within a quarter of a unit of the threshold that was paid for. `allowance()`, `granted()` and `floor()` are the units divided by 10¹⁵, in floating point.
- A series starts under the rule that you chose, with each setting within three quarters of a unit of what you gave. Settings are accepted exactly when they're in range after that rounding, or before it for `warn_at` and `warn_threshold`. The same goes for `set_floor`.

Saves:
- A save is given everything in the series, and if it comes back unchanged, it passes the checks on reading. So `to_series` gives back the very series that `to_save` was given. Writing and parsing the JSON or bytes is only tested. So are noticing damage, and reading an earlier version's saves.

## What's checked at run time
- Each time that a series is read, its accounts of the allowance and of the grants each have to add up, and no test can be both pending and a discovery. Neither the floor nor a pending threshold can pass the cap. A pending threshold has to be just what its stake pays for, up to the cap, or if it has a grant, to cost just the stake plus the grant. Otherwise the series is refused.
- A save is also refused if its checksum, a CRC-64, is missing or doesn't match. For a `Save`, it's `to_series` that refuses it.
- A save from before there were checksums is refused if it has a floor or a grant. With no checksum, other damage that keeps the rules goes unnoticed, as it would in a forgery. That can change the number of tests, which ones were discoveries, `warn_at`, `alpha` before the first discovery, or `lambda` while no test is pending. A verdict could then be revised, or the share of false alarms pass the one that you chose.
- `ask` panics if a series has already had 2⁵⁶ tests, or if its grants would reach 2¹²⁷ units. That takes a `lambda` above 0.999999, and at least 170 million tests.

## What's only tested
- Over a run of tests, the shares add up to the spending sequence above and the thresholds match the published formulas, within the limits in NOTES.md. Smaller p-values never lead to lower thresholds.
- In simulations, the false discovery rate stays under `alpha` with no floor, and false alarms stay within the bound above with one, even when half of the tests are cancelled unseen. The theorem itself is the papers', and doesn't cover a floor or cancelling.
- On rolling windows of 4, 24 and 168 hours of normal noise, the false discovery rate stays under `alpha` if the reports are held.
- Noise seldom raises an alarm if its p-values are rounded up, or are (k + 1) / (n + 1).
- With no floor, a long run gives the very answers that it did before there were floors. With a floor and nothing cancelled, it gives those that it did before there was `cancel`.
- Settings round to the nearest unit, and `alpha`, `lambda` and `floor` have the defaults above.
- A refusal of a setting, an unknown test or a bad p-value gives the right reason, and a warning has the right text.
- A saved series reads back and carries on the same, even if the first version of this package saved it, and its pending tests can be cancelled. One from before `warn_threshold` gets its default, and one from before floors has no floor and no grants.
- Any version's series reads the same inside a caller's own type, a Map, a list, an array or a `Deque`, with `Save` for the items of the last three.
- A program that recorded its saved types before there were checksums upgrades by the steps above, and carries on from its data.
- With any one bit flipped, or with wider random damage, a save that has a checksum is refused or reads as exactly the series that was saved, alone or in a list.
