# fdr
A system that runs a statistical test every hour at a fixed threshold raises false alarms forever. This package sets the threshold for each test in an unending series, so that on average at most a share `alpha` of its discoveries are false.

You ask for a threshold before each test. Later you report the test's p-value, which is the chance of so extreme a result from noise alone. The test is a *discovery* if its p-value is at or below its threshold, and that verdict is final.

## Try it
Make a program, and add this package to it.

```sh
stet new alarms tool empty
cd alarms
stet add PATH/TO/THIS/FOLDER stats/fdr
```

Replace its src/main.stet with this, and run it.

```stet
import stats/fdr { Series }

fn main() {
  var series = Series.saffron(alpha: 0.05)

  // Ask before you look at a test's data. Any number of tests can be pending.
  first = series.ask()
  second = series.ask()
  Console.print("{first.threshold.to_fixed(5)} {second.threshold.to_fixed(5)}")

  // Report the p-values as they arrive, in any order.
  Console.print("{series.report(second.test, 0.0004).verdict}")
  outcome = series.report(first.test, 0.03)
  Console.print("{outcome.verdict}")
  if outcome.warning is some(warning) { Log.line("{warning}") }
}
```

```console
$ stet run src/main.stet
0.00357 0.00196
discovery
no_discovery
```

That starts a new series each time it's run. A real program has to [save its series](#surviving-a-restart) and carry on from it. You should also [never round a p-value down](#rounded-p-values), and [hold the reports](#rolling-windows) of tests that share data.

In this folder, `stet run demo/main.stet` simulates a year of hourly tests. A fixed threshold of 0.05 raises 120 true alarms and 435 false ones. The package's two rules do much better: LORD raises 110 and none, and SAFFRON 119 and 3.

## How it works
A series has an *allowance*, which is the risk of false alarms that it may still take. Tests spend it, and discoveries refill it. It's kept in whole *units* of 10⁻¹⁵.

When you ask for a test, it takes a share of the allowance, called its *stake*, and it's then *pending* until it has a verdict. Every threshold has a *price*, and the test gets the highest one that its stake pays for, up to a *cap*. The price and the cap depend on the rule that you choose.

- Under **LORD**, a threshold's price is the threshold itself, and the cap is `alpha`.
- Under **SAFFRON**, the price is the threshold / (1 − `lambda`), and the cap is `lambda`. A test whose p-value is at most `lambda` gets a *refund* of its stake, so SAFFRON usually finds more.

A test that reaches the cap still pays its whole stake, unless it's refunded or cancelled. That can be far more than its price, as when a batch of discoveries has just been reported.

A series that finds nothing gives ever lower thresholds, and warns you when its allowance is nearly exhausted or its next threshold is tiny. You can go on testing, but only a very strong result will be a discovery. An optional [*floor*](#the-floor) under the threshold keeps such a series listening, but `alpha` then no longer bounds its share of false alarms.

## Rounded p-values
**Report p-values in full, or round them up.** A p-value of 0 is a discovery at any threshold, and the package can't tell that it was rounded. Rounding to the nearest 0.001 raises about 4.5 false alarms in a year of hourly tests on noise. If k of n permutations are at least as extreme as your data, report (k + 1) / (n + 1), and never k / n.

Such a p-value has a least value, such as 1 / 1,001 for 1,000 permutations, and can't meet a threshold below that. A quiet series soon gives such thresholds. A floor a little above the least value prevents it, such as 0.001 here, at the usual cost in false alarms, which is about nine a year of hourly tests. A floor of exactly the least value may be rounded to just below it.

## Surviving a restart
A new series is a new allowance, so keep one series and save it, as JSON or bytes. **Save it after every call that changes it, which is `ask`, `report`, `cancel` and `set_floor`, and before you act on the answer.** So save before you run a test, and before you use a verdict. A restart undoes a call that wasn't saved, so a cancelled test would be pending again, and could get another verdict. Spending from a copy or an older save voids the guarantee, since each spends the same allowance, and they can give one test different verdicts.

Start a series only when you're told to, and never over a save. A missing save may just mean the wrong folder, so it's an error. To try this example, change `may run nothing` to `may edit ./` in your program's package.stet. Run `stet run src/main.stet -- begin` once, and then `stet run src/main.stet` for each test.

```stet
import error
import io
import json
import stats/fdr { Series }

fn load() -> Series {
  saved = io.read("series.json") catch io.Error { reason: :missing, .. } {
    fail error.other("no series.json here. Find your save, or run with `begin` for a new series")
  }

  json.decode<Series>(saved)
}

fn ask() {
  var series = load()
  ticket = series.ask()
  io.save("series.json", json.encode(series))
  Console.print("test {ticket.test} has a threshold of {ticket.threshold}")
}

fn main() {
  _lock = io.lock("./")
  match Env.args() {
    [] => ask()
    ["begin"] => io.save_new("series.json", json.encode(Series.saffron()))  // Fails if there's one.
    else => fail error.other("the only argument is `begin`")
  }
}
```

Each save carries a checksum of everything in the series, so a damaged one fails to read. JSON whose spacing or order of keys has changed still reads. The checksum doesn't stop deliberate forgery, since anyone can work it out again, and it can't tell that a save is an older copy.

A series can be a field of your own saved type, but not a `format.Flat` one.

## Rolling windows
Tests on overlapping data aren't independent. One run of noise makes several discoveries in a row, and each pays for the next. **So hold each report until you've asked for every test that overlaps it.** If you test the last 24 hours each hour, report test i just after you ask for test i + 23. Then no threshold depends on a result that shares its data. Ask on a fixed schedule, since you have already seen part of each window.

**You can still raise an alarm at once,** by comparing the p-value with the `threshold` that `ask` returned. If it's at or below that, `report` will call it a discovery. The series doesn't have the p-value until then, so save it with the series, and report that very number. Don't cancel a test once any of its window has been looked at.

In simulations of that hourly test, with a tenth of the tests real, about 15% of LORD's discoveries and 30% of SAFFRON's were false when each was reported at once. With the reports held it was about 3%, against an `alpha` of 5%.

The papers back this only in part. For tests that are held like this, Zrnic, Ramdas and Jordan (2021) bound the *marginal* false discovery rate, which is the expected number of false discoveries over the expected number of all discoveries (counting none as one). That needs tests that don't overlap to be independent, and doesn't cover a floor. That the average share of false discoveries stays under `alpha` too is backed only by simulation.

## Cancel or abandon
**Cancel a test only if nobody has looked at its data,** as when the data never arrived. No risk was taken, so `cancel(test)` returns its whole stake, which later tests draw on at the same pace as a refund. Under LORD, twelve missed tests just after a first discovery take the next threshold from 0.011 to 0.00045, and cancelling them brings it back to 0.011.

**Abandon it,** by `report(test, 1.0)`, if anyone has seen any of its data and you have no p-value to report. That costs its full price, and is always safe. So abandon a test whenever you aren't sure, as after a crash that may have come while it ran.

**Cancelling a test because its result looked dull voids the guarantee, and the package can't tell the difference.** The same goes for a program that drops dull data before you see it.

A cancelled or abandoned test is decided as no discovery and earns nothing. It still counts in `test_count`, its number isn't used again, and other pending tests keep their thresholds. If a cancelled test's data turns up after all, `ask` for a new test before you look at it.

## The floor
After a quiet year of hourly tests, the threshold is about 1e-8, and a six-hour incident of 3.5 sigma is caught about one time in ten. With `Series.lord(floor: 0.0001)`, it's caught 96 times in 100. The demo shows one such incident, which LORD misses with no floor. With that floor it catches five of the six hours, and has raised one false alarm in the year.

Each test takes its usual stake, whatever the floor. If that pays for less than the floor, the test is *on the floor*. It gets the floor as its threshold, and a *grant* pays the rest of the price. A grant never becomes allowance, and is never paid back out of it. A discovery on the floor earns what any other does.

**To choose a floor,** divide the false alarms a year that you can bear by your tests a year. A test of noise at the floor raises an alarm with just that chance, under either rule. These alarms are on top of those that the allowance pays for.

| Tests | One false alarm in ten years | One a year | One a month |
|-|-|-|-|
| Daily | 0.00027 | 0.0027 | 0.032 |
| Hourly | 0.000011 | 0.00011 | 0.0013 |
| Each minute | 0.00000019 | 0.0000019 | 0.000022 |

**What you give up.** Once anything is granted, `alpha` no longer bounds the share of false discoveries. If there's nothing to find, a series with a floor goes on raising alarms, and all of them are false. Instead, the expected number of false alarms is at most `alpha` times the expected discoveries (counting none as one), plus the expected grants.

`granted()` adds up the grants, including those of pending and abandoned tests. When a test is refunded or cancelled, just its stake returns, and its grant is taken back. SAFFRON's higher price makes its grants larger, but on noise they average about the same as LORD's.

A floor above `warn_threshold` ends the warning about a tiny threshold. The warning about a low allowance still comes.

## Settings and calls
`Series.lord(…)` and `Series.saffron(…)` start a series, and take these settings.

| Setting | Default | Meaning |
|-|-|-|
| `alpha` | 0.05 | The share of discoveries that may be false. Each discovery earns this much allowance. |
| `starting_allowance` | `alpha` / 2 | An advance on the first discovery, of at most `alpha`. |
| `warn_at` | `starting_allowance` / 20 | The series warns while its allowance is at or below this. |
| `lambda` | 0.5 | SAFFRON's cap, and its cutoff for a refund. |
| `warn_threshold` | `alpha` / 50,000 | The series also warns while its next threshold is at or below this. After many discoveries, that comes long before the allowance is low. |
| `floor` | 0 | No threshold is below this. It can be from 0 to the cap. |

| Call | What it does |
|-|-|
| `ask()` | Starts a test, and returns its number, its threshold, whether it's `on_floor` and any warning. |
| `report(test, p_value)` | Returns the verdict, the threshold, whether the test was `on_floor` and any warning. It fails with `:unknown_test`, `:not_a_p_value` or `:already_decided(verdict)`. |
| `cancel(test)` | Decides a test that was [never run](#cancel-or-abandon), and answers as `report` does. It fails with `:unknown_test` or `:already_decided(verdict)`. |
| `verdict(test)`, `threshold(test)` | Return a decided test's verdict and a pending test's threshold, or else none. |
| `pending_tests()`, `test_count`, `discovery_count()` | Say where the series stands. Pending tests are listed oldest first. |
| `allowance()`, `allowance_units()` | Return what's left to spend, as a float or in units. |
| `floor()`, `set_floor(floor)` | Return the floor, and change it for the tests that are asked for afterwards. A bad one fails with `:floor`. |
| `granted()`, `granted_units()` | Return the risk that the floor has added, as a float or in units. |
| `next_threshold()` | Returns the threshold that `ask` would give now, floor included, and spends nothing. |
| `warning()` | Returns any warning, which has the `allowance`, the `pending_count` and the `next_threshold`. |
| `to_save()`, `Save.to_series()` | Turn a series into an item for an [old list](#lists-of-series), and back. `to_series` fails with `DamagedSave` if the checksum is wrong. |

## The statistics
The rules are LORD++ (Ramdas and others, 2017) and SAFFRON (Ramdas and others, 2018), with pending tests treated as in Zrnic, Ramdas and Jordan (2021). With nothing granted, those papers bound the false discovery rate when the p-values of noise are valid and independent, and the timing of tests and reports doesn't depend on them. The bound with grants needs the same, and a floor that's set before you look at a test's data. Which tests you cancel, and when, mustn't depend on the p-values either. Tests on overlapping data aren't independent, so [hold their reports](#rolling-windows).

Both rules spread the starting allowance, and what each discovery earns, over the tests that follow, by a *spending sequence*. Here the nth test gets the share

    γ(n) = Σ w·r·(1 − r)^(n − 1)   over k = 0 to 15, where r = 2^−(2k + 1) and w = 2^−min(k + 1, 15)

which is about 0.45 / n^1.5. Other tools default to other sequences, so their thresholds differ. This one lets `ask`, `report` and `cancel` take constant time, about 0.2 µs for an `ask` and either of the others. Memory grows only with pending tests and discoveries.

## What's proved
The proofs cover the verdicts and the accounts of one series. They don't cover the share of false alarms itself, which rests on [the papers](#the-statistics) and is only tested here. Nor do they cover a caller who looks at the data before `ask` or `cancel`, or who carries on from a copy or an older save.

- **Thresholds are fixed, and verdicts are final.** A pending test can always be reported, with any p-value from 0 to 1, and it's judged by the threshold that `ask` gave. A cancelled or abandoned test is never a discovery. A call that's refused changes nothing.
- **Each threshold is the one that was paid for.** It's the highest that its stake pays for, up to the cap, or else the floor if that's higher. That the stakes follow the spending sequence is only tested.
- **A series never risks more than it has earned or been granted.** The allowance never goes negative. Add to it the prices of all tests that weren't refunded or cancelled, including pending ones. The sum is at most `alpha` for each discovery (counting none as one), plus what was granted. With nothing granted, this is the bound that the papers' guarantees rest on.
- **A grant pays just what a stake lacks of the floor's price,** and never reaches the allowance. With no floor, nothing is granted.
- **Cancelling costs nothing.** A pending test can always be cancelled. Its whole stake returns, and its grant is taken back.
- **A warning comes exactly when the settings say,** and its numbers are right. The next threshold is what an `ask` right then would give.
- **Rounding loses less than a unit.** The accounts are exact. The float that you're given as a threshold is within a quarter of a unit of what was paid for. Each setting is kept to within three quarters of a unit, and is accepted exactly when it's in range after that rounding, or before it for `warn_at` and `warn_threshold`.
- **`to_save` loses nothing,** so `to_series` gives back the very series. Writing and parsing the JSON or bytes is only tested.

`stet prove --list-claims` lists the exact claims.

## What's checked at run time
- A save is refused if its accounts don't add up, if a test is both pending and a discovery, if a pending threshold isn't what was paid for, or if a threshold or the floor passes the cap. It's also refused if its checksum, a CRC-64, is missing or doesn't match, though the [oldest saves](#upgrading-from-an-earlier-version) have none.
- `ask` panics if a series has already had 2⁵⁶ tests, or if its grants would reach 2¹²⁷ units. That takes a `lambda` above 0.999999, and at least 170 million tests.

## What's only tested
- The stakes follow the spending sequence, and the thresholds match the published formulas, within the limits in NOTES.md. Smaller p-values never lead to lower thresholds.
- In simulations, the false discovery rate stays under `alpha` with no floor, and false alarms stay within [their bound](#the-floor) with one, even when half of the tests are cancelled unseen. The papers' theorem doesn't cover a floor or cancelling.
- On rolling windows of 4, 24 and 168 hours of normal noise, the false discovery rate stays under `alpha` if the reports are held. Noise seldom raises an alarm if its p-values are rounded up, or are (k + 1) / (n + 1).
- A long run with nothing cancelled gives the very answers that earlier versions gave.
- Settings round to the nearest unit, and `alpha`, `lambda` and `floor` have the defaults above. A refusal gives the right reason, and a warning has the right text.
- A series that any version saved reads back and carries on the same, alone or inside another value, with `Save` for the items of an [old list](#lists-of-series). The steps for upgrading work.
- With any one bit flipped, or with wider random damage, a save that has a checksum is refused or reads as exactly the series that was saved, alone or in a list.

## Upgrading from an earlier version
A new user can stop here. Saves from earlier versions still read, but don't count on an earlier version to read a new save. One from before there were floors has a floor of 0 and nothing granted, and one from before `warn_threshold` gets its default.

The oldest saves have no checksum, and are protected only once they're saved again. Such a save is refused if it has a floor or a grant, or if it fails the [other checks](#whats-checked-at-run-time), but damage that passes them goes unnoticed, as a forgery would. That can change the number of tests, which ones were discoveries, `warn_at`, `alpha` before the first discovery, or `lambda` while no test is pending. A verdict could then be revised, or the share of false alarms pass the one that you chose.

### Lists of series
**A list, an array or a `Deque` of series that was saved as bytes before there were checksums doesn't read as a list of `Series`,** wherever it's held. Stet wrote it as a table, and doesn't read a table into a type that works out a checksum. Read its items as `Save` instead, which gives every series whole, whichever version wrote the list. So `List<Series>` becomes `List<Save>` in what you save, and likewise for `[Save; 2]`, `Deque<Save>` and `Map<Text, List<Save>>`.

```stet
import bytes
import io
import stats/fdr { DamagedSave, Save, Series }

fn load_all() -> List<Series> {
  saves = bytes.try_decode<List<Save>>(io.read("all.bin")) else fail DamagedSave {}
  saves.map(save => save.to_series())
}

fn save_all(all: [Series]) { io.save("all.bin", bytes.encode(all.map(series => series.to_save()))) }
```

Go on reading it that way, since a list of `Save` is a table too. Convert every item, as above: `to_series` is what tests a checksum, and an old series only gets one from `to_save`. Each series has its own checksum, so none of them covers the list's order or your own fields.

JSON needs no such change. Nor does a series by itself, or one that's directly in a field, an optional, a tuple or a Map.

### Upgrading a program that has recorded its saved types
Change nothing else in those types until you've finished, since step 3 vouches for them.

1. Run `stet add PATH/TO/THIS/FOLDER stats/fdr`.
2. If you've ever used a version without checksums, change the items of each [list of series](#lists-of-series) that you read or write as bytes to `Save`.
3. Run `stet accept`. If it refuses, run it again with all the `:same` and `OLD=NEW` words that it has printed so far, and never `:lost`. Repeat that until it passes, since it asks in several rounds, and for more than `stet check` does. Where it prints `NEW` itself, write `from_deps/stats_fdr/fdr.Save`.
