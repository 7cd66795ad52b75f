# Reviews

## 2027-01-09, of commit 8e15ada
One bug was found, in reading earlier saves. None was found in thresholds, verdicts, the accounts or `cancel`.

### Bug: a list of series that was saved as bytes before there were checksums no longer reads
**Input.** With this package at b0ef477, the last version without checksums, a program saves:

```stet
var series = Series.lord()
_ = series.report(series.ask().test, 0.001)
_ = series.ask()
all: List<Series> = [series]
io.save("monitors.bin", bytes.encode(all))
```

It then takes today's package, and calls `bytes.try_decode<List<Series>>(io.read("monitors.bin"))`.

**Right answer.** One series, in which test 1 is a discovery and test 2 is pending at 0.011059907834109, as the old version reads it. README.md says "Saves from earlier versions still read", and TICKET.md says "Every existing save still reads". A series for each thing that's watched is an ordinary use.

**What it did.** It returned none, as it would for a damaged file. So all of those series' verdicts, pending tests and allowances are out of reach.

A program that has recorded its saved types is stopped sooner, and can't upgrade as README.md says. `stet check` fails with `old-bytes`: "`List<Series>` may have been saved as `List<Series>`, which its new type may reject or misread". It offers no `:same`, and giving one doesn't help. It offers only a migration by hand, or `:lost`, which README.md says never to give.

**How far it goes.** It happens under both rules, even to a new series, and to saves from 7bb3811 too. It happens to a `List`, an array or a `Deque` of series, and to such a list in the caller's own saved type. f3523be, which has checksums, already refuses these saves. Lists that f3523be or 8d17260 wrote do read. So do old lists in JSON, and old bytes with a series by itself, or in a field, an optional, a tuple, a Map or a list of records.

### For the owner to decide
README.md or NOTES.md gives each of these gaps, or leaves it open. Each was tried.
1. **Cancelling after a look.** On pure noise, cancelling each test that missed its threshold gave an average of 389 false alarms in a year of hourly tests under LORD, and 3,967 under SAFFRON. Reporting them gave 0.02. `granted()` stays 0, and a series keeps no count of its cancels, so nobody can audit this afterwards. Should it keep one?
2. **A cancel that isn't saved.** README.md says to save after `ask` and `report`, but not after `cancel` or `set_floor`. Ask, save, cancel test 1 and restart: it's pending again, and a report of 0.001 makes a discovery of a test that was answered as no discovery. An unsaved floor is lost too. Should README.md say to save after those calls?
3. **A missing save.** README.md's example starts a new series, without a word, if it's run from another folder or its file is gone. That's a second allowance, and the tests start again from 1. Should the example need an explicit first run?
4. **Cancelling on the floor** returns less than the ticket's "whole price", which is the open question in NOTES.md. With a floor of 0.01, LORD's first test gets back 0.007142857142864, and the allowance is 0.025 again. Returning the whole price would make allowance from nothing, so the reviewer would keep this.
5. **A save with no checksum.** In tests/golden/lord.json, changing the discovery from test 1 to test 2 still reads, and swaps their verdicts. Saving it again gives the damage a good checksum. Should such saves be read for ever?
6. **Rounding at a tie.** A floor of 1/3000 becomes 0.000333333333333, so a p-value of exactly 1/3000 is no discovery. That's the least that a test with 2,999 permutations can give, so this floor would never let it raise an alarm. Should a floor round up?

You've already settled that a capped test loses its whole stake, and that a series can be copied.

### What was tried
- 900,000 random calls on 6,000 series matched an exact model in Python. They had settings down to one unit from each limit, p-values at and beside the threshold and `lambda`, NaN, repeated and unknown tests, cancels, changes of floor, and saves in both formats.
- 347 of those series' saves were cut short at every length, and given 27 million one-bit or one-byte changes. None read as another series. 60,000 saves with extreme numbers or the wrong types caused no panic.
- Programs built on four earlier versions wrote saves, alone and inside other types, and today's version carried on from them. Apart from the bug, every answer matched. An importer with a Map of series upgraded and released as README.md says, though `stet accept` asked for two more `:same` words than `stet check` had printed.
- A million pending tests saved and read back in about 3 s, and were decided in 0.3 s. Fifty million tests took about 15 s.
- In simulations with no floor, the false discovery rate stayed under `alpha`, even when strong results came back first or last, or dull ones were abandoned. The figures that README.md gives for the demo and the floor held.
- README.md's two examples ran. Twenty copies of the saving one, started at once, got tests 1 to 20.
