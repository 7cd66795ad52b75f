# Reviews

## 2027-01-09, second review, of commit ef958df
No new bug was found. This review looked where the one below didn't.

**That review's bug is still open:** a list of series that was saved as bytes before there were checksums doesn't read. Nor does such a list inside a Map. Old lists of optionals, tuples, variants, `Box` or `Frozen` do read.

### For the owner to decide
Each was tried. The simulations are of 2,000 years of hourly tests on pure noise, with the default settings. With exact p-values, under 3% of those years had a false alarm.
1. **Rounded p-values.** A p-value of 0 is a discovery at any threshold. With p-values rounded to three places, 99% of years had a false alarm, and the average was 4.4 under either rule. At four places it was 36% of years. A permutation test's k / 1,000 gave 9 a year, where (k + 1) / 1,001 gave 0.01. README.md asks only that p-values be "valid", which a newcomer won't connect with rounding. Should it say so?
2. **Rolling windows.** README.md says that tests on overlapping data aren't independent, but not what to do. Testing the last week's mean each hour gave SAFFRON an average of 6 false alarms a year, and 711 in its worst year, since each one pays for more. They came in under 3% of years. Leaving each test pending for the length of the window cut that to 0.02, and 13 at worst. Should README.md advise that?
3. **A ticket can't be saved or sent.** `data Job is Json { ticket: Ticket }` doesn't compile in an importer, and nor does `is Bytes`. The error says to give `Warning` a line for the format, which is the package's type and not the caller's. So a program that queues tests has to copy the fields out. Should `Ticket` and `Outcome` have those lines?
4. **A test's number doesn't say which series it's from.** One series gave test 1 a threshold of 0.0071. Reporting that ticket's number at 0.04 to another series, which had a floor of 0.05 and its own test 1 pending, made a final discovery there. Is that the caller's to guard against?
5. **Memory stays at its peak.** A million pending tests took about 390 MB, and the process still held it once all were cancelled. The ticket says that a cancelled test takes no memory. The save did shrink to about 540 bytes, and calls were as fast as ever. Is that enough?

### What was tried
- **In a server's store,** as a row, a field of a row and a field of the state. Data that b0ef477 wrote carried on under today's package, though `stet accept` again asked for two more words than `stet check` had. Sixteen callers at once got 500 different test numbers. Of 400 tests that were each reported four times, each was accepted once. A restart lost nothing, and the old build refused the new data.
- **As JavaScript and Wasm.** 200,000 random steps gave the same thresholds, messages, JSON and bytes as a native build.
- **Earlier saves with extreme settings.** Four earlier versions each saved 1,000 single series in both formats, with `alpha` and `lambda` down to one unit from 0 or 1. Today's version carried on from each with the same thresholds, verdicts and allowances.
- **Damage inside a caller's type.** No one-bit flip of twelve kinds of container, as bytes, read as another value.
- **JSON that other tools rewrote.** 122 saves read the same after jq, Go, Node, Python and SQLite. Postgres wasn't tried.
- **README.md's saving example.** It was run 1,000 times, and killed in 155 of them, and never gave a test's number twice. It followed a link inside its folder, and refused one that led out. It refused a file that was empty or held the save twice.
- **An importer** can't change a series' fields, directly or through `stand_in`. `stet prove deps` passes in one.
- **Time.** Twenty million tests took 3 to 4 s, with those left pending at strides from 64 to 65,536.
- **README.md's advice.** Its three hourly floors gave 0.12, 0.99 and 11.7 false alarms a year, which is at the bound with grants, within sampling error. SAFFRON found more than LORD in each of 16 mixes of rare and common incidents.

## 2027-01-09, of commit 8e15ada
One bug was found, in reading earlier saves. None was found in thresholds, verdicts, the accounts or `cancel`.

### Bug: a list of series that was saved as bytes before there were checksums no longer reads
**Input.** With this package at b0ef477, the last version without checksums, a program saves:

```stet
var series = Series.lord()
_ = series.report(series.ask().test, 0.001)
_ = series.ask()
all: List<Series> = [series]
io.save("monitors.bin", bytes.encode(all))
```

It then takes today's package, and calls `bytes.try_decode<List<Series>>(io.read("monitors.bin"))`.

**Right answer.** One series, in which test 1 is a discovery and test 2 is pending at 0.011059907834109, as the old version reads it. README.md says "Saves from earlier versions still read", and TICKET.md says "Every existing save still reads". A series for each thing that's watched is an ordinary use.

**What it did.** It returned none, as it would for a damaged file. So all of those series' verdicts, pending tests and allowances are out of reach.

A program that has recorded its saved types is stopped sooner, and can't upgrade as README.md says. `stet check` fails with `old-bytes`: "`List<Series>` may have been saved as `List<Series>`, which its new type may reject or misread". It offers no `:same`, and giving one doesn't help. It offers only a migration by hand, or `:lost`, which README.md says never to give.

**How far it goes.** It happens under both rules, even to a new series, and to saves from 7bb3811 too. It happens to a `List`, an array or a `Deque` of series, and to such a list in the caller's own saved type. f3523be, which has checksums, already refuses these saves. Lists that f3523be or 8d17260 wrote do read. So do old lists in JSON, and old bytes with a series by itself, or in a field, an optional, a tuple, a Map or a list of records.

### For the owner to decide
README.md or NOTES.md gives each of these gaps, or leaves it open. Each was tried.
1. **Cancelling after a look.** On pure noise, cancelling each test that missed its threshold gave an average of 389 false alarms in a year of hourly tests under LORD, and 3,967 under SAFFRON. Reporting them gave 0.02. `granted()` stays 0, and a series keeps no count of its cancels, so nobody can audit this afterwards. Should it keep one?
2. **A cancel that isn't saved.** README.md says to save after `ask` and `report`, but not after `cancel` or `set_floor`. Ask, save, cancel test 1 and restart: it's pending again, and a report of 0.001 makes a discovery of a test that was answered as no discovery. An unsaved floor is lost too. Should README.md say to save after those calls?
3. **A missing save.** README.md's example starts a new series, without a word, if it's run from another folder or its file is gone. That's a second allowance, and the tests start again from 1. Should the example need an explicit first run?
4. **Cancelling on the floor** returns less than the ticket's "whole price", which is the open question in NOTES.md. With a floor of 0.01, LORD's first test gets back 0.007142857142864, and the allowance is 0.025 again. Returning the whole price would make allowance from nothing, so the reviewer would keep this.
5. **A save with no checksum.** In tests/golden/lord.json, changing the discovery from test 1 to test 2 still reads, and swaps their verdicts. Saving it again gives the damage a good checksum. Should such saves be read for ever?
6. **Rounding at a tie.** A floor of 1/3000 becomes 0.000333333333333, so a p-value of exactly 1/3000 is no discovery. That's the least that a test with 2,999 permutations can give, so this floor would never let it raise an alarm. Should a floor round up?

You've already settled that a capped test loses its whole stake, and that a series can be copied.

### What was tried
- 900,000 random calls on 6,000 series matched an exact model in Python. They had settings down to one unit from each limit, p-values at and beside the threshold and `lambda`, NaN, repeated and unknown tests, cancels, changes of floor, and saves in both formats.
- 347 of those series' saves were cut short at every length, and given 27 million one-bit or one-byte changes. None read as another series. 60,000 saves with extreme numbers or the wrong types caused no panic.
- Programs built on four earlier versions wrote saves, alone and inside other types, and today's version carried on from them. Apart from the bug, every answer matched. An importer with a Map of series upgraded and released as README.md says, though `stet accept` asked for two more `:same` words than `stet check` had printed.
- A million pending tests saved and read back in about 3 s, and were decided in 0.3 s. Fifty million tests took about 15 s.
- In simulations with no floor, the false discovery rate stayed under `alpha`, even when strong results came back first or last, or dull ones were abandoned. The figures that README.md gives for the demo and the floor held.
- README.md's two examples ran. Twenty copies of the saving one, started at once, got tests 1 to 20.
