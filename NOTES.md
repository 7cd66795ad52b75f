# Notes

## Open questions
- Is it worth a step for importers to give the code's last odd names their usual words? `Plan.highest_threshold` is the cap, `EarlierPlan` is the original layout's, and `Series.grants` is `granted`. They stay for now, since a program that imports the package must need no change. If it has recorded its saved types, renaming either of the first two stops its release until it runs `stet accept`. Renaming the third fails its `stet check` until it vouches for each such type with `:same`.

## Rules that must always hold
1. My test's threshold is fixed before its result is known, and the result is judged by that threshold alone.
2. A verdict is never revised.
3. The allowance, kept in whole units, never goes negative.
4. A pending test is budgeted as though it will discover nothing.
5. I never take more risk of false alarms than my discoveries have earned plus what I'm told was granted. No granted unit ever reaches the allowance, and nothing is granted while the floor is 0.
6. I'm warned exactly when the allowance is at or below `warn_at` or the next threshold is at or below `warn_threshold`. The next threshold that I'm told is the one that an `ask` right then would give.
7. The threshold that I'm given is the one that was paid for, and the highest that its stake pays for, up to the cap. If that's below the floor that was set when I asked, I'm given the floor, and a grant pays just the difference. No threshold passes the cap, which is `alpha` under LORD and `lambda` under SAFFRON, even in a series that was read from a save.
8. A cancelled test is never a discovery, and costs the allowance nothing.
9. Damage to one bit of a saved series, alone or in a list, never changes a verdict, a threshold, a setting, the allowance or what was granted, unless an earlier version wrote that series without a checksum.
10. Every save that an earlier version wrote can be carried on from, alone or inside another value, with the same verdicts, thresholds and allowance.

## Other rules
- LORD's cap isn't in the published formula, which passes `alpha` only after more than one discovery is reported between one test and the next. A large batch can take it past 1. SAFFRON's cap is as published.
- When tests overlap, a SAFFRON refund returns the whole stake. So later thresholds can be higher than the 2021 paper's formula gives, though only a floor takes them above its bound.
- Tests that were asked for while a cancelled one was pending staked less because of it. So later thresholds can be higher than if it had never been asked for, under either rule.
- A cancelled test can't be told afterwards from one that found nothing.
- A pending test never expires.
- A test's threshold and p-value aren't kept once it's decided. Its verdict is kept forever.
- A second report of a test is refused even if its p-value is the same.
- Settings are rounded to 15 decimal places, and one that has to be positive is refused if it rounds to 0. A negative floor that rounds to 0 is accepted as 0.
- The default `warn_threshold` is rounded down to whole units.
- A warning's text prints a number below 0.000001 with an exponent, as in 9.99984715e-7.
- Stakes are rounded up to whole units, so a series that discovers nothing does run out, where the papers' formulas never would. With no floor, its thresholds are then 0. With the default starting allowance, that takes about 760 million tests at an `alpha` of 0.05, and 60,000 at 5e-8.
