# Notes

## Open questions
- **Which spending sequence?** LORD and SAFFRON work with any falling sequence that adds up to 1, and the spec names none. The ones in the papers need every past discovery to be revisited for each test, which doesn't suit a series with no end. This package uses one that takes constant time, so its thresholds differ from the defaults of other tools.
- **What is "nearly exhausted"?** Here it's an allowance at or below `warn_at`. That's an amount, which the user can choose, and is 5% of the starting allowance by default. It counts allowance that's held for tests far in the future, so the more a series has discovered, the later it warns. With LORD's defaults, a new series warns after 326 quiet tests, at a threshold of 2e-6. After 110 discoveries it takes 16 million, and the threshold is 4e-11. The alternative is to warn when the next threshold is low.
- **Should a capped test keep its change?** Now it loses its whole stake, so that later thresholds stay as the papers' formulas give them. Under LORD's defaults, after 20 discoveries are reported together, the next test pays 0.28 for a threshold of 0.05. Leaving the rest in the allowance would keep the papers' bound and raise later thresholds, but depart from their formulas.
- **Should copying a series be an error?** Now it's an ordinary value, so a caller who passes it by `take` and uses it again gets only a compiler warning. Both copies then spend the same allowance, and can give one test number two verdicts. A `unique type` would stop that, but would break callers who copy a series to try something out.

## Rules that must always hold
1. My test's threshold is fixed before its result is known, and the result is judged by that threshold alone.
2. A verdict is never revised.
3. The allowance, kept in whole units, never goes negative.
4. A pending test is budgeted as though it will discover nothing.
5. I never take more risk of false alarms than my discoveries have earned.
6. I'm warned whenever the allowance is at or below `warn_at`.
7. The threshold that I'm given is the one that was paid for, and the highest that its stake pays for, up to the cap.
8. No threshold passes the cap, which is `alpha` under LORD and `lambda` under SAFFRON, even in a series that was read from a save.
9. Damage to one bit of a save never changes a verdict, a threshold, a setting or the allowance, unless an earlier version wrote that save without a checksum.

## Other rules
- LORD's cap isn't in the published formula, which passes `alpha` only after more than one discovery is reported between one test and the next. A large batch can take it past 1. SAFFRON's cap is as published.
- Whatever a test draws beyond the price of a capped threshold is lost, unless SAFFRON refunds the test.
- When tests overlap, a SAFFRON refund returns all that the test drew. So later thresholds can be higher than the 2021 paper's formula gives, though never above its bound.
- A pending test never expires.
- A test's threshold and p-value aren't kept once it's decided. Its verdict is kept forever.
- A second report of a test is refused even if its p-value is the same.
- Settings are rounded to 15 decimal places, and one that has to be positive is refused if it rounds to 0.
- Stakes are rounded up to whole units, so a series that discovers nothing does run out, where the papers' formulas never would. With the default starting allowance, that takes about 760 million tests at an `alpha` of 0.05, and 60,000 at 5e-8.
- An empty allowance gives thresholds of 0. A p-value of exactly 0 is still a discovery then.
