# Notes

## Open questions
- **Which spending sequence?** LORD and SAFFRON work with any falling sequence that adds up to 1, and the spec names none. The ones in the papers need every past discovery to be revisited for each test, which doesn't suit a series with no end. This package uses one that takes constant time, so its thresholds differ from the defaults of other tools.
- **What is "nearly exhausted"?** Here it's an allowance at or below `warn_at`. That's an amount, which the user can choose, and is 5% of the starting allowance by default.
- **Should a save have a checksum?** The spec doesn't mention saving, and a save has none. So damage to a test's number can go unnoticed, and change which test has which verdict. Adding one would change the saved format.

## Rules that must always hold
1. My test's threshold is fixed before its result is known, and the result is judged by that threshold alone.
2. A verdict is never revised.
3. The allowance, kept in whole units, never goes negative.
4. A pending test is budgeted as though it will discover nothing.
5. I never take more risk of false alarms than my discoveries have earned.
6. I'm warned whenever the allowance is at or below `warn_at`.
7. The threshold that I'm given is the one that was paid for, and the highest that its stake pays for, up to the cap.
8. No threshold passes the cap, which is `alpha` under LORD and `lambda` under SAFFRON, even in a series that was read from a save.

## Other rules
- LORD's cap isn't in the published formula, which passes `alpha` only when many discoveries are reported at once, and can then pass 1. SAFFRON's cap is as published.
- Whatever a test draws beyond the price of a capped threshold is lost, unless SAFFRON refunds the test.
- When tests overlap, a SAFFRON refund returns all that the test drew. So later thresholds can be higher than the 2021 paper's formula gives, though never above its bound.
- A pending test never expires.
- A test's threshold and p-value aren't kept once it's decided. Its verdict is kept forever.
- A second report of a test is refused even if its p-value is the same.
- Settings are rounded to 15 decimal places, and one that has to be positive is refused if it rounds to 0.
- An empty allowance gives thresholds of 0. A p-value of exactly 0 is still a discovery then.
