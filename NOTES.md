# Notes

## Open questions
- **Which spending sequence?** LORD and SAFFRON work with any falling sequence that adds up to 1, and the spec names none. The ones in the papers need every past discovery to be revisited for each test, which doesn't suit a series with no end. This package uses one that takes constant time, so its thresholds differ from the defaults of other tools.
- **What is "nearly exhausted"?** Here it's less than 5% of the starting allowance, and the user can choose another share.

## Rules that must always hold
1. My test's threshold is fixed before its result is known, and the result is judged by that threshold alone.
2. A verdict is never revised.
3. The allowance, kept in whole units, never goes negative.
4. A pending test is budgeted as though it will discover nothing.
5. I never take more risk of false alarms than my discoveries have earned.
6. I'm warned whenever the allowance is nearly exhausted.
