# Notes

## Open questions
- Is a charge on the very day that a cancellation took effect "after" it? Statements have no times,
  so it's taken as not after. It's shown for the executor to check, and left out of the total.

## Rules that must always hold
1. No charge is counted in two subscriptions, and none is lost or made up.
2. One charge alone is never called a subscription.
3. I'm never told to close an account that holds family files until I've recorded them as saved.
4. A refund total has only charges from after the cancellation took effect.
5. Statements that overlap don't make a charge count twice.
6. When a subscription could belong to either of two accounts, I'm told so, and it isn't guessed.
7. A line that can't be read stops the run, and is never skipped.
