# Notes

## Open questions
- Should waiting pass along a chain? If PayPal pays for Office 365, which waits for OneDrive's files,
  PayPal is still closed, since no charge of OneDrive's shows it. Following every link would also hold
  up accounts that only pay for another of the same brand. README.md shows how to record it by `via`.
- Should the list be allowed a title? A lone cell above its headings is taken for one, so an account
  with only a name is skipped if it's sorted up there, despite rule 9. It can't have family files.
- Are two lines one charge if only one of their statements names the card? They count as two, since
  they may be two cards'. If they're two exports of one card, that breaks rule 7.
- Whose is a lone charge that two yearly accounts recognize? Each gets a renewal from it, so the
  yearly cost has it twice. No refund is affected.

## Rules that must always hold
1. No charge is counted in two subscriptions, and none is lost or made up.
2. One charge alone is never called a subscription.
3. I'm never told to close an account that holds family files until I've recorded them as saved.
4. I'm never told to close or stop an account while the report shows that it bills or pays for one
   with unsaved family files, even by a single charge.
5. I'm never told just "Already cancelled." about an account that's listed under the next renewals
   because it has charged since, or that has a later charge to check.
6. A refund total has only the account's own charges from after the cancellation took effect, and
   none that's in another refund.
7. Statements that overlap don't make a charge count twice.
8. When two accounts fit a subscription equally well, I'm told so, and it isn't guessed.
9. A line that can't be read stops the run, and is never skipped.

## Other rules
- A charge is dated by its transaction and not its posting, if the statement has both.
- A statement shows its charges' sign if it has ten amounts, and three quarters have one sign.
- A date after today, an amount of ten billion or more, and a mix of currencies are refused.
- Lines in two statements are one charge if their date, description, amount and card all match. So
  identical charges on two cards count once if neither statement names its card.
- A statement that names no card is continued by later ones with the same headings.
- Only a card's last four digits are shown.
- The list is refused if it repeats a name, or has anything under an unknown heading.
- A line above the headings is a title, but it's refused if it has a date and an amount in a
  statement's columns for those, or more than one cell in the list.
- A `saved` date in the future counts as not saved.
- A charge may be 2, 5 or 10 days off a weekly, monthly or yearly beat. An established series
  survives 5 missed weeks, 2 months or a year, and a new billing day.
- A weekly series needs three charges and a mostly steady price. A monthly one needs two at one
  price, three if the price moves a little, and five if it moves a lot. A yearly one needs two, or
  three if the price rises by over a half or falls by over a tenth.
- A short series is dropped if similar purchases from that merchant could explain it.
- A weekly or monthly series has ended once its card's statements lack two renewals, and a yearly
  one once they lack one. Statements that merely stop don't end it.
- A cancelled account isn't expected to renew, unless it has already charged since.
- A cancelled account is "still billing" if a series that's surely its own has charged since and
  hasn't ended. Otherwise it "may still be billing" if it has a charge to check from after that day,
  which a credit isn't. In both cases it waits instead if unsaved files may depend on it.
- A renewal that was due in the last few days and hasn't shown up is still listed as next.
- One charge of an account that's listed as yearly gives a renewal date, but isn't a subscription.
- The longest name that's in a description wins it. A storefront's own name wins none of the
  services that it bills.
- An account that fits a series without being named in it is ruled out once a series that fits it
  better is surely its own. A "perhaps" doesn't rule it out of a tie.
- A storefront's series goes to a cancelled account only by `paid on`, or by `price` if it was
  running by the cancellation.
- A charge on the day that a cancellation took effect isn't after it. It's shown to check, and left
  out of the refund total, as is a lone charge from a cancelled service.
- A credit repays one charge of the same amount and merchant, on or before its own date. Other
  credits are shown, and not deducted.
- An account isn't recommended for closure while one with unsaved family files shares its brand or
  is billed through it. Naming it under `via` or `billed as` is enough, even with no charges.
- Office's link to Microsoft decides only which accounts wait, and not whose a series is.
- Every charge that's given to an account with unsaved files, in a series or not, shows what it
  depends on: the merchant, each storefront, and any account that's named, except a service that it
  bills for as a storefront (a known one, or that service's `via`). So does a series that names it
  but went to another account, unless the two names begin with the same word.
