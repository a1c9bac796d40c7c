# Notes

## Rules that must always hold
1. No charge is lost, made up or counted in two subscriptions. Overlapping statements don't make one count
   twice, even if an export drops the leading zeros of the card's number, or gives no number. README.md's
   limits have the exports that are [doubled](README.md#a-claim-can-be-wrong) or
   [merged](README.md#billing-can-be-hidden) wrongly.
2. One charge alone is never called a subscription.
3. I'm never told to close an account that holds family files until I've recorded them as saved.
4. I'm never told to close or stop an account that's shown to bill or pay for one with unsaved family files,
   or for one that's told to wait, even by a single charge. For unsaved files, an undecided lone charge counts
   even if it has only the first word of the name. See [the limits on waiting](README.md#waiting-can-be-wrong).
5. I'm never told just "Already cancelled." about an account that's listed under the next renewals
   because it has charged since, or that has a later charge to check. Some
   [billing is hidden](README.md#billing-can-be-hidden) from both.
6. A refund total has only the account's own charges from after the cancellation took effect, and none
   that's in another refund. See [the limits on claims](README.md#a-claim-can-be-wrong) for when another's
   charge is taken for its own.
7. When two accounts fit a subscription equally well, I'm told so, and it isn't guessed.
8. A line that can't be read stops the run. None is skipped, or passed over as 0 with money on it, unless its
   Debit and Credit cancel out. See [the limits on statements](README.md#a-statement-can-be-misread) for
   stray quotes and overlooked money.
9. Every account that I listed is in the report, or the list is refused.
10. Every decision is followed, on exactly the lines that it names, or the run is refused.
11. No credit takes off more than its own amount, or pays off a later charge, and no claim goes below
    zero.
12. A charge that's off the beat is never in a quarterly subscription.
13. No series has charges that point to different accounts, unless it changes to the price of one that
    has its own series billing alongside.

## Other rules

### Reading the files
- The list is refused if it repeats a name.
- Two ditto marks on one line are refused too: a cell that begins and ends with the separator, in a
  row with fewer cells than headings.
- A line above a statement's headings is a title, but it's refused if it has a date and an amount in
  the columns for those.
- A charge is dated by its transaction and not its posting, if the statement has both.
- A blank description is taken from another column that could hold one, such as Name or Memo.
- A date after today, an amount of ten billion or more, and a mix of currencies are refused.
- A statement shows its charges' sign if it has ten amounts, and three quarters have one sign.
- A statement with both a Debit and a Credit is refused if either has both signs. So is one with only
  an Amount, if it shows no credits and yet calls a row Credit, CR, Deposit, Refund or Return.
- A column of marks is ignored if its heading has the word card, account, method or country, or it
  never changes while the signs do, or it has only D or only C. One with both kinds comes first.
- A card's number is the last four digits in its cell, or as many as there are, and no more are shown. A
  statement for 417 also shows how long 0417 is covered, but each charge keeps its own statement's name for it.
- A statement that names no card is continued by later ones with the same headings.
- A decision's description has to be the line's whole one, but extra spaces make no difference. Its
  amount has no minus, even for a credit. A charge and a credit that read alike are different lines.
- A decisions file with only its headings is followed, as "0 decisions".

### Finding series
- A charge may be 2, 5 or 10 days off a weekly, monthly or yearly beat. An established series
  survives 5 missed weeks, 2 months or a year, and a new billing day.
- A weekly series needs three charges and a mostly steady price. A monthly one needs two at one
  price, three if the price moves a little, and five if it moves a lot. A yearly one needs two, or
  three if the price rises by over a half or falls by over a tenth.
- A short series is dropped if similar purchases from that merchant could explain it, unless it's quarterly.
- A series that's only "perhaps" an account's counts as its own one alongside, if its charges point to
  that account first.
- A quarterly account's charges include those that are decided to be its own, and no other decided ones.
- A quarterly series doesn't change to another account's price while a charge at its own is on the beat.
- Sets of quarterly charges are compared by date from their first charge on. If the dates are all the
  same, the first by description, amount and card is taken.
- If quarterly accounts share charges, the best set of all is taken first. Each account gives one set.

### Pairing them with accounts
- A name is a biller's, and so counts as two letters, if it's a known storefront, or is followed by a listed
  service, after an asterisk or as that one's `via`.
- A storefront's lone charge is an account's by `price`, or by `paid on` if it has no price.
- A series is only "perhaps" an account's if some of its charges name it and others are worded as
  something else, as when ADOBE STOCK follows ADOBE PHOTOSHOP. A name that's cut short is the same.
- An account that fits a series without being named in it is ruled out once a series that fits it
  better is surely its own. A "perhaps" doesn't rule it out of a tie.
- Beside a decided series, another that names the account is only "perhaps" its own, unless it's decided
  too, or they're worded alike and one ends before the other begins.
- A storefront's series goes to a cancelled account only by `paid on` or, with no such date, by `price` if it
  was running by the cancellation. That holds for a quarterly one too.
- A quarterly series is the best fit of a quarterly account that recognizes all of its charges, however
  they're worded. If two such series fit one account equally, both are only "perhaps" its own.
  `quarter` doesn't beat a longer name.

### Renewals and refunds
- A weekly, monthly or quarterly series has ended once its card's statements lack two renewals, and a
  yearly one once they lack one. Statements that merely stop don't end it.
- A renewal that was due in the last few days and hasn't shown up is still listed as next.
- The latest lone charge of an account that's listed as yearly gives a renewal date, but isn't a
  subscription. It has to be the only one in a year, and to follow the end of any series of the
  account's. Accounts that share that charge share one renewal.
- A cancelled account isn't expected to renew, unless it has already charged since.
- A cancelled account is "still billing" if a series that's surely its own has charged since and hasn't
  ended, or by a decided lone charge, as README.md says. Otherwise it "may still be billing" if it has a charge
  to check from after that day, which a credit isn't. In both cases it waits instead if unsaved files may
  depend on it.
- A charge on the day that a cancellation took effect isn't after it. It's shown to check, and left
  out of the refund total, as is an undecided lone charge from a cancelled service.
- An undecided credit that repays nothing is shown to check if it's from the day of the cancellation or later,
  and the account has a charge to claim or check. It has to name the account, or have such a charge's merchant.

### Waiting
- Naming an account under the files' `via` or `billed as`, or in their name's parentheses, makes it wait even
  with no charges. Broadband (BT) is named by BT under `via` or `billed as` too.
- Office's link to Microsoft decides only which accounts wait, and not whose a series is.
- Every charge that's given to an account with unsaved files, in a series or not, shows what it
  depends on: the merchant, each storefront, and any account that's named, except a service that it
  bills for as a storefront (a known one, or that service's `via`). So does a series that names it
  but went to another account, unless the two names begin with the same word.
- Waiting passes to a waiting account's `via`, to a biller under its `billed as` (a storefront, or
  what's before an asterisk), and to whoever its charges show, except a service that it bills: one
  that's `via` it, or follows its asterisk. A series that went to another account counts only for a
  name that comes just before the waiting one's.
- An account that's "Already cancelled." passes no waiting on, unless the files' `via` leads to it.
- An account that waits for several others' files names one, and a direct link comes before a chain.
