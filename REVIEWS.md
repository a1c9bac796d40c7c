# Reviews

## 2027-01-08, at a2d3372
Three bugs were found. Each example was run on the built program with `--today 2027-01-08`, and exits 0.

**Tried with no fault:** the quarterly beat at 7 and 8 days off, with quarters missed; about 1,500 random
quarterly accounts against a model that tries every set; a new monthly billing day; non-Latin names, a BOM and
CRLF; the years 1 and 9999; a statement given twice, through a link, or joined to itself; and a full disk.
5,000 charges at one merchant take under a second. 20,000 take 47 s, but no estate would have those.

### Bug 1: a quarterly account takes another listed account's charges
They're claimed as its refund, and whatever pays for unsaved family files can be told to close.

    name,price,every,cancelled,family files
    Dropbox (work),30.00,quarter,2025-11-01,
    Dropbox (photos),119.88,year,,yes
    PayPal,,,,

    Date,Description,Debit
    2025-07-05,DROPBOX,30.00
    2025-10-05,DROPBOX,30.00
    2026-01-09,PAYPAL *DROPBOX,119.88
    2027-01-06,GROCER,3.10

- **Right:** nothing is claimed, and PayPal waits. The 119.88 has the photos account's name and exact price,
  so it's that account's, or at most "perhaps" either's (rules 6 and 8 in NOTES.md). README.md has a payer
  wait "even by a single charge". The ticket's "at any amount" puts the charge on the beat, but doesn't
  make it surely the work account's. With `quarter` left blank, nothing is claimed and PayPal waits.
- **Did:** "Dropbox (work) … claim 119.88" and "PayPal  Close it." The photos account "may be free, or paid
  some other way", and its renewal on 2027-01-09 isn't listed. Nothing is marked as in doubt.

Two quarterly accounts do it too, even with every clue filled in:

    name,price,every,paid on,cancelled
    Wine Club (red),89.00,quarter,2025-01-05,2025-11-01
    Wine Club (white),59.00,quarter,2025-07-07,

The statement has WINE CLUB every three months, at 89.00 from 2025-01-05 to 2025-10-05, and at 59.00 from
2025-07-07 to 2026-10-07, and then the GROCER line.

- **Right:** red stopped when it was cancelled, white is running, and nothing is claimed. A monthly version
  of this gets that answer.
- **Did:** red claims 236.00, which is four of white's charges, and is "still billing". White has "ended".
  Deciding that the charge of 2025-07-07 is white's changes nothing. Deciding that of 2026-04-07 instead gives
  white all of red's charges, and leaves red with no visible payment.

### Bug 2: every charge is dropped if a statement has a Credit column, and no Debit that's recognized

    name,cancelled
    Netflix,2026-09-20

    Date,Description,Amount,Credit
    2026-09-05,NETFLIX,15.49,0.00
    2026-10-05,NETFLIX,15.49,0.00
    2026-11-05,NETFLIX,15.49,0.00
    2026-11-20,PAYMENT,0.00,46.47

- **Right:** claim 30.98, as it does under `Debit,Credit`, or refuse the file. A line is never skipped (rule 9).
- **Did:** "0 charges and 1 credit", no claim, and "Already cancelled." The headings `Charge,Credit` and
  `Payments,Deposits` do the same. Beside a second statement, even the count doesn't give it away.
  Conversely, under `Debit,Credits` the refund `2026-12-09,NETFLIX,0.00,15.49` is dropped, so a repaid
  charge is claimed.

### Bug 3: a statement's lines between two stray quotes are lost

    Date,Description,Debit
    2026-09-30,"JOES DINER,12.00
    2026-10-05,HULU,7.99
    2026-11-05,HULU,7.99
    2026-12-05,HULU,7.99
    2026-12-20,SUBWAY 12",9.00

- **Right:** with only Netflix listed, HULU is an unknown subscription, or the file is refused as the list
  would be (rule 9).
- **Did:** "1 charge", and no unknown subscription. Two ditto marks under Description also run their lines
  together. This takes a typed statement, or an export that doesn't escape quotes.

### For the owner to decide
Each of these was seen. Most follow the ticket or a written rule, but could hurt a user.

1. **A quarterly refund can have another merchant's charge, despite `price`.** The Times is listed at 78.00 a
   quarter, last billed on 2026-04-05 and cancelled on 2026-05-01. One TIMES SQUARE HOTEL charge of 640.00 on
   2026-10-09 is claimed, and it's "still billing". Should a charge that's worded as something else be checked?
2. **An account with a series has its other charges hidden,** even with `--details`, unless they follow its
   cancellation. A quarterly bill that moves from the 5th to the 20th has "ended", with no renewal, and its
   three later charges are nowhere. So is a 119.88 yearly plan that follows a monthly Dropbox.
3. **A cancelled quarterly bill behind a storefront can go on unseen.** If APPLE.COM/BILL rises from 29.99 to
   34.99 after the cancellation, the report says "Already cancelled." and shows none of three later charges. So
   it does for a Wine Club with `via` PayPal and the right `price`, billed as PAYPAL *LAITHWAITES.
4. **One extra order makes a quarterly bill monthly,** as NOTES.md warns: 1,068.00 a year in place of 356.00.
5. **Overlapping exports can double a claim,** from 46.47 to 92.94, if one has only posting dates, or gives the
   same lines under the replacement card's number.
6. **A credit's merchant is just its first word.** 50.00 from AMERICAN AIRLINES "repaid" AMERICAN HOME SHIELD.
7. **A short name with no `price` claims strangers' bills.** X claims 770.00 of STATE FARM CARD X1234.
8. **Some exports are misread without a question.** Rows whose Status is Declined are claimed. A lone Debit
   column of negative amounts is all credits, even with `--charges negative`. 26/06/15 is read as 2015, though
   it may be 2026. A file that's cut inside its last amount gives 15.00 for 15.49.
9. **A second card can end the first one's series,** if neither statement names its card and their headings
   match. Netflix, billing after its cancellation up to its statement's last line, is "Already cancelled."
