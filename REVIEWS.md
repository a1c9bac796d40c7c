# Reviews

## 2027-01-08, at a2d3372
Three bugs were found. Each example was run on the built program with `--today 2027-01-08`, and exits 0.

**Tried with no fault:** the quarterly beat at 7 and 8 days off, with quarters missed; about 1,500 random
quarterly accounts against a model that tries every set; a new monthly billing day; non-Latin names, a BOM and
CRLF; the years 1 and 9999; a statement given twice, through a link, or joined to itself; and a full disk.
5,000 charges at one merchant take under a second. 20,000 take 47 s, but no estate would have those.

### Bug 1: a quarterly account takes another listed account's charges
They're claimed as its refund, and whatever pays for unsaved family files can be told to close.

    name,price,every,cancelled,family files
    Dropbox (work),30.00,quarter,2025-11-01,
    Dropbox (photos),119.88,year,,yes
    PayPal,,,,

    Date,Description,Debit
    2025-07-05,DROPBOX,30.00
    2025-10-05,DROPBOX,30.00
    2026-01-09,PAYPAL *DROPBOX,119.88
    2027-01-06,GROCER,3.10

- **Right:** nothing is claimed, and PayPal waits. The 119.88 has the photos account's name and exact price,
  so it's that account's, or at most "perhaps" either's (rules 6 and 8 in NOTES.md). README.md has a payer
  wait "even by a single charge". The ticket's "at any amount" puts the charge on the beat, but doesn't
  make it surely the work account's. With `quarter` left blank, nothing is claimed and PayPal waits.
- **Did:** "Dropbox (work) … claim 119.88" and "PayPal  Close it." The photos account "may be free, or paid
  some other way", and its renewal on 2027-01-09 isn't listed. Nothing is marked as in doubt.

Two quarterly accounts do it too, even with every clue filled in:

    name,price,every,paid on,cancelled
    Wine Club (red),89.00,quarter,2025-01-05,2025-11-01
    Wine Club (white),59.00,quarter,2025-07-07,

The statement has WINE CLUB every three months, at 89.00 from 2025-01-05 to 2025-10-05, and at 59.00 from
2025-07-07 to 2026-10-07, and then the GROCER line.

- **Right:** red stopped when it was cancelled, white is running, and nothing is claimed. A monthly version
  of this gets that answer.
- **Did:** red claims 236.00, which is four of white's charges, and is "still billing". White has "ended".
  Deciding that the charge of 2025-07-07 is white's changes nothing. Deciding that of 2026-04-07 instead gives
  white all of red's charges, and leaves red with no visible payment.

### Bug 2: every charge is dropped if a statement has a Credit column, and no Debit that's recognized

    name,cancelled
    Netflix,2026-09-20

    Date,Description,Amount,Credit
    2026-09-05,NETFLIX,15.49,0.00
    2026-10-05,NETFLIX,15.49,0.00
    2026-11-05,NETFLIX,15.49,0.00
    2026-11-20,PAYMENT,0.00,46.47

- **Right:** claim 30.98, as it does under `Debit,Credit`, or refuse the file. A line is never skipped (rule 9).
- **Did:** "0 charges and 1 credit", no claim, and "Already cancelled." The headings `Charge,Credit` and
  `Payments,Deposits` do the same. Beside a second statement, even the count doesn't give it away.
  Conversely, under `Debit,Credits` the refund `2026-12-09,NETFLIX,0.00,15.49` is dropped, so a repaid
  charge is claimed.

### Bug 3: a statement's lines between two stray quotes are lost

    Date,Description,Debit
    2026-09-30,"JOES DINER,12.00
    2026-10-05,HULU,7.99
    2026-11-05,HULU,7.99
    2026-12-05,HULU,7.99
    2026-12-20,SUBWAY 12",9.00

- **Right:** with only Netflix listed, HULU is an unknown subscription, or the file is refused as the list
  would be (rule 9).
- **Did:** "1 charge", and no unknown subscription. Two ditto marks under Description also run their lines
  together. This takes a typed statement, or an export that doesn't escape quotes.

### For the owner to decide
Each of these was seen. Most follow the ticket or a written rule, but could hurt a user.

1. **A quarterly refund can have another merchant's charge, despite `price`.** The Times is listed at 78.00 a
   quarter, last billed on 2026-04-05 and cancelled on 2026-05-01. One TIMES SQUARE HOTEL charge of 640.00 on
   2026-10-09 is claimed, and it's "still billing". Should a charge that's worded as something else be checked?
2. **An account with a series has its other charges hidden,** even with `--details`, unless they follow its
   cancellation. A quarterly bill that moves from the 5th to the 20th has "ended", with no renewal, and its
   three later charges are nowhere. So is a 119.88 yearly plan that follows a monthly Dropbox.
3. **A cancelled quarterly bill behind a storefront can go on unseen.** If APPLE.COM/BILL rises from 29.99 to
   34.99 after the cancellation, the report says "Already cancelled." and shows none of three later charges. So
   it does for a Wine Club with `via` PayPal and the right `price`, billed as PAYPAL *LAITHWAITES.
4. **One extra order makes a quarterly bill monthly,** as NOTES.md warns: 1,068.00 a year in place of 356.00.
5. **Overlapping exports can double a claim,** from 46.47 to 92.94, if one has only posting dates, or gives the
   same lines under the replacement card's number.
6. **A credit's merchant is just its first word.** 50.00 from AMERICAN AIRLINES "repaid" AMERICAN HOME SHIELD.
7. **A short name with no `price` claims strangers' bills.** X claims 770.00 of STATE FARM CARD X1234.
8. **Some exports are misread without a question.** Rows whose Status is Declined are claimed. A lone Debit
   column of negative amounts is all credits, even with `--charges negative`. 26/06/15 is read as 2015, though
   it may be 2026. A file that's cut inside its last amount gives 15.00 for 15.49.
9. **A second card can end the first one's series,** if neither statement names its card and their headings
   match. Netflix, billing after its cancellation up to its statement's last line, is "Already cancelled."

## 2027-01-08, second review, at 4c76c2d
Four more bugs were found, none of them with a quarterly account. Each example was run on the built program with
`--today 2027-01-08`, and exits 0. Each statement also has a GROCER charge of 3.10 on 2027-01-06.

**Tried with no fault:** 4,000 random estates with odd text gave no panic, and the same findings with the list
shuffled or the statement given as overlapping files, apart from whose files a "Wait" names. Times of day,
semicolons, tabs, lone CRs, empty files and the report given as a statement are read or refused. 300 accounts in
`via` chains with 17,200 charges take under a second. In 600 estates built from a known answer, with price rises,
weekends, a missed payment and a new card, no claim was too high. 28 of 3,600 were too low: see case 1 below.

### Bug 4: a cancelled account claims the charges of another listed account that starts after it

    name,price,paid on,cancelled
    YouTube Premium,13.99,2026-01-05,2026-06-10
    YouTube TV,82.99,2026-07-20,

The statement has `GOOGLE *YouTube Premium` at 13.99 monthly from 2026-01-05 to 2026-06-05, and
`GOOGLE *YouTube TV` at 82.99 monthly from 2026-07-20 to 2026-12-20.

- **Right:** nothing is claimed, and YouTube TV is running. Its charges have its name, price and `paid on` date,
  and don't name Premium. At most the series is "perhaps" Premium's (rule 6 in NOTES.md, and its rule on charges
  that are "worded as something else").
- **Did:** "YouTube Premium … claim 497.94" and "still billing", with no doubt shown. YouTube TV "may be free".
  SKY BROADBAND and then SKY TV do the same, though SKY SPORTS gets the right answer. So do DROPBOX SIGN and
  then DROPBOX.

One charge is enough, and then the payer of unsaved family files can be told to close:

    name,price,every,paid on,cancelled,family files
    Dropbox (work),19.99,month,2026-01-05,2026-06-10,
    Dropbox (photos),49.99,year,2026-07-06,,yes
    PayPal,,,,,

The statement has `DROPBOX` at 19.99 monthly from 2026-01-05 to 2026-06-05, and `2026-07-06,PAYPAL *DROPBOX,49.99`.

- **Right:** nothing is claimed and PayPal waits, as happens if `year` is left blank. The 49.99 has the photos
  account's name, price and `paid on` date.
- **Did:** work claims 49.99, photos "may be free" and has no renewal, and "PayPal  Close it." Deciding one charge
  for each account is refused: "line 2 gives this charge's series to another account".

### Bug 5: a refund that's marked as a credit is claimed as a charge
Netflix is listed as cancelled on 2026-09-20. Under `Date,Description,Amount,D/C`, the statement has NETFLIX at
15.49 monthly from 2026-01-05 to 2026-10-05. Those and GROCER are marked `D`. It also has:

    2026-01-01,OPENING BALANCE,0.00,
    2026-11-06,NETFLIX,15.49,C

- **Right:** October's charge is repaid and nothing is claimed, as happens without the balance line. Or the file
  is refused, as it is with `CR` for `C`.
- **Did:** "0 credits", "claim 30.98", "still billing" and a next renewal. A Type column that calls every row
  `Withdrawal` or `Deposit` does the same, with no balance line.

### Bug 6: a refund from a storefront can be neither deducted nor shown

    name,via,price,cancelled
    Calm,Apple,14.99,2026-09-20

The statement has `APPLE.COM/BILL` at 14.99 monthly from 2026-07-05 to 2026-10-05, and a credit of 14.99 on
2026-10-09 from `MERCHANT CREDIT APPLE.COM/BILL`.

- **Right:** the charge is repaid, as it is by `REFUND APPLE.COM/BILL`, or the credit is shown to check. NOTES.md
  says "Other undecided credits are shown", and this one has the charge's amount and its whole description.
- **Did:** "claim 14.99", and the credit is only in the opening count. `RFND APPLE.COM/BILL` does the same.

### Bug 7: just after a late charge or a new billing day, the next renewal is too late
Netflix is listed, and billed 15.49 on the 5th from June to November 2026, and then on 2026-12-21.

- **Right:** 2027-01-21 if the day has moved, or 2027-01-05 if one payment was late. SPEC.md has it follow
  shifting dates, and an executor would cancel by the date that's given.
- **Did:** 2027-02-05, which is 46 days after the last charge, and fits neither reading. With `effective` on
  2027-01-31, the series has "ended" and no renewal is listed. A Monday bill that moves to Friday 2027-01-08 is
  next expected on 2027-01-18.

### For the owner to decide
Each of these was seen. Most follow a written rule or limit, but could hurt a user.

1. **A bank's unknown prefix makes different merchants one.** `AplPay NETFLIX` at 15.49 until 2026-06-05 and
   `AplPay LOTTOCLUB` at 20.00 from 2026-08-06 are one series, "perhaps Netflix". Deciding that a Netflix charge
   is Netflix's then claims 100.00 of the lottery's. PREAUTHORIZED DEBIT, DBT CRD and Withdrawal Debit Card
   join them too. 23 of the 28 low claims above had such a prefix. Three others that I read had a
   changing reference, which left a charge "not part of a series". Should there be a way to split a series?
2. **A lone charge needs the account's whole name,** even with its exact `price` and `paid on` date. With Flickr
   Pro unsaved, one `PAYPAL *FLICKR` is shown nowhere, and PayPal is told "Close it." Norton 360 is "Already
   cancelled." despite a later `NORTON *AP1234567`. With one year of statements, every yearly bill is a lone one.
3. **A series on another card, from another day, can continue a cancelled one.** Netflix (Dad), at 15.49 on card
   4417, claims 34.95 of the 6.99 charges on 9023 that begin 11 weeks later, though Netflix (Mum) is listed with
   no price. Calm claims 49.95 of iCloud's that way, if both are 9.99 at Apple and only Calm has `paid on`.
4. **A statement that's mostly income is read backwards,** if `--charges` isn't given. With 17 weekly pension
   payments and 4 Netflix charges, the pension is an unknown subscription, and Netflix's refund is lost.
5. **A missing statement ends a yearly series.** Ancestry, billed in March 2024 and 2025, has "ended" if the
   statements skip January to September 2026. The gap isn't mentioned.
6. **Two yearly bills a month apart look monthly,** even with `every` as `year`. GODADDY at 21.99 on 5 February
   and 8 March of 2025 and 2026 is two monthly series that have ended, and neither renewal is listed.
7. **A four-weekly bill is taken for monthly.** 20.00 that's next due on 2027-02-01 is given as 2027-02-07, and as
   240.00 a year in place of 260.00.
8. **Two more exports are misread without a question.** 15.490 is read as 15,490.00. If Description says only
   "Card payment" and Payee has the merchant, a Netflix that's still billing is "Already cancelled."
9. **Dates in the list aren't checked against today or each other.** A `cancelled` date of 2027-09-20 gives
   "Already cancelled." An `effective` date a year before `cancelled`, as by a slip, claims the charges between.
