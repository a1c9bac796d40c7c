Subscriptions left running, as of 2027-01-02
The statements have 48 charges and 2 credits, from 2025-01-06 to 2026-12-30.

CHARGES AFTER CANCELLATION
  Planet Fitness, cancelled as of 2026-09-17: claim 49.98
    2026-09-17  24.99  PLANET FITNESS 0412  visa.csv:25  check: on the day itself
    2026-10-19  24.99  PLANET FITNESS 0412  visa.csv:30  repaid on 2026-11-02
    2026-11-17  24.99  PLANET FITNESS 0412  visa.csv:37  claim
    2026-12-17  24.99  PLANET FITNESS 0412  visa.csv:46  claim
  Total to claim: 49.98

UNKNOWN SUBSCRIPTIONS
  PAYPAL *LOTTOCLUB: 5.00 weekly
    7 charges from 2026-11-16 to 2026-12-28
    card 9023
  ANCESTRY.COM 8002623787: 229.00 yearly
    only 2 charges from 2025-02-14 to 2026-02-16
    price 189.00, then 229.00 from 2026-02-16
    card 4417
  APPLE.COM/BILL: 4.99 monthly
    7 charges from 2026-06-26 to 2026-12-28
    card 4417, then 9023 from 2026-09-28
  Before you stop one, be sure that it doesn't pay for iCloud.

SUBSCRIPTIONS THAT MAY BE ON THE LIST
  None.

SUBSCRIPTIONS ON THE LIST
  Netflix: 17.99 monthly
    7 charges from 2026-06-05 to 2026-12-07, as NETFLIX LOS GATOS CA
    price 15.49, then 17.99 from 2026-10-05
    card 4417, then 9023 from 2026-09-07
  iCloud: 2.99 monthly
    7 charges from 2026-06-12 to 2026-12-14, as APPLE.COM/BILL
    card 4417, then 9023 from 2026-09-14
  Calm: 14.99 monthly
    7 charges from 2026-06-22 to 2026-12-21, as APPLE.COM/BILL
    card 4417, then 9023 from 2026-09-21
  Planet Fitness: 24.99 monthly
    7 charges from 2026-06-17 to 2026-12-17, as PLANET FITNESS 0412
    card 4417, then 9023 from 2026-09-17

ACCOUNTS WITH CHARGES BUT NO SERIES
  Norton: 1 charge, most recently 94.99 on 2026-03-09

ACCOUNTS WITH NO VISIBLE PAYMENT
  Apple ID  may be free, or paid some other way
  Dropbox   may be free, or paid some other way

NEXT RENEWALS
  2027-01-04    5.00  weekly   PAYPAL *LOTTOCLUB
  2027-01-05   17.99  monthly  Netflix
  2027-01-12    2.99  monthly  iCloud
  2027-01-17   24.99  monthly  Planet Fitness
  2027-01-20   14.99  monthly  Calm
  2027-01-26    4.99  monthly  APPLE.COM/BILL
  2027-02-14  229.00  yearly   ANCESTRY.COM 8002623787
  2027-03-09   94.99  yearly   Norton (by the list; one charge seen)
  Left running, these would cost 1,375.39 a year.

WHAT TO DO WITH EACH ACCOUNT
  Netflix         Close it.
  iCloud          Keep it open and paid until its family files are saved.
  Calm            Close it.
  Apple ID        Wait: iCloud has unsaved family files, and may depend on it.
  Planet Fitness  It's cancelled but still billing. Tell the service to stop.
  Norton          Close it.
  Dropbox         Close it.
