#!/bin/sh
# Runs the built program on far more than one estate's charges: 300 subscriptions, of which 200 are
# listed and cancelled, among 100,000 purchases.
set -eu

awk 'function name(n) { return sprintf("%c%c%c", 65 + n % 26, 65 + int(n / 26) % 26, 65 + int(n / 676)) }
function draw(below) { seed = seed * 16807 % 2147483647; return seed % below }
BEGIN {
  seed = 1
  print "name,cancelled" > "accounts.csv"
  print "Date,Payee,Debit"
  for (n = 0; n < 300; n++) {
    if (n < 200) print "Club" name(n) ",2026-10-31" > "accounts.csv"
    for (m = 0; m < 24; m++)
      printf "%d-%02d-%02d,CLUB%s,10.00\n", 2025 + int(m / 12), 1 + m % 12, 1 + n % 28, name(n)
  }
  for (n = 0; n < 100000; n++)
    printf "%d-%02d-%02d,SHOP%s,%d.%02d\n", 2025 + draw(2), 1 + draw(12), 1 + draw(28),
      name(draw(500)), 1 + draw(90), draw(100)
}' > card.csv

"$PROGRAM" accounts.csv card.csv --today 2027-01-01 > report
grep -qF 'Total to claim: 4,000.00' report
[ "$(grep -c '^  Club...: 10.00 monthly$' report)" = 200 ]
[ "$(grep -c '^  CLUB...: 10.00 monthly$' report)" = 100 ]

# Then every line is decided, and each cancelled account gets 100 refunds of 0.15.
awk -F, 'BEGIN {
  print "date,description,amount,is,account"
  print "Date,Payee,Debit" > "credits.csv"
}
FNR == 1 { next }
FILENAME == "accounts.csv" {
  listed[toupper($1)]
  for (n = 0; n < 100; n++) {
    print "2026-12-30,DISPUTE " FNR "-" n ",-0.15" > "credits.csv"
    print "2026-12-30,DISPUTE " FNR "-" n ",0.15,refund," $1
  }
}
$2 in listed { print $0 ",charge," $2 }
$2 ~ /^SHOP/ && !seen[$0]++ { print $0 ",purchase" }' accounts.csv card.csv > decisions.csv

"$PROGRAM" accounts.csv card.csv credits.csv --today 2027-01-01 --decisions decisions.csv > report
grep -qF 'Total to claim: 1,000.00' report
[ "$(grep -c ' deducted 0.15$' report)" = 20000 ]
[ "$(grep -c SHOP report)" = 0 ]

# Then the listed accounts bill only every third month, and one more has 4,000 of the purchases.
awk -F, 'NR == 1 { print $0 ",every"; print "Market,,quarter"; next } { print $0 ",quarter" }' \
  accounts.csv > quarterly.csv
awk -F, '$2 !~ /^CLUB/ || substr($1, 6, 2) % 3 == 0' card.csv | sed 's/SHOPA/MARKET &/' > sparse.csv

"$PROGRAM" quarterly.csv sparse.csv --today 2027-01-01 > report
grep -qF 'Total to claim: 2,000.00' report
[ "$(grep -c '^  Club...: 10.00 quarterly$' report)" = 200 ]
[ "$(grep -c ' quarterly$' report)" = 201 ]

# Then each listed account gives way to a namesake at another price, 20 shops may be holding files
# under longer names, and the statement is marked D, apart from 10,000 rows of 0.
awk -F, 'NR == 1 { print "name,price,cancelled,family files"; print "PayPal"; next }
{ print $1 " (old),10,2025-12-31"; print $1 " (new),12" }
NR <= 21 { print "Shop" substr($1, 5) " Pro,,,yes" }' accounts.csv > namesakes.csv
awk -F, 'NR == 1 { print "Date,Payee,Amount,D/C,Balance"; print "2026-01-01,PAYMENT,9.00,C"; next }
$2 ~ /^CLUB/ { print $1 "," $2 "," ($1 ~ /^2025/ ? 10 : 12) ",D"; next }
{ print $1 ",PAYPAL *" $2 "," $3 ",D" }
NR % 10 == 0 { print $1 ",NOTICE,0.00,,25.00" }' card.csv > marked.csv

"$PROGRAM" namesakes.csv marked.csv --today 2027-01-01 > report
[ "$(grep -c '(old): 10.00 monthly, ended$' report)" = 200 ]
[ "$(grep -c '(new): 12.00 monthly$' report)" = 200 ]
[ "$(grep -c claim report)" = 0 ]
grep -q '^  PayPal  *Wait: ' report
