#!/bin/sh
# Settles a trip of 10,000 guests, whose best plan is known, with the built program.
set -eu

# Rooms of four alternate between two labels, and one guest withdrew from each. Two people in every
# fifth room are a family. Each van has eight seats.
awk 'BEGIN {
  terms = "\"cost\": 400, \"deadlines\": [{\"by\": \"2027-03-10\", \"refund\": 400}]"
  printf "{\"settled_on\": \"2027-03-01\", \"price\": 150, \"ceiling\": 160, \"rooms\": ["
  for (i = 0; i < 2500; i++) printf "%s{\"name\": \"R%d\", \"capacity\": 4, %s}", i ? "," : "", i, terms
  printf "], \"vans\": ["
  for (i = 0; i < 1250; i++) printf "%s{\"name\": \"V%d\", \"capacity\": 8, %s}", i ? "," : "", i, terms
  printf "], \"families\": ["
  for (i = 0; i < 10000; i += 20) printf "%s[\"G%d\", \"G%d\"]", i ? "," : "", i, i + 1
  printf "], \"guests\": ["
  for (i = 0; i < 10000; i++) {
    printf "%s{\"name\": \"G%d\", \"paid\": 150, \"room\": \"R%d\", \"van\": \"V%d\", ", i ? "," : "", i, int(i / 4), int(i / 8)
    printf "\"shares_with\": \"%s\", ", int(i / 4) % 2 ? "men" : "women"
    printf "\"status\": \"%s\"}", i % 4 == 3 ? "withdrew" : "attending"
  }
  print "]}"
}' > trip.json

"$PROGRAM" trip.json > report

expect_count() {
  count=$(grep -c -- "$2" report || true)
  [ "$count" = "$1" ] || { echo "expected $1 lines with '$2', but got $count"; exit 1; }
}

# Each label's 3,750 guests need 938 rooms, and all 7,500 need 938 vans. Only those in the rooms and
# vans that are released have to move.
expect_count 624 '^  R.*(release)'
expect_count 312 '^  V.*(release)'
expect_count 1872 ' room .* -> '
expect_count 1872 ' van .* -> '
expect_count 0 'cheaper plan'
expect_count 2500 ' withdrew .* 149\.76 '

# With this voucher, 700 releases bring the bill to zero. A room takes three moves and a van six, so
# all 624 rooms go, and only 76 vans.
voucher='{"name": "Voucher", "counts": "guests", "minimum": 1, "off_once": 1220000}'
sed "s/^{/{\"discounts\": [$voucher], /" trip.json | "$PROGRAM" > report
expect_count 624 '^  R.*(release)'
expect_count 76 '^  V.*(release)'
expect_count 2328 ' -> '
expect_count 0 'cheaper plan'
expect_count 1 '^  Total  *280,000\.00  *0\.00$'

# At a price of 100.00, the 7,500 who attend are 375,600.00 short of the bill. Their surcharge of
# 50.08 is rounded up to 55.00.
sed 's/"price": 150/"price": 100, "round_surcharge_to": 5/' trip.json | "$PROGRAM" > report
expect_count 7500 ' attending .* 155\.00  *-  *5\.00$'
expect_count 2500 ' withdrew .* 0\.00  *150\.00  *-$'
expect_count 1 'Left over  *36,900\.00$'

# In a second round, nothing is left to do.
"$PROGRAM" --next trip.json | sed 's/"settled_on": "2027-03-01"/"settled_on": "2027-03-20"/' > next.json
"$PROGRAM" next.json > report
expect_count 936 '(released 2027-03-01)'
expect_count 0 '(release)\| -> \|cheaper plan'
expect_count 2500 ' withdrew .* 149\.76  *0\.24  *-  *-$'

# Those rooms and vans are released, but their guests are still entered in them.
awk '/\(released / { printf "s/\"name\": \"%s\",/& \"released_on\": \"2027-03-01\",/\n", $1 }' report > releases.sed
sed 's/{"name"/\n&/g' trip.json | sed -f releases.sed | "$PROGRAM" > report
expect_count 936 '(released 2027-03-01)'
expect_count 3744 ' -> '
expect_count 0 '(release)\|cheaper plan'

# Each guest who withdrew has sent a substitute instead, who paid 0.10 and then withdrew. The place
# still loses 0.24, so the substitute gets nothing back, and the guest all but 0.14.
sent='{"replaced_by": {"name": "S\1", "shares_with": "men", "paid": 0.10, "status": "withdrew"}}'
sed "s/\"G\([0-9]*\)\"\(, [^}]*\)\"withdrew\"/\"G\1\"\2$sent/g" trip.json | "$PROGRAM" > report
expect_count 936 '(release)'
expect_count 2500 ' sent a substitute  *150\.00  *0\.14  *149\.86  *-$'
expect_count 2500 ' withdrew  *0\.10  *0\.10  *-  *-$'
