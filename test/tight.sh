#!/bin/sh
# Settles a retreat of the largest ordinary size, with no place to spare, at the default effort.
set -eu

# 120 guests fill 20 rooms and 20 vans of six. Guest n can have those numbered n % 20, but they're
# all booked in the first. Each of 30 lists keeps 18 of them apart, which is about half of all pairs.
awk 'function draw(n) { seed = seed * 16807 % 2147483647; return seed % n }
function bookings(prefix) {
  for (i = 0; i < 20; i++) printf "%s{\"name\": \"%s%d\", \"capacity\": 6, \"cost\": 300}", i ? "," : "", prefix, i
}
BEGIN {
  seed = 1
  printf "{\"settled_on\": \"2027-03-01\", \"price\": 100, \"ceiling\": 110, \"rooms\": ["
  bookings("R")
  printf "], \"vans\": ["
  bookings("V")
  printf "], \"keep_apart\": ["
  for (list = 0; list < 30; list++) {
    first = draw(20)
    printf "%s[", list ? "," : ""
    for (i = 0; i < 18; i++) printf "%s\"G%d\"", i ? "," : "", (first + i) % 20 + 20 * draw(6)
    printf "]"
  }
  printf "], \"guests\": ["
  for (i = 0; i < 120; i++) {
    printf "%s{\"name\": \"G%d\", \"paid\": 100, \"shares_with\": \"men\", ", i ? "," : "", i
    printf "\"room\": \"R0\", \"van\": \"V0\"}"
  }
  print "]}"
}' > trip.json

"$PROGRAM" trip.json > report
[ "$(grep -c -- ' -> ' report)" = 228 ] || { echo "expected all but six guests to move twice"; exit 1; }
