#!/bin/sh
# Refuses a trip of 10,000 guests that's short of beds, within the time that one takes to settle.
set -eu

# Four guests are booked in each room, but it only has three beds.
awk 'BEGIN {
  printf "{\"settled_on\": \"2027-03-01\", \"price\": 150, \"ceiling\": 160, \"rooms\": ["
  for (i = 0; i < 2500; i++) printf "%s{\"name\": \"R%d\", \"capacity\": 3, \"cost\": 400}", i ? "," : "", i
  printf "], \"guests\": ["
  for (i = 0; i < 10000; i++) {
    printf "%s{\"name\": \"G%d\", \"paid\": 150, \"room\": \"R%d\", ", i ? "," : "", i, int(i / 4)
    printf "\"shares_with\": \"%s\"}", int(i / 4) % 2 ? "men" : "women"
  }
  print "]}"
}' > trip.json

code=0
timeout 40 "$PROGRAM" trip.json 2> err || code=$?
[ "$code" != 124 ] || { echo "there was no answer within 40 seconds"; exit 1; }
[ "$code" = 1 ] || { echo "expected exit code 1, but got $code"; exit 1; }
grep -q '^settle: found no room for G3, G7, ' err || { echo "got: $(head -c 200 err)"; exit 1; }
