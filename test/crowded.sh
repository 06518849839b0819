#!/bin/sh
# Refuses trips of 10,000 guests that can't be placed, within the time that one takes to settle.
set -eu

# Four guests are booked in each room, which has $1 beds. Of the first $2 rooms, one guest each is
# on a list to keep apart, along with G1.
write_trip() {
  awk -v beds="$1" -v listed="$2" 'BEGIN {
    printf "{\"settled_on\": \"2027-03-01\", \"price\": 150, \"ceiling\": 160, \"rooms\": ["
    for (i = 0; i < 2500; i++) printf "%s{\"name\": \"R%d\", \"capacity\": %d, \"cost\": 400}", i ? "," : "", i, beds
    printf "], \"keep_apart\": [[\"G1\""
    for (i = 0; i < listed; i++) printf ", \"G%d\"", 4 * i
    printf "]], \"guests\": ["
    for (i = 0; i < 10000; i++) {
      printf "%s{\"name\": \"G%d\", \"paid\": 150, \"room\": \"R%d\", ", i ? "," : "", i, int(i / 4)
      printf "\"shares_with\": \"%s\"}", int(i / 4) % 2 ? "men" : "women"
    }
    print "]}"
  }' > trip.json
}

expect_no_room_for() {
  code=0
  timeout 40 "$PROGRAM" trip.json 2> err || code=$?
  [ "$code" != 124 ] || { echo "there was no answer within 40 seconds"; exit 1; }
  [ "$code" = 1 ] || { echo "expected exit code 1, but got $code"; exit 1; }
  grep -q "^settle: found no room for $1 " err || { echo "got: $(head -c 200 err)"; exit 1; }
}

write_trip 3 0
expect_no_room_for 'G3, G7,'

# There are beds to spare, but the list has one more name than there are rooms.
write_trip 5 2500
expect_no_room_for G1
