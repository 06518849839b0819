#!/bin/sh
# Settles 10,000 guests within seconds, whatever the size of their families.
set -eu

# Each family of $1 has a room and a van of its own, and one of them withdrew.
write_trip() {
  awk -v size="$1" 'function bookings(prefix) {
    terms = "\"cost\": 400, \"deadlines\": [{\"by\": \"2027-03-10\", \"refund\": 400}]"
    for (i = 0; i < 10000 / size; i++) printf "%s{\"name\": \"%s%d\", \"capacity\": %d, %s}", i ? "," : "", prefix, i, size, terms
  }
  BEGIN {
    printf "{\"settled_on\": \"2027-03-01\", \"price\": 150, \"ceiling\": 160, \"rooms\": ["
    bookings("R")
    printf "], \"vans\": ["
    bookings("V")
    printf "], \"families\": [["
    for (i = 0; i < 10000; i++) printf "%s\"G%d\"", i % size ? "," : i ? "],[" : "", i
    printf "]], \"guests\": ["
    for (i = 0; i < 10000; i++) {
      printf "%s{\"name\": \"G%d\", \"paid\": 150, \"room\": \"R%d\", \"van\": \"V%d\", ", i ? "," : "", i, int(i / size), int(i / size)
      printf "\"shares_with\": \"youth\", \"status\": \"%s\"}", i % size ? "attending" : "withdrew"
    }
    print "]}"
  }' > trip.json
}

for size in 5 50 500 5000; do
  write_trip "$size"
  timeout 40 "$PROGRAM" trip.json > report || { echo "families of $size weren't settled within 40 seconds"; exit 1; }
  if grep -q -e ' -> ' -e '(release)' report; then echo "families of $size were regrouped"; exit 1; fi
done
