#!/bin/sh
# Checks a routing of 100,000 flights, against a file that has every three-letter code.
set -eu

awk 'BEGIN {
  letters = "ABCDEFGHIJKLMNOPQRSTUVWXYZ"
  print "city,airports,zone,time_zone,latitude,longitude"
  for (n = 0; n < 17576; n++) {
    code = substr(letters, int(n / 676) + 1, 1) substr(letters, int(n / 26) % 26 + 1, 1)
    code = code substr(letters, n % 26 + 1, 1)
    printf "City %d,%s,Zone %d,Europe/London,0,%.4f\n", n, code, n % 10, n / 10000
  }
}' > airports.csv

# The flights go back and forth between AAA and ZZZ, with 20 on one date in each year. Those two are
# 121 miles apart, so there's time for that.
awk 'BEGIN {
  for (n = 0; n < 100000; n++) printf "%s BA 01JUN%d\n", n % 2 ? "ZZZ" : "AAA", 2027 + int(n / 20)
  print "AAA"
}' > routing

echo '{"program": "P", "max_connection_hours": 24, "max_segments": 99999, "carriers": []}' > rules.json

code=0
"$PROGRAM" --airports airports.csv --rules rules.json < routing > out || code=$?
test "$code" = 1
grep -qx 'Journey:     round trip from City 0 to City 17575' out
grep -qx 'Segments:    100000 flown' out
grep -q '^Stopovers:   4999: ' out
test "$(grep -c '^Flagged:' out)" = 95000
test "$(grep -c '^Broken:' out)" = 100001
grep -qx 'Result:      not valid for P, 2 rules broken' out
