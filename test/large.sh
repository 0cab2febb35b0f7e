#!/bin/sh
# Checks a routing of 100,000 flights, against a file that has every three-letter code. Then
# checks all 1,024 readings of a shorter one, which has the most unsettled stops that are allowed.
set -eu

awk 'BEGIN {
  letters = "ABCDEFGHIJKLMNOPQRSTUVWXYZ"
  print "city,airports,zone,time_zone,latitude,longitude"
  for (n = 0; n < 17576; n++) {
    code = substr(letters, int(n / 676) + 1, 1) substr(letters, int(n / 26) % 26 + 1, 1)
    code = code substr(letters, n % 26 + 1, 1)
    printf "City %d,%s,Zone %d,Europe/London,0,%.4f\n", n, code, n % 10, n / 10000
  }
}' > airports.csv

# The flights go back and forth between AAA and ZZZ, with 20 on one date in each year. Those two are
# 121 miles apart, so there's time for that.
awk 'BEGIN {
  for (n = 0; n < 100000; n++) printf "%s BA 01JUN%d\n", n % 2 ? "ZZZ" : "AAA", 2027 + int(n / 20)
  print "AAA"
}' > routing

echo '{"program": "P", "max_connection_hours": 24, "max_segments": 99999, "carriers": []}' > rules.json

code=0
"$PROGRAM" --airports airports.csv --rules rules.json < routing > out || code=$?
test "$code" = 1
grep -qx 'Journey:     round trip from City 0 to City 17575' out
grep -qx 'Segments:    100000 flown' out
grep -q '^Stopovers:   4999: ' out
test "$(grep -c '^Flagged:' out)" = 95000
test "$(grep -c '^Broken:' out)" = 100001
grep -qx 'Result:      not valid for P, 2 rules broken' out

# Only the first date in each year keeps its year, and that routing gives the same report.
sed -n 's/^Routing: *//p' out > standard
test "$(tr ' ' '\n' < standard | grep -cx 01JUN)" = 95000
code=0
"$PROGRAM" --airports airports.csv --rules rules.json < standard > again || code=$?
test "$code" = 1
grep -v '^Flagged:' out | cmp - again

# Each of the first 10 flights has a day to itself, so that the stop after it is unsettled.
awk 'BEGIN {
  for (n = 0; n < 2010; n++) {
    date = n < 10 ? sprintf("%dMAY2027", n + 1) : sprintf("11MAY%d", 2027 + int((n - 10) / 20))
    printf "%s BA %s\n", n % 2 ? "ZZZ" : "AAA", date
  }
  print "AAA"
}' > routing

# The 99 years in between use up the stopovers. One stay at ZZZ is free, as the turnaround.
echo '{"program": "P", "max_connection_hours": 24, "max_stopovers": 99}' > rules.json

code=0
"$PROGRAM" --airports airports.csv --rules rules.json < routing > out || code=$?
test "$code" = 4
grep -q '^Stopovers:   99: ' out
grep -q '^Unsettled:   10: ' out
test "$(grep '^Valid if:' out | grep -o 'is a connection' | wc -l)" -eq 9
