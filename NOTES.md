# Notes

## Rules that must always hold
1. Travel overland is never counted as a flown segment.
2. Using another airport of the same city never changes what kind of trip I have.
3. How long I really stop decides whether it's a connection, whatever was jotted down, so moving an
   x changes only the `Routing` and `Flagged` lines. A settled stop is flagged exactly when its x, or
   its lack of one, contradicts its length, and an unsettled stop never is. If my flights keep
   within README.md's limits, every "at least" and "at most" is true of my stop, and a right x is
   never flagged, even when I write only dates.
4. A trip that comes home is never called one way, and one that doesn't is never a round trip.
5. I'm told every rule that my trip breaks, and never that it breaks one that it keeps. A rule is
   `Broken` exactly when every reading breaks it, and `At risk` exactly when only some do. I'm told
   "valid" exactly when every reading is valid, and "not valid" exactly when none is. Every reading
   that meets `Valid if` is valid.
6. The standard routing is the same trip that I typed, and checking it gives the same report,
   without the flags.
7. A routing is refused as impossible exactly when no timetable fits it.
8. Leaving years out gives me the same report and exit code as writing in the years that README.md's
   rule gives.
9. An answer never depends on the day that I ask.
10. No report is given for a flight that must take over six hours more than its greatest time, and
    no other flight is refused as too long.
11. While the same stops are stays, adding times never moves the turnaround.

## Other rules
These are the ones that neither SPEC.md nor README.md gives.

### Dates and times
- A two-digit year is in the 2000s. A year that's left out may be any, so `05JAN` after `28DEC99` is
  in 2100. It's refused if it would be before the year 0 or after 9999.
- Twelve months that begin on 29 February run to the end of the next 28 February.
- A time that the clocks repeat may mean either moment. On that 25-hour day, a stop within one date
  may be unsettled under a 24-hour limit.
- Time zone rules are built into the program, so it needs rebuilding when a country changes its own.

### Stops and gaps
- No flag counts as a broken rule.
- An x on either side of a gap marks the whole stop. The standard routing puts it on the first.
- A gap from an airport to itself is dropped. A change of airport within a city is listed as
  overland, but no rule counts it.
- A stop that could be either kind is unsettled even if the other flights, or its gap's least time,
  would settle it.
- A stop with a gap is in the zones of both its cities.

### Refusing a routing
- A routing with several faults is refused for the first of these:
  1. It can't be read. That includes an x on the first or last airport, a gap that isn't between two
     flights, and a flight from an airport to itself, whose message names the city if it's known.
  2. It never leaves one city. If it has fault 3 or 4 too, it's refused for both in one message.
  3. It has an unknown airport, a time that the clocks skip, or a date too near the calendar's end.
  4. It's impossible. The message names the first flight or gap that can't fit.
  5. A flight takes too long. The message names the first.
  6. It has more than 10 unsettled stops.
- A date that's written properly with its year, but doesn't exist, such as `31APR27`, `00MAR27` or
  `2027-13-01`, is told so on any flight. A word that's no date, such as `10MRA`, is asked for a year
  on the first flight only. Either message quotes the whole word, with any day mark.
- A flight is said to land before it leaves only if its own dates and times say so. Otherwise it's
  too quick.
- The advice to add `-1` ends the message, after any least time of the previous flight. It goes by
  the dates alone, wherever that flight goes. Times aren't a day mark, but a `+0` after them is.

### The two files
- The airports file is refused if it lists an airport or a city twice, or spells a zone two ways.
  Case, extra spaces and invisible characters don't make a different name. Two cities with one name
  need telling apart, as in "Portland OR".
- A longitude that doesn't fit its time zone is reported only if the airports file has no other
  fault. The first is named, with the line on which its row starts.
- The rules file is refused if it has an unknown key, or a zone that no airport is in.
- A blackout is a repeat only if both its dates are the same. Two that overlap each get their line.
