# Notes

## Rules that must always hold
1. Travel overland is never counted as a flown segment.
2. Using another airport of the same city never changes what kind of trip I have.
3. How long I really stop decides whether it's a connection, whatever was jotted down.
4. A mark that contradicts a settled stop's length is always flagged, and a right one never is. An
   unsettled stop is never flagged.
5. A trip that comes home is never called one way, and one that doesn't is never a round trip.
6. I'm told every rule that my trip breaks, and never that it breaks one that it keeps. A rule is
   `Broken` exactly when every reading breaks it, and `At risk` exactly when only some do.
7. The standard routing is the same trip that I typed.
8. A routing is refused as impossible exactly when no timetable fits it.
9. If my flights keep within README.md's limits, every "at least" and "at most" is true of my stop,
   and a right x is never flagged, even when I write only dates.
10. Checking the standard routing gives the same report, without the flags.
11. I'm told "valid" exactly when every reading is valid, and "not valid" exactly when none is.
12. Every reading that meets `Valid if` is valid.
13. Moving my x marks changes only the `Routing` and `Flagged` lines.
14. Leaving years out gives me the same report and exit code as writing in the years that README.md's
    rule gives.
15. An answer never depends on the day that I ask.
16. No report is given for a flight that must take over six hours more than its greatest time, and
    no other flight is refused as too long.
17. While the same stops are stays, adding times never moves the turnaround.

## Other rules
- The spec's "airport zones" are both award zones and time zones, so the airports file gives both.
- The turnaround is the farthest stay, not the longest. It's shown apart, and uses up no stopover.
- A trip that ends elsewhere can't turn at a connection. So `JFK`, `xLHR`, `BOS` is one way from New
  York to Boston, where `JFK`, `xLHR`, `JFK` is a round trip to London.
- A settled connection's missing x is a contradicting mark. No flag counts as a broken rule.
- Only a gap at the turnaround makes a trip open-ended. The rules can limit the others.
- A two-digit year is in the 2000s. A year that's left out may be any, so `05JAN` after `28DEC99` is
  in 2100. It's refused if it would be before the year 0 or after 9999.
- In the standard routing, a later date keeps its year just when it wouldn't read back without it.
- Twelve months that begin on 29 February run to the end of the next 28 February.
- A date that's written properly with its year, but doesn't exist, such as `31APR27`, `00MAR27` or
  `2027-13-01`, is told so on any flight. A word that's no date, such as `10MRA`, is asked for a year
  on the first flight only. Either message quotes the whole word, with any day mark.
- An x on the first or last airport, a gap that isn't between two flights, and a flight from an
  airport to itself are refused. A gap from an airport to itself is dropped.
- An x on either side of a gap marks the whole stop. The standard routing puts it on the first.
- A change of airport within a city is listed as overland, but no rule counts it.
- A stop is measured from its own landing and takeoff alone. One that could be either kind is
  unsettled whatever its mark, even if the other flights or its gap's least time would settle it.
- A stop with a gap is in the zones of both its cities.
- A routing is refused if it has an unknown airport, or a time that the clocks skip.
- An impossible routing's message names the first flight or gap that can't fit. A flight is said to
  land before it leaves only if its own dates and times say so. Otherwise it's too quick.
- The advice to add `-1` ends the message, after any least time of the previous flight. It goes by
  the dates alone, wherever that flight goes. Times aren't a day mark, but a `+0` after them is.
- A routing that never leaves one city, and is impossible too, is refused for both in one message.
- A time that the clocks repeat may mean either moment, and a stop is unsettled if that decides its
  kind. On that 25-hour day, a stop within one date may be unsettled under a 24-hour limit.
- A routing is refused for having more than 10 unsettled stops only if nothing else refuses it.
  Every other refusal comes before that of a flight that takes too long, which names the first.
- Time zone rules are built into the program, so it needs rebuilding when a country changes its own.
- The airports file is refused if it lists an airport or a city twice, or spells a zone two ways.
  Case, extra spaces and invisible characters don't make a different name. Two cities with one name
  need telling apart, as in "Portland OR".
- A longitude that doesn't fit its time zone is reported only if the airports file has no other
  fault. The first is named, with the line on which its row starts.
- A blackout is a repeat only if both its dates are the same. Two that overlap each get their line.
- The rules file is refused if it has an unknown key, or a zone that no airport is in.
