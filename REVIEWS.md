# Reviews

## 2027-01-07, at da01b96: no bug found

### What I tried
- 20,000 random routings and rule sets, comparing the exit code and the whole report with a
  throwaway model written from README.md. They had years left out, leap days, the date line, changes
  of the clocks, gaps and unsettled stops. All agreed but 32 through Havana. The program's time zone
  data (2026f) and the model's older copy (2025b) differ there, for the winter of 2026-27.
- The ticket's 7 cases, the 12 turned cases and the 4 other old ones. All pass.
- Odd routings: the ends of the calendar and of the twelve months, `29FEB`, words that are nearly
  dates, odd marks and spaces, a routing given twice, and a report piped back in.
- Both files empty, cut short, doubled, with a byte order mark, with repeated or unknown names, and
  with huge or fractional limits. Also a link, a pipe, a folder, and a full or closed output.
- Size: 100,000 flights take 0.5 s, and 2,000 with 10 unsettled stops take 2 s.

### For the owner to decide
These follow README.md or NOTES.md, but could hurt an agent. Worst first. They use the files in
examples/ unless they say otherwise.

1. **A flight that lands the day before can pass a trip that isn't valid, if its `-1` is left off.**
   `AKL QF 02MAR27 xHNL AA 02MAR LAX` is valid, with `HNL (at most 23h 59m)` and nothing unsettled.
   With times, as `AKL QF 02MAR27 1000-1945-1 xHNL AA 02MAR 2200-0530+1 LAX`, it has a stopover in
   Hawaii and breaks two rules. And `AKL QF 02MAR27 xHNL AA 01MAR LAX` is refused, with no hint to
   add `-1`. Should a flight over the date line be allowed to land a day early without a mark?
2. **A short overnight flight can fail a valid trip, if its `+1` is left off.**
   `LHR BA 01MAR27 xATH QR 03MAR DOH` breaks two rules, and its x is flagged and removed, for a stop
   of "at least 1d 1m". As `LHR BA 01MAR27 2200-0340+1 xATH QR 03MAR 0100-0600 DOH` the stop is
   21h 20m, and the trip is valid. Should such a stop be unsettled, or the flag suggest `+1`?
3. **A tie for the turnaround can give a firm result that the real times reverse.** With a 24-hour
   limit and `"max_segments_each_way": 3` as the only rules, this is valid, with nothing unsettled:

       JFK BA 01MAR27 LHR BA 06MAR 0800-1000 xCDG AF 06MAR 1400-1420 LHR BA 10MAR 1000-1300 xBOS AA 10MAR JFK

   Give the first flight `1830-0630+1`, and it isn't. The first stay in London was counted at its
   shortest, but is really the longer one, so the return has 4 segments. Should that be undecided?
4. **A slip in a date with no year can become a trip of nearly a year.**
   `JFK BA 10MAR27 LHR BA 08MAR JFK`, typed for `18MAR`, is valid. No line shows 2028, and the only
   sign is `at least 362d 8h 25m`. That's the ticket's rule. Should such a long stay be flagged?
5. **"Undecided" can be given when the other flights settle the stop.**
   `JFK BA 01MAR27 1830-0630+1 xLHR BA 03MAR FCO AZ 03MAR 0400-0600 MAD` exits with 4, though the
   0400 from Rome leaves under 20 hours for London, so the trip is surely valid.
6. **The standard routing can have a second year,** as in `JFK BA 01MAR27 LHR BA 10MAR28 JFK`, where
   the ticket says the first date only. This is NOTES.md's open question. I'd keep it, since the
   line would otherwise be another trip.
7. **Two messages could mislead a little.** A later `10MRA` is told that it needs "a date with its
   year". And `JFK QR 01MAR27+1 xDOH QR 02MAR+0 ATH QR 03MAR+0 xDOH QR 03MAR+0 LHR BA 10MAR JFK`
   says twice that the outbound passes through DOH, with no caveat, though the second is on the
   return if Athens is a stay. The caveat goes by a line's text, as was asked. The result is right.

## 2027-01-07, at 9cfb329: a second look, and no bug found

### What I tried
- 24,000 two-flight trips built from known timetables, across 418 time zones, around changes of the
  clocks and the new year, and written with times, day marks or dates alone. I checked each stop's
  printed length, its flag, and the standard routing's report. All 12,000 in 2015-24 agreed. Of
  those in 2027-2100, 36 didn't, and each touches Vancouver, Edmonton, Winnipeg, Inuvik, Casablanca
  or El Aaiun. I put that down to my older time zone data (2025b, against the program's 2026f).
- 30,000 routings with slips of typing. Each got a one-line refusal, or a report that its standard
  routing repeats. None crashed.
- The command line: options repeated, joined or among the routing's words, odd file names, a file on
  standard input, and closed input.
- Airports files as spreadsheets save them, with odd numbers, names and time zones. Rules of the
  wrong type, nulls, unknown keys inside a rule, and other forms of date.
- About 40 trips by hand, for the kind of journey and for rules that meet.
- Large files: 9,000 cities, 1,000 blackouts and 1,275 transits take 1 s with 10 unsettled stops.

### For the owner to decide
These are new, and the seven above still stand. None goes against README.md or NOTES.md, but each
could hurt an agent. Worst first, with the files in examples/ unless they say otherwise.

1. **A wrong day mark can pass a trip that isn't valid, even with all its times.**
   `JFK BA 01MAR27 1830-0630+2 xLHR BA 03MAR 0900-1200 FCO` is valid, with no flag, though it takes
   31 hours to reach London. With the right `+1`, London is a stopover and the trip isn't valid.
   Likewise `AKL QF 02MAR27 1000-1945 xHNL AA 02MAR 2200-0530+1 LAX`, which lacks its `-1`, is valid
   with a flight of nearly 33 hours. Should a flight far over its greatest time be flagged?
2. **A longer stop gets around a forbidden transit, and the report points the way.**
   `JFK QR 01MAR27 2100-1730+1 xDOH QR 03MAR 1730-2130 ATH BA 20MAR JFK` breaks `forbidden_transits`.
   Leave Doha at `1731`, and it's a valid round trip to Doha, with 16 days in Athens as a stopover.
   With dates alone, the report says `Valid if: DOH until 03MAR27 is a stay`. That follows from
   turning at the farthest stay. Would the program's desk agree?
3. **A slip in the airports file can pass a trip, with no warning.** Add the row
   `Maui,OGG,Hawai,Pacific/Honolulu,20.89,-156.47`, and
   `LAX AA 01MAR27 OGG AA 05MAR SYD QF 20MAR LAX` is valid, despite its stopover in Hawaii. Drop the
   minus from Los Angeles's longitude, and `JFK AA 01MAR27 LAX AA 10MAR SFO` goes from two broken
   rules to valid. Should a longitude far from its time zone, or a near match of a zone, be refused?
4. **Connections that nobody could make are valid.** An hour from Paris to Rome overland passes, in
   `LHR BA 01MAR27 0800-1000 xCDG // FCO AZ 01MAR 1100-1400 ATH`. So does no time at all from Heathrow
   to Gatwick, in `JFK BA 01MAR27 1830-0630+1 xLHR//LGW BA 02MAR 0630-1000 FCO`. Should they be flagged?
5. **`Valid if` can ask for what no real flight gives.** With a 4-hour limit and `"max_stopovers": 0`
   as the only rules, `LHR BA 01MAR27 xCDG AF 02MAR xFCO AZ 03MAR ATH` is undecided, and valid if both
   stops are connections. That needs a 16-hour flight from Paris to Rome, so the trip surely isn't
   valid. It's the other side of point 5 above.
6. **Like trips can be of different kinds.** `LAX AA 01MAR27 HNL AA 10MAR JFK` is a valid open jaw.
   From `SFO`, it's one way and breaks two rules, since Honolulu is a little nearer to San Francisco
   than New York is. Nothing in the report says why. Is that the test that's wanted?
