# Reviews

## 2027-01-07, at da01b96: no bug found

### What I tried
- 20,000 random routings and rule sets, comparing the exit code and the whole report with a
  throwaway model written from README.md. They had years left out, leap days, the date line, changes
  of the clocks, gaps and unsettled stops. All agreed but 32 through Havana. The program's time zone
  data (2026f) and the model's older copy (2025b) differ there, for the winter of 2026-27.
- The ticket's 7 cases, the 12 turned cases and the 4 other old ones. All pass.
- Odd routings: the ends of the calendar and of the twelve months, `29FEB`, words that are nearly
  dates, odd marks and spaces, a routing given twice, and a report piped back in.
- Both files empty, cut short, doubled, with a byte order mark, with repeated or unknown names, and
  with huge or fractional limits. Also a link, a pipe, a folder, and a full or closed output.
- Size: 100,000 flights take 0.5 s, and 2,000 with 10 unsettled stops take 2 s.

### For the owner to decide
These follow README.md or NOTES.md, but could hurt an agent. Worst first. They use the files in
examples/ unless they say otherwise.

1. **A flight that lands the day before can pass a trip that isn't valid, if its `-1` is left off.**
   `AKL QF 02MAR27 xHNL AA 02MAR LAX` is valid, with `HNL (at most 23h 59m)` and nothing unsettled.
   With times, as `AKL QF 02MAR27 1000-1945-1 xHNL AA 02MAR 2200-0530+1 LAX`, it has a stopover in
   Hawaii and breaks two rules. And `AKL QF 02MAR27 xHNL AA 01MAR LAX` is refused, with no hint to
   add `-1`. Should a flight over the date line be allowed to land a day early without a mark?
2. **A short overnight flight can fail a valid trip, if its `+1` is left off.**
   `LHR BA 01MAR27 xATH QR 03MAR DOH` breaks two rules, and its x is flagged and removed, for a stop
   of "at least 1d 1m". As `LHR BA 01MAR27 2200-0340+1 xATH QR 03MAR 0100-0600 DOH` the stop is
   21h 20m, and the trip is valid. Should such a stop be unsettled, or the flag suggest `+1`?
3. **A tie for the turnaround can give a firm result that the real times reverse.** With a 24-hour
   limit and `"max_segments_each_way": 3` as the only rules, this is valid, with nothing unsettled:

       JFK BA 01MAR27 LHR BA 06MAR 0800-1000 xCDG AF 06MAR 1400-1420 LHR BA 10MAR 1000-1300 xBOS AA 10MAR JFK

   Give the first flight `1830-0630+1`, and it isn't. The first stay in London was counted at its
   shortest, but is really the longer one, so the return has 4 segments. Should that be undecided?
4. **A slip in a date with no year can become a trip of nearly a year.**
   `JFK BA 10MAR27 LHR BA 08MAR JFK`, typed for `18MAR`, is valid. No line shows 2028, and the only
   sign is `at least 362d 8h 25m`. That's the ticket's rule. Should such a long stay be flagged?
5. **"Undecided" can be given when the other flights settle the stop.**
   `JFK BA 01MAR27 1830-0630+1 xLHR BA 03MAR FCO AZ 03MAR 0400-0600 MAD` exits with 4, though the
   0400 from Rome leaves under 20 hours for London, so the trip is surely valid.
6. **The standard routing can have a second year,** as in `JFK BA 01MAR27 LHR BA 10MAR28 JFK`, where
   the ticket says the first date only. This is NOTES.md's open question. I'd keep it, since the
   line would otherwise be another trip.
7. **Two messages could mislead a little.** A later `10MRA` is told that it needs "a date with its
   year". And `JFK QR 01MAR27+1 xDOH QR 02MAR+0 ATH QR 03MAR+0 xDOH QR 03MAR+0 LHR BA 10MAR JFK`
   says twice that the outbound passes through DOH, with no caveat, though the second is on the
   return if Athens is a stay. The caveat goes by a line's text, as was asked. The result is right.
