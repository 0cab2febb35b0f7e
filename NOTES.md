# Notes

## Open questions about the spec
- **Are "airport zones" award zones or time zones?** The airports file gives both, since the rules
  need the first and a stop's actual length needs the second.
- **How is the turnaround found?** The spec doesn't say. It's taken to be the farthest stay, so the
  airports file also gives each city's position. A program may prefer the longest stay.
- **What if dates alone don't show whether a stop is a connection?** The routing is refused, with a
  request for times. Trusting the x would let the mark decide.
- **When does a flight with no times land?** On the date that it leaves, unless it has a `+1` or the
  like. An agent who leaves that off an overnight flight makes the next stop look a day longer.
- **Is a missing x a contradicting mark?** It's flagged as one. No flag counts as a broken rule.
- **Is the turnaround one of the "longer stops"?** It's shown apart, and uses up no stopover.
- **Does any overland gap make a trip open-ended?** Only one at the turnaround does. The rules can
  limit the others.

## Rules that must always hold
1. Travel overland is never counted as a flown segment.
2. Using another airport of the same city never changes what kind of trip I have.
3. How long I really stop decides whether it's a connection, whatever was jotted down.
4. A mark that contradicts a stop's length is always flagged, and a right one never is.
5. A trip that comes home is never called one way, and one that doesn't is never a round trip.
6. I'm told every rule that my trip breaks, and none that it keeps.
7. The standard routing is the same trip that I typed.
