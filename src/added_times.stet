// The proof that adding times never moves the turnaround. It compares two runs, so it belongs to no
// one function.
import ./airports { Airports }
import ./alike_trips { have_same_stays, journeys_are_alike, visit_on_same_dates }
import ./journey { classify }
import ./routing { Flight }
import ./timetable
import ./trip { Trip }

// The two routings have the same airports and dates. Their times and day marks are free to differ.
spec fn fly_on_same_dates(one: [Flight], other: [Flight]) -> Bool {
  one.size == other.size and every at, flight in one {
    flight.origin == other[at].origin
      and flight.destination == other[at].destination
      and flight.schedule.date == other[at].schedule.date
  }
}

// A reading of one routing turns where a reading of the other does, if they have the same stays.
pub proof fn times_never_move_the_turnaround(
  typed: [Flight],
  timed: [Flight],
  world: Airports,
  max_connection: Duration,
  stays: [Size],
  other_stays: [Size],
) {
  require not typed.is_empty() and fly_on_same_dates(typed, timed)
  claim if timetable.legs_for(typed, world) returns flown
      and Trip(flown, max_connection) returns route
      and route.reading(stays) returns reading
      and classify(reading) returns found
      and timetable.legs_for(timed, world) returns other_flown
      and Trip(other_flown, max_connection) returns other_route
      and other_route.reading(other_stays) returns other_reading
      and classify(other_reading) returns other_found
      and have_same_stays(reading, other_reading) {
    found.turnaround == other_found.turnaround
  }

  if timetable.legs_for(typed, world) returns flown
      and Trip(flown, max_connection) returns route
      and route.reading(stays) returns reading
      and timetable.legs_for(timed, world) returns other_flown
      and Trip(other_flown, max_connection) returns other_route
      and other_route.reading(other_stays) returns other_reading
      and have_same_stays(reading, other_reading) {
    prove visit_on_same_dates(route, other_route)
    journeys_are_alike(reading, other_reading)
  }
}
