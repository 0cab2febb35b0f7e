// Finds a trip's turnaround, and what kind of trip it is. This looks at cities and never at
// airports, so a city's airports are all the same place.
import json { Json }
import time
import ./airports { City, miles_between }
import ./journey_meanings {
  are_open_ends, comes_home, days_around, is_turnaround, may_turn, miles_by_way_of, stays_away,
}
import ./trip { Stop, Trip }

pub table Kind | description: Str {
  one_way      | "one way"
  round_trip   | "round trip"
  open_jaw     | "open jaw"
}

pub Kind is Json

// The two cities that an open jaw leaves unjoined.
pub data Jaw { from: City, to: City }

// Stops are given by their positions in the trip.
pub data Journey { kind: Kind, turnaround: Size?, stopovers: List<Size>, jaws: List<Jaw> }

fn ends_at_home(route: Trip) -> Bool { route.origin().name == route.end().name }

fn miles_out(route: Trip, stop: Stop) -> airports.Miles {
  miles_between(route.origin(), stop.arrival_city)
}

fn miles_back(route: Trip, stop: Stop) -> airports.Miles {
  miles_between(stop.departure_city, route.end())
}

// A trip that comes home has to turn somewhere, even if it never stays. Any other trip turns back
// only at a stay that's farther from both of its ends than they are from each other.
fn can_turn_at(route: Trip, stop: Stop) -> Bool {
  claim result == may_turn(route, stop)

  if ends_at_home(route) { return true }
  ends_apart = miles_between(route.origin(), route.end())
  stop.kind == :stay
    and ends_apart < miles_out(route, stop)
    and ends_apart < miles_back(route, stop)
}

fn is_stay_away(route: Trip, stop: Stop) -> Bool {
  home = route.origin().name
  stop.kind == :stay and (stop.arrival_city.name != home or stop.departure_city.name != home)
}

// A stay away from home beats any other stop, then a farther stop wins, and then one with more days
// between its flights' dates. Its length isn't used, since that depends on which times are written.
fn rank(route: Trip, at: Size) -> (Bool, Int, Int) {
  require at < route.stops.size
  claim result.0 == stays_away(route, route.stops[at])
  claim result.1 == miles_by_way_of(route, route.stops[at]) and result.2 == days_around(route, at)

  stop = route.stops[at]
  (
    is_stay_away(route, stop),
    miles_out(route, stop) + miles_back(route, stop),
    time.days_between(route.legs[at].flight.schedule.date, route.legs[at + 1].flight.schedule.date),
  )
}

// The order that `find_turnaround` keeps as it goes.
spec fn wins(route: Trip, at: Int, other_at: Int) -> Bool {
  stop = route.stops.get(at) else return false
  other = route.stops.get(other_at) else return false
  (stays_away(route, stop), miles_by_way_of(route, stop), days_around(route, at), -at)
    > (
      stays_away(route, other),
      miles_by_way_of(route, other),
      days_around(route, other_at),
      -other_at,
    )
}

// Of stops that rank the same, this returns the first.
fn find_turnaround(route: Trip) -> Size? {
  claim is_turnaround(result, route)

  var best: Size? = none
  for at, stop in route.stops {
    invariant if best is some(leader) { leader < at and may_turn(route, route.stops[leader]) }
    invariant every seen in 0..at {
      if may_turn(route, route.stops[seen]) {
        best is some(leader) and (seen == leader or wins(route, leader, seen))
      }
    }

    if not can_turn_at(route, stop) { continue }
    if best is some(leader) and rank(route, at) <= rank(route, leader) { continue }
    best = at
  }

  best
}

fn find_jaws(route: Trip, turnaround: Stop) -> List<Jaw> {
  var jaws = List<Jaw>()
  if turnaround.changes_city() {
    jaws.push(Jaw { from: turnaround.arrival_city, to: turnaround.departure_city })
  }

  if not ends_at_home(route) { jaws.push(Jaw { from: route.end(), to: route.origin() }) }
  jaws
}

// Every stay but the turnaround is listed once, and no connection is.
spec fn are_stopovers(listed: [Size], route: Trip, turnaround: Size?) -> Bool {
  (every at in listed { at < route.stops.size })
    and (every i in 1..listed.size { listed[i - 1] < listed[i] })
    and every at, stop in route.stops {
      listed.has(at) == (stop.kind == :stay and turnaround != at)
    }
}

fn find_stopovers(route: Trip, turnaround: Size?) -> List<Size> {
  claim are_stopovers(result, route, turnaround)

  var stopovers = List<Size>()
  for at, stop in route.stops {
    if stop.kind == :stay and turnaround != at { stopovers.push(at) }
  }

  stopovers
}

pub fn classify(route: Trip) -> Journey {
  claim is_turnaround(result.turnaround, route)
  claim (result.kind == :one_way) == (result.turnaround is none and not comes_home(route))
  claim if comes_home(route) { result.kind != :one_way } else { result.kind != :round_trip }
  claim if comes_home(route) and route.legs.size > 1 { result.turnaround is not none }
  claim if result.turnaround is some(at) {
    at < route.stops.size
      and (result.kind == :round_trip)
        == (comes_home(route)
          and route.stops[at].arrival_city.name == route.stops[at].departure_city.name)
  }

  // A trip that ends elsewhere never turns at a mere connection.
  claim if result.turnaround is some(at) and not comes_home(route) { route.stops[at].kind == :stay }

  // Nobody who stays away from home is turned at a connection, and so charged an extra stopover.
  claim if result.turnaround is some(at) and route.stops[at].kind != :stay {
    every stop in route.stops {
      if stop.kind == :stay { stop.arrival_city.name == route.legs[0].origin.name }
    }
  }

  claim are_stopovers(result.stopovers, route, result.turnaround)
  claim are_open_ends(result.jaws, route, result.turnaround)

  // The rules about open jaws apply to every open jaw, and to no other trip.
  claim (result.kind == :open_jaw) == not result.jaws.is_empty()

  turnaround = find_turnaround(route)
  stopovers = find_stopovers(route, turnaround)
  at = turnaround else {
    // Only a lone flight within a city comes home with no stop to turn at. The command refuses it.
    kind: Kind = if ends_at_home(route) { :round_trip } else { :one_way }
    return Journey { kind, turnaround, stopovers, jaws: [] }
  }

  jaws = find_jaws(route, route.stops[at])
  Journey {
    kind: if jaws.is_empty() { :round_trip } else { :open_jaw },
    turnaround,
    stopovers,
    jaws,
  }
}

// A trip with a turnaround has two of these, and any other has one. `stops` are those between its
// ends.
pub data Direction { name: Text, from: City, to: City, stops: List<Stop> }

pub fn Direction.segments(self) -> Int { @stops.size + 1 }

pub fn directions(route: Trip, turnaround: Size?) -> List<Direction> {
  // Between them, the directions have as many segments as there are flights.
  claim result.sum(direction => direction.segments()) == route.legs.size

  at = turnaround else return [
    Direction { name: "trip", from: route.origin(), to: route.end(), stops: route.stops },
  ]
  turn = route.stops[at]
  [
    Direction {
      name: "outbound",
      from: route.origin(),
      to: turn.arrival_city,
      stops: route.stops[..at],
    },
    Direction {
      name: "return",
      from: turn.departure_city,
      to: route.end(),
      stops: route.stops[at + 1..],
    },
  ]
}
