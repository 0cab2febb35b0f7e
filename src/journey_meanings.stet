// What a trip's turnaround and open ends are, for the claims in journey.stet. This is written from
// README.md, and calls none of the code that it judges. It does share the measuring of miles.
import time
import ./airports { City, miles_between }
import ./journey { Jaw }
import ./trip { Stop, Trip }

spec fn home(route: Trip) -> City { route.legs[0].origin }

spec fn last_city(route: Trip) -> City { route.legs[route.legs.size - 1].destination }

pub spec fn comes_home(route: Trip) -> Bool { home(route).name == last_city(route).name }

// A trip that ends elsewhere can turn only at a stay that's farther from both ends than they are
// from each other.
pub spec fn may_turn(route: Trip, stop: Stop) -> Bool {
  opaque
  ends_apart = miles_between(home(route), last_city(route))
  comes_home(route)
    or (stop.kind == :stay
      and miles_between(home(route), stop.arrival_city) > ends_apart
      and miles_between(stop.departure_city, last_city(route)) > ends_apart)
}

pub spec fn stays_away(route: Trip, stop: Stop) -> Bool {
  opaque
  stop.kind == :stay
    and not (stop.arrival_city.name == home(route).name
      and stop.departure_city.name == home(route).name)
}

// Any other stop is considered only if there's no stay away from home to turn at.
spec fn is_candidate(route: Trip, stop: Stop) -> Bool {
  may_turn(route, stop)
    and (stays_away(route, stop)
      or not any other in route.stops { may_turn(route, other) and stays_away(route, other) })
}

pub spec fn miles_by_way_of(route: Trip, stop: Stop) -> Int {
  opaque
  miles_between(home(route), stop.arrival_city)
    + miles_between(stop.departure_city, last_city(route))
}

// From the date of departure of the flight into the stop to that of the flight out.
pub spec fn days_around(route: Trip, at: Int) -> Int {
  opaque
  flight_in = route.legs.get(at) else return 0
  flight_out = route.legs.get(at + 1) else return 0
  time.days_between(flight_in.flight.schedule.date, flight_out.flight.schedule.date)
}

// The turnaround is the farthest candidate. Ties go to the most days, and then the earlier stop.
pub spec fn is_turnaround(turnaround: Size?, route: Trip) -> Bool {
  at = turnaround else return every stop in route.stops { not may_turn(route, stop) }
  turn = route.stops.get(at) else return false
  is_candidate(route, turn) and every other_at, other in route.stops {
    if is_candidate(route, other) {
      miles_by_way_of(route, other) <= miles_by_way_of(route, turn)
        and if miles_by_way_of(route, other) == miles_by_way_of(route, turn) {
          days_around(route, other_at) < days_around(route, at)
            or (days_around(route, other_at) == days_around(route, at) and at <= other_at)
        }
    }
  }
}

// A trip that turns is open at its turnaround if it leaves from another city there, and open at
// home if it ends in another. Those are listed in that order. Any other trip has no open ends.
pub spec fn are_open_ends(jaws: [Jaw], route: Trip, turnaround: Size?) -> Bool {
  at = turnaround else return jaws.is_empty()
  turn = route.stops.get(at) else return false
  is_open_at_turn = turn.arrival_city.name != turn.departure_city.name
  jaws.size == (if is_open_at_turn { 1 } else { 0 }) + (if comes_home(route) { 0 } else { 1 })
    and (not is_open_at_turn or joins(jaws[0], turn.arrival_city, turn.departure_city))
    and (comes_home(route) or joins(jaws[jaws.size - 1], last_city(route), home(route)))
}

spec fn joins(jaw: Jaw, from: City, to: City) -> Bool {
  identical(jaw.from, from) and identical(jaw.to, to)
}
