// The lemma that same_place.stet and added_times.stet share: a trip's journey depends only on its
// cities, its dates of departure and which of its stops are stays.
import ./journey { classify }
import ./journey_meanings { days_around, may_turn, miles_by_way_of, stays_away }
import ./trip { Trip }

pub spec fn visit_on_same_dates(one: Trip, other: Trip) -> Bool {
  one.legs.size == other.legs.size
    and (every at, leg in one.legs {
      identical(leg.origin, other.legs[at].origin)
        and identical(leg.destination, other.legs[at].destination)
        and leg.flight.schedule.date == other.legs[at].flight.schedule.date
    })
    and every at, stop in one.stops {
      identical(stop.arrival_city, other.stops[at].arrival_city)
        and identical(stop.departure_city, other.stops[at].departure_city)
    }
}

pub spec fn have_same_stays(one: Trip, other: Trip) -> Bool {
  one.stops.size == other.stops.size
    and every at, stop in one.stops { (stop.kind == :stay) == (other.stops[at].kind == :stay) }
}

pub proof fn journeys_are_alike(one: Trip, other: Trip) {
  require visit_on_same_dates(one, other) and have_same_stays(one, other)
  claim if classify(one) returns first and classify(other) returns second {
    identical(first, second)
  }

  if classify(one) returns first and classify(other) returns second {
    prove every at, stop in one.stops {
      may_turn(one, stop) == may_turn(other, other.stops[at])
        and stays_away(one, stop) == stays_away(other, other.stops[at])
        and miles_by_way_of(one, stop) == miles_by_way_of(other, other.stops[at])
        and days_around(one, at) == days_around(other, at)
    }

    prove first.turnaround == second.turnaround
    prove every at in first.stopovers { second.stopovers.has(at) }
    prove every at in second.stopovers { first.stopovers.has(at) }
    same_members_sorted(first.stopovers, second.stopovers, (a, b) => a < b)
  }
}
