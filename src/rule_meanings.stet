// What it means to break each rule, for the claims in breaches.stet. This is written from
// README.md's table, and calls none of the code that it judges.
import ./breaches { Rule }
import ./journey { Journey }
import ./rules { Limit, Rules, Transit }
import ./trip { Stop, Trip }

spec fn exceeds(count: Int, limit: Limit?) -> Bool { limit is some(most) and count > most }

pub spec fn is_in(stop: Stop, zone: Str) -> Bool {
  stop.arrival_city.zone == zone or stop.departure_city.zone == zone
}

pub spec fn stops_over_in(zone: Str, route: Trip, found: Journey) -> Bool {
  any at in found.stopovers { route.stops.get(at) is some(stop) and is_in(stop, zone) }
}

pub spec fn is_forbidden(transits: [Transit], from: Str, to: Str, stops: [Stop]) -> Bool {
  any transit in transits {
    ((transit.between.0 == from and transit.between.1 == to)
        or (transit.between.0 == to and transit.between.1 == from))
      and any zone in transit.via {
        any stop in stops { is_in(stop, zone) }
      }
  }
}

pub spec fn is_broken(rule: Rule, award: Rules, route: Trip, found: Journey) -> Bool {
  flights = route.legs.size
  first = route.legs[0]
  last = route.legs[flights - 1]
  match rule {
    :journeys => award.journeys is some(allowed) and not allowed.has(found.kind)
    :max_segments => exceeds(flights, award.max_segments)
    :max_segments_each_way => match found.turnaround {
      none => exceeds(flights, award.max_segments_each_way)
      some(at) => exceeds(max(at + 1, flights - at - 1), award.max_segments_each_way)
    }
    :max_stopovers => exceeds(found.stopovers.size, award.max_stopovers)
    :max_one_way_stopovers =>
      found.kind == :one_way and exceeds(found.stopovers.size, award.max_one_way_stopovers)
    :max_overland_gaps => exceeds(
      route.stops.count(stop => stop.arrival_city.name != stop.departure_city.name),
      award.max_overland_gaps,
    )
    :max_open_jaws => exceeds(found.jaws.size, award.max_open_jaws)
    :open_jaws_within_zone => award.open_jaws_within_zone
      and any jaw in found.jaws { jaw.from.zone != jaw.to.zone }
    :no_home_zone_stopovers =>
      award.no_home_zone_stopovers and stops_over_in(first.origin.zone, route, found)
    :no_stopover_zones => any zone in award.no_stopover_zones { stops_over_in(zone, route, found) }
    :forbidden_transits => {
      transits = award.forbidden_transits
      if found.turnaround is some(at) and route.stops.get(at) is some(turn) {
        is_forbidden(transits, first.origin.zone, turn.arrival_city.zone, route.stops[..at])
          or is_forbidden(
            transits,
            turn.departure_city.zone,
            last.destination.zone,
            route.stops[at + 1..],
          )
      } else {
        is_forbidden(transits, first.origin.zone, last.destination.zone, route.stops)
      }
    }
    :carriers => award.carriers is some(allowed)
      and any leg in route.legs { not allowed.has(leg.flight.carrier) }
    :blackouts => any blackout in award.blackouts {
      any leg in route.legs { blackout.from <= leg.flight.schedule.date <= blackout.to }
    }
    :max_trip_days => exceeds(
      last.flight.schedule.date.day_number() - first.flight.schedule.date.day_number(),
      award.max_trip_days,
    )
  }
}
