// Checks a trip against a program's rules.
import time
import ./dates { format_date }
import ./journey { Direction, Journey }
import ./rule_meanings { is_broken, is_forbidden, is_in, stops_over_in }
import ./rules { Blackout, Limit, Rules, Transit }
import ./trip { Trip }

// Each has its name in the rules file. Breaches are listed in this order.
pub type Rule =
  | journeys
  | max_segments
  | max_segments_each_way
  | max_stopovers
  | max_one_way_stopovers
  | max_overland_gaps
  | max_open_jaws
  | open_jaws_within_zone
  | no_home_zone_stopovers
  | no_stopover_zones
  | forbidden_transits
  | carriers
  | blackouts
  | max_trip_days

// A broken rule, with a reason for each place where the trip breaks it.
pub data Breach { rule: Rule, reasons: List<Text> }

// Keeps the first of each. It's the rules that are thinned and not the reasons, since two stops can
// read the same.
fn without_repeats<T: Key + Copy>(items: [T]) -> List<T> {
  claim every item in items { result.has(item) }
  claim every item in result { items.has(item) }

  Set.of(items).keys()
}

fn over_limit(count: Int, limit: Limit?, noun: Str, qualifier: Str = "") -> List<Text> {
  if limit is some(most) and count > most {
    return ["{count.with_noun(noun, "{noun}s")}{qualifier}, and the limit is {most}"]
  }

  []
}

fn wrong_kind(award: Rules, found: Journey) -> List<Text> {
  if award.journeys is some(allowed) and not allowed.has(found.kind) {
    return ["{found.kind.description} journeys aren't allowed"]
  }

  []
}

fn long_directions(award: Rules, route: Trip, found: Journey) -> List<Text> {
  claim result.is_empty() == not is_broken(:max_segments_each_way, award, route, found)

  journey.directions(route, found.turnaround).flat_map(
    direction => over_limit(
      direction.segments(),
      award.max_segments_each_way,
      "flown segment",
      " on the {direction.name}",
    )
  )
}

fn jaws_across_zones(found: Journey) -> List<Text> {
  found.jaws
    .filter(jaw => jaw.from.zone != jaw.to.zone)
    .map(jaw => "{jaw.from.name} is in {jaw.from.zone}, but {jaw.to.name} is in {jaw.to.zone}")
}

fn stopovers_in(zone: Str, route: Trip, found: Journey) -> List<Text> {
  claim result.is_empty() == not stops_over_in(zone, route, found)

  found.stopovers
    .filter(at => route.stops[at].touches(zone))
    .map(at => "the stopover at {route.stops[at].place()} is in {zone}")
}

fn applies(transit: Transit, direction: Direction) -> Bool {
  (one, other) = transit.between
  from = direction.from.zone
  to = direction.to.zone
  (from == one and to == other) or (from == other and to == one)
}

fn passes_through(zone: Str, direction: Direction) -> List<Text> {
  claim result.is_empty() == not any stop in direction.stops { is_in(stop, zone) }

  travel = "the {direction.name} from {direction.from.zone} to {direction.to.zone}"
  direction.stops
    .filter(stop => stop.touches(zone))
    .map(stop => "{travel} passes through {zone} at {stop.place()}")
}

fn forbidden_passages(transits: [Transit], direction: Direction) -> List<Text> {
  claim result.is_empty()
    == not is_forbidden(transits, direction.from.zone, direction.to.zone, direction.stops)

  zones = transits.filter(transit => applies(transit, direction)).flat_map(transit => transit.via)
  prove every transit in transits {
    if applies(transit, direction) {
      every zone in transit.via { zones.has(zone) }
    }
  }

  without_repeats(zones).flat_map(zone => passes_through(zone, direction))
}

fn wrong_transits(award: Rules, route: Trip, found: Journey) -> List<Text> {
  claim result.is_empty() == not is_broken(:forbidden_transits, award, route, found)

  journey.directions(route, found.turnaround)
    .flat_map(direction => forbidden_passages(award.forbidden_transits, direction))
}

fn other_carriers(award: Rules, route: Trip) -> List<Text> {
  allowed = award.carriers else return []
  route.legs
    .filter(leg => not allowed.has(leg.flight.carrier))
    .map(leg => "{leg.flight.sector()} is on {leg.flight.carrier}, which isn't allowed")
}

fn flights_during(blackout: Blackout, route: Trip) -> List<Text> {
  claim result.is_empty()
    == not any leg in route.legs { blackout.from <= leg.flight.schedule.date <= blackout.to }

  period = "{format_date(blackout.from)} to {format_date(blackout.to)}"
  route.legs
    .filter(leg => blackout.from <= leg.flight.schedule.date <= blackout.to)
    .map(
      leg => "{leg.flight.sector()} leaves on {format_date(leg.flight.schedule.date)}, in the blackout from {period}"
    )
}

fn too_many_days(award: Rules, route: Trip) -> List<Text> {
  first = route.legs[0].flight.schedule.date
  last = route.legs[route.legs.size - 1].flight.schedule.date
  over_limit(
    time.days_between(first, last),
    award.max_trip_days,
    "day",
    " from the first departure to the last",
  )
}

// Returns no reasons if the trip keeps the rule.
fn reasons_against(rule: Rule, award: Rules, route: Trip, found: Journey) -> List<Text> {
  claim result.is_empty() == not is_broken(rule, award, route, found)

  match rule {
    :journeys => wrong_kind(award, found)
    :max_segments => over_limit(route.legs.size, award.max_segments, "flown segment")
    :max_segments_each_way => long_directions(award, route, found)
    :max_stopovers => over_limit(found.stopovers.size, award.max_stopovers, "stopover")
    :max_one_way_stopovers => {
      if found.kind != :one_way { return [] }
      over_limit(
        found.stopovers.size,
        award.max_one_way_stopovers,
        "stopover",
        " on a one-way trip",
      )
    }
    :max_overland_gaps => {
      gaps = route.stops.count(stop => stop.changes_city())
      over_limit(gaps, award.max_overland_gaps, "overland gap", " between cities")
    }
    :max_open_jaws => over_limit(found.jaws.size, award.max_open_jaws, "open jaw")
    :open_jaws_within_zone => if award.open_jaws_within_zone {
      jaws_across_zones(found)
    } else {
      []
    }
    :no_home_zone_stopovers => if award.no_home_zone_stopovers {
      stopovers_in(route.origin().zone, route, found)
    } else {
      []
    }
    :no_stopover_zones =>
      without_repeats(award.no_stopover_zones).flat_map(zone => stopovers_in(zone, route, found))
    :forbidden_transits => wrong_transits(award, route, found)
    :carriers => other_carriers(award, route)
    :blackouts =>
      without_repeats(award.blackouts).flat_map(blackout => flights_during(blackout, route))
    :max_trip_days => too_many_days(award, route)
  }
}

pub fn find(award: Rules, route: Trip, found: Journey) -> List<Breach> {
  claim every rule: Rule {
    result.any(breach => breach.rule == rule) == is_broken(rule, award, route, found)
  }

  claim every breach in result { not breach.reasons.is_empty() }

  Rule.all
    .map(rule => Breach { rule, reasons: reasons_against(rule, award, route, found) })
    .filter(breach => not breach.reasons.is_empty())
}
