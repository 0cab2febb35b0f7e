// Checks a trip against a program's rules.
import ./journey { Journey }
import ./rules { Limit, Rules }
import ./trip { Trip }

// Each has its name in the rules file. Breaches are listed in this order.
pub type Rule =
  | journeys
  | max_segments
  | max_segments_each_way
  | max_stopovers
  | max_one_way_stopovers
  | max_overland_gaps
  | max_open_jaws

// A broken rule, with a reason for each place where the trip breaks it.
pub data Breach { rule: Rule, reasons: List<Text> }

fn over_limit(count: Int, limit: Limit?, noun: Str, qualifier: Str = "") -> List<Text> {
  if limit is some(most) and count > most {
    return ["{count.with_noun(noun, "{noun}s")}{qualifier}, and the limit is {most}"]
  }

  []
}

fn wrong_kind(award: Rules, found: Journey) -> List<Text> {
  if award.journeys is some(allowed) and not allowed.has(found.kind) {
    return ["{found.kind.description} journeys aren't allowed"]
  }

  []
}

fn long_directions(award: Rules, route: Trip, found: Journey) -> List<Text> {
  journey.directions(route, found.turnaround).flat_map(
    direction => over_limit(
      direction.segments(),
      award.max_segments_each_way,
      "flown segment",
      " on the {direction.name}",
    )
  )
}

// Returns no reasons if the trip keeps the rule.
fn reasons_against(rule: Rule, award: Rules, route: Trip, found: Journey) -> List<Text> {
  match rule {
    :journeys => wrong_kind(award, found)
    :max_segments => over_limit(route.legs.size, award.max_segments, "flown segment")
    :max_segments_each_way => long_directions(award, route, found)
    :max_stopovers => over_limit(found.stopovers.size, award.max_stopovers, "stopover")
    :max_one_way_stopovers => {
      if found.kind != :one_way { return [] }
      over_limit(
        found.stopovers.size,
        award.max_one_way_stopovers,
        "stopover",
        " on a one-way trip",
      )
    }
    :max_overland_gaps => {
      gaps = route.stops.count(stop => stop.changes_city())
      over_limit(gaps, award.max_overland_gaps, "overland gap", " between cities")
    }
    :max_open_jaws => over_limit(found.jaws.size, award.max_open_jaws, "open jaw")
  }
}

pub fn find(award: Rules, route: Trip, found: Journey) -> List<Breach> {
  Rule.all
    .map(rule => Breach { rule, reasons: reasons_against(rule, award, route, found) })
    .filter(breach => not breach.reasons.is_empty())
}
