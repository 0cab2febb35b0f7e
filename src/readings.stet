// Checks every reading of a trip, to find what's certain. A reading takes each unsettled stop as a
// connection or a stay.
part reading_proofs

import ./breaches { Breach, Rule }
import ./journey { Journey }
import ./reading_meanings as meanings { is_reading_of }
import ./rules { Rules }
import ./trip { Trip, are_unsettled_stops }

// Each unsettled stop doubles the number of readings, so a routing with more is refused.
pub const max_unsettled = 10

// Where a reading turns, and what kind of trip that makes it.
pub data Outline { turnaround: Size?, kind: journey.Kind }

// A rule that only some readings break, and the unsettled stops that it depends on.
pub data Risk { rule: Rule, stops: List<Size> }

// That an unsettled stop is a stay, or else that it's a connection.
pub data Condition { at: Size, is_stay: Bool }

pub type Verdict =
  | valid                       // Every reading is valid.
  | broken                      // Some rule is broken in every reading.
  | never_valid                 // No reading is valid, though no one rule is broken in them all.
  | undecided(List<Condition>)  // Only some are valid, including all that meet these.

// Stops are given by their positions in the trip.
pub data Findings {
  outlines: List<Outline>,     // Those of all the readings, in routing order.
  stopovers: List<Size>,       // The stopovers in every reading.
  broken: List<Breach>,        // The rules that every reading breaks, with the first one's reasons.
  assumed: Set<(Rule, Text)>,  // The first reading's reasons that some other reading lacks.
  risks: List<Risk>,
  verdict: Verdict,
}

data Checked { found: Journey, broken: List<Breach> }

fn check(award: Rules, reading: Trip) -> Checked {
  claim result.is_of(reading, award)

  found = journey.classify(reading)
  Checked { broken: breaches.find(award, reading, found), found }
}

// What's kept of each reading. Its stopovers and reasons aren't, since they grow with the routing.
data Reading { stays: List<Size>, outline: Outline, broken: List<Rule> }

fn Reading.new(stays: [Size], checked: Checked) -> Reading {
  Reading {
    stays,
    outline: Outline { turnaround: checked.found.turnaround, kind: checked.found.kind },
    broken: checked.broken.map(breach => breach.rule),
  }
}

fn Reading.breaks(self, rule: Rule) -> Bool { @broken.has(rule) }

fn Reading.is_valid(self) -> Bool { @broken.is_empty() }

fn Reading.meets(self, conditions: [Condition]) -> Bool {
  conditions.all(condition => @stays.has(condition.at) == condition.is_stay)
}

// At the first stop where two subsets differ, the one without it comes first.
fn subsets(stops: [Size]) -> List<List<Size>> {
  claim result.size > 0 and result[0].is_empty()
  claim every subset in result {
    every at in subset { stops.has(at) }
  }

  claim every wanted: List<Size> { result.has(stops.filter(at => wanted.has(at))) }

  var chosen: List<List<Size>> = [[]]
  for done, at in stops {
    invariant chosen.size > 0 and chosen[0].is_empty()
    invariant every subset in chosen {
      every seen in subset { stops.has(seen) }
    }

    invariant every wanted: List<Size> {
      chosen.has(stops[..done].filter(seen => wanted.has(seen)))
    }

    chosen = chosen.flat_map(earlier => [earlier, earlier + [at]])
  }

  chosen
}

fn reasons_lacking(breach: Breach, others: [Breach]) -> List<(Rule, Text)> {
  given = Set.of(others.filter(other => other.rule == breach.rule).flat_map(other => other.reasons))
  breach.reasons.filter(reason => not given.has(reason)).map(reason => (breach.rule, reason))
}

fn outlines_of(readings: [Reading]) -> List<Outline> {
  claim every outline: Outline {
    result.has(outline) == any reading in readings { reading.outline == outline }
  }

  var outlines = List<Outline>()
  for reading in readings { outlines.push_unique(reading.outline) }
  outlines.sort_by(outline => outline.turnaround else -1)
  outlines
}

// The first reading has just the settled stays, and each is a stopover unless a reading turns
// there.
fn certain_stopovers(first: Journey, outlines: [Outline]) -> List<Size> {
  claim result
    == first.stopovers.filter(at => every outline in outlines { outline.turnaround != at })

  first.stopovers.filter(at => outlines.all(outline => outline.turnaround != at))
}

fn certain_breaches(take broken: List<Breach>, readings: [Reading]) -> List<Breach> {
  claim every breach in result { (old broken).has(breach) }
  claim every rule: Rule {
    (any breach in result { breach.rule == rule })
      == ((any breach in old broken { breach.rule == rule })
        and every reading in readings { reading.breaks(rule) })
  }

  broken.retain(breach => readings.all(reading => reading.breaks(breach.rule)))
  broken
}

// In the order of `subsets`, the nth reading that stays at a stop differs only there from the nth
// that doesn't.
fn depends_on(rule: Rule, at: Size, readings: [Reading]) -> Bool {
  staying = readings.filter(reading => reading.stays.has(at))
  connecting = readings.filter(reading => not reading.stays.has(at))
  staying.map(reading => reading.breaks(rule)) != connecting.map(reading => reading.breaks(rule))
}

fn is_at_risk(rule: Rule, readings: [Reading]) -> Bool {
  readings.any(reading => reading.breaks(rule))
    and not readings.all(reading => reading.breaks(rule))
}

fn risks_in(readings: [Reading], unsettled: [Size]) -> List<Risk> {
  claim every rule: Rule {
    (any risk in result { risk.rule == rule })
      == ((any one in readings { one.breaks(rule) })
        and any other in readings { not other.breaks(rule) })
  }

  Rule.all
    .filter(rule => is_at_risk(rule, readings))
    .map(rule => Risk { rule, stops: unsettled.filter(at => depends_on(rule, at, readings)) })
}

// Tries the fewest stops first, then the earliest, and then connections before stays. Conditions
// that are enough are met by a valid reading with no other stays, so only those readings are tried.
fn fewest_conditions(valid: [Reading], invalid: [Reading], unsettled: [Size]) -> List<Condition> {
  claim every condition in result { unsettled.has(condition.at) }
  claim any reading in valid { reading.meets(result) }
  claim every reading in invalid { not reading.meets(result) }

  for stops in subsets(unsettled).sorted_by(stops => (stops.size, stops[..])) {
    for reading in valid {
      if not reading.stays.all(at => stops.has(at)) { continue }
      conditions = stops.map(at => Condition { at, is_stay: reading.stays.has(at) })
      if not invalid.any(other => other.meets(conditions)) { return conditions }
    }
  }

  panic("a condition on every unsettled stop leaves just one reading")
}

fn verdict_on(readings: [Reading], broken: [Breach], unsettled: [Size]) -> Verdict {
  claim follows_from(result, readings, broken, unsettled)

  if not broken.is_empty() { return :broken }
  valid = readings.filter(reading => reading.is_valid())
  invalid = readings.filter(reading => not reading.is_valid())
  if invalid.is_empty() { return :valid }
  if valid.is_empty() { return :never_valid }
  :undecided(fewest_conditions(valid, invalid, unsettled))
}

// `first` is the reading that takes every unsettled stop as a connection.
data Survey { first: Checked, readings: List<Reading>, assumed: Set<(Rule, Text)> }

fn survey(award: Rules, route: Trip, unsettled: [Size]) -> Survey {
  proved require are_unsettled_stops(unsettled, route)
  claim are_all(result.readings, award, route)
  claim any reading: Trip {
    are_stays_of([], reading, route) and result.first.is_of(reading, award)
  }

  // A trip with no unsettled stop is its own reading, and needn't be copied.
  first = if unsettled.is_empty() { check(award, route) } else { check(award, route.reading([])) }
  var readings: List<Reading> = [Reading([], first)], assumed = Set<(Rule, Text)>()
  choices = subsets(unsettled)
  for done in 1..choices.size {
    invariant readings.size == done
    invariant every at, kept in readings {
      kept.stays == choices[at] and any reading: Trip { kept.stands_for(reading, award, route) }
    }

    other = check(award, route.reading(choices[done]))
    readings.push(Reading(choices[done], other))
    for breach in first.broken { assumed.extend(reasons_lacking(breach, other.broken)) }
  }

  proof none_is_left_out(readings, unsettled, award, route)
  Survey { first, readings, assumed }
}

pub fn check_all(award: Rules, route: Trip) -> Findings {
  proved require route.stops.count(stop => stop.kind == :unsettled) <= max_unsettled
  claim meanings.are_findings_for(result, award, route)
  claim not result.outlines.is_empty()
    and every breach in result.broken { not breach.reasons.is_empty() }

  unsettled = route.unsettled_stops()
  Survey { first, readings, assumed } = survey(award, route, unsettled)
  outlines = outlines_of(readings)
  stopovers = certain_stopovers(first.found, outlines)
  proof stopovers_are_certain(stopovers, first.found, outlines, route)
  broken = certain_breaches(take first.broken, readings)
  risks = risks_in(readings, unsettled)
  verdict = verdict_on(readings, broken, unsettled)
  proof rules_go_by_readings(readings, award, route)
  proof verdict_goes_by_readings(verdict, readings, broken, unsettled, award, route)
  Findings { outlines, stopovers, broken, assumed, risks, verdict }
}
