// Checks every reading of a trip, to find what's certain. A reading takes each unsettled stop as a
// connection or a stay, and is itself a `Trip`.
part reading_proofs

import ./breaches { Breach, Rule }
import ./journey { Journey }
import ./reading_meanings as meanings { is_reading_of }
import ./rules { Rules }
import ./trip { Trip, are_unsettled_stops }

// Each unsettled stop doubles the number of readings, so a routing with more is refused.
pub const max_unsettled = 10

// Where a reading turns, and what kind of trip that makes it.
pub data Outline { turnaround: Size?, kind: journey.Kind }

// A rule that only some readings break, and the unsettled stops that it depends on.
pub data Risk { rule: Rule, stops: List<Size> }

// That an unsettled stop is a stay, or else that it's a connection.
pub data Condition { at: Size, is_stay: Bool }

pub type Verdict =
  | valid                       // Every reading is valid.
  | broken                      // Some rule is broken in every reading.
  | never_valid                 // No reading is valid, though no one rule is broken in them all.
  | undecided(List<Condition>)  // Only some are valid, including all that meet these.

// Stops are given by their positions in the trip.
pub data Findings {
  outlines: List<Outline>,     // Those of all the readings, in routing order.
  stopovers: List<Size>,       // The stopovers in every reading.
  broken: List<Breach>,        // The rules that every reading breaks, with the first one's reasons.
  assumed: Set<(Rule, Text)>,  // The first reading's reasons that some other reading lacks.
  risks: List<Risk>,
  verdict: Verdict,
}

// All that's found about one reading. Its stopovers and its reasons grow with the routing, and
// there may be 1,024 readings. So only the first's assessment is kept, for the report to be worded
// from.
data Assessment { found: Journey, broken: List<Breach> }

fn assess(award: Rules, reading: Trip) -> Assessment {
  claim result.is_right_for(reading, award)

  found = journey.classify(reading)
  Assessment { broken: breaches.find(award, reading, found), found }
}

// The little that's kept of every reading, to compare them by. `stays` says which reading it is, by
// the unsettled stops that it takes as stays.
data Digest { stays: List<Size>, outline: Outline, broken: List<Rule> }

fn Digest.new(stays: [Size], assessment: Assessment) -> Digest {
  Digest {
    stays,
    outline: Outline { turnaround: assessment.found.turnaround, kind: assessment.found.kind },
    broken: assessment.broken.map(breach => breach.rule),
  }
}

fn Digest.breaks(self, rule: Rule) -> Bool { @broken.has(rule) }

fn Digest.is_valid(self) -> Bool { @broken.is_empty() }

fn Digest.meets(self, conditions: [Condition]) -> Bool {
  conditions.all(condition => @stays.has(condition.at) == condition.is_stay)
}

// At the first stop where two subsets differ, the one without it comes first.
fn subsets(stops: [Size]) -> List<List<Size>> {
  claim result.size > 0 and result[0].is_empty()
  claim every subset in result {
    every at in subset { stops.has(at) }
  }

  claim every wanted: List<Size> { result.has(stops.filter(at => wanted.has(at))) }

  var chosen: List<List<Size>> = [[]]
  for done, at in stops {
    invariant chosen.size > 0 and chosen[0].is_empty()
    invariant every subset in chosen {
      every seen in subset { stops.has(seen) }
    }

    invariant every wanted: List<Size> {
      chosen.has(stops[..done].filter(seen => wanted.has(seen)))
    }

    chosen = chosen.flat_map(earlier => [earlier, earlier + [at]])
  }

  chosen
}

fn reasons_lacking(breach: Breach, others: [Breach]) -> List<(Rule, Text)> {
  given = Set.of(others.filter(other => other.rule == breach.rule).flat_map(other => other.reasons))
  breach.reasons.filter(reason => not given.has(reason)).map(reason => (breach.rule, reason))
}

fn outlines_of(digests: [Digest]) -> List<Outline> {
  claim every outline: Outline {
    result.has(outline) == any digest in digests { digest.outline == outline }
  }

  var outlines = List<Outline>()
  for digest in digests { outlines.push_unique(digest.outline) }
  outlines.sort_by(outline => outline.turnaround else -1)
  outlines
}

// The first reading has just the settled stays, and each is a stopover unless a reading turns
// there.
fn certain_stopovers(first: Journey, outlines: [Outline]) -> List<Size> {
  claim result
    == first.stopovers.filter(at => every outline in outlines { outline.turnaround != at })

  first.stopovers.filter(at => outlines.all(outline => outline.turnaround != at))
}

fn certain_breaches(take broken: List<Breach>, digests: [Digest]) -> List<Breach> {
  claim every breach in result { (old broken).has(breach) }
  claim every rule: Rule {
    (any breach in result { breach.rule == rule })
      == ((any breach in old broken { breach.rule == rule })
        and every digest in digests { digest.breaks(rule) })
  }

  broken.retain(breach => digests.all(digest => digest.breaks(breach.rule)))
  broken
}

// In the order of `subsets`, the nth reading that stays at a stop differs only there from the nth
// that doesn't.
fn depends_on(rule: Rule, at: Size, digests: [Digest]) -> Bool {
  staying = digests.filter(digest => digest.stays.has(at))
  connecting = digests.filter(digest => not digest.stays.has(at))
  staying.map(digest => digest.breaks(rule)) != connecting.map(digest => digest.breaks(rule))
}

fn is_at_risk(rule: Rule, digests: [Digest]) -> Bool {
  digests.any(digest => digest.breaks(rule)) and not digests.all(digest => digest.breaks(rule))
}

fn risks_in(digests: [Digest], unsettled: [Size]) -> List<Risk> {
  claim every rule: Rule {
    (any risk in result { risk.rule == rule })
      == ((any one in digests { one.breaks(rule) })
        and any other in digests { not other.breaks(rule) })
  }

  Rule.all
    .filter(rule => is_at_risk(rule, digests))
    .map(rule => Risk { rule, stops: unsettled.filter(at => depends_on(rule, at, digests)) })
}

// Tries the fewest stops first, then the earliest, and then connections before stays. Conditions
// that are enough are met by a valid reading with no other stays, so only those readings are tried.
fn fewest_conditions(valid: [Digest], invalid: [Digest], unsettled: [Size]) -> List<Condition> {
  claim every condition in result { unsettled.has(condition.at) }
  claim any digest in valid { digest.meets(result) }
  claim every digest in invalid { not digest.meets(result) }

  for stops in subsets(unsettled).sorted_by(stops => (stops.size, stops[..])) {
    for digest in valid {
      if not digest.stays.all(at => stops.has(at)) { continue }
      conditions = stops.map(at => Condition { at, is_stay: digest.stays.has(at) })
      if not invalid.any(other => other.meets(conditions)) { return conditions }
    }
  }

  panic("a condition on every unsettled stop leaves just one reading")
}

fn verdict_on(digests: [Digest], broken: [Breach], unsettled: [Size]) -> Verdict {
  claim follows_from(result, digests, broken, unsettled)

  if not broken.is_empty() { return :broken }
  valid = digests.filter(digest => digest.is_valid())
  invalid = digests.filter(digest => not digest.is_valid())
  if invalid.is_empty() { return :valid }
  if valid.is_empty() { return :never_valid }
  :undecided(fewest_conditions(valid, invalid, unsettled))
}

// `first` is of the reading that takes every unsettled stop as a connection. There's a digest for
// each reading, in the order of `subsets`.
data Survey { first: Assessment, digests: List<Digest>, assumed: Set<(Rule, Text)> }

fn survey(award: Rules, route: Trip, unsettled: [Size]) -> Survey {
  proved require are_unsettled_stops(unsettled, route)
  claim cover_every_reading(result.digests, award, route)
  claim any reading: Trip {
    are_stays_of([], reading, route) and result.first.is_right_for(reading, award)
  }

  // A trip with no unsettled stop is its own reading, and needn't be copied.
  first = if unsettled.is_empty() { assess(award, route) } else { assess(award, route.reading([])) }
  var digests: List<Digest> = [Digest([], first)], assumed = Set<(Rule, Text)>()
  choices = subsets(unsettled)
  for done in 1..choices.size {
    invariant digests.size == done
    invariant every at, digest in digests {
      digest.stays == choices[at] and any reading: Trip { digest.stands_for(reading, award, route) }
    }

    other = assess(award, route.reading(choices[done]))
    digests.push(Digest(choices[done], other))
    for breach in first.broken { assumed.extend(reasons_lacking(breach, other.broken)) }
  }

  proof none_is_left_out(digests, unsettled, award, route)
  Survey { first, digests, assumed }
}

pub fn check_all(award: Rules, route: Trip) -> Findings {
  proved require route.stops.count(stop => stop.kind == :unsettled) <= max_unsettled
  claim meanings.are_findings_for(result, award, route)
  claim not result.outlines.is_empty()
    and every breach in result.broken { not breach.reasons.is_empty() }

  unsettled = route.unsettled_stops()
  Survey { first, digests, assumed } = survey(award, route, unsettled)
  outlines = outlines_of(digests)
  stopovers = certain_stopovers(first.found, outlines)
  proof stopovers_are_certain(stopovers, first.found, outlines, route)
  broken = certain_breaches(take first.broken, digests)
  risks = risks_in(digests, unsettled)
  verdict = verdict_on(digests, broken, unsettled)
  proof rules_go_by_readings(digests, award, route)
  proof verdict_goes_by_readings(verdict, digests, broken, unsettled, award, route)
  Findings { outlines, stopovers, broken, assumed, risks, verdict }
}
