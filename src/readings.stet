// Checks every reading of a trip, to find what's certain. A reading takes each unsettled stop as a
// connection or a stay.
import ./breaches { Breach, Rule }
import ./journey { Journey }
import ./rules { Rules }
import ./trip { Trip }

const max_unsettled = 10

pub data TooManyUnsettled { count: Int }

pub fn TooManyUnsettled.message(self) -> Text {
  "{@count} stops are unsettled, and the limit is {max_unsettled}: "
    + "give the landing dates or the times of the flights beside them, as in 01MAR27+1 or 1830-0630+1"
}

// Where a reading turns, and what kind of trip that makes it.
pub data Outline { turnaround: Size?, kind: journey.Kind }

// A rule that only some readings break, and the unsettled stops that it depends on.
pub data Risk { rule: Rule, stops: List<Size> }

// That an unsettled stop is a stay, or else that it's a connection.
pub data Condition { at: Size, is_stay: Bool }

pub type Verdict =
  | valid                       // Every reading is valid.
  | broken                      // Some rule is broken in every reading.
  | never_valid                 // No reading is valid, though no one rule is broken in them all.
  | undecided(List<Condition>)  // Only some are valid, including all that meet these.

// Stops are given by their positions in the trip.
pub data Findings {
  outlines: List<Outline>,     // Those of all the readings, in routing order.
  stopovers: List<Size>,       // The stopovers in every reading.
  broken: List<Breach>,        // The rules that every reading breaks, with the first one's reasons.
  assumed: Set<(Rule, Text)>,  // The first reading's reasons that some other reading lacks.
  risks: List<Risk>,
  verdict: Verdict,
}

data Checked { found: Journey, broken: List<Breach> }

fn check(award: Rules, reading: Trip) -> Checked {
  found = journey.classify(reading)
  Checked { broken: breaches.find(award, reading, found), found }
}

// What's kept of each reading. Its stopovers and reasons aren't, since they grow with the routing.
data Reading { stays: List<Size>, outline: Outline, broken: List<Rule> }

fn Reading.new(stays: [Size], checked: Checked) -> Reading {
  Reading {
    stays,
    outline: Outline { turnaround: checked.found.turnaround, kind: checked.found.kind },
    broken: checked.broken.map(breach => breach.rule),
  }
}

fn Reading.breaks(self, rule: Rule) -> Bool { @broken.has(rule) }

fn Reading.is_valid(self) -> Bool { @broken.is_empty() }

fn Reading.meets(self, conditions: [Condition]) -> Bool {
  conditions.all(condition => @stays.has(condition.at) == condition.is_stay)
}

// At the first stop where two subsets differ, the one without it comes first.
fn subsets(stops: [Size]) -> List<List<Size>> {
  var chosen: List<List<Size>> = [[]]
  for at in stops {
    chosen = chosen.flat_map(earlier => [earlier, earlier + [at]])
  }

  chosen
}

fn reasons_lacking(breach: Breach, others: [Breach]) -> List<(Rule, Text)> {
  given = Set.of(others.filter(other => other.rule == breach.rule).flat_map(other => other.reasons))
  breach.reasons.filter(reason => not given.has(reason)).map(reason => (breach.rule, reason))
}

fn outlines_of(readings: [Reading]) -> List<Outline> {
  var outlines = List<Outline>()
  for reading in readings { outlines.push_unique(reading.outline) }
  outlines.sort_by(outline => outline.turnaround else -1)
  outlines
}

// In the order of `subsets`, the nth reading that stays at a stop differs only there from the nth
// that doesn't.
fn depends_on(rule: Rule, at: Size, readings: [Reading]) -> Bool {
  staying = readings.filter(reading => reading.stays.has(at))
  connecting = readings.filter(reading => not reading.stays.has(at))
  staying.map(reading => reading.breaks(rule)) != connecting.map(reading => reading.breaks(rule))
}

fn is_at_risk(rule: Rule, readings: [Reading]) -> Bool {
  readings.any(reading => reading.breaks(rule))
    and not readings.all(reading => reading.breaks(rule))
}

fn risks_in(readings: [Reading], unsettled: [Size]) -> List<Risk> {
  Rule.all
    .filter(rule => is_at_risk(rule, readings))
    .map(rule => Risk { rule, stops: unsettled.filter(at => depends_on(rule, at, readings)) })
}

// Tries the fewest stops first, then the earliest, and then connections before stays. Conditions
// that are enough are met by a valid reading with no other stays, so only those readings are tried.
fn fewest_conditions(valid: [Reading], invalid: [Reading], unsettled: [Size]) -> List<Condition> {
  for stops in subsets(unsettled).sorted_by(stops => (stops.size, stops[..])) {
    for reading in valid {
      if not reading.stays.all(at => stops.has(at)) { continue }
      conditions = stops.map(at => Condition { at, is_stay: reading.stays.has(at) })
      if not invalid.any(other => other.meets(conditions)) { return conditions }
    }
  }

  panic("a condition on every unsettled stop leaves just one reading")
}

fn verdict_on(readings: [Reading], broken: [Breach], unsettled: [Size]) -> Verdict {
  if not broken.is_empty() { return :broken }
  valid = readings.filter(reading => reading.is_valid())
  invalid = readings.filter(reading => not reading.is_valid())
  if invalid.is_empty() { return :valid }
  if valid.is_empty() { return :never_valid }
  :undecided(fewest_conditions(valid, invalid, unsettled))
}

pub fn check_all(award: Rules, route: Trip) -> Findings {
  unsettled = route.unsettled_stops()
  if unsettled.size > max_unsettled { fail TooManyUnsettled { count: unsettled.size } }

  // The first reading takes them all as connections. With none, that's the trip, which isn't
  // copied.
  first = if unsettled.is_empty() { check(award, route) } else { check(award, route.reading([])) }
  var readings: List<Reading> = [Reading([], first)], assumed = Set<(Rule, Text)>()
  for stays in subsets(unsettled)[1..] {
    other = check(award, route.reading(stays))
    readings.push(Reading(stays, other))
    for breach in first.broken { assumed.extend(reasons_lacking(breach, other.broken)) }
  }

  outlines = outlines_of(readings)
  stopovers = first.found.stopovers.filter(at => outlines.all(outline => outline.turnaround != at))
  var broken = take first.broken
  broken.retain(breach => readings.all(reading => reading.breaks(breach.rule)))
  verdict = verdict_on(readings, broken, unsettled)
  Findings { outlines, stopovers, broken, assumed, risks: risks_in(readings, unsettled), verdict }
}
