// Words what was found, for the agent to read.
import printf
import ./breaches { Breach, Rule }
import ./dates { format_date }
import ./journey
import ./readings { Condition, Findings, Outline, Risk, Verdict }
import ./routing
import ./trip { Stop, Trip }

const label_width = 13

pub table Label | word: Str {
  routing       | "Routing"
  journey       | "Journey"
  turnaround    | "Turnaround"
  segments      | "Segments"
  overland      | "Overland"
  stopovers     | "Stopovers"
  connections   | "Connections"
  unsettled     | "Unsettled"
  flagged       | "Flagged"
  broken        | "Broken"
  at_risk       | "At risk"
  valid_if      | "Valid if"
  verdict       | "Result"
}

pub data Line { label: Label, value: Text }

// Writes a length such as 2h 15m or 6d 3h.
fn format_duration(length: Duration) -> Text {
  minutes = length / 1m
  parts = [(minutes / 1440, "d"), (minutes / 60 % 24, "h"), (minutes % 60, "m")]
  shown = parts.filter(part => part.0 != 0).map(part => "{part.0}{part.1}")
  if shown.is_empty() { "0m" } else { shown.join(" ") }
}

// If the length isn't exact, this gives the bound that settled the stop's kind, or else both.
fn format_length(stop: Stop) -> Text {
  length = stop.length
  if length.shortest == length.longest { return format_duration(length.longest) }
  match stop.kind {
    :connection => "at most {format_duration(length.longest)}"
    :stay => "at least {format_duration(length.shortest)}"
    :unsettled => "{format_duration(length.shortest)} to {format_duration(length.longest)}"
  }
}

fn name_stop(stop: Stop) -> Text {
  if stop.kind != :unsettled { return stop.place() }
  "{stop.place()} until {format_date(stop.departure_date)}"
}

fn describe_stop(stop: Stop) -> Text {
  claim result.starts_with(stop.arrival_airport)

  "{name_stop(stop)} ({format_length(stop)})"
}

fn describe_flag(stop: Stop) -> Text {
  claim result.starts_with(stop.arrival_airport)

  if stop.has_x {
    "{stop.place()} is marked x, but is too long for a connection ({format_length(stop)})"
  } else {
    "{stop.place()} has no x, but is a connection ({format_length(stop)})"
  }
}

spec fn gives_kind(value: Str, kind: journey.Kind) -> Bool {
  match kind {
    :one_way => value.starts_with("one way")
    :round_trip => value.starts_with("round trip")
    :open_jaw => value.starts_with("open jaw")
  }
}

fn describe_journey(route: Trip, outline: Outline) -> Text {
  claim gives_kind(result, outline.kind)

  opening = "{outline.kind.description} from {route.origin().name}"
  at = outline.turnaround else return "{opening} to {route.end().name}"
  stop = route.stops[at]
  var text = "{opening} to {stop.arrival_city.name}"
  if outline.kind == :open_jaw {
    text.add(", back from {stop.departure_city.name} to {route.end().name}")
  }

  text
}

fn either(choices: [Text]) -> Text {
  claim if choices.size == 1 { result == choices[0] }
  claim choices.is_empty() or result.starts_with(choices[0])

  choices.join("; or ")
}

fn describe_journeys(route: Trip, outlines: [Outline]) -> Text {
  claim outlines.is_empty() or gives_kind(result, outlines[0].kind)

  var journeys = List<Text>()
  for done, outline in outlines {
    invariant done == 0 or gives_kind(journeys[0], outlines[0].kind)

    journeys.push_unique(describe_journey(route, outline))
  }

  either(journeys)
}

spec fn gives_turnaround(value: Str, route: Trip, outlines: [Outline]) -> Bool {
  first = outlines.first() else return false
  at = first.turnaround
    else return value == "none" or (outlines.size > 1 and value.starts_with("none"))
  route.stops.get(at) is some(stop) and value.starts_with(stop.arrival_airport)
}

fn describe_turnarounds(route: Trip, outlines: [Outline]) -> Text {
  claim outlines.is_empty() or gives_turnaround(result, route, outlines)

  either(
    outlines.map(
      outline => outline.turnaround.map(at => describe_stop(route.stops[at])) else "none"
    )
  )
}

spec fn gives_count(value: Str, count: Int) -> Bool {
  if count == 0 { value == "0" } else { value.starts_with("{count}: ") }
}

fn counted(items: [Text]) -> Text {
  claim gives_count(result, items.size)

  if items.is_empty() { "0" } else { "{items.size}: {items.join(", ")}" }
}

fn verdict(program: Str, findings: Findings) -> Text {
  match findings.verdict {
    :valid => "valid for {program}"
    :broken => "not valid for {program}, {findings.broken.size.with_noun("rule", "rules")} broken"
    :never_valid => "not valid for {program}, however its stops turn out"
    :undecided(_) => "undecided for {program}: check the landing dates and times"
  }
}

// The lines after the routing begin with the first outline's kind and turnaround, and the counts.
pub spec fn summarizes(lines: [Line], route: Trip, findings: Findings) -> Bool {
  first = findings.outlines.first() else return false
  gaps = route.stops.count(stop => stop.arrival_airport != stop.departure_airport)
  connections = route.stops.count(stop => stop.kind == :connection)
  unsettled = route.stops.count(stop => stop.kind == :unsettled)
  lines.size >= 7
    and (lines[1].label == :journey and gives_kind(lines[1].value, first.kind))
    and (lines[2].label == :turnaround
      and gives_turnaround(lines[2].value, route, findings.outlines))
    and (lines[3].label == :segments and lines[3].value == "{route.legs.size} flown")
    and (lines[4].label == :overland and gives_count(lines[4].value, gaps))
    and (lines[5].label == :stopovers and gives_count(lines[5].value, findings.stopovers.size))
    and (lines[6].label == :connections and gives_count(lines[6].value, connections))
    and (unsettled == 0
      or lines.get(7) is some(line)
        and line.label == :unsettled
        and gives_count(line.value, unsettled))
}

fn summary(route: Trip, findings: Findings) -> List<Line> {
  require not findings.outlines.is_empty()
  claim summarizes(result, route, findings)
  claim result[0] == Line { label: :routing, value: routing.format(route.standard_flights()) }
  claim every line in result {
    line.label is not :flagged | :broken | :at_risk | :valid_if | :verdict
  }

  stops = route.stops
  overland = stops.filter(stop => stop.changes_airport()).map(stop => stop.place())
  stopovers = findings.stopovers.map(at => describe_stop(stops[at]))
  connections = stops.filter(stop => stop.kind == :connection).map(describe_stop)
  unsettled = stops.filter(stop => stop.kind == :unsettled).map(describe_stop)
  var report: List<Line> = [
    Line { label: :routing, value: routing.format(route.standard_flights()) },
    Line { label: :journey, value: describe_journeys(route, findings.outlines) },
    Line { label: :turnaround, value: describe_turnarounds(route, findings.outlines) },
    Line { label: :segments, value: "{route.legs.size} flown" },
    Line { label: :overland, value: counted(overland) },
    Line { label: :stopovers, value: counted(stopovers) },
    Line { label: :connections, value: counted(connections) },
  ]
  if not unsettled.is_empty() {
    report.push(Line { label: :unsettled, value: counted(unsettled) })
  }

  report
}

// Each wrong or missing x has a line that begins with its airport, in order, and there are no other
// flags.
pub spec fn flags_each_wrong_x(lines: [Line], route: Trip) -> Bool {
  flags = lines.filter(line => line.label == :flagged)
  wrong = route.stops.filter(stop => stop.kind == if stop.has_x { :stay } else { :connection })
  flags.size == wrong.size
    and every at, flag in flags { flag.value.starts_with(wrong[at].arrival_airport) }
}

pub spec fn names_as_broken(lines: [Line], rule: Rule) -> Bool {
  any line in lines {
    line.label == :broken and line.value.starts_with("{rule.name}: ")
  }
}

pub spec fn names_as_at_risk(lines: [Line], rule: Rule) -> Bool {
  any line in lines {
    line.label == :at_risk and line.value.starts_with("{rule.name}: ")
  }
}

pub spec fn ends_with_verdict(lines: [Line], given: Verdict) -> Bool {
  lines.last() is some(last) and last.label == :verdict and match given {
    :valid => last.value.starts_with("valid for ")
    :broken | :never_valid => last.value.starts_with("not valid for ")
    :undecided(_) => last.value.starts_with("undecided for ")
  }
}

fn flags(route: Trip) -> List<Line> {
  claim every line in result { line.label == :flagged }
  claim flags_each_wrong_x(result, route)

  route.stops
    .filter(stop => stop.contradicts_x())
    .map(stop => Line { label: :flagged, value: describe_flag(stop) })
}

fn describe_reason(rule: Rule, reason: Str, is_assumed: Bool) -> Line {
  claim result.label == :broken
  claim every other: Rule {
    result.value.starts_with("{other.name}: ") == (other == rule)
  }

  caveat = if is_assumed { " (taking unsettled stops as connections)" } else { "" }
  Line { label: :broken, value: "{rule.name}: {reason}{caveat}" }
}

fn reasons(broken: [Breach], assumed: Set<(Rule, Text)>) -> List<Line> {
  claim every line in result { line.label == :broken }
  claim result.size == broken.sum(breach => breach.reasons.size)
  claim every rule: Rule {
    names_as_broken(result, rule)
      == any breach in broken { breach.rule == rule and not breach.reasons.is_empty() }
  }

  broken.flat_map(
    breach => breach.reasons.map(
      reason => describe_reason(breach.rule, reason, assumed.has((breach.rule, reason)))
    )
  )
}

fn describe_risk(route: Trip, risk: Risk) -> Line {
  claim result.label == :at_risk
  claim every other: Rule {
    result.value.starts_with("{other.name}: ") == (other == risk.rule)
  }

  names = risk.stops.map(at => name_stop(route.stops[at])).join(", ")
  Line { label: :at_risk, value: "{risk.rule.name}: depends on {names}" }
}

fn describe_condition(route: Trip, condition: Condition) -> Text {
  kind = if condition.is_stay { "stay" } else { "connection" }
  "{name_stop(route.stops[condition.at])} is a {kind}"
}

fn describe_conditions(route: Trip, conditions: [Condition]) -> Text {
  conditions.map(condition => describe_condition(route, condition)).join(" and ")
}

fn doubts(route: Trip, findings: Findings) -> List<Line> {
  claim every line in result { line.label is :at_risk | :valid_if }
  claim every rule: Rule {
    names_as_at_risk(result, rule) == any risk in findings.risks { risk.rule == rule }
  }

  var report = findings.risks.map(risk => describe_risk(route, risk))
  if findings.verdict is :undecided(conditions) {
    report.push(Line { label: :valid_if, value: describe_conditions(route, conditions) })
  }

  report
}

pub fn lines(route: Trip, findings: Findings, program: Str) -> List<Line> {
  require not findings.outlines.is_empty()
  claim summarizes(result, route, findings)
  claim flags_each_wrong_x(result, route)
  claim every rule: Rule {
    names_as_broken(result, rule)
      == any breach in findings.broken { breach.rule == rule and not breach.reasons.is_empty() }
  }

  claim every rule: Rule {
    names_as_at_risk(result, rule) == any risk in findings.risks { risk.rule == rule }
  }

  claim result.count(line => line.label == :broken)
    == findings.broken.sum(breach => breach.reasons.size)
  claim ends_with_verdict(result, findings.verdict)
  claim result[0] == Line { label: :routing, value: routing.format(route.standard_flights()) }

  var report = summary(route, findings)
  prove report.filter(line => line.label == :flagged).is_empty()
  prove report.count(line => line.label == :broken) == 0
  report.append(flags(route))
  prove flags_each_wrong_x(report, route)
  prove report.count(line => line.label == :broken) == 0
  spec flagged = report.filter(line => line.label == :flagged)
  report.append(reasons(findings.broken, findings.assumed))
  prove identical(report.filter(line => line.label == :flagged), flagged)
  prove report.count(line => line.label == :broken)
    == findings.broken.sum(breach => breach.reasons.size)
  report.append(doubts(route, findings))
  prove identical(report.filter(line => line.label == :flagged), flagged)
  prove report.count(line => line.label == :broken)
    == findings.broken.sum(breach => breach.reasons.size)
  report.push(Line { label: :verdict, value: verdict(program, findings) })
  prove identical(report.filter(line => line.label == :flagged), flagged)
  report
}

// Names come from files, so they may hold characters that a terminal would obey.
pub fn Line.format(self) -> Text {
  claim result.starts_with("{@label.word}:")
  claim result.ends_with("{printf.replace_control_chars(@value)}\n")
  claim result.bytes.count_of('\n') == 1

  "{"{@label.word}:".pad_end(label_width)}{printf.replace_control_chars(@value)}\n"
}

pub fn format(report: [Line]) -> Text {
  claim result.bytes == report.flat_map(line => line.format().bytes)

  var text = ""
  for line in report { text.add(line.format()) }
  text
}
