// Words what was found, for the agent to read.
import printf
import ./breaches { Breach }
import ./journey { Journey }
import ./routing
import ./trip { Stop, Trip }

const label_width = 13

// Writes a length such as 2h 15m or 6d 3h.
fn format_duration(length: Duration) -> Text {
  minutes = length / 1m
  parts = [(minutes / 1440, "d"), (minutes / 60 % 24, "h"), (minutes % 60, "m")]
  shown = parts.filter(part => part.0 != 0).map(part => "{part.0}{part.1}")
  if shown.is_empty() { "0m" } else { shown.join(" ") }
}

// If the length isn't exact, this gives the bound that settled what kind of stop it is.
fn format_length(stop: Stop) -> Text {
  length = stop.length
  if length.shortest == length.longest { return format_duration(length.longest) }
  match stop.kind {
    :connection => "at most {format_duration(length.longest)}"
    :stay => "at least {format_duration(length.shortest)}"
  }
}

fn describe_stop(stop: Stop) -> Text { "{stop.place()} ({format_length(stop)})" }

fn describe_mark(stop: Stop) -> Text {
  match stop.kind {
    :connection => "{stop.place()} has no x, but is a connection ({format_length(stop)})"
    :stay => "{stop.place()} is marked x, but is too long for a connection ({format_length(stop)})"
  }
}

fn describe_journey(route: Trip, found: Journey) -> Text {
  outline = "{found.kind.description} from {route.origin().name}"
  at = found.turnaround else return "{outline} to {route.end().name}"
  stop = route.stops[at]
  var text = "{outline} to {stop.arrival_city.name}"
  if found.kind == :open_jaw {
    text.add(", back from {stop.departure_city.name} to {route.end().name}")
  }

  text
}

fn counted(items: [Text]) -> Text {
  if items.is_empty() { "0" } else { "{items.size}: {items.join(", ")}" }
}

// Names come from files, so they may hold characters that a terminal would obey.
fn line(label: Str, value: Str) -> Text {
  "{"{label}:".pad_end(label_width)}{printf.replace_control_chars(value)}\n"
}

fn verdict(program: Str, broken: [Breach]) -> Text {
  if broken.is_empty() { return "valid for {program}" }
  "not valid for {program}, {broken.size.with_noun("rule", "rules")} broken"
}

pub fn format(route: Trip, found: Journey, program: Str, broken: [Breach]) -> Text {
  stops = route.stops
  var text = line("Routing", routing.format(route.standard_flights()))
  text.add(line("Journey", describe_journey(route, found)))
  text.add(line("Turnaround", found.turnaround.map(at => describe_stop(stops[at])) else "none"))
  text.add(line("Segments", "{route.legs.size} flown"))
  text.add(
    line(
      "Overland",
      counted(stops.filter(stop => stop.changes_airport()).map(stop => stop.place())),
    )
  )
  text.add(line("Stopovers", counted(found.stopovers.map(at => describe_stop(stops[at])))))
  text.add(
    line("Connections", counted(stops.filter(stop => stop.kind == :connection).map(describe_stop)))
  )
  for stop in stops {
    if stop.contradicts_mark() { text.add(line("Flagged", describe_mark(stop))) }
  }

  for breach in broken {
    for reason in breach.reasons { text.add(line("Broken", "{breach.rule.name}: {reason}")) }
  }

  text + line("Result", verdict(program, broken))
}
