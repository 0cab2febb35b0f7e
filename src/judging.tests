import time
import ./samples

type Airport = jfk | ewr | bos | lhr | cdg | syd | hnl
type DaysLater = Int where 0 <= it <= 5

table Ending | text: Str {
  date_only  | ""
  plus_zero  | "+0"
  minus_zero | "-0"
  plus_one   | "+1"
  plus_two   | "+2"
  times      | " 0030-2330-0"
  overnight  | " 18:30-20:30+1"
}

// A flight as an agent might jot it, going on from wherever the last one landed.
data JottedFlight {
  has_x: Bool,
  overland_to: Airport?,
  number: u8?,
  days_later: DaysLater,
  ending: Ending,
  destination: Airport,
}

fn routing_of(flights: [JottedFlight]) -> Text {
  var text = "", here = "lax", date = time.Date { year: 2027, month: 3, day: 10 }
  for at, jotted in flights {
    text.add(if at > 0 and jotted.has_x { " x{here}" } else { " {here}" })
    if at > 0 and jotted.overland_to is some(airport) { text.add("//{airport.name}") }
    date = date.plus_days(jotted.days_later) else panic("it's far from the calendar's end")
    text.add(
      " ba{jotted.number.map(number => number.zero_pad(4)) else ""} {date}{jotted.ending.text}"
    )
    here = jotted.destination.name
  }

  "{text} {here}"
}

// A flight that gets the routing refused is passed over, so that long routings are checked too. So
// is one that makes a fourth unsettled stop, since each of those doubles the time that this takes.
test "any standard routing gives the same report, without the flags" (drawn: List<JottedFlight>) {
  world = samples.world()
  award = rules.parse(samples.rules_file.utf8_lossy(), world)
  var kept = List<JottedFlight>()
  for jotted in drawn {
    flights = routing.parse(routing_of(kept + [jotted])) catch _ { continue }
    flown = timetable.legs_for(flights, world) catch _ { continue }
    if Trip(flown, award.max_connection()).unsettled_stops().size > 3 { continue }
    first = judge(flights, world, award) catch _ { continue }
    kept.push(jotted)
    expect judge(routing.parse(first.lines[0].value), world, award)
      == Outcome { ..first, lines: first.lines.filter(line => line.label != :flagged) }
  }
}

fn without_lines_about_x(outcome: Outcome) -> Outcome {
  Outcome { ..outcome, lines: outcome.lines.filter(line => line.label is not :routing | :flagged) }
}

// Each flight comes with whether it has an x the second time. There are few, since each unsettled
// stop doubles the readings.
type FlightsWithOtherX = List<(JottedFlight, Bool)> where it.size <= 10

test "moving an x changes only the Routing and Flagged lines" (drawn: FlightsWithOtherX) {
  world = samples.world()
  award = rules.parse(samples.rules_file.utf8_lossy(), world)
  var kept = List<JottedFlight>(), moved = List<JottedFlight>()
  for (jotted, has_x) in drawn {
    first = judge(routing.parse(routing_of(kept + [jotted])), world, award) catch _ { continue }
    kept.push(jotted)
    moved.push(JottedFlight { ..jotted, has_x })
    expect without_lines_about_x(judge(routing.parse(routing_of(moved)), world, award))
      == without_lines_about_x(first)
  }
}
