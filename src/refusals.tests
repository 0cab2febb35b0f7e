import ./samples

fn accept_text(text: Str) -> Trip {
  world = samples.world()
  accept(read_flights(text, world), world, 24h)
}

test "10 unsettled stops are accepted, and more are refused" {
  expect accept_text(samples.daily_shuttle(10)).unsettled_stops().size == 10
  expect accept_text(samples.daily_shuttle(11)) fails :too_many_unsettled(11)
  expect accept_text(samples.daily_shuttle(25)) fails :too_many_unsettled(25)
}

// Returns no words if a timetable fits the routing.
fn why_impossible(text: Str) -> Text {
  _ = samples.legs_of(text) catch Conflict(conflict) { return describe_conflict(conflict) }

  ""
}

// The first flight leaves on New Year's Day, and may be the trip's second. The next may follow a
// gap.
test "-1 is suggested just for a flight with no day mark, if the next is dated the day before" {
  opening = each("", "SYD QF 20DEC27+1 ")
  (origin, stop, onward, times) = each(
    ("AKL", "HNL", "HNL", " 1000-1945"),
    ("HND", "HNL", "SFO", " 2100-0900"),
    ("JFK", "LHR", "LHR", " 0900-2100"),
    ("JFK", "BOS", "BOS", " 0800-0900"),
  )
  (written_times, day_mark) = (each("", times), each("", "+0", "-0", "+1"))
  date = each("30DEC27", "31DEC27", "31DEC28", "01JAN28")
  text =
    "{opening}{origin} AA 01JAN28{written_times}{day_mark} {stop}//{onward} AA {date} 0030-2330 MIA"
  message = why_impossible(text)
  if date == "31DEC27" {
    expect message.starts_with("{onward}-MIA leaves before the previous flight lands")
  }

  if date == "31DEC27" and day_mark == "" {
    expect message.ends_with(": if {origin}-{stop} lands the day before it leaves, add -1")
  } else {
    expect not message.contains("add -1")
  }
}
