import ./samples { trip_of }

test "a length leaves out its empty units" {
  expect format_duration(0m) == "0m"
  expect format_duration(135m) == "2h 15m"
  expect format_duration(24h) == "1d"
  expect format_duration(48h + 5m) == "2d 5m"
}

test "an unsettled stop is shown with its onward date and both of its bounds" {
  route = trip_of("JFK BA 01MAR27 xLHR BA 02MAR27 FCO")
  expect describe_stop(route.stops[0]) == "LHR until 02MAR27 (0m to 1d 14h 11m)"
}

test "a name can't add a line or move the cursor" {
  text = Line { label: :journey, value: "a\nb\u{1b}[2J" }.format()
  expect text.lines().size == 1 and not text.has('\u{1b}')
}

table Unit | minutes: Int {
  d        | 1440
  h        | 60
  m        | 1
}

test "a length's parts add up to it" (minutes: u32) {
  var total = 0
  for part in format_duration(1m * Int(minutes)).words() {
    unit = Unit.from_name(part.last_bytes(1)) else panic("it has a unit")
    total += unit.minutes * (part[..part.size - 1].to_int() else panic("it has a number"))
  }

  expect total == minutes
}
