pub fn standard(text: Str) -> Text { format(parse(text)) }

test "every spelling has one standard form" {
  connection = each("xLHR", "x LHR", "X/LHR", "xlhr")
  date = each("1mar27", "01MAR2027", "2027-03-01")
  times = each("1830-0630+1", "18:30-06:30+1")
  expect standard(" jfk  ba178 {date}\t{times} {connection} b6 2mar27 cdg//fco az 9mar27+1 jfk\n")
    == "JFK BA178 01MAR27 1830-0630+1 xLHR B6 02MAR CDG // FCO AZ 09MAR+1 JFK"
}

test "a flight number has no leading zeros" {
  expect standard("JFK BA0178 01MAR27 LHR") == "JFK BA178 01MAR27 LHR"
  expect standard("JFK BA000 01MAR27 LHR") == "JFK BA0 01MAR27 LHR"
}

test "an overland gap is no flight" {
  flights = parse("JFK BA 01MAR27 LHR // CDG AF 09MAR27 JFK")
  expect flights.map(flight => "{flight.origin}-{flight.destination}") == ["JFK-LHR", "CDG-JFK"]
}

test "either side of a gap may have the x" {
  gap = each("xLHR//LGW", "LHR//xLGW", "xLHR // xLGW")
  expect standard("JFK BA 01MAR27 {gap} BA 01MAR27 FCO")
    == "JFK BA 01MAR27 xLHR // LGW BA 01MAR FCO"
}

test "each x is on its own stop, and no later one" {
  (first, second, third) = (each("x", ""), each("x", ""), each("x", ""))
  gap = each("", "//ORY")
  flights =
    parse("JFK BA 1MAR27 {first}LHR BA 1MAR27 {second}CDG{gap} BA 1MAR27 {third}FCO BA 1MAR27 ATH")
  expect flights.map(flight => flight.follows_x)
    == [false, first == "x", second == "x", third == "x"]
}

test "a code that starts with X isn't taken for a connection" {
  text = "XIY X3 01MAR27 XMN XQ 05MAR xXIY MU 05MAR XRY"
  expect parse(text).map(flight => flight.follows_x) == [false, false, true]
  expect standard(text) == text
}

test "a flight may land the day before it leaves" {
  expect parse("HND NH 02MAR27 0030-1230-1 HNL")[0].schedule.day_mark == -1
  expect standard("HND NH 2027-03-02-1 HNL") == "HND NH 02MAR27-1 HNL"
}

test "a day mark for the same date is kept as +0, unless the flight has times" {
  (date, day_mark) = (each("01MAR27", "2027-03-01"), each("+0", "-0"))
  expect standard("JFK BA {date}{day_mark} LHR") == "JFK BA 01MAR27+0 LHR"
  expect standard("JFK BA {date} 0900-2100{day_mark} LHR") == "JFK BA 01MAR27 0900-2100 LHR"
  expect standard("JFK BA {date} LHR") == "JFK BA 01MAR27 LHR"
}

test "a routing that can't be read says why" {
  expect parse("") fails :ends_early(:airport)
  expect parse("JFK") fails :ends_early(:carrier)
  expect parse("JFK BA") fails :ends_early(:first_date)
  expect parse("JFK BA 01MAR27") fails :ends_early(:airport)
  expect parse("JFK LHR") fails :unexpected(:carrier, "LHR")
  expect parse("JFK 01MAR27 LHR") fails :unexpected(:carrier, "01MAR27")
  expect parse("JFKK BA 01MAR27 LHR") fails :unexpected(:airport, "JFKK")
  expect parse("JFK Bé 01MAR27 LHR") fails :unexpected(:carrier, "Bé")
  expect parse("JFK BA 01MAR27 LHR // CDG // FCO AZ 09MAR27 JFK") fails :unexpected(:carrier, "//")
  expect parse("xJFK BA 01MAR27 LHR") fails :x_at_end("JFK")
  expect parse("JFK BA 01MAR27 xLHR") fails :x_at_end("LHR")
  expect parse("// JFK BA 01MAR27 LHR") fails :gap_at_end
  expect parse("JFK BA 01MAR27 LHR // CDG") fails :gap_at_end
  expect parse("JFK BA 01MAR27 JFK") fails :flight_to_itself("JFK")
}

test "times come as a pair" {
  times = each("1830", "1830-", "2400-0630", "1860-0630", "830-0930", "18.30-06.30")
  expect parse("JFK BA 01MAR27 {times} LHR") fails :unexpected(:times, _)
}

type Code = jfk | lhr | xiy | xxx
type Minute = Int where 0 <= it < 1440

// A flight with any airports and any schedule, whether or not it could be flown.
data DrawnFlight {
  origin: Code,
  destination: Code,
  number: u16?,
  date: time.Date,
  times: (Minute, Minute)?,
  day_mark: DayMark?,
  follows_x: Bool,
}

fn Code.airport(self) -> AirportCode {
  AirportCode.of(@name.upper_ascii()) else panic("it's a code")
}

fn clock(minute: Minute) -> time.TimeOfDay {
  time.TimeOfDay.from_ms_since_midnight(minute * 60_000)
}

// Times already say that a flight lands on the same date, so the standard spelling drops their +0.
fn without_idle_day_mark(flight: Flight) -> Flight {
  if flight.schedule.times is none or flight.schedule.day_mark != 0 { return flight }
  Flight { ..flight, schedule: Schedule { ..flight.schedule, day_mark: none } }
}

test "the standard spelling reads back as the same flights" (drawn: List<DrawnFlight>) {
  var flights = List<Flight>()
  for one in drawn.filter(one => one.origin != one.destination) {
    times = one.times.map(pair => Times { departure: clock(pair.0), arrival: clock(pair.1) })
    flights.push(Flight {
      origin: one.origin.airport(),
      destination: one.destination.airport(),
      carrier: "X3",
      number: one.number.map(number => "{number}") else "",
      schedule: Schedule { date: one.date, times, day_mark: one.day_mark },
      follows_x: one.follows_x and not flights.is_empty(),
    })
  }

  if not flights.is_empty() {
    expect parse(format(flights)) == flights.map(without_idle_day_mark)
  }
}

test "a damaged routing is refused, or reads back the same" (position: u16, damage: Text) {
  text = "JFK BA178 01MAR27 18:30-0630+1 x/LHR B6 2027-03-02-1 CDG//FCO AZ 9MAR2027 JFK AA 5APR BOS"
  at = Int(position) % text.size
  flights = parse("{text[..at]}{damage}{text[at + 1..]}") catch _ { return }
  expect parse(format(flights)) == flights.map(without_idle_day_mark)
}

// Reading back can't catch a slip that both directions make, such as a month in the wrong place.
test "a routing means what it says" {
  expect parse("jfk ba0178 2mar27 1835-0610+1 xlhr//lgw u2 3mar2027 fco") == [
    Flight {
      origin: "JFK",
      destination: "LHR",
      carrier: "BA",
      number: "178",
      schedule: Schedule {
        date: time.Date { year: 2027, month: 3, day: 2 },
        times: Times { departure: clock(18 * 60 + 35), arrival: clock(6 * 60 + 10) },
        day_mark: 1,
      },
    },
    Flight {
      origin: "LGW",
      destination: "FCO",
      carrier: "U2",
      schedule: Schedule { date: time.Date { year: 2027, month: 3, day: 3 } },
      follows_x: true,
    },
  ]

  for at, month in "JAN FEB MAR APR MAY JUN JUL AUG SEP OCT NOV DEC".words().list() {
    expect parse("JFK BA 28{month}99 LHR")[0].schedule.date == time.Date.of(2099, at + 1, 28)
  }
}

// A number may be too long for any integer, and a carrier's own code may have a zero.
test "a flight has one spelling, however it's padded" (zeros: u8, number: u64, is_huge: Bool) {
  carrier = each("BA", "B0", "0B")
  digits = if is_huge { "1{number.zero_pad(30)}" } else { "{number}" }
  expect standard("JFK {carrier}{"0".repeat(zeros)}{digits} 01MAR27 LHR")
    == "JFK {carrier}{digits} 01MAR27 LHR"
}
