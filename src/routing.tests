fn standard(text: Str) -> Text { format(parse(text)) }

test "every spelling has one standard form" {
  connection = each("xLHR", "x LHR", "X/LHR", "xlhr")
  date = each("1mar27", "01MAR2027", "2027-03-01")
  times = each("1830-0630+1", "18:30-06:30+1")
  expect standard(" jfk  ba178 {date}\t{times} {connection} b6 2mar27 cdg//fco az 9mar27+1 jfk\n")
    == "JFK BA178 01MAR27 1830-0630+1 xLHR B6 02MAR CDG // FCO AZ 09MAR+1 JFK"
}

test "a flight number has no leading zeros" {
  expect standard("JFK BA0178 01MAR27 LHR") == "JFK BA178 01MAR27 LHR"
  expect standard("JFK BA000 01MAR27 LHR") == "JFK BA0 01MAR27 LHR"
}

test "an overland gap is no flight" {
  flights = parse("JFK BA 01MAR27 LHR // CDG AF 09MAR27 JFK")
  expect flights.map(flight => "{flight.origin}-{flight.destination}") == ["JFK-LHR", "CDG-JFK"]
}

test "either side of a gap may have the x" {
  gap = each("xLHR//LGW", "LHR//xLGW", "xLHR // xLGW")
  expect standard("JFK BA 01MAR27 {gap} BA 01MAR27 FCO")
    == "JFK BA 01MAR27 xLHR // LGW BA 01MAR FCO"
}

test "each x is on its own stop, and no later one" {
  (first, second, third) = (each("x", ""), each("x", ""), each("x", ""))
  gap = each("", "//ORY")
  flights =
    parse("JFK BA 1MAR27 {first}LHR BA 1MAR27 {second}CDG{gap} BA 1MAR27 {third}FCO BA 1MAR27 ATH")
  expect flights.map(flight => flight.follows_x)
    == [false, first == "x", second == "x", third == "x"]
}

test "a code that starts with X isn't taken for a connection" {
  text = "XIY X3 01MAR27 XMN XQ 05MAR xXIY MU 05MAR XRY"
  expect parse(text).map(flight => flight.follows_x) == [false, false, true]
  expect standard(text) == text
}

test "a flight may land the day before it leaves" {
  expect parse("HND NH 02MAR27 0030-1230-1 HNL")[0].schedule.day_mark == -1
  expect standard("HND NH 2027-03-02-1 HNL") == "HND NH 02MAR27-1 HNL"
}

test "a day mark for the same date is kept as +0, unless the flight has times" {
  (date, day_mark) = (each("01MAR27", "2027-03-01"), each("+0", "-0"))
  expect standard("JFK BA {date}{day_mark} LHR") == "JFK BA 01MAR27+0 LHR"
  expect standard("JFK BA {date} 0900-2100{day_mark} LHR") == "JFK BA 01MAR27 0900-2100 LHR"
  expect standard("JFK BA {date} LHR") == "JFK BA 01MAR27 LHR"
}

test "a routing that can't be read says why" {
  expect parse("") fails :ends_early(:airport)
  expect parse("JFK") fails :ends_early(:carrier)
  expect parse("JFK BA") fails :ends_early(:first_date)
  expect parse("JFK BA 01MAR27") fails :ends_early(:airport)
  expect parse("JFK LHR") fails :unexpected(:carrier, "LHR")
  expect parse("JFK 01MAR27 LHR") fails :unexpected(:carrier, "01MAR27")
  expect parse("JFKK BA 01MAR27 LHR") fails :unexpected(:airport, "JFKK")
  expect parse("JFK Bé 01MAR27 LHR") fails :unexpected(:carrier, "Bé")
  expect parse("JFK BA 01MAR27 LHR // CDG // FCO AZ 09MAR27 JFK") fails :unexpected(:carrier, "//")
  expect parse("xJFK BA 01MAR27 LHR") fails :x_at_end("JFK")
  expect parse("JFK BA 01MAR27 xLHR") fails :x_at_end("LHR")
  expect parse("// JFK BA 01MAR27 LHR") fails :gap_at_end
  expect parse("JFK BA 01MAR27 LHR // CDG") fails :gap_at_end
  expect parse("JFK BA 01MAR27 JFK") fails :flight_to_itself("JFK")
}

test "a date has to exist" {
  opening = each("LHR", "JFK BA 01FEB27 LHR")
  date = each("29FEB27", "00MAR27", "99MAR27", "29FEB2100", "2027-13-01")
  expect parse("{opening} BA {date} JFK") fails :not_on_calendar(_)
}

test "a date has to be written properly" {
  date = each("MAR27", "01MAR027", "01MAR27+10", "2027-4-31", "27-04-31", "2027-+4-30")
  expect parse("JFK BA {date} LHR") fails :unexpected(:first_date, _)
}

test "the first date needs its year" {
  date = each("01MAR", "1MAR", "01MAR+1", "29FEB")
  expect parse("JFK BA {date} LHR BA 10MAR27 JFK") fails :needs_year(_)
}

test "a later date needs its day and its month" {
  date = each("MAR", "10", "10MRA", "010MAR", "+1MAR", "10MAR2", "10MAR+10", "03-10")
  expect parse("JFK BA 01MAR27 LHR BA {date} JFK") fails :unexpected(:later_date, _)
}

// Returns why a routing is refused that ends with this word as a date, and an airport.
fn complaint_about(word: Str, is_first: Bool) -> Text? {
  opening = if is_first { "LHR" } else { "JFK BA 01MAR27 LHR" }
  _ = parse("{opening} BA {word} JFK") catch e { return e.message() }
  none
}

// Months and days are drawn near their limits, on both sides.
type DrawnYear = Int where 0 <= it <= 9999
type DrawnMonth = Int where 0 <= it <= 13
type DrawnDay = Int where 0 <= it <= 33

test "a date with its year is read if it exists, and is otherwise said not to" (
  year: DrawnYear,
  month: DrawnMonth,
  day: DrawnDay,
  is_first: Bool,
) {
  var spellings: List<(Int, Text)> = [
    (year, "{year.zero_pad(4)}-{month.zero_pad(2)}-{day.zero_pad(2)}"),
  ]
  if time.Month.of(month) is some(known) {
    spellings.push((year, "{day}{month_code(known)}{year.zero_pad(4)}"))
    spellings.push(
      (2000 + year % 100, "{day.zero_pad(2)}{month_code(known)}{(year % 100).zero_pad(2)}")
    )
  }

  for (meant, date) in spellings {
    for word in [date, "{date}+1"] {
      expect complaint_about(word, is_first)
        == if time.Date.of(meant, month, day) is none {
          some("there's no such date as \"{word}\"")
        } else {
          none
        }
    }
  }
}

test "a word that's no date is asked for a year on the first flight only" (
  position: u8,
  is_first: Bool,
) {
  date = each("10MAR", "10MAR27", "31APR2027", "2027-03-10", "2027-04-31")
  at = Int(position) % date.size
  word = "{date[..at]}{each("Q", ".", "é")}{date[at + 1..]}"
  wanted = if is_first { "a date with its year, such as 01MAR27" } else { "a date, such as 10MAR" }
  expect complaint_about(word, is_first) == "expected {wanted}, but found \"{word}\""
}

fn dates_in(text: Str) -> List<Text> { parse(text).map(flight => "{flight.schedule.date}") }

test "a date with no year is in the twelve months from the day before the previous flight" {
  (previous, date, expected) = each(
    ("28DEC27", "05JAN", "2028-01-05"),
    ("28DEC27", "28DEC", "2027-12-28"),
    ("28DEC27", "27DEC", "2027-12-27"),
    ("28DEC27", "26DEC", "2028-12-26"),
    ("01MAR27", "5mar", "2027-03-05"),
    ("01JAN28", "31DEC", "2027-12-31"),
    ("01JAN28", "30DEC", "2028-12-30"),
    ("01MAR27", "28FEB", "2027-02-28"),
    ("02MAR27", "29FEB", "2028-02-29"),
    ("01MAR28", "29FEB", "2028-02-29"),
    ("01MAR28", "28FEB", "2029-02-28"),
    ("28DEC99", "05JAN", "2100-01-05"),
    ("01JAN0000", "30DEC", "0000-12-30"),
    ("01JUN9999", "31DEC", "9999-12-31"),
  )
  expect dates_in("JFK BA {previous} LHR BA {date} JFK")[1] == expected
}

test "a date that those twelve months lack is refused" {
  (previous, date) = each(
    ("01MAR27", "31APR"),
    ("01MAR27", "00MAR"),
    ("01MAR27", "99MAR"),
    ("01MAR27", "29FEB"),
    ("02MAR28", "29FEB"),
    ("01JUN99", "29FEB"),
    ("01JAN0000", "31DEC"),
    ("01JUN9999", "01JAN"),
  )
  expect parse("JFK BA {previous} LHR BA {date} JFK") fails :no_such_date(_, _)
}

test "a year comes from the previous departure, however that's written and whenever it lands" {
  expect dates_in("JFK BA 1NOV27 LHR BA 1OCT+9 JFK BA 30SEP LHR//CDG AF 1MAY31 JFK BA 1APR LHR")
    == ["2027-11-01", "2028-10-01", "2028-09-30", "2031-05-01", "2032-04-01"]
}

test "times and day marks follow a date with no year" {
  ending = each("+1", "-1", "+0", " 1830-0630+1", " 18:30-21:15")
  expect parse("JFK BA 01MAR27 LHR BA 10MAR{ending} JFK")
    == parse("JFK BA 01MAR27 LHR BA 10MAR27{ending} JFK")
}

test "the standard spelling has a year on its first date only" {
  later = each("05JAN28", "5jan2028", "2028-01-05", "5jan")
  expect standard("JFK BA 28DEC27 LHR BA {later} JFK") == "JFK BA 28DEC27 LHR BA 05JAN JFK"
  expect standard("JFK BA 1NOV27 LHR BA 1OCT28 JFK BA 1SEP29 LHR")
    == "JFK BA 01NOV27 LHR BA 01OCT JFK BA 01SEP LHR"
}

test "a later date keeps its year just when it wouldn't read back without it" {
  (previous, date, expected) = each(
    ("10MAR27", "08MAR27", "08MAR27"),
    ("10MAR27", "09MAR27", "09MAR"),
    ("10MAR27", "08MAR28", "08MAR"),
    ("10MAR27", "09MAR28", "09MAR28"),
    ("10MAR27", "11MAR2127", "11MAR2127"),
    ("01MAR27", "29FEB28", "29FEB28"),
    ("02MAR27", "29FEB28", "29FEB"),
  )
  expect standard("JFK BA {previous} LHR BA {date} JFK")
    == "JFK BA {previous} LHR BA {expected} JFK"
}

test "a year that's kept puts none on the dates after it" {
  expect standard("JFK BA 1MAR27 LHR BA 10MAR28 CDG AF 12MAR28 JFK")
    == "JFK BA 01MAR27 LHR BA 10MAR28 CDG AF 12MAR JFK"
}

// The slow way to find a year: turns the calendar's pages until a year has gone by.
fn twelve_months_from(start: time.Date) -> List<time.Date> {
  var dates = List<time.Date>(), date = start
  while (date.year - 1, date.month, date.day) < (start.year, start.month, start.day) {
    dates.push(date)
    date = date.plus_days(1) else break
  }

  dates
}

test "leaving out a year is the same as writing in the one on the calendar" (days: u16) {
  start = time.Date.from_day_number(days)
  previous = start.plus_days(1) else panic("it's far from the calendar's end")
  calendar = twelve_months_from(start)
  for at, month in "JAN FEB MAR APR MAY JUN JUL AUG SEP OCT NOV DEC".words().list() {
    for day in [1, start.day - 1, start.day, start.day + 1, 29, 31] {
      short = "JFK BA {previous} LHR BA {day}{month} JFK"
      match calendar.first_where(date => date.month == at + 1 and date.day == day) {
        some(date) => expect parse(short) == parse("JFK BA {previous} LHR BA {date} JFK")
        none => expect parse(short) fails :no_such_date(_, _)
      }
    }
  }
}

test "times come as a pair" {
  times = each("1830", "1830-", "2400-0630", "1860-0630", "830-0930", "18.30-06.30")
  expect parse("JFK BA 01MAR27 {times} LHR") fails :unexpected(:times, _)
}

type Code = jfk | lhr | xiy | xxx
type Minute = Int where 0 <= it < 1440

// A flight with any airports and any schedule, whether or not it could be flown.
data DrawnFlight {
  origin: Code,
  destination: Code,
  number: u16?,
  date: time.Date,
  times: (Minute, Minute)?,
  day_mark: DayMark?,
  follows_x: Bool,
}

fn Code.airport(self) -> AirportCode {
  AirportCode.of(@name.upper_ascii()) else panic("it's a code")
}

fn clock(minute: Minute) -> time.TimeOfDay {
  time.TimeOfDay.from_ms_since_midnight(minute * 60_000)
}

// Times already say that a flight lands on the same date, so the standard spelling drops their +0.
fn without_idle_day_mark(flight: Flight) -> Flight {
  if flight.schedule.times is none or flight.schedule.day_mark != 0 { return flight }
  Flight { ..flight, schedule: Schedule { ..flight.schedule, day_mark: none } }
}

test "the standard spelling reads back as the same flights" (drawn: List<DrawnFlight>) {
  var flights = List<Flight>()
  for one in drawn.filter(one => one.origin != one.destination) {
    times = one.times.map(pair => Times { departure: clock(pair.0), arrival: clock(pair.1) })
    flights.push(Flight {
      origin: one.origin.airport(),
      destination: one.destination.airport(),
      carrier: "X3",
      number: one.number.map(number => "{number}") else "",
      schedule: Schedule { date: one.date, times, day_mark: one.day_mark },
      follows_x: one.follows_x and not flights.is_empty(),
    })
  }

  if not flights.is_empty() {
    expect parse(format(flights)) == flights.map(without_idle_day_mark)
  }
}

// Dates that are drawn freely are seldom near either end of the twelve months.
type DaysOff = Int where -3 <= it <= 3

test "dates that are about a day or a year apart read back the same" (
  first: u16,
  gaps: List<(Bool, DaysOff)>,
) {
  var date = time.Date.from_day_number(first), text = "JFK BA {date} LHR"
  for (is_year_later, days) in gaps {
    date = date.plus_days(days + if is_year_later { 365 } else { 0 }) else break
    text.add(" // JFK BA {date} LHR")
  }

  expect parse(standard(text)) == parse(text)
}

test "a damaged routing is refused, or reads back the same" (position: u16, damage: Text) {
  text = "JFK BA178 01MAR27 18:30-0630+1 x/LHR B6 2027-03-02-1 CDG//FCO AZ 9MAR2027 JFK AA 5APR BOS"
  at = Int(position) % text.size
  flights = parse("{text[..at]}{damage}{text[at + 1..]}") catch _ { return }
  expect parse(format(flights)) == flights.map(without_idle_day_mark)
}

// Reading back can't catch a slip that both directions make, such as a month in the wrong place.
test "a routing means what it says" {
  expect parse("jfk ba0178 2mar27 1835-0610+1 xlhr//lgw u2 3mar2027 fco") == [
    Flight {
      origin: "JFK",
      destination: "LHR",
      carrier: "BA",
      number: "178",
      schedule: Schedule {
        date: time.Date { year: 2027, month: 3, day: 2 },
        times: Times { departure: clock(18 * 60 + 35), arrival: clock(6 * 60 + 10) },
        day_mark: 1,
      },
    },
    Flight {
      origin: "LGW",
      destination: "FCO",
      carrier: "U2",
      schedule: Schedule { date: time.Date { year: 2027, month: 3, day: 3 } },
      follows_x: true,
    },
  ]

  for at, month in "JAN FEB MAR APR MAY JUN JUL AUG SEP OCT NOV DEC".words().list() {
    expect parse("JFK BA 28{month}99 LHR")[0].schedule.date == time.Date.of(2099, at + 1, 28)
  }
}

// A number may be too long for any integer, and a carrier's own code may have a zero.
test "a flight has one spelling, however it's padded" (zeros: u8, number: u64, is_huge: Bool) {
  carrier = each("BA", "B0", "0B")
  digits = if is_huge { "1{number.zero_pad(30)}" } else { "{number}" }
  expect standard("JFK {carrier}{"0".repeat(zeros)}{digits} 01MAR27 LHR")
    == "JFK {carrier}{digits} 01MAR27 LHR"
}
