// Dates are tried inside whole routings, so that each is given the right previous flight.
import ./routing { standard }

test "a date has to exist" {
  opening = each("LHR", "JFK BA 01FEB27 LHR")
  date = each("29FEB27", "00MAR27", "99MAR27", "29FEB2100", "2027-13-01")
  expect routing.parse("{opening} BA {date} JFK") fails :bad_date(:no_such_date, _)
}

test "a date has to be written properly" {
  date = each("MAR27", "01MAR027", "01MAR27+10", "2027-4-31", "27-04-31", "2027-+4-30")
  expect routing.parse("JFK BA {date} LHR") fails :unexpected(:first_date, _)
}

test "the first date needs its year" {
  date = each("01MAR", "1MAR", "01MAR+1", "29FEB")
  expect routing.parse("JFK BA {date} LHR BA 10MAR27 JFK") fails :bad_date(
    :first_date_lacks_year, _,
  )
}

test "a later date needs its day and its month" {
  date = each("MAR", "10", "10MRA", "010MAR", "+1MAR", "10MAR2", "10MAR+10", "03-10")
  expect routing.parse("JFK BA 01MAR27 LHR BA {date} JFK") fails :unexpected(:later_date, _)
}

// Returns why a routing is refused that ends with this word as a date, and an airport.
fn complaint_about(word: Str, is_first: Bool) -> Text? {
  opening = if is_first { "LHR" } else { "JFK BA 01MAR27 LHR" }
  _ = routing.parse("{opening} BA {word} JFK") catch e { return e.message() }
  none
}

// Months and days are drawn near their limits, on both sides.
type DrawnYear = Int where 0 <= it <= 9999
type DrawnMonth = Int where 0 <= it <= 13
type DrawnDay = Int where 0 <= it <= 33

test "a date with its year is read if it exists, and is otherwise said not to" (
  year: DrawnYear,
  month: DrawnMonth,
  day: DrawnDay,
  is_first: Bool,
) {
  var spellings: List<(Int, Text)> = [
    (year, "{year.zero_pad(4)}-{month.zero_pad(2)}-{day.zero_pad(2)}"),
  ]
  if time.Month.of(month) is some(known) {
    spellings.push((year, "{day}{month_code(known)}{year.zero_pad(4)}"))
    spellings.push(
      (2000 + year % 100, "{day.zero_pad(2)}{month_code(known)}{(year % 100).zero_pad(2)}")
    )
  }

  for (meant, date) in spellings {
    for word in [date, "{date}+1"] {
      expect complaint_about(word, is_first)
        == if time.Date.of(meant, month, day) is none {
          some("there's no such date as \"{word}\"")
        } else {
          none
        }
    }
  }
}

test "a word that's no date is asked for a year on the first flight only" (
  position: u8,
  is_first: Bool,
) {
  date = each("10MAR", "10MAR27", "31APR2027", "2027-03-10", "2027-04-31")
  at = Int(position) % date.size
  word = "{date[..at]}{each("Q", ".", "é")}{date[at + 1..]}"
  wanted = if is_first { "a date with its year, such as 01MAR27" } else { "a date, such as 10MAR" }
  expect complaint_about(word, is_first) == "expected {wanted}, but found \"{word}\""
}

fn dates_in(text: Str) -> List<Text> { routing.parse(text).map(flight => "{flight.schedule.date}") }

test "a date with no year is in the twelve months from the day before the previous flight" {
  (previous, date, expected) = each(
    ("28DEC27", "05JAN", "2028-01-05"),
    ("28DEC27", "28DEC", "2027-12-28"),
    ("28DEC27", "27DEC", "2027-12-27"),
    ("28DEC27", "26DEC", "2028-12-26"),
    ("01MAR27", "5mar", "2027-03-05"),
    ("01JAN28", "31DEC", "2027-12-31"),
    ("01JAN28", "30DEC", "2028-12-30"),
    ("01MAR27", "28FEB", "2027-02-28"),
    ("02MAR27", "29FEB", "2028-02-29"),
    ("01MAR28", "29FEB", "2028-02-29"),
    ("01MAR28", "28FEB", "2029-02-28"),
    ("28DEC99", "05JAN", "2100-01-05"),
    ("01JAN0000", "30DEC", "0000-12-30"),
    ("01JUN9999", "31DEC", "9999-12-31"),
  )
  expect dates_in("JFK BA {previous} LHR BA {date} JFK")[1] == expected
}

test "a date that those twelve months lack is refused" {
  (previous, date) = each(
    ("01MAR27", "31APR"),
    ("01MAR27", "00MAR"),
    ("01MAR27", "99MAR"),
    ("01MAR27", "29FEB"),
    ("02MAR28", "29FEB"),
    ("01JUN99", "29FEB"),
    ("01JAN0000", "31DEC"),
    ("01JUN9999", "01JAN"),
  )
  expect routing.parse("JFK BA {previous} LHR BA {date} JFK") fails :bad_date(
    :not_in_twelve_months(_),
    _,
  )
}

test "a year comes from the previous departure, however that's written and whenever it lands" {
  expect dates_in("JFK BA 1NOV27 LHR BA 1OCT+9 JFK BA 30SEP LHR//CDG AF 1MAY31 JFK BA 1APR LHR")
    == ["2027-11-01", "2028-10-01", "2028-09-30", "2031-05-01", "2032-04-01"]
}

test "times and day marks follow a date with no year" {
  ending = each("+1", "-1", "+0", " 1830-0630+1", " 18:30-21:15")
  expect routing.parse("JFK BA 01MAR27 LHR BA 10MAR{ending} JFK")
    == routing.parse("JFK BA 01MAR27 LHR BA 10MAR27{ending} JFK")
}

test "the standard spelling has a year on its first date only" {
  later = each("05JAN28", "5jan2028", "2028-01-05", "5jan")
  expect standard("JFK BA 28DEC27 LHR BA {later} JFK") == "JFK BA 28DEC27 LHR BA 05JAN JFK"
  expect standard("JFK BA 1NOV27 LHR BA 1OCT28 JFK BA 1SEP29 LHR")
    == "JFK BA 01NOV27 LHR BA 01OCT JFK BA 01SEP LHR"
}

test "a later date keeps its year just when it wouldn't read back without it" {
  (previous, date, expected) = each(
    ("10MAR27", "08MAR27", "08MAR27"),
    ("10MAR27", "09MAR27", "09MAR"),
    ("10MAR27", "08MAR28", "08MAR"),
    ("10MAR27", "09MAR28", "09MAR28"),
    ("10MAR27", "11MAR2127", "11MAR2127"),
    ("01MAR27", "29FEB28", "29FEB28"),
    ("02MAR27", "29FEB28", "29FEB"),
  )
  expect standard("JFK BA {previous} LHR BA {date} JFK")
    == "JFK BA {previous} LHR BA {expected} JFK"
}

test "a year that's kept puts none on the dates after it" {
  expect standard("JFK BA 1MAR27 LHR BA 10MAR28 CDG AF 12MAR28 JFK")
    == "JFK BA 01MAR27 LHR BA 10MAR28 CDG AF 12MAR JFK"
}

// The slow way to find a year: turns the calendar's pages until a year has gone by.
fn twelve_months_from(start: time.Date) -> List<time.Date> {
  var dates = List<time.Date>(), date = start
  while (date.year - 1, date.month, date.day) < (start.year, start.month, start.day) {
    dates.push(date)
    date = date.plus_days(1) else break
  }

  dates
}

test "leaving out a year is the same as writing in the one on the calendar" (days: u16) {
  start = time.Date.from_day_number(days)
  previous = start.plus_days(1) else panic("it's far from the calendar's end")
  calendar = twelve_months_from(start)
  for at, month in "JAN FEB MAR APR MAY JUN JUL AUG SEP OCT NOV DEC".words().list() {
    for day in [1, start.day - 1, start.day, start.day + 1, 29, 31] {
      short = "JFK BA {previous} LHR BA {day}{month} JFK"
      match calendar.first_where(date => date.month == at + 1 and date.day == day) {
        some(date) =>
          expect routing.parse(short) == routing.parse("JFK BA {previous} LHR BA {date} JFK")
        none => expect routing.parse(short) fails :bad_date(:not_in_twelve_months(_), _)
      }
    }
  }
}

// Dates that are drawn freely are seldom near either end of the twelve months.
type DaysOff = Int where -3 <= it <= 3

test "dates that are about a day or a year apart read back the same" (
  first: u16,
  gaps: List<(Bool, DaysOff)>,
) {
  var date = time.Date.from_day_number(first), text = "JFK BA {date} LHR"
  for (is_year_later, days) in gaps {
    date = date.plus_days(days + if is_year_later { 365 } else { 0 }) else break
    text.add(" // JFK BA {date} LHR")
  }

  expect routing.parse(standard(text)) == routing.parse(text)
}
