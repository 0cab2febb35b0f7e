// Reads and writes a routing's dates, such as 01MAR27, and finds the year of one that has none.
// Throughout, `previous` is the previous flight's date, which the first flight lacks.
import time

// Why a date that's written properly can't be used.
pub type DateError =
  | no_such_date
  | first_date_lacks_year
  | not_in_twelve_months(previous: time.Date)

// `word` is the date as it was written, with any day mark.
pub fn DateError.message(self, word: Str) -> Text {
  match self {
    :no_such_date => "there's no such date as \"{word}\""
    :first_date_lacks_year => "the first date needs its year, as in 01MAR27, but found \"{word}\""
    :not_in_twelve_months(previous) =>
      "there's no \"{word}\" in the twelve months from the day before {format_date(previous)}"
  }
}

fn month_code(month: time.Month) -> Text {
  time.month_names[month - 1].first_bytes(3).upper_ascii()
}

// A date that's written properly, but may not exist.
pub type WrittenDate =
  | with_year(year: Int, month: Int, day: Int)
  | without_year(month: time.Month, day: Int)

// Reads 1MAR27, 01MAR27, 01MAR2027, 2027-03-01, 1MAR or 01MAR.
pub fn parse(text: Str) -> WrittenDate? {
  if text.has('-') { return parse_iso_date(text) }
  for month in 1..=12 {
    (digits, some(year)) = text.cut_text(month_code(month)) else continue
    if digits.size > 2 or year.size is not 0 | 2 | 4 { return none }
    day = try digits.parse_digits(10)
    if year.is_empty() { return WrittenDate.without_year(month, day) }
    century = if year.size == 2 { 2000 } else { 0 }
    return WrittenDate.with_year(century + try year.parse_digits(10), month, day)
  }

  none
}

// time.Date.parse wouldn't tell a date that doesn't exist from a word that's no date.
fn parse_iso_date(text: Str) -> WrittenDate? {
  [year, month, day] = text.split('-').list() else return none
  if (year.size, month.size, day.size) != (4, 2, 2) { return none }
  WrittenDate.with_year(
    try year.parse_digits(10),
    try month.parse_digits(10),
    try day.parse_digits(10),
  )
}

// Returns the date that's meant.
pub fn WrittenDate.resolve(self, previous: time.Date?) -> time.Date {
  match self {
    :with_year(year, month, day) => time.Date.of(year, month, day) else fail DateError.no_such_date
    :without_year(month, day) => {
      before = previous else fail DateError.first_date_lacks_year
      date_following(before, month, day) else fail DateError.not_in_twelve_months(before)
    }
  }
}

// The date is no sooner than the day before `previous`, and before that day's anniversary.
spec fn is_in_twelve_months(date: time.Date, previous: time.Date) -> Bool {
  start = previous.plus_days(-1) else return date.year == 0 and (date.month < 12 or date.day < 31)
  start <= date and (date.year - 1, date.month, date.day) < (start.year, start.month, start.day)
}

// Finds a day and month in the twelve months that begin on the day before `previous`. They begin
// that early because a flight over the date line can land the day before it left.
fn date_following(previous: time.Date, month: time.Month, day: Int) -> time.Date? {
  claim every date: time.Date {
    (result == date)
      == (date.month == month and date.day == day and is_in_twelve_months(date, previous))
  }

  // Nobody is sent back in time by more than the date line allows, or kept away for over a year.
  claim if result is some(date) { -1 <= time.days_between(previous, date) <= 364 }

  // A flight that's really within 363 days is never put in another year, or refused.
  claim every date: time.Date {
    if date.month == month and date.day == day and -1 <= time.days_between(previous, date) <= 363 {
      result == date
    }
  }

  // This isn't a Date, since the calendar's first day has none before it.
  (year, start) = match previous.plus_days(-1) {
    some(eve) => (Int(eve.year), (Int(eve.month), Int(eve.day)))
    none => (-1, (12, 31))
  }

  time.Date.of(if (Int(month), day) >= start { year } else { year + 1 }, month, day)
}

fn format_day_and_month(date: time.Date) -> Text {
  "{date.day.zero_pad(2)}{month_code(date.month)}"
}

pub fn format_date(date: time.Date) -> Text {
  year = if 2000 <= date.year <= 2099 {
    (date.year - 2000).zero_pad(2)
  } else {
    date.year.zero_pad(4)
  }

  "{format_day_and_month(date)}{year}"
}

// A date keeps its year if it would be read as another date without it, or refused.
fn keeps_year(date: time.Date, previous: time.Date?) -> Bool {
  claim result == not (previous is some(before) and is_in_twelve_months(date, before))

  before = previous else return true
  date_following(before, date.month, date.day) != date
}

// Writes a date for the standard routing.
pub fn format_after(date: time.Date, previous: time.Date?) -> Text {
  if keeps_year(date, previous) { format_date(date) } else { format_day_and_month(date) }
}
