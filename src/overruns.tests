import ./samples { legs_of, sector }

fn too_long_in(text: Str) -> Sector? { first_too_long(legs_of(text)) }

// New York is 190 miles from Boston, so the limit is 7h 31m. The clocks there go back on the 7th.
test "a flight is too long only from its latest takeoff to its earliest landing" {
  (longest, too_long) = each(
    ("01MAR27 0800-1531", "01MAR27 0800-1532"),
    ("01MAR27+1", "01MAR27+2"),
    ("07NOV27 0130-0901", "07NOV27 0130-0902"),
    ("06NOV27 1759-0130+1", "06NOV27 1758-0130+1"),
  )
  expect too_long_in("JFK AA {longest} BOS") is none
  expect too_long_in("JFK AA {too_long} BOS") == sector("JFK", "BOS")
}

test "a flight that lacks its -1 is too long if it has times" {
  expect too_long_in("AKL QF 02MAR27 {each("", "1000-1945-1")} HNL") is none
  expect too_long_in("AKL QF 02MAR27 1000-1945 HNL") == sector("AKL", "HNL")
}
