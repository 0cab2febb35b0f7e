test "the connection limit is in hours" {
  expect parse(`{"program": "P", "max_connection_hours": 4}`).max_connection() == 240m
}

test "a rule that's missing, misspelled, repeated or out of range is refused" {
  rest = each(
    "",
    `, "max_connection_hours": 24, "journeys": ["return"]`,
    `, "max_connection_hours": -1`,
    `, "max_connection_hours": 24, "max_segment": 4`,
    `, "max_connection_hours": 24, "max_connection_hours": 4`,
  )
  expect parse(`{"program": "P"` + rest + "}") fails :malformed(_)
}
