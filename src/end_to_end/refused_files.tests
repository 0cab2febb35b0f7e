// Each refusal of the airports file or the rules file.
import server/scenarios { run_command, write_file }
import ../main { check, check_under, refusal, with_tool }
import ../samples

test "a bad file is named" with scenarios {
  with_tool(() => {
    expect run_command("-a lost.csv -r rules.json") == refusal("lost.csv: no such file or folder")
    write_file("rules.json", `{"program": "P", "max_connection_hours": -1}`)
    expect check("") == refusal(`rules.json: "max_connection_hours": can't be negative`)
    write_file("airports.csv", samples.airports_file + "Luton,LHR,Europe,UTC,0,0".bytes)
    expect check("") == refusal("airports.csv: LHR is listed twice")
  })
}

test "each refusal of a file names what's wrong" with scenarios {
  (row, message) = each(
    ("Oslo,ENGM,Europe,UTC,0,0", `Oslo's airport "ENGM" isn't three letters`),
    ("london,LTN,Europe,UTC,0,0", "london has two rows: list a city's airports in one"),
    ("Oslo,OSL,Europe,Oslo,0,0", `Oslo's time zone "Oslo" isn't one such as Europe/London`),
    ("Oslo,OSL,EUROPE,UTC,0,0", `a zone is spelled both "Europe" and "EUROPE"`),
  )
  with_tool(() => {
    expect check_under([`"no_stopover_zones": ["Mars"]`], "")
      == refusal(`rules.json: no airport is in the zone "Mars"`)
    write_file("airports.csv", samples.airports_file + row.bytes)
    expect check("") == refusal("airports.csv: {message}")
  })
}

test "a longitude that has lost its minus is refused, with its line" with scenarios {
  with_tool(() => {
    write_file("airports.csv", samples.airports_file.utf8_lossy().replace("-118.24", "118.24"))
    expect check_under([`"max_one_way_stopovers": 0`], "JFK AA 01MAR27 LAX AA 10MAR SFO")
      == refusal(
        "airports.csv: Los Angeles's longitude doesn't fit the time zone America/Los_Angeles, on line 7"
      )
  })
}
