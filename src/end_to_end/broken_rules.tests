// How the report lists the rules that a trip breaks.
import server/scenarios { CommandResult }
import ../main { check, check_under, with_tool }

test "every broken rule is listed, and the exit code is 1" with scenarios {
  with_tool(() => {
    expect check("JFK BA 01APR27 xLHR // CDG AF 05APR27 FRA // FCO AZ 09APR27 DEL")
      == CommandResult {
        exit_code: 1,
        stdout: """
          Routing:     JFK BA 01APR27 LHR // CDG AF 05APR FRA // FCO AZ 09APR DEL
          Journey:     one way from New York to Delhi
          Turnaround:  none
          Segments:    3 flown
          Overland:    2: LHR // CDG, FRA // FCO
          Stopovers:   2: LHR // CDG (at least 2d 7h 25m), FRA // FCO (at least 3d 1m)
          Connections: 0
          Flagged:     LHR // CDG is marked x, but is too long for a connection (at least 2d 7h 25m)
          Broken:      max_stopovers: 2 stopovers, and the limit is 1
          Broken:      max_one_way_stopovers: 2 stopovers on a one-way trip, and the limit is 0
          Broken:      max_overland_gaps: 2 overland gaps between cities, and the limit is 1
          Result:      not valid for Example Miles, 3 rules broken

          """,
      }
  })
}

test "a trip that's open at both ends is told of each" with scenarios {
  with_tool(() => {
    expect check_under(
      [
        `"max_segments": 3`,
        `"max_overland_gaps": 0`,
        `"max_open_jaws": 1`,
        `"open_jaws_within_zone": true`,
        `"no_home_zone_stopovers": true`,
      ],
      "bos aa 1jun27 08:00-09:30 jfk ba 4jun 0800-2000 x/lhr//lgw ba 5jun 0900-1230 fco // dxb "
        + "qr 15jun 0200-1000 mia",
    )
      == CommandResult {
        exit_code: 1,
        stdout: """
          Routing:     BOS AA 01JUN27 0800-0930 JFK BA 04JUN 0800-2000 xLHR // LGW BA 05JUN 0900-1230 FCO // DXB QR 15JUN 0200-1000 MIA
          Journey:     open jaw from Boston to Rome, back from Dubai to Miami
          Turnaround:  FCO // DXB (9d 11h 30m)
          Segments:    4 flown
          Overland:    2: LHR // LGW, FCO // DXB
          Stopovers:   1: JFK (2d 22h 30m)
          Connections: 1: LHR // LGW (13h)
          Broken:      max_segments: 4 flown segments, and the limit is 3
          Broken:      max_overland_gaps: 1 overland gap between cities, and the limit is 0
          Broken:      max_open_jaws: 2 open jaws, and the limit is 1
          Broken:      open_jaws_within_zone: Rome is in Europe, but Dubai is in Middle East
          Broken:      no_home_zone_stopovers: the stopover at JFK is in North America
          Result:      not valid for Example Miles, 5 rules broken

          """,
      }
  })
}

test "every stop is listed, and a rule that's broken twice counts once" with scenarios {
  with_tool(() => {
    expect check(
      "JFK BA 01APR27 0800-2000 LHR LH 05APR27 0900-1130 xFRA // CDG AF 06APR27 0900-1100 FCO "
        + "LH 09APR27 0900-0940 LHR BA 12APR27 0900-1200 xBOS AA 12APR27 1400-1500 JFK"
    ).stdout.lines()[1..]
      == [
        "Journey:     round trip from New York to Rome",
        "Turnaround:  FCO (2d 22h)",
        "Segments:    6 flown",
        "Overland:    1: FRA // CDG",
        "Stopovers:   2: LHR (3d 13h), LHR (2d 23h 20m)",
        "Connections: 2: FRA // CDG (21h 30m), BOS (2h)",
        "Broken:      max_stopovers: 2 stopovers, and the limit is 1",
        "Broken:      carriers: LHR-FRA is on LH, which isn't allowed",
        "Broken:      carriers: FCO-LHR is on LH, which isn't allowed",
        "Result:      not valid for Example Miles, 2 rules broken",
      ]
  })
}

test "a rule that's listed twice adds no line, but a second stop does" with scenarios {
  with_tool(() => {
    expect check_under(
      [
        `"no_stopover_zones": ["Hawaii", "Hawaii"]`,
        `"forbidden_transits": [{"between": ["North America", "Asia"], "via": ["Hawaii", "Hawaii"]}, `
          + `{"between": ["Asia", "North America"], "via": ["Hawaii"]}]`,
        `"blackouts": [{"from": "2027-03-01", "to": "2027-03-02"}, `
          + `{"from": "2027-03-01", "to": "2027-03-02"}]`,
      ],
      "LAX AA 01MAR27 0800-1200 HNL JL 06MAR27 1200-1600+1 NRT JL 16MAR27 2000-0800 HNL AA 21MAR27 0800-1530 LAX",
    )
      == CommandResult {
        exit_code: 1,
        stdout: """
          Routing:     LAX AA 01MAR27 0800-1200 HNL JL 06MAR 1200-1600+1 NRT JL 16MAR 2000-0800 HNL AA 21MAR 0800-1530 LAX
          Journey:     round trip from Los Angeles to Tokyo
          Turnaround:  NRT (9d 4h)
          Segments:    4 flown
          Overland:    0
          Stopovers:   2: HNL (5d), HNL (5d)
          Connections: 0
          Broken:      no_stopover_zones: the stopover at HNL is in Hawaii
          Broken:      no_stopover_zones: the stopover at HNL is in Hawaii
          Broken:      forbidden_transits: the outbound from North America to Asia passes through Hawaii at HNL
          Broken:      forbidden_transits: the return from Asia to North America passes through Hawaii at HNL
          Broken:      blackouts: LAX-HNL leaves on 01MAR27, in the blackout from 01MAR27 to 02MAR27
          Result:      not valid for Example Miles, 3 rules broken

          """,
      }
  })
}
