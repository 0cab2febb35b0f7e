{
  "program": "Example Miles",
  "max_connection_hours": 24
}
