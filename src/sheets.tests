import tzdata

const header = "crew,location,call,wrap\n"

fn calls_in(text: Str) -> List<Call> {
  london = tzdata.load("Europe/London") else panic("that's a time zone")
  Sheet.parse(text, Moment.epoch(), london).calls
}

fn refusal(text: Str) -> Text {
  _ = calls_in(text) catch e { return e.reason }
  "accepted"
}

test "a row is a call, which wraps where it starts unless the sheet says otherwise" {
  calls = calls_in("""
    Role, Crew ,location,call,wrap,wrap_location
    focus,"Lee, Ann",Studio,2027-07-08 07:00,2027-07-08 19:00,
    wrangler,Bo,Studio, 2027-07-08 20:00 ,2027-07-09 04:00,Quarry
    """)
  expect calls.map(call => "{call.crew.typed} {call.start} {call.wrap} {call.wrap_location.typed}")
    == [
      "Lee, Ann 2027-07-08T06:00:00.000Z 2027-07-08T18:00:00.000Z Studio",
      "Bo 2027-07-08T19:00:00.000Z 2027-07-09T03:00:00.000Z Quarry",
    ]
}

test "a unit may have no calls, but no output at all isn't a sheet" {
  expect calls_in(header).is_empty()
  expect refusal("") == "there's no crew column"
  expect refusal("crew,location,call\n") == "there's no wrap column"
}

table BadRow | text: Str                                     | reason: Str {
  no_crew    | " ,Studio,2027-01-08 07:00,2027-01-08 19:00"  | "crew is blank"
  no_place   | "Bo,,2027-01-08 07:00,2027-01-08 19:00"       | "location is blank"
  cut_off    | "Bo,Studio,2027-01-08 07:00,2027-01-08 1"     | "wrap isn't like 2027-01-08 06:30"
  no_time    | "Bo,Studio,2027-01-08 07:00,2027-01-08 07:00" | "wrap isn't after call"
  skipped    | "Bo,Studio,2027-03-28 01:30,2027-03-28 09:00" | "call is at a time that the clocks skip"
}

test "one bad row spoils the sheet" {
  bad = each(BadRow.all)
  good = "Ann,Studio,2027-01-08 07:00,2027-01-08 19:00"
  expect refusal("{header}{good}\n{bad.text}\n") == "line 3: {bad.reason}"
}

test "a row that the CSV reader can't take spoils the sheet too" {
  bad = each("Bo,Studio,2027-01-08 07:00", "Bo,Lee,Studio,2027-01-08 07:00,2027-01-08 19:00", `"Bo`)
  good = "Ann,Studio,2027-01-08 07:00,2027-01-08 19:00"
  expect refusal("{header}{good}\n{bad}\n{good}\n") != "accepted"
}

test "two columns with one name are refused, since either could be the one that's meant" {
  expect refusal("crew,location,call,wrap,Wrap\n") != "accepted"
}

test "a time that the clocks show twice is an early call or a late wrap" {
  call = calls_in("{header}Ann,Studio,2027-10-31 01:10,2027-10-31 01:20")[0]
  expect call.wrap - call.start == 70m
}

test "damaged output is read or refused, without a panic" (position: u16, new_byte: u8?) {
  var input = copy "{header}\"Ann\",Studio,0000-01-01 00:00,9999-12-31 23:59\n".bytes
  index = Int(position) % input.size
  if new_byte is some(byte) { input[index] = byte } else { input.truncate(index) }
  _ = refusal(input.utf8_lossy())
}

test "a column that's headed Wrap Location says where people wrap" {
  calls = calls_in("""
    Crew,Location,Call,Wrap,Wrap Location
    Ann,Quarry,2027-01-07 08:00,2027-01-07 19:00,Studio
    """)
  expect calls.map(call => call.wrap_location.typed) == ["Studio"]
}
