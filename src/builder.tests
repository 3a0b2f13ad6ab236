import zone { Zone }
import ./rows { Unreadable }
import ./sheets { Call, Sheet }
import ./travel { Travel }
import ./turnarounds { Booking, RestRules, Turnaround }

const header = "day,scene,location,start,end,crew\n"

test "each person gets one call a day, from their first scene to the end of their last" {
  scenes = """
    15,9,Studio,2027-01-09 14:00,2027-01-09 15:00,Ann
    14,7,Quarry,2027-01-08 22:00,2027-01-09 02:00,"ann; Cho, Bo;"
    14,3,Studio,2027-01-08 16:00,2027-01-08 19:00,Ann
    14,8,Barn,2027-01-08 23:00,2027-01-08 23:30,Ann
    """
  expect build_sheet("{header}{scenes}").lines() == [
    "crew,location,call,wrap,wrap_location",
    "Ann,Studio,2027-01-08 16:00,2027-01-09 02:00,Quarry",
    `"Cho, Bo",Quarry,2027-01-08 22:00,2027-01-09 02:00,Quarry`,
    "Ann,Studio,2027-01-09 14:00,2027-01-09 15:00,Studio",
  ]
}

expect build_sheet(header) == "crew,location,call,wrap,wrap_location\n"
expect build_sheet("") fails Unreadable { reason: "there's no day column" }

expect build_sheet("{header}14,3,Studio,2027-01-08 22:00,2027-01-08 02:00,Ann") fails Unreadable {
  reason: "line 2: end isn't after start",
}

expect build_sheet("{header}14,3,Studio,2027-01-08 08:00,2027-01-08 09:00, ; ") fails Unreadable {
  reason: "line 2: crew is blank",
}

fn name(text: Str) -> Name { Name.parse(text) else panic("a blank name") }

fn calls_for(scenes: Str) -> List<Call> {
  Sheet.parse(build_sheet("{header}{scenes}"), Moment.epoch(), Zone.new_utc()).calls
}

// The minimum rest is 11 hours, and the quarry is 45 minutes from the studio.
fn short_turnarounds(calls: [Call]) -> List<Turnaround> {
  var travel = Travel.new()
  expect travel.add(name("Studio"), name("Quarry"), 45)
  bookings = calls.map(call => Booking { unit: "Main", is_stale: false, call })
  turnarounds.check(bookings, RestRules { minimum_rest: 660, travel })
    .filter(turnaround => turnaround.verdict == :short)
}

test "someone who's in two places at once is flagged, and so is the night after the farther one" {
  (one, other) = each(("Studio", "Quarry"), ("Quarry", "Studio"))
  calls = calls_for("""
    13,1,{one},2027-01-07 08:00,2027-01-07 20:00,Ann
    13,2,{other},2027-01-07 08:00,2027-01-07 20:00,Ann
    14,3,Studio,2027-01-08 07:00,2027-01-08 18:00,Ann
    """)
  expect short_turnarounds(calls).map(it => it.rest) == [0s - 12h - 45m, 10h + 15m]
}
