import ./rows { Unreadable }

const header = "day,scene,location,start,end,crew\n"

test "each person gets one call a day, from their first scene to the end of their last" {
  scenes = """
    15,9,Studio,2027-01-09 14:00,2027-01-09 15:00,Ann
    14,7,Quarry,2027-01-08 22:00,2027-01-09 02:00,"ann; Cho, Bo;"
    14,3,Studio,2027-01-08 16:00,2027-01-08 19:00,Ann
    14,8,Barn,2027-01-08 23:00,2027-01-08 23:30,Ann
    """
  expect build_sheet("{header}{scenes}").lines() == [
    "crew,location,call,wrap,wrap_location",
    "Ann,Studio,2027-01-08 16:00,2027-01-09 02:00,Quarry",
    `"Cho, Bo",Quarry,2027-01-08 22:00,2027-01-09 02:00,Quarry`,
    "Ann,Studio,2027-01-09 14:00,2027-01-09 15:00,Studio",
  ]
}

expect build_sheet(header) == "crew,location,call,wrap,wrap_location\n"
expect build_sheet("") fails Unreadable { reason: "there's no day column" }

expect build_sheet("{header}14,3,Studio,2027-01-08 22:00,2027-01-08 02:00,Ann") fails Unreadable {
  reason: "line 2: end isn't after start",
}

expect build_sheet("{header}14,3,Studio,2027-01-08 08:00,2027-01-08 09:00, ; ") fails Unreadable {
  reason: "line 2: crew is blank",
}
