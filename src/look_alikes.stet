// Crew names that are checked as different people, but may be one person's spelled two ways.
import ./names { Name, bare_key, look_alike }
import ./turnarounds { Booking }

spec fn is_booked(name: Name, bookings: [Booking]) -> Bool {
  any booking in bookings { booking.call.crew == name }
}

spec fn are_different(crew: [Name]) -> Bool {
  every at, name in crew {
    every earlier in crew[..at] { earlier.key != name.key }
  }
}

// Each person's name, as it's first typed.
fn crew_of(bookings: [Booking]) -> List<Name> {
  claim every booking in bookings { result.any(name => name.key == booking.call.crew.key) }
  claim every name in result { is_booked(name, bookings) }
  claim are_different(result)

  var seen = Set<Text>(), crew = List<Name>()
  for booking in bookings {
    if seen.add(booking.call.crew.key) { crew.push(booking.call.crew) }
  }

  crew
}

// Returns each group of names that look alike. Names and groups are in the bookings' order.
pub fn find(bookings: [Booking]) -> List<List<Name>> {
  // Any two that look alike are listed together.
  claim every one in bookings {
    every other in bookings {
      if look_alike(one.call.crew, other.call.crew) {
        any group in result {
          group.any(name => name.key == one.call.crew.key)
            and group.any(name => name.key == other.call.crew.key)
        }
      }
    }
  }

  // There's no false alarm: a group is two or more of the crew, and each is like all the others.
  claim every group in result {
    group.size >= 2 and are_different(group) and every name in group {
      is_booked(name, bookings) and bare_key(name.key) == bare_key(group[0].key)
    }
  }

  crew = crew_of(bookings)
  groups = crew.group_by(name => bare_key(name.key))
  prove every bare, group in groups {
    every name in group { crew.has(name) and bare_key(name.key) == bare }
  }

  prove every _, group in groups { are_different(group) }
  prove every one in crew {
    every other in crew {
      if look_alike(one, other) {
        any group in groups.values() { group.has(one) and group.has(other) and group.size >= 2 }
      }
    }
  }

  groups.values().filter(group => group.size >= 2)
}
