import ./names { named }

type Person = ann | bo
type Place = studio | quarry | beach

// Ten hours of rest. The quarry is an hour from the studio, and nobody has timed the beach.
fn ten_hours() -> RestRules {
  var travel = Travel.new()
  expect travel.add(named("studio"), named("quarry"), 60)
  RestRules { minimum_rest: 600, travel }
}

// Each unit is named after the place where it shoots.
fn booked(
  place: Place,
  start: Duration,
  wrap: Duration,
  who: Person = :ann,
  is_stale: Bool = false,
) -> Booking {
  call = Call {
    crew: named(who.name),
    start: Moment.epoch() + start,
    location: named(place.name),
    wrap: Moment.epoch() + wrap,
    wrap_location: named(place.name),
  }

  Booking { unit: place.name, is_stale, position: 0, call }
}

fn rests(bookings: [Booking]) -> List<(Duration, Verdict)> {
  check(bookings, ten_hours()).map(turnaround => (turnaround.rest, turnaround.verdict))
}

test "exactly the minimum is enough, and a minute less is short" {
  day = booked(:studio, 8h, 20h)
  expect rests([day, booked(:quarry, 31h, 40h)]) == [(10h, :enough)]
  expect rests([day, booked(:quarry, 31h - 1m, 40h)]) == [(10h - 1m, :short)]
  expect rests([day, booked(:studio, 30h, 40h)]) == [(10h, :enough)]
  expect rests([day, booked(:studio, 30h - 1m, 40h)]) == [(10h - 1m, :short)]
}

test "a first call has no turnaround, and other people's wraps don't count" {
  expect rests([]).is_empty()
  expect rests([booked(:studio, 8h, 20h), booked(:quarry, 21h, 30h, :bo)]).is_empty()
}

test "the latest wrap counts, even if its call wasn't the latest" {
  expect rests([booked(:studio, 30h, 40h), booked(:studio, 9h, 12h), booked(:quarry, 8h, 20h)])
    == [(0s - 12h, :short), (9h, :short)]
}

test "two calls at the same time are short" {
  expect rests([booked(:studio, 8h, 20h), booked(:studio, 8h, 20h)]) == [(0s - 12h, :short)]
}

test "of two wraps at the same time, the worse one counts" {
  (one, other) = each((Place.studio, Place.quarry), (Place.quarry, Place.studio))
  tied = [booked(one, 8h, 20h), booked(other, 9h, 20h), booked(:beach, 10h, 20h)]
  expect rests(tied[..2] + [booked(:studio, 32h, 40h)]).last() == (11h, :enough)
  expect rests(tied[..] + [booked(:studio, 32h, 40h)]).last() == (12h, :unknown)
  expect rests(tied[..] + [booked(:studio, 30h, 40h)]).last() == (9h, :short)
}

test "travel starts from where the person wrapped" {
  var day = booked(:quarry, 8h, 20h)
  day.call.wrap_location = named("studio")
  expect rests([day, booked(:quarry, 30h, 40h)]) == [(9h, :short)]
}

test "without a travel time, a turnaround is never enough" {
  expect rests([booked(:beach, 8h, 20h), booked(:studio, 30h, 40h)]) == [(10h, :unknown)]
  expect rests([booked(:beach, 8h, 20h), booked(:studio, 29h, 40h)]) == [(9h, :short)]
}

type Hour = Int where 0 <= it <= 40
type Length = Int where 1 <= it <= 14
data Shift { who: Person, place: Place, start: Hour, length: Length, is_stale: Bool }

// The spec's rule in whole hours, for the shift at `at`: its verdict, and whether it's marked
// stale.
fn model(shifts: [Shift], at: Int) -> (Verdict, Bool)? {
  next = shifts[at]
  var earlier = List<Shift>()
  for index, shift in shifts {
    if shift.who == next.who and (shift.start, index) < (next.start, at) { earlier.push(shift) }
  }

  latest = try earlier.map(shift => shift.start + shift.length).max()
  var is_short = false, is_unknown = false
  for last in earlier.filter(shift => shift.start + shift.length == latest) {
    has_moved = last.place != next.place
    is_untimed = has_moved and (last.place == :beach or next.place == :beach)
    is_short =
      is_short or latest + (if has_moved and not is_untimed { 1 } else { 0 }) + 10 > next.start
    is_unknown = is_unknown or is_untimed
  }

  verdict: Verdict = if is_short { :short } else if is_unknown { :unknown } else { :enough }
  (verdict, next.is_stale or earlier.any(shift => shift.is_stale))
}

test "matches a slow model" (shifts: List<Shift>) {
  var bookings = List<Booking>()
  for at, shift in shifts {
    wrap = 1h * (shift.start + shift.length)
    booking = booked(shift.place, 1h * shift.start, wrap, shift.who, shift.is_stale)
    bookings.push(Booking { ..booking, unit: "{at}" })
  }

  found = check(bookings, ten_hours())
  for at in 0..shifts.size {
    before_it = found.filter(turnaround => turnaround.next.unit == "{at}")
    expect before_it.size <= 1
    expect before_it.first().map(it => (it.verdict, it.rests_on_stale_times)) == model(shifts, at)
  }
}
