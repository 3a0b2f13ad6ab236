// The rest that each person gets between a wrap and their next call.
import ./sheets { Call }
import ./travel { Minutes, Travel }

pub data RestRules { minimum_rest: Minutes, travel: Travel }

// A call, with the sheet that it came from.
pub data Booking { unit: Text, is_stale: Bool, call: Call }

// `unknown` means that the rest is enough only if the travel, whose time isn't known, is quick.
pub table Verdict | severity: Int {
  enough          | 0
  unknown         | 1
  short           | 2
}

// If `travel` is none, then `rest` is the most that the person could get. It's negative if they
// can't even reach the call.
pub data Turnaround {
  last: Booking,
  next: Booking,
  travel: Minutes?,
  rest: Duration,
  verdict: Verdict,
  rests_on_stale_times: Bool,
}

fn measure(last: Booking, next: Booking, rules: RestRules, is_stale: Bool) -> Turnaround {
  travel = rules.travel.minutes(last.call.wrap_location, next.call.location)
  rest = next.call.start - last.call.wrap - 1m * Int(travel else 0)
  verdict: Verdict = if rest < 1m * Int(rules.minimum_rest) {
    :short
  } else if travel is none {
    :unknown
  } else {
    :enough
  }

  Turnaround { last, next, travel, rest, verdict, rests_on_stale_times: is_stale }
}

// All that a person's bookings so far mean for their next call. `latest` has those that share the
// latest wrap, one for each location, and so it nearly always has just one.
data History { latest: List<Booking> = [], has_stale: Bool = false }

fn History.add(edit self, booking: Booking) {
  wrap = booking.call.wrap
  place = booking.call.wrap_location
  if @latest.all(last => last.call.wrap < wrap) {
    @latest = [booking]
  } else if @latest.all(
    last => last.call.wrap == wrap and last.call.wrap_location.key != place.key
  ) {
    @latest.push(booking)
  }

  if booking.is_stale { @has_stale = true }
}

// Returns none for a first call. Of several wraps at once, the one that's worst for the person
// counts.
fn History.turnaround_before(self, next: Booking, rules: RestRules) -> Turnaround? {
  candidates = @latest.map(last => measure(last, next, rules, @has_stale or next.is_stale))
  candidates.max_by(candidate => (candidate.verdict.severity, 0s - candidate.rest))
}

// Returns a turnaround for each of one person's bookings but the first.
fn check_person(bookings: [Booking], rules: RestRules) -> List<Turnaround> {
  var history = History {}, found = List<Turnaround>()
  for next in bookings.sorted_by(booking => booking.call.start) {
    if history.turnaround_before(next, rules) is some(turnaround) { found.push(turnaround) }
    history.add(next)
  }

  found
}

// Returns everyone's turnarounds, a person at a time. The bookings may be in any order.
pub fn check(bookings: [Booking], rules: RestRules) -> List<Turnaround> {
  var found = List<Turnaround>()
  for _, own in bookings.group_by(booking => booking.call.crew.key) {
    found.append(check_person(own, rules))
  }

  found
}
