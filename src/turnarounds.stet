// The rest that each person gets between a wrap and their next call.
import ./sheets { Call }
import ./travel { Minutes, Travel }

pub data RestRules { minimum_rest: Minutes, travel: Travel }

// A call, with the sheet that it came from.
pub data Booking { unit: Text, is_stale: Bool, call: Call }

// `unknown` means that the rest is enough only if the travel, whose time isn't known, is quick.
pub table Verdict | severity: Int {
  enough          | 0
  unknown         | 1
  short           | 2
}

// If `travel` is none, then `rest` is the most that the person could get. It's negative if they
// can't even reach the call.
pub data Turnaround {
  last: Booking,
  next: Booking,
  travel: Minutes?,
  rest: Duration,
  verdict: Verdict,
  rests_on_stale_times: Bool,
}

fn measure(last: Booking, next: Booking, rules: RestRules, is_stale: Bool) -> Turnaround {
  travel = rules.travel.minutes(last.call.wrap_location, next.call.location)
  rest = next.call.start - last.call.wrap - 1m * Int(travel else 0)
  verdict: Verdict = if rest < 1m * Int(rules.minimum_rest) {
    :short
  } else if travel is none {
    :unknown
  } else {
    :enough
  }

  Turnaround { last, next, travel, rest, verdict, rests_on_stale_times: is_stale }
}

// Returns the turnaround before `next`, given the same person's earlier bookings, or none if there
// aren't any. If several of those share the latest wrap, the one that's worst for them counts.
fn turnaround_before(next: Booking, earlier: [Booking], rules: RestRules) -> Turnaround? {
  latest_wrap = try earlier.max_by(booking => booking.call.wrap)?.call.wrap
  is_stale = next.is_stale or earlier.any(booking => booking.is_stale)
  candidates = earlier
    .filter(booking => booking.call.wrap == latest_wrap)
    .map(last => measure(last, next, rules, is_stale))
  candidates.max_by(candidate => (candidate.verdict.severity, 0s - candidate.rest))
}

// Returns a turnaround for each of one person's bookings but the first.
fn check_person(bookings: [Booking], rules: RestRules) -> List<Turnaround> {
  in_order = bookings.sorted_by(booking => booking.call.start)
  var found = List<Turnaround>()
  for at, next in in_order {
    if turnaround_before(next, in_order[..at], rules) is some(turnaround) { found.push(turnaround) }
  }

  found
}

// Returns everyone's turnarounds, a person at a time. The bookings may be in any order.
pub fn check(bookings: [Booking], rules: RestRules) -> List<Turnaround> {
  var found = List<Turnaround>()
  for _, own in bookings.group_by(booking => booking.call.crew.key) {
    found.append(check_person(own, rules))
  }

  found
}
