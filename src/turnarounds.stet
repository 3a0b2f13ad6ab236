// The rest that each person gets between a wrap and their next call.
part turnaround_rules

import ./sheets { Call }
import ./travel { Minutes, Travel }

pub data RestRules { minimum_rest: Minutes, travel: Travel }

// A call, with the sheet that it came from. `position` counts through all the units' lists.
pub data Booking { unit: Text, is_stale: Bool, position: Int, call: Call }

// `unknown` means that the rest is enough only if the travel, whose time isn't known, is quick.
pub table Verdict | severity: Int {
  enough          | 0
  unknown         | 1
  short           | 2
}

// If `travel` is none, then `rest` is the most that the person could get. It's negative if they
// can't even reach the call.
pub data Turnaround {
  last: Booking,
  next: Booking,
  travel: Minutes?,
  rest: Duration,
  verdict: Verdict,
  rests_on_stale_times: Bool,
}

// When the person has had the minimum rest, after that wrap and any travel that's listed.
pub fn Turnaround.rested_at(self, rules: RestRules) -> Moment {
  // A call from then on wouldn't be short, and any sooner one would.
  claim every call: Call {
    if is_judged(self, rules) and call.location == @next.call.location and is_in_range(call.start) {
      falls_short(@last.call, call, rules) == (call.start < result)
    }
  }

  @last.call.wrap + 1m * (Int(@travel else 0) + rules.minimum_rest)
}

fn measure(last: Booking, next: Booking, rules: RestRules, is_stale: Bool) -> Turnaround {
  claim result.last == last and result.next == next and result.rests_on_stale_times == is_stale
  claim is_judged(result, rules)

  travel = rules.travel.minutes(last.call.wrap_location, next.call.location)
  rest = next.call.start - last.call.wrap - 1m * Int(travel else 0)
  verdict: Verdict = if rest < 1m * Int(rules.minimum_rest) {
    :short
  } else if travel is none {
    :unknown
  } else {
    :enough
  }

  Turnaround { last, next, travel, rest, verdict, rests_on_stale_times: is_stale }
}

// All that a person's bookings so far mean for their next call. `latest` has those that share the
// latest wrap, one for each location, and so it nearly always has just one.
data History { latest: List<Booking> = [], has_stale: Bool = false }

fn History.add(edit self, booking: Booking) {
  proved require @is_tied()
  claim @is_tied() and @covers(booking)
  claim every other: Booking {
    if (old self).covers(other) { @covers(other) }
  }

  claim every last in @latest { last == booking or (old @latest).has(last) }
  claim @has_stale == (old @has_stale or booking.is_stale)

  wrap = booking.call.wrap
  place = booking.call.wrap_location
  if @latest.all(last => last.call.wrap < wrap) {
    @latest = [booking]
  } else if @latest.all(
    last => last.call.wrap == wrap and last.call.wrap_location.key != place.key
  ) {
    @latest.push(booking)
  }

  if booking.is_stale { @has_stale = true }
}

// Returns none for a first call. Of several wraps at once, the one that's worst for the person
// counts.
fn History.turnaround_before(self, next: Booking, rules: RestRules) -> Turnaround? {
  proved require @is_tied()
  claim (result is none) == @latest.is_empty()
  claim if result is some(it) {
    it.next == next
      and @latest.has(it.last)
      and is_judged(it, rules)
      and it.rests_on_stale_times == (@has_stale or next.is_stale)
      and every earlier: Booking {
        if @covers(earlier) { accounts_for(it, earlier, rules) }
      }
  }

  candidates = @latest.map(last => measure(last, next, rules, @has_stale or next.is_stale))
  candidates.max_by(candidate => (candidate.verdict.severity, 0s - candidate.rest))
}

// Returns a turnaround for each of one person's bookings but the first.
fn check_in_order(own: [Booking], rules: RestRules) -> List<Turnaround> {
  claim result.size == max(own.size - 1, 0)
  claim every at, it in result { follows(it, own[..at + 1], own[at + 1], rules) }

  var history = History {}, found = List<Turnaround>()
  for at, next in own {
    invariant history.is_tied() and found.size == max(at - 1, 0)
    invariant every earlier in own[..at] { history.covers(earlier) }
    invariant every last in history.latest { own[..at].has(last) }
    invariant history.has_stale == own[..at].any(earlier => earlier.is_stale)

    if history.turnaround_before(next, rules) is some(turnaround) { found.push(turnaround) }
    history.add(next)
  }

  found
}

fn check_person(own: [Booking], rules: RestRules) -> List<Turnaround> {
  proved require every one in own {
    every other in own { one.call.crew.key == other.call.crew.key }
  }

  claim every it in result { is_right(it, own, rules) }
  claim every earlier in own {
    every next in own {
      if is_earlier(earlier, next) { is_checked(next, result) }
    }
  }

  claim every one in own {
    every other in own {
      if are_too_close(one, other, rules) { is_flagged(one, result) }
    }
  }

  check_in_order(own.sorted_by(booking => booking.call.start), rules)
}

// Returns everyone's turnarounds, a person at a time. The bookings may be in any order.
pub fn check(bookings: [Booking], rules: RestRules) -> List<Turnaround> {
  // Each verdict follows the spec's rule, and no call that comes after another goes unchecked.
  claim every it in result { is_right(it, bookings, rules) }
  claim every earlier in bookings {
    every next in bookings {
      if is_earlier(earlier, next) { is_checked(next, result) }
    }
  }

  // Whichever wrap that rule picks, nobody is double-booked or denied their rest without a flag.
  claim every one in bookings {
    every other in bookings {
      if are_too_close(one, other, rules) { is_flagged(one, result) }
    }
  }

  var found = List<Turnaround>()
  by_person = bookings.group_by(booking => booking.call.crew.key)
  for _, own in by_person {
    invariant every earlier in bookings {
      every next in bookings {
        if is_earlier(earlier, next) and not _rest.has(next.call.crew.key) {
          is_checked(next, found)
        }
      }
    }

    invariant every one in bookings {
      every other in bookings {
        if are_too_close(one, other, rules) and not _rest.has(one.call.crew.key) {
          is_flagged(one, found)
        }
      }
    }

    found.append(check_person(own, rules))
  }

  found
}
