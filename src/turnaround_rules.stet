// The words in which the claims about turnarounds are stated. None of this runs.
part of turnarounds

// The spec's rule: the wrap, plus the travel, leaves less than the minimum rest before the call.
spec fn falls_short(last: Call, next: Call, rules: RestRules) -> Bool {
  travel = rules.travel.minutes(last.wrap_location, next.location) else 0
  last.wrap.micros() + (travel + rules.minimum_rest) * 60_000_000 > next.start.micros()
}

// Rest is only known to be enough if the travel time is known.
spec fn leaves_enough(last: Call, next: Call, rules: RestRules) -> Bool {
  rules.travel.minutes(last.wrap_location, next.location) is not none
    and not falls_short(last, next, rules)
}

pub spec fn is_earlier(one: Booking, other: Booking) -> Bool {
  one.call.crew.key == other.call.crew.key and one.call.start < other.call.start
}

// A Duration stops at minus 36,000 years, which a sheet's four-digit years can't reach.
spec fn micros_of_rest(last: Call, next: Call, travel: Int) -> Int {
  max(next.start.micros() - (last.wrap.micros() + travel * 60_000_000), -(1 << 60))
}

// This takes in all of those years, and is well short of where a Moment stops.
spec fn is_in_range(moment: Moment) -> Bool { moment.micros() < 1 << 58 }

// The travel, the rest and the verdict are the right ones for the turnaround's own wrap and call.
spec fn is_judged(it: Turnaround, rules: RestRules) -> Bool {
  last = it.last.call
  next = it.next.call
  it.travel == rules.travel.minutes(last.wrap_location, next.location)
    and it.rest.micros() == micros_of_rest(last, next, it.travel else 0)
    and (it.verdict == :short) == falls_short(last, next, rules)
    and (it.verdict == :enough) == leaves_enough(last, next, rules)
}

// The turnaround takes account of `earlier`, which is one of the person's earlier bookings.
spec fn accounts_for(it: Turnaround, earlier: Booking, rules: RestRules) -> Bool {
  earlier.call.wrap <= it.last.call.wrap
    and (if earlier.is_stale { it.rests_on_stale_times })
    and (if earlier.call.wrap == it.last.call.wrap {
      (if falls_short(earlier.call, it.next.call, rules) { it.verdict == :short })
        and (if it.verdict == :enough { leaves_enough(earlier.call, it.next.call, rules) })
    })
}

// The person has a call on a stale sheet that starts no later than `next`, or is `next` itself.
spec fn involves_stale_sheet(next: Booking, bookings: [Booking]) -> Bool {
  any booking in bookings {
    booking.is_stale
      and booking.call.crew.key == next.call.crew.key
      and booking.call.start <= next.call.start
  }
}

// The turnaround runs from the person's latest wrap to their call, and is judged and marked
// rightly. A call is only measured from its own wrap if its row is repeated.
pub spec fn is_right(it: Turnaround, bookings: [Booking], rules: RestRules) -> Bool {
  bookings.has(it.last)
    and bookings.has(it.next)
    and (if it.last == it.next { bookings.count_of(it.next) > 1 })
    and it.last.call.crew.key == it.next.call.crew.key
    and it.last.call.start <= it.next.call.start
    and is_judged(it, rules)
    and (if it.last.is_stale or it.next.is_stale { it.rests_on_stale_times })
    and (if it.rests_on_stale_times { involves_stale_sheet(it.next, bookings) })
    and (every earlier in bookings {
      if is_earlier(earlier, it.next) { accounts_for(it, earlier, rules) }
    })
}

// The history stands for this booking: it has a later wrap, or one at the same time and place.
spec fn History.covers(self, booking: Booking) -> Bool {
  (if booking.is_stale { @has_stale }) and any last in @latest {
    booking.call.wrap < last.call.wrap
      or (booking.call.wrap == last.call.wrap
        and booking.call.wrap_location.key == last.call.wrap_location.key)
  }
}

spec fn History.is_tied(self) -> Bool {
  every one in @latest {
    every other in @latest { one.call.wrap == other.call.wrap }
  }
}

// The turnaround is the one before `next`, for someone whose earlier bookings are these.
spec fn follows(it: Turnaround, earlier: [Booking], next: Booking, rules: RestRules) -> Bool {
  it.next == next
    and earlier.has(it.last)
    and is_judged(it, rules)
    and it.rests_on_stale_times == (next.is_stale or earlier.any(booking => booking.is_stale))
    and every booking in earlier { accounts_for(it, booking, rules) }
}

// Two different calls of one person's that overlap, or that are too close even with no travel.
pub spec fn are_too_close(one: Booking, other: Booking, rules: RestRules) -> Bool {
  one != other
    and one.call.crew.key == other.call.crew.key
    and one.call.start <= other.call.start
    and other.call.start.micros() - one.call.wrap.micros() < rules.minimum_rest * 60_000_000
}

pub spec fn is_flagged(booking: Booking, found: [Turnaround]) -> Bool {
  any it in found {
    it.verdict == :short and it.next.call.crew.key == booking.call.crew.key
  }
}

pub spec fn is_checked(next: Booking, found: [Turnaround]) -> Bool {
  any it in found { it.next == next }
}
