// Chooses the sheet that stands for each unit tonight, and checks the crew across all of them.
import time { Date }
import zone { Zone }
import ./kept_sheets { Previous }
import ./look_alikes
import ./names { Name }
import ./real_wraps { RealWraps, is_rewrapped }
import ./rebuild { Failure }
import ./sheets { Call, Sheet }
import ./turnarounds { Booking, RestRules, Turnaround }
import ./wrap_rows { WrapRow }

// `reason` is why the unit has no sheet that counts as fresh.
pub type Standing =
  | fresh(Sheet)
  | skipped(Sheet)
  | stale(Sheet, reason: Text)
  | no_sheet(reason: Text, why_not_stale: Text)

fn fall_back(reason: Text, previous: Previous) -> Standing {
  match previous {
    :found(sheet) => :stale(sheet, reason)
    :never_built => :no_sheet(reason, "there's no earlier sheet")
    :unreadable(why) => :no_sheet(reason, "the earlier sheet can't be read: {why}")
  }
}

pub fn Standing.after_failure(failure: Failure, previous: Previous) -> Standing {
  claim if previous is :found(sheet) {
    result == :stale(sheet, failure.reason())
  } else {
    result is :no_sheet(_, _)
  }

  // A unit whose rebuild failed is always something to chase.
  claim not result.counts_as_fresh()

  fall_back(failure.reason(), previous)
}

// `note` is why no sheet was kept from the unit's last rebuild, if it has a note.
pub fn Standing.when_skipped(previous: Previous, note: Text?) -> Standing {
  claim if previous is :found(sheet) {
    if note is none { result == :skipped(sheet) } else { result is :stale(it, _) and it == sheet }
  } else {
    result is :no_sheet(_, _)
  }

  // Skipping a unit never hides that its latest rebuild failed, whenever that was.
  claim if note is not none { not result.counts_as_fresh() }

  :found(sheet) = previous else return fall_back("it was skipped", previous)
  if note is some(reason) { :stale(sheet, "{reason}, not rebuilt") } else { :skipped(sheet) }
}

pub fn Standing.counts_as_fresh(self) -> Bool { self is :fresh(_) | :skipped(_) }

pub data UnitSheet { name: Text, standing: Standing }

// The calls as they were built, with their planned wraps.
pub fn UnitSheet.calls(self) -> [Call] {
  claim if @standing is :fresh(sheet) { result == sheet.calls }
  claim if @standing is :skipped(sheet) { result == sheet.calls }
  claim if @standing is :stale(sheet, _) { result == sheet.calls }
  claim if @standing is :no_sheet(_, _) { result.is_empty() }

  match @standing {
    :fresh(sheet) | :skipped(sheet) | :stale(sheet, _) => sheet.calls
    :no_sheet(_, _) => []
  }
}

// The booking is this call on the unit's sheet, with any real wrap, and is stale just if that is.
spec fn UnitSheet.books(self, call: Call, booking: Booking, wraps: RealWraps) -> Bool {
  is_rewrapped(booking.call, call, wraps.actual_for(@name, call))
    and booking.unit == @name
    and booking.is_stale == (@standing is :stale(_, _))
}

fn all_bookings(units: [UnitSheet], wraps: RealWraps) -> List<Booking> {
  // Every call is checked under its own unit, whether its sheet is fresh or stale.
  claim every unit in units {
    every call in unit.calls() {
      any booking in result { unit.books(call, booking, wraps) }
    }
  }

  claim every booking in result {
    any unit in units {
      any call in unit.calls() { unit.books(call, booking, wraps) }
    }
  }

  claim result.size == units.sum(unit => unit.calls().size)

  var bookings = List<Booking>()
  for unit in units {
    for call in unit.calls() {
      bookings.push(Booking {
        unit: unit.name,
        is_stale: unit.standing is :stale(_, _),
        position: bookings.size,
        call: wraps.applied_to(unit.name, call),
      })
    }
  }

  bookings
}

pub data Day { date: Date, has_calls: Bool }

// With a `day`, the turnarounds are only that day's. The sheets stay whole, so that whoever is
// shared between units, and whatever there is to chase, is the same on any date.
pub data Merged {
  units: List<UnitSheet>,
  wraps: RealWraps,
  turnarounds: List<Turnaround>,
  look_alikes: List<List<Name>>,
  day: Day? = none,
}

fn starts_on(call: Call, date: Date, time_zone: Zone) -> Bool {
  time_zone.to_local(call.start).date == date
}

// Nothing is checked again, so the day's turnarounds run from wraps of any date.
pub fn Merged.on(self, date: Date, time_zone: Zone) -> Merged {
  claim result.turnarounds == @turnarounds.filter(it => starts_on(it.next.call, date, time_zone))
  claim result.units == @units and result.look_alikes == @look_alikes
  claim identical(result.wraps, @wraps)
  claim result.day is some(day)
    and day.date == date
    and day.has_calls == any unit in @units {
      any call in unit.calls() { starts_on(call, date, time_zone) }
    }

  has_calls = @units.any(unit => unit.calls().any(call => starts_on(call, date, time_zone)))
  Merged {
    units: @units,
    wraps: @wraps,
    turnarounds: @turnarounds.filter(it => starts_on(it.next.call, date, time_zone)),
    look_alikes: @look_alikes,
    day: Day { date, has_calls },
  }
}

// The calls to list under the unit, with their real wraps.
pub fn Merged.calls_of(self, unit: UnitSheet, time_zone: Zone) -> List<Call> {
  claim if @day is some(day) {
    of_day = unit.calls().filter(call => starts_on(call, day.date, time_zone))
    @wraps.are_applied(result, unit.name, of_day)
  } else {
    @wraps.are_applied(result, unit.name, unit.calls())
  }

  day = @day else return unit.calls().map(call => @wraps.applied_to(unit.name, call))
  unit.calls()
    .filter(call => starts_on(call, day.date, time_zone))
    .map(call => @wraps.applied_to(unit.name, call))
}

// Someone who's called to `one` is also called to `other` before they can have had their rest.
spec fn are_competing(
  one: UnitSheet,
  other: UnitSheet,
  wraps: RealWraps,
  rules: RestRules,
) -> Bool {
  any first in one.calls() {
    wrap = wraps.actual_for(one.name, first) else first.wrap
    any second in other.calls() {
      first.crew.key == second.crew.key
        and first.start <= second.start
        and second.start.micros() - wrap.micros() < rules.minimum_rest * 60_000_000
    }
  }
}

pub fn merge(take units: List<UnitSheet>, rules: RestRules, rows: [WrapRow] = []) -> Merged {
  claim result.units == units and result.day is none
  claim identical(result.wraps, RealWraps(rows, units))
  claim result.turnarounds == turnarounds.check(all_bookings(units, result.wraps), rules)
  claim result.look_alikes == look_alikes.find(all_bookings(units, result.wraps))

  // The night is never all clear while two units have someone at once, or with too little between.
  claim every one in units {
    every other in units {
      if one.name != other.name and are_competing(one, other, result.wraps, rules) {
        not result.is_all_clear()
      }
    }
  }

  // Nor is it while two names on the sheets look alike, on one unit or on two.
  claim every one in all_bookings(units, result.wraps) {
    every other in all_bookings(units, result.wraps) {
      if names.look_alike(one.call.crew, other.call.crew) { not result.is_all_clear() }
    }
  }

  // Nobody is told to doubt a check on someone who isn't on any stale sheet.
  claim every it in result.turnarounds {
    if it.rests_on_stale_times {
      any unit in units {
        unit.standing is :stale(_, _)
          and unit.calls().any(call => call.crew.key == it.next.call.crew.key)
      }
    }
  }

  wraps = RealWraps(rows, units)
  bookings = all_bookings(units, wraps)
  Merged {
    units,
    wraps,
    turnarounds: turnarounds.check(bookings, rules),
    look_alikes: look_alikes.find(bookings),
  }
}

pub spec fn Merged.is_all_clear(self) -> Bool {
  (every unit in @units { unit.standing is :fresh(_) | :skipped(_) })
    and @look_alikes.is_empty()
    and @wraps.unused.is_empty()
    and (if @day is some(day) { day.has_calls })
    and every it in @turnarounds { it.verdict is not :short and it.verdict is not :unknown }
}

pub fn Merged.is_empty_day(self) -> Bool { @day is some(day) and not day.has_calls }

// Whether the office has anything to chase before it prints.
pub fn Merged.needs_attention(self) -> Bool {
  claim result == not @is_all_clear()

  @units.any(unit => not unit.standing.counts_as_fresh())
    or not @look_alikes.is_empty()
    or not @wraps.unused.is_empty()
    or @is_empty_day()
    or @turnarounds.any(turnaround => turnaround.verdict != :enough)
}
