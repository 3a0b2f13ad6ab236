// Chooses the sheet that stands for each unit tonight, and checks the crew across all of them.
import ./kept_sheets { Previous }
import ./look_alikes
import ./names { Name }
import ./rebuild { Failure, Outcome }
import ./sheets { Call, Sheet }
import ./turnarounds { Booking, RestRules, Turnaround }

pub type Standing = fresh(Sheet) | stale(Sheet, Failure) | no_sheet(Failure, why_not_stale: Text)

pub fn Standing.choose(outcome: Outcome, previous: Previous) -> Standing {
  claim (result is :fresh(_)) == (outcome is :built(_))
  claim if outcome is :built(sheet) { result == :fresh(sheet) }
  claim if outcome is :failed(failure) and previous is :found(sheet) {
    result == :stale(sheet, failure)
  }

  claim if result is :stale(sheet, _) { previous == :found(sheet) }

  match outcome {
    :built(sheet) => :fresh(sheet)
    :failed(failure) => match previous {
      :found(sheet) => :stale(sheet, failure)
      :never_built => :no_sheet(failure, "there's no earlier sheet")
      :unreadable(why) => :no_sheet(failure, "the earlier sheet can't be read: {why}")
    }
  }
}

pub data UnitSheet { name: Text, standing: Standing }

pub fn UnitSheet.calls(self) -> [Call] {
  claim if @standing is :fresh(sheet) { result == sheet.calls }
  claim if @standing is :stale(sheet, _) { result == sheet.calls }
  claim if @standing is :no_sheet(_, _) { result.is_empty() }

  match @standing {
    :fresh(sheet) | :stale(sheet, _) => sheet.calls
    :no_sheet(_, _) => []
  }
}

// The booking is a call on this unit's sheet, and is stale just if that is.
spec fn UnitSheet.holds(self, booking: Booking) -> Bool {
  @calls().has(booking.call)
    and booking.unit == @name
    and booking.is_stale == (@standing is :stale(_, _))
}

fn all_bookings(units: [UnitSheet]) -> List<Booking> {
  // Every call is checked under its own unit, whether its sheet is fresh or stale.
  claim every unit in units {
    every call in unit.calls() {
      any booking in result {
        booking.call == call
          and booking.unit == unit.name
          and booking.is_stale == (unit.standing is :stale(_, _))
      }
    }
  }

  claim every booking in result {
    any unit in units { unit.holds(booking) }
  }

  claim result.size == units.sum(unit => unit.calls().size)

  units.flat_map(unit => unit.calls()
    .map(call => Booking { unit: unit.name, is_stale: unit.standing is :stale(_, _), call }))
}

pub data Merged {
  units: List<UnitSheet>,
  turnarounds: List<Turnaround>,
  look_alikes: List<List<Name>>,
}

// Someone who's called to `one` is also called to `other` before they can have had their rest.
spec fn are_competing(one: UnitSheet, other: UnitSheet, rules: RestRules) -> Bool {
  any first in one.calls() {
    any second in other.calls() {
      first.crew.key == second.crew.key
        and first.start <= second.start
        and second.start.micros() - first.wrap.micros() < rules.minimum_rest * 60_000_000
    }
  }
}

pub fn merge(units: [UnitSheet], rules: RestRules) -> Merged {
  claim result.units == units
  claim result.turnarounds == turnarounds.check(all_bookings(units), rules)
  claim result.look_alikes == look_alikes.find(all_bookings(units))

  // The night is never all clear while two units have someone at once, or with too little between.
  claim every one in units {
    every other in units {
      if one.name != other.name and are_competing(one, other, rules) { not result.is_all_clear() }
    }
  }

  // Nor is it while two names on the sheets look alike, on one unit or on two.
  claim every one in all_bookings(units) {
    every other in all_bookings(units) {
      if names.look_alike(one.call.crew, other.call.crew) { not result.is_all_clear() }
    }
  }

  // Nobody is told to doubt a check on someone who isn't on any stale sheet.
  claim every it in result.turnarounds {
    if it.rests_on_stale_times {
      any unit in units {
        unit.standing is :stale(_, _)
          and unit.calls().any(call => call.crew.key == it.next.call.crew.key)
      }
    }
  }

  bookings = all_bookings(units)
  Merged {
    units,
    turnarounds: turnarounds.check(bookings, rules),
    look_alikes: look_alikes.find(bookings),
  }
}

pub spec fn Merged.is_all_clear(self) -> Bool {
  (every unit in @units { unit.standing is :fresh(_) })
    and @look_alikes.is_empty()
    and every it in @turnarounds { it.verdict is not :short and it.verdict is not :unknown }
}

// Whether the office has anything to chase before it prints.
pub fn Merged.needs_attention(self) -> Bool {
  claim result == not @is_all_clear()

  @units.any(unit => unit.standing is not :fresh(_))
    or not @look_alikes.is_empty()
    or @turnarounds.any(turnaround => turnaround.verdict != :enough)
}
