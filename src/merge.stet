// Chooses the sheet that stands for each unit tonight, and checks the crew across all of them.
import ./kept_sheets { Previous }
import ./rebuild { Failure, Outcome }
import ./sheets { Call, Sheet }
import ./turnarounds { Booking, RestRules, Turnaround }

pub type Standing = fresh(Sheet) | stale(Sheet, Failure) | no_sheet(Failure, why_not_stale: Text)

pub fn Standing.choose(outcome: Outcome, previous: Previous) -> Standing {
  match outcome {
    :built(sheet) => :fresh(sheet)
    :failed(failure) => match previous {
      :found(sheet) => :stale(sheet, failure)
      :never_built => :no_sheet(failure, "there's no earlier sheet")
      :unreadable(why) => :no_sheet(failure, "the earlier sheet can't be read: {why}")
    }
  }
}

pub data UnitSheet { name: Text, standing: Standing }

pub fn UnitSheet.calls(self) -> [Call] {
  match @standing {
    :fresh(sheet) | :stale(sheet, _) => sheet.calls
    :no_sheet(_, _) => []
  }
}

fn UnitSheet.bookings(self) -> List<Booking> {
  @calls().map(call => Booking { unit: @name, is_stale: @standing is :stale(_, _), call })
}

pub data Merged { units: List<UnitSheet>, turnarounds: List<Turnaround> }

pub fn merge(units: [UnitSheet], rules: RestRules) -> Merged {
  bookings = units.flat_map(unit => unit.bookings())
  Merged { units, turnarounds: turnarounds.check(bookings, rules) }
}

// Whether the office has anything to chase before it prints.
pub fn Merged.needs_attention(self) -> Bool {
  @units.any(unit => unit.standing is not :fresh(_))
    or @turnarounds.any(turnaround => turnaround.verdict != :enough)
}
