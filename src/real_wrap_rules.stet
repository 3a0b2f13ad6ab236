// The words in which the claims about real wraps are stated. None of this runs.
part of real_wraps

spec fn fits(wrap: RealWrap, unit: Text, call: Call) -> Bool {
  wrap.unit == unit
    and wrap.planned == call.wrap
    and (if wrap.crew is some(name) { name.key == call.crew.key })
}

// It fits some call, and is after the start of every call that it fits.
spec fn is_usable(wrap: RealWrap, units: [UnitSheet]) -> Bool {
  (any unit in units {
    any call in unit.calls() { fits(wrap, unit.name, call) }
  })
    and every unit in units {
      every call in unit.calls() {
        if fits(wrap, unit.name, call) { call.start < wrap.actual }
      }
    }
}

spec fn is_left_out(row: WrapRow, units: [UnitSheet]) -> Bool {
  not (row.reading is :valid(wrap) and is_usable(wrap, units))
}

spec fn are_listed_rightly(unused: [UnusedRow], rows: [WrapRow], units: [UnitSheet]) -> Bool {
  unused.map(row => row.line) == rows.filter(row => is_left_out(row, units)).map(row => row.line)
}

// A named row beats a blank one. Between rows of one kind, the later does.
spec fn beats(one: RealWrap, at: Int, other: RealWrap, other_at: Int) -> Bool {
  if (one.crew is none) == (other.crew is none) { at > other_at } else { other.crew is none }
}

// Of the usable rows that fit the call, the time is that of the one that beats all the others. It's
// none only if there are none.
spec fn is_chosen_rightly(
  actual: Moment?,
  unit: Text,
  call: Call,
  rows: [WrapRow],
  units: [UnitSheet],
) -> Bool {
  if actual is none {
    every row in rows {
      if row.reading is :valid(wrap) and is_usable(wrap, units) { not fits(wrap, unit, call) }
    }
  } else {
    any at, row in rows {
      row.reading is :valid(wrap)
        and is_usable(wrap, units)
        and fits(wrap, unit, call)
        and actual == wrap.actual
        and every other_at, other in rows {
          if other.reading is :valid(rival)
              and is_usable(rival, units)
              and fits(rival, unit, call) {
            other_at == at or beats(wrap, at, rival, other_at)
          }
        }
    }
  }
}

// The call is the planned one, but for its wrap, which is replaced and marked if there's a real
// one.
pub spec fn is_rewrapped(call: Call, planned: Call, actual: Moment?) -> Bool {
  call.crew == planned.crew
    and call.start == planned.start
    and call.location == planned.location
    and call.wrap_location == planned.wrap_location
    and call.wrap == (actual else planned.wrap)
    and call.is_actual == (actual is not none or planned.is_actual)
}

// There's one call for each planned one, in the same order, with any real wrap.
pub spec fn RealWraps.are_applied(self, calls: [Call], unit: Text, planned: [Call]) -> Bool {
  calls.size == planned.size
    and every at, call in planned { is_rewrapped(calls[at], call, @actual_for(unit, call)) }
}

spec fn aims_at(target: Target, unit: Text, call: Call) -> Bool {
  target.unit == unit
    and target.planned == call.wrap
    and (target.crew is none or target.crew == call.crew.key)
}

spec fn Starts.cover(self, unit: Text, calls: [Call]) -> Bool {
  every call in calls {
    every target: Target {
      if aims_at(target, unit, call) { @latest.get(target) is some(start) and call.start <= start }
    }
  }
}

spec fn Starts.are_from(self, units: [UnitSheet]) -> Bool {
  every target, start in @latest {
    any unit in units {
      any call in unit.calls() { aims_at(target, unit.name, call) and call.start == start }
    }
  }
}

spec fn Starts.are_of(self, units: [UnitSheet]) -> Bool {
  @are_from(units) and every unit in units { @cover(unit.name, unit.calls()) }
}

spec fn is_for(row: WrapRow, target: Target, units: [UnitSheet]) -> Bool {
  row.reading is :valid(wrap) and is_usable(wrap, units) and target_of(wrap) == target
}

// Each target that has a usable row has the time of its last.
spec fn are_the_last(actuals: Map<Target, Moment>, rows: [WrapRow], units: [UnitSheet]) -> Bool {
  (every row in rows {
    if row.reading is :valid(wrap) and is_usable(wrap, units) { actuals.has(target_of(wrap)) }
  })
    and every target, actual in actuals {
      any at, row in rows {
        is_for(row, target, units)
          and row.reading is :valid(wrap)
          and wrap.actual == actual
          and every other_at, other in rows {
            if is_for(other, target, units) { other_at <= at }
          }
      }
    }
}
