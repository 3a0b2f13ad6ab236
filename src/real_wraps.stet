// Which real wrap counts for each call, and which rows of wraps.csv can't be used.
part real_wrap_rules

import ./merge { UnitSheet }
import ./sheets { Call }
import ./wrap_rows { RealWrap, WrapRow }

// The calls that a row fits. `crew` is a name's key, or none for everyone.
data Target { unit: Text, planned: Moment, crew: Text? }

fn target_of(wrap: RealWrap) -> Target {
  Target { unit: wrap.unit, planned: wrap.planned, crew: wrap.crew?.key }
}

fn by_name(unit: Str, call: Call) -> Target {
  Target { unit, planned: call.wrap, crew: call.crew.key }
}

fn for_everyone(unit: Str, call: Call) -> Target { Target { unit, planned: call.wrap, crew: none } }

// When the last of each target's calls starts.
type Starts { latest: Map<Target, Moment> = Map() }

fn Starts.add(edit self, take target: Target, start: Moment) {
  claim @latest.get(target) == max((old @latest).get(target) else start, start)
  claim every other: Target {
    if other != target { @latest.get(other) == (old @latest).get(other) }
  }

  edit latest = @latest.get_or_insert(target, start)
  latest = max(latest, start)
}

fn Starts.of(units: [UnitSheet]) -> Starts {
  claim result.are_of(units)

  var starts = Starts {}
  for at, unit in units {
    invariant starts.are_from(units)
    invariant every earlier in units[..at] { starts.cover(earlier.name, earlier.calls()) }

    for done, call in unit.calls() {
      invariant starts.are_from(units)
      invariant every earlier in units[..at] { starts.cover(earlier.name, earlier.calls()) }
      invariant starts.cover(unit.name, unit.calls()[..done])

      starts.add(by_name(unit.name, call), call.start)
      starts.add(for_everyone(unit.name, call), call.start)
    }
  }

  starts
}

// Returns none if the wrap can be used.
fn Starts.problem_with(self, wrap: RealWrap) -> Text? {
  claim every units: List<UnitSheet> {
    if @are_of(units) { (result is none) == is_usable(wrap, units) }
  }

  latest = @latest.get(target_of(wrap)) else {
    whose = wrap.crew.map(name => " for {name.typed}") else ""
    return "no call{whose} on {wrap.unit}'s sheet wraps at the planned time"
  }

  if wrap.actual <= latest {
    return "actual isn't after the start of every call that it fits"
  }

  none
}

pub data UnusedRow { line: Int, reason: Text }

pub type RealWraps { actuals: Map<Target, Moment>, pub readonly unused: List<UnusedRow> }

pub fn RealWraps.new(rows: [WrapRow], units: [UnitSheet]) -> RealWraps {
  // A row is listed exactly if it can't be used. Any other counts for each call that it fits,
  // unless another row beats it there.
  claim are_listed_rightly(result.unused, rows, units)
  claim every unit in units {
    every call in unit.calls() {
      is_chosen_rightly(result.actual_for(unit.name, call), unit.name, call, rows, units)
    }
  }

  // Nobody wraps before they're called.
  claim every unit in units {
    every call in unit.calls() {
      if result.actual_for(unit.name, call) is some(actual) { call.start < actual }
    }
  }

  var actuals = Map<Target, Moment>(), unused = List<UnusedRow>()
  if rows.is_empty() { return RealWraps { actuals, unused } }

  starts = Starts.of(units)
  for at, row in rows {
    invariant are_listed_rightly(unused, rows[..at], units)
    invariant are_the_last(actuals, rows[..at], units)

    match row.reading {
      :invalid(reason) => unused.push(UnusedRow { line: row.line, reason })
      :valid(wrap) => if starts.problem_with(wrap) is some(reason) {
        unused.push(UnusedRow { line: row.line, reason })
      } else {
        actuals[target_of(wrap)] = wrap.actual
      }
    }
  }

  RealWraps { actuals, unused }
}

// The call is one on the unit's sheet, as built.
pub fn RealWraps.actual_for(self, unit: Str, call: Call) -> Moment? {
  if @actuals.is_empty() { return none }
  @actuals.get(by_name(unit, call)) else @actuals.get(for_everyone(unit, call))
}

pub fn RealWraps.applied_to(self, unit: Str, call: Call) -> Call {
  claim is_rewrapped(result, call, @actual_for(unit, call))

  actual = @actual_for(unit, call) else return call
  Call { ..call, wrap: actual, is_actual: true }
}
