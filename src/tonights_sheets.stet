// Settles which sheet stands for each unit once the builders have exited, logs that, and leaves in
// out/ what later nights need.
import logging
import zone { Zone }
import ./kept_sheets
import ./merge { Standing, UnitSheet }
import ./names { Name }
import ./production { Production }
import ./rebuild { Rebuild }
import ./rebuild_notes
import ./sheets { Sheet }
import ./turns { Turn }

// The standing comes from the unit's own rebuild, and from what was kept under its own name.
spec fn is_own_standing(standing: Standing, unit: Name, rebuilt: Rebuild?) -> Bool {
  match rebuilt?.outcome {
    some(:built(sheet)) => standing == :fresh(sheet)
    some(:failed(failure)) => any kept_sheets.previous(owner, _, _) returned previous {
      owner == unit and standing == Standing.after_failure(failure, previous)
    }
    none => any kept_sheets.previous(owner, _, _) returned previous {
      owner == unit and any rebuild_notes.find(noted, _) returned note {
        noted == unit and standing == Standing.when_skipped(previous, note)
      }
    }
  }
}

fn standing_of(unit: Name, rebuilt: Rebuild?, out: Path, time_zone: Zone) -> Standing {
  claim is_own_standing(result, unit, rebuilt)

  previous = kept_sheets.previous(unit, out, time_zone)
  match rebuilt?.outcome {
    some(:built(sheet)) => :fresh(sheet)
    some(:failed(failure)) => Standing.after_failure(failure, previous)
    none => Standing.when_skipped(previous, rebuild_notes.find(unit, out))
  }
}

fn log_outcome(unit: UnitSheet, errors: Str) {
  var fields: List<(LogLine, LogLine)> = [("unit", "{unit.name}")]
  if not errors.is_empty() { fields.push(("stderr", "{errors}")) }
  match unit.standing {
    :fresh(sheet) => logging.info("sheet rebuilt", fields + [("calls", "{sheet.calls.size}")])
    :skipped(sheet) => logging.info("sheet not rebuilt", fields + [("built", "{sheet.built_at}")])
    :stale(sheet, reason) => logging.warn(
      "sheet left stale",
      fields + [("reason", "{reason}"), ("built", "{sheet.built_at}")],
    )
    :no_sheet(reason, why) =>
      logging.error("no sheet", fields + [("reason", "{reason}"), ("fallback", "{why}")])
  }
}

// Tonight's report doesn't need the kept copy, so a failure is only logged, and gives false.
fn try_to_keep(unit: Name, sheet: Sheet, turn: Turn) -> Bool {
  claim result == kept_sheets.keep(unit, sheet) returned _
  claim result == kept_sheets.keep never failed

  kept_sheets.keep(unit, sheet, turn) catch e {
    logging.error("sheet not kept", [("unit", "{unit.typed}"), ("reason", "{e}")])
    return false
  }

  rebuild_notes.clear(unit, turn)  // Not sooner, or the stale sheet could pass as good.
  true
}

// A unit is fresh exactly if its own rebuild gave a sheet, and then it has that sheet.
spec fn are_faithful(units: [UnitSheet], rebuilds: [Rebuild?]) -> Bool {
  units.size == rebuilds.size and every at, unit in units {
    if rebuilds[at]?.outcome is some(:built(sheet)) {
      unit.standing == :fresh(sheet)
    } else {
      unit.standing is not :fresh(_)
    }
  }
}

spec fn are_their_own(units: [UnitSheet], production: Production, rebuilds: [Rebuild?]) -> Bool {
  units.size <= min(production.units.size, rebuilds.size) and every at, unit in units {
    name = production.units[at].name
    unit.name == name.typed and is_own_standing(unit.standing, name, rebuilds[at])
  }
}

spec fn are_kept_if_fresh(units: [UnitSheet], production: Production) -> Bool {
  units.size <= production.units.size and every at, unit in units {
    if unit.standing is :fresh(sheet) {
      kept_sheets.keep(production.units[at].name, sheet) returned _
    }
  }
}

spec fn have_reasons_if_failed(rebuilds: [Rebuild?], production: Production) -> Bool {
  rebuilds.size <= production.units.size and every at, rebuilt in rebuilds {
    if rebuilt?.outcome is some(:failed(_)) {
      rebuild_notes.add_reason(production.units[at].name) called
    }
  }
}

pub data Settled { units: List<UnitSheet>, kept_every_sheet: Bool }

// `rebuilds` has one for each unit, or none for a unit that was skipped.
pub fn settle(production: Production, rebuilds: [Rebuild?], turn: Turn) -> Settled {
  require rebuilds.size == production.units.size

  // Each unit has its own sheet, tonight's or its previous.
  claim are_faithful(result.units, rebuilds) and are_their_own(result.units, production, rebuilds)
  claim before kept_sheets.previous(_, out, time_zone) {
    out == turn.out and identical(time_zone, production.time_zone)
  }

  claim before rebuild_notes.find(_, out) { out == turn.out }

  // Nothing is kept under a unit's name but the sheet that its own builder gave tonight.
  claim before kept_sheets.keep(name, sheet, _) {
    any at, unit in production.units {
      unit.name == name and rebuilds[at]?.outcome == some(:built(sheet))
    }
  }

  // Every fresh sheet is kept, unless the result says otherwise.
  claim if result.kept_every_sheet { are_kept_if_fresh(result.units, production) }
  claim result.kept_every_sheet == kept_sheets.keep never failed

  // Only a new sheet clears a note, and each failure's reason is added if the disk lets it be.
  claim before rebuild_notes.clear(name, _) { kept_sheets.keep(name) returned _ }
  claim have_reasons_if_failed(rebuilds, production)

  claim never uses Turn.save except [kept_sheets.keep, rebuild_notes.add_reason]
  claim never uses Turn.remove except [rebuild_notes.clear]

  var units = List<UnitSheet>(), kept_every_sheet = true
  for at, rebuilt in rebuilds {
    invariant are_their_own(units, production, rebuilds)
    invariant have_reasons_if_failed(rebuilds[..at], production)
    invariant if kept_every_sheet { are_kept_if_fresh(units, production) }

    name = production.units[at].name
    standing = standing_of(name, rebuilt, turn.out, production.time_zone)
    unit = UnitSheet { name: name.typed, standing }
    log_outcome(unit, rebuilt?.errors else "")
    units.push(unit)

    match rebuilt?.outcome {
      some(:built(sheet)) => if not try_to_keep(name, sheet, turn) { kept_every_sheet = false }
      some(:failed(failure)) => rebuild_notes.add_reason(name, failure.reason(), turn)
      none => {}
    }
  }

  Settled { units, kept_every_sheet }
}
