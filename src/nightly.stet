// One night's work: rebuild every sheet or one, fall back where that failed, and write the report.
import exec
import io
import logging
import time { Date }
import zone { Zone }
import ./kept_sheets
import ./merge { Merged, Standing, UnitSheet }
import ./names { Name }
import ./production { Production }
import ./rebuild { Rebuild, is_wanted }
import ./rebuild_notes
import ./report_files
import ./turns { Turn }
import ./wrap_rows { WrapRow }

pub data Night { merged: Merged, one_day: Merged?, kept_every_sheet: Bool }

// What the printed summary and the exit code are about.
pub fn Night.asked_for(self) -> read Merged {
  claim identical(result, @one_day else @merged)

  if @one_day is some(day) { day } else { @merged }
}

fn log_outcome(unit: UnitSheet, errors: Str) {
  var fields: List<(LogLine, LogLine)> = [("unit", "{unit.name}")]
  if not errors.is_empty() { fields.push(("stderr", "{errors}")) }
  match unit.standing {
    :fresh(sheet) => logging.info("sheet rebuilt", fields + [("calls", "{sheet.calls.size}")])
    :skipped(sheet) => logging.info("sheet not rebuilt", fields + [("built", "{sheet.built_at}")])
    :stale(sheet, reason) => logging.warn(
      "sheet left stale",
      fields + [("reason", "{reason}"), ("built", "{sheet.built_at}")],
    )
    :no_sheet(reason, why) =>
      logging.error("no sheet", fields + [("reason", "{reason}"), ("fallback", "{why}")])
  }
}

// A unit is fresh exactly if its own rebuild gave a sheet, and then it has that sheet.
spec fn are_faithful(units: [UnitSheet], rebuilds: [Rebuild?]) -> Bool {
  units.size == rebuilds.size and every at, unit in units {
    if rebuilds[at]?.outcome is some(:built(sheet)) {
      unit.standing == :fresh(sheet)
    } else {
      unit.standing is not :fresh(_)
    }
  }
}

// The standing comes from the unit's own rebuild, and from what was kept under its own name.
spec fn is_own_standing(standing: Standing, unit: Name, rebuilt: Rebuild?) -> Bool {
  match rebuilt?.outcome {
    some(:built(sheet)) => standing == :fresh(sheet)
    some(:failed(failure)) => any kept_sheets.previous(owner, _, _) returned previous {
      owner == unit and standing == Standing.after_failure(failure, previous)
    }
    none => any kept_sheets.previous(owner, _, _) returned previous {
      owner == unit and any rebuild_notes.find(noted, _) returned note {
        noted == unit and standing == Standing.when_skipped(previous, note)
      }
    }
  }
}

fn standing_of(unit: Name, rebuilt: Rebuild?, out: Path, time_zone: Zone) -> Standing {
  claim is_own_standing(result, unit, rebuilt)

  match rebuilt?.outcome {
    some(:built(sheet)) => :fresh(sheet)
    some(:failed(failure)) =>
      Standing.after_failure(failure, kept_sheets.previous(unit, out, time_zone))
    none => Standing.when_skipped(
      kept_sheets.previous(unit, out, time_zone),
      rebuild_notes.find(unit, out),
    )
  }
}

spec fn are_their_own(units: [UnitSheet], production: Production, rebuilds: [Rebuild?]) -> Bool {
  units.size <= min(production.units.size, rebuilds.size) and every at, unit in units {
    name = production.units[at].name
    unit.name == name.typed and is_own_standing(unit.standing, name, rebuilds[at])
  }
}

spec fn are_kept_if_fresh(units: [UnitSheet], production: Production) -> Bool {
  units.size <= production.units.size and every at, unit in units {
    if unit.standing is :fresh(sheet) {
      kept_sheets.keep(production.units[at].name, sheet) returned _
    }
  }
}

spec fn are_noted_if_failed(rebuilds: [Rebuild?], production: Production) -> Bool {
  rebuilds.size <= production.units.size and every at, rebuilt in rebuilds {
    if rebuilt?.outcome is some(:failed(_)) {
      rebuild_notes.add_reason(production.units[at].name) called
    }
  }
}

spec fn names_wanted_unit(name: Name, production: Production, only: Int?) -> Bool {
  any at, unit in production.units { unit.name == name and is_wanted(at, only) }
}

spec fn have_builders_exited(production: Production, only: Int?) -> Bool {
  rebuild.rebuild_all returned _ and every at in 0..production.units.size {
    if is_wanted(at, only) { rebuild.has_exited(at) }
  }
}

// `only` is the position of a unit to rebuild alone.
pub fn run(
  production: Production,
  builder: Setting?,
  turn: Turn,
  wraps: [WrapRow],
  day: Date?,
  only: Int?,
) -> Night {
  claim before kept_sheets.keep(_, _, _) { have_builders_exited(production, only) }
  claim before report_files.save(_, _, _, _) { have_builders_exited(production, only) }

  claim never uses files except [files.read, io.make_folders, Turn.save, Turn.remove, exec.start]
  claim never uses Turn.remove except [rebuild_notes.clear]
  claim if succeeds {
    result.merged == merge.merge(result.merged.units, production.rules, wraps)
  }

  // The reports are of that merge and that day, and are saved once, after the sheets.
  claim report_files.save.calls.size <= 1
  claim before kept_sheets.keep(_, _, _) { report_files.save never called }
  claim if succeeds {
    any report_files.save(merged, date, film, _) returned one_day {
      merged == result.merged
        and date == day
        and identical(film, production)
        and one_day == result.one_day
    }
  }

  // Nothing else is saved but the kept sheets and their notes.
  claim never uses Turn.save except [
    report_files.save,
    kept_sheets.keep,
    rebuild_notes.begin,
    rebuild_notes.add_reason,
  ]

  // The units are rebuilt once, and each is merged with its own sheet, tonight's or its previous.
  claim rebuild.rebuild_all.calls.size <= 1
  claim before rebuild.rebuild_all(film, program, chosen) {
    identical(film, production) and program == builder and chosen == only
  }

  claim if succeeds {
    any rebuild.rebuild_all(_, _, _) returned rebuilds {
      rebuilds.size == production.units.size
        and are_faithful(result.merged.units, rebuilds)
        and are_their_own(result.merged.units, production, rebuilds)
    }
  }

  // Nothing is kept under a unit's name but the sheet that its own builder gave tonight.
  claim before kept_sheets.keep(name, sheet, _) {
    any rebuild.rebuild_all(_, _, _) returned rebuilds {
      any at, unit in production.units {
        unit.name == name and at < rebuilds.size and rebuilds[at]?.outcome == some(:built(sheet))
      }
    }
  }

  // Every fresh sheet is kept unless the result says otherwise, and where later nights will look.
  claim if succeeds and result.kept_every_sheet {
    are_kept_if_fresh(result.merged.units, production)
  }

  claim if succeeds { result.kept_every_sheet == kept_sheets.keep never failed }
  claim before kept_sheets.previous(_, out, time_zone) {
    out == turn.out and identical(time_zone, production.time_zone)
  }

  // No builder starts until its unit has a note, and only a new sheet clears that. The reason for
  // a failure is added before the report, if the disk lets it be.
  claim before rebuild.rebuild_all(_, _, _) {
    every at, unit in production.units {
      if is_wanted(at, only) { rebuild_notes.begin(unit.name) returned _ }
    }
  }

  claim before report_files.save(_, _, _, _) {
    any rebuild.rebuild_all(_, _, _) returned rebuilds { are_noted_if_failed(rebuilds, production) }
  }

  claim before rebuild_notes.clear(name, _) { kept_sheets.keep(name) returned _ }
  claim before rebuild_notes.find(_, out) { out == turn.out }

  // Nothing is saved or removed for a skipped unit.
  claim before kept_sheets.keep(name, _, _) { names_wanted_unit(name, production, only) }
  claim before rebuild_notes.begin(name, _) { names_wanted_unit(name, production, only) }
  claim before rebuild_notes.add_reason(name, _, _) { names_wanted_unit(name, production, only) }

  io.make_folders(kept_sheets.folder_in(turn.out))
  for at, unit in production.units {
    if not rebuild.is_skipped(at, only) { rebuild_notes.begin(unit.name, turn) }
  }

  rebuilds = rebuild.rebuild_all(production, builder, only)
  var units = List<UnitSheet>(), kept_every_sheet = true
  for at, rebuilt in rebuilds {
    invariant are_faithful(units, rebuilds[..at])
    invariant are_their_own(units, production, rebuilds)
    invariant are_noted_if_failed(rebuilds[..at], production)
    invariant if kept_every_sheet { are_kept_if_fresh(units, production) }

    name = production.units[at].name
    standing = standing_of(name, rebuilt, turn.out, production.time_zone)
    unit = UnitSheet { name: name.typed, standing }
    log_outcome(unit, rebuilt?.errors else "")

    if rebuilt?.outcome is some(:failed(failure)) {
      rebuild_notes.add_reason(name, failure.reason(), turn)
    }

    // Tonight's report doesn't need the kept copy, so it's written even if this fails.
    if unit.standing is :fresh(sheet) {
      {
        kept_sheets.keep(name, sheet, turn)
        rebuild_notes.clear(name, turn)  // Not sooner, or the stale sheet could pass as good.
      } catch e {
        logging.error("sheet not kept", [("unit", "{unit.name}"), ("reason", "{e}")])
        kept_every_sheet = false
      }
    }

    units.push(unit)
  }

  merged = merge.merge(units, production.rules, wraps)
  one_day = report_files.save(merged, day, production, turn)
  Night { merged, one_day, kept_every_sheet }
}
