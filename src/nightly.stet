// One night's work: rebuild every sheet, fall back where that failed, and write the report.
import exec
import io
import logging
import ./kept_sheets
import ./merge { Merged, Standing, UnitSheet }
import ./production { Production }
import ./rebuild { Rebuild }
import ./report

pub data Night { merged: Merged, kept_every_sheet: Bool }

fn log_outcome(unit: UnitSheet, errors: Str) {
  var fields: List<(LogLine, LogLine)> = [("unit", "{unit.name}")]
  if not errors.is_empty() { fields.push(("stderr", "{errors}")) }
  match unit.standing {
    :fresh(sheet) => logging.info("sheet rebuilt", fields + [("calls", "{sheet.calls.size}")])
    :stale(sheet, failure) => logging.warn(
      "sheet left stale",
      fields + [("reason", "{failure.reason()}"), ("built", "{sheet.built_at}")],
    )
    :no_sheet(failure, why) =>
      logging.error("no sheet", fields + [("reason", "{failure.reason()}"), ("fallback", "{why}")])
  }
}

fn save_report(out: Path, text: Str) { io.save("{out}/report.txt", text) }

// A unit is fresh exactly if its own rebuild gave a sheet, and then it has that sheet.
spec fn are_faithful(units: [UnitSheet], rebuilds: [Rebuild]) -> Bool {
  units.size == rebuilds.size and every at, unit in units {
    if rebuilds[at].outcome is :built(sheet) {
      unit.standing == :fresh(sheet)
    } else {
      unit.standing is not :fresh(_)
    }
  }
}

pub fn run(production: Production, builder: Setting?, out: Path) -> Night {
  claim before io.save(_, _) { rebuild.rebuild_all returned _ }
  claim never uses files except [files.read, io.make_folders, io.lock, io.save, exec.start]
  claim if succeeds { save_report returned _ }
  claim if succeeds {
    result.merged == merge.merge(result.merged.units, production.rules)
  }

  // Nothing is kept, or merged as fresh, but a sheet that was built tonight.
  claim before kept_sheets.keep(_, sheet, _) {
    any rebuild.rebuild_all(_, _) returned rebuilds {
      rebuilds.any(it => it.outcome == :built(sheet))
    }
  }

  claim if succeeds {
    any rebuild.rebuild_all(_, _) returned rebuilds { are_faithful(result.merged.units, rebuilds) }
  }

  sheets_folder: Path = "{out}/sheets"
  io.make_folders(sheets_folder)

  // Runs take turns, or a slow one could replace newer sheets with older ones.
  _lock = io.lock("{out}/")

  rebuilds = rebuild.rebuild_all(production, builder)
  var units = List<UnitSheet>(), kept_every_sheet = true
  for at, rebuilt in rebuilds {
    invariant are_faithful(units, rebuilds[..at])

    name = production.units[at].name
    previous = kept_sheets.previous(name, sheets_folder, production.time_zone)
    unit = UnitSheet { name: name.typed, standing: Standing.choose(rebuilt.outcome, previous) }
    log_outcome(unit, rebuilt.errors)

    // Tonight's report doesn't need the kept copy, so it's written even if this fails.
    if unit.standing is :fresh(sheet) {
      kept_sheets.keep(name, sheet, sheets_folder) catch e {
        logging.error("sheet not kept", [("unit", "{unit.name}"), ("reason", "{e}")])
        kept_every_sheet = false
      }
    }

    units.push(unit)
  }

  merged = merge.merge(units, production.rules)
  save_report(out, report.render(merged, production, Clock.now()))
  Night { merged, kept_every_sheet }
}
