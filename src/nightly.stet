// One night's work: rebuild every sheet or one, fall back where that failed, and write the report.
import exec
import io
import logging
import time { Date }
import ./kept_sheets
import ./merge { Merged, Standing, UnitSheet }
import ./names { Name }
import ./production { Production }
import ./rebuild { Failure, Rebuild }
import ./report
import ./turns { Turn }
import ./wrap_rows { WrapRow }

pub data Night { merged: Merged, one_day: Merged?, kept_every_sheet: Bool }

// What the printed summary and the exit code are about.
pub fn Night.asked_for(self) -> read Merged {
  claim identical(result, @one_day else @merged)

  if @one_day is some(day) { day } else { @merged }
}

fn log_outcome(unit: UnitSheet, errors: Str) {
  var fields: List<(LogLine, LogLine)> = [("unit", "{unit.name}")]
  if not errors.is_empty() { fields.push(("stderr", "{errors}")) }
  match unit.standing {
    :fresh(sheet) => logging.info("sheet rebuilt", fields + [("calls", "{sheet.calls.size}")])
    :skipped(sheet) => logging.info("sheet not rebuilt", fields + [("built", "{sheet.built_at}")])
    :stale(sheet, failure) => logging.warn(
      "sheet left stale",
      fields + [("reason", "{failure.reason()}"), ("built", "{sheet.built_at}")],
    )
    :no_sheet(failure, why) =>
      logging.error("no sheet", fields + [("reason", "{failure.reason()}"), ("fallback", "{why}")])
  }
}

fn sheets_folder_in(out: Path) -> Path { "{out}/sheets" }

fn report_file_in(out: Path) -> Path { "{out}/report.txt" }

fn save_report(turn: Turn, text: Str) { turn.save(report_file_in(turn.out), text) }

fn day_file_in(out: Path, date: Date) -> Path { "{out}/{date.text()}.txt" }

fn save_day_report(turn: Turn, date: Date, text: Str) {
  turn.save(day_file_in(turn.out, date), text)
}

// From here until its new sheet is kept, the unit is stale to any run that skips it, however this
// one ends. If sheets/ refuses the note, it goes beside the report, which may still be saved.
fn note_start(unit: Name, turn: Turn) {
  claim if succeeds {
    kept_sheets.note_start(unit, sheets_folder_in(turn.out)) returned _
      or kept_sheets.note_start(unit, turn.out) returned _
      or any kept_sheets.note_start(_, _, _) failed error { error.reason is :invalid }
  }

  kept_sheets.note_start(unit, sheets_folder_in(turn.out), turn) catch e {
    // If the name is too long for a note, then none can be read either, which counts as a failure.
    if e.reason is not :invalid { kept_sheets.note_start(unit, turn.out, turn) }
  }
}

fn last_failure_of(unit: Name, out: Path) -> Text? {
  claim if result is none {
    kept_sheets.last_failure(unit, sheets_folder_in(out)) returned none
      and kept_sheets.last_failure(unit, out) returned none
  } else {
    kept_sheets.last_failure(unit) returned some(_)
  }

  kept_sheets.last_failure(unit, sheets_folder_in(out)) else kept_sheets.last_failure(unit, out)
}

// The unit stays stale if either of these fails, so tonight's run goes on.
fn note_failure(unit: Name, failure: Failure, turn: Turn) {
  kept_sheets.note_failure(unit, failure.reason(), sheets_folder_in(turn.out), turn) catch e {
    logging.error("failure not noted", [("unit", "{unit.typed}"), ("reason", "{e}")])
  }
}

fn forget_failure(unit: Name, turn: Turn) {
  {
    kept_sheets.forget_failure(unit, sheets_folder_in(turn.out), turn)
    kept_sheets.forget_failure(unit, turn.out, turn)
  } catch e {
    logging.error("old failure still noted", [("unit", "{unit.typed}"), ("reason", "{e}")])
  }
}

// A unit is fresh exactly if its own rebuild gave a sheet, and then it has that sheet.
spec fn are_faithful(units: [UnitSheet], rebuilds: [Rebuild]) -> Bool {
  units.size == rebuilds.size and every at, unit in units {
    if rebuilds[at].outcome is :built(sheet) {
      unit.standing == :fresh(sheet)
    } else {
      unit.standing is not :fresh(_)
    }
  }
}

// Each unit's standing comes from its own rebuild, and from what was kept under its own name.
spec fn are_their_own(units: [UnitSheet], production: Production, rebuilds: [Rebuild]) -> Bool {
  units.size <= min(production.units.size, rebuilds.size) and every at, unit in units {
    name = production.units[at].name
    unit.name == name.typed and any kept_sheets.previous(owner, _, _) returned previous {
      owner == name
        and if rebuilds[at].outcome is :skipped {
          any last_failure_of(noted, _) returned failure {
            noted == name and unit.standing == Standing.choose(:skipped, previous, failure)
          }
        } else {
          unit.standing == Standing.choose(rebuilds[at].outcome, previous, none)
        }
    }
  }
}

spec fn are_kept_if_fresh(units: [UnitSheet], production: Production) -> Bool {
  units.size <= production.units.size and every at, unit in units {
    if unit.standing is :fresh(sheet) {
      kept_sheets.keep(production.units[at].name, sheet) returned _
    }
  }
}

spec fn are_noted_if_failed(rebuilds: [Rebuild], production: Production, folder: Path) -> Bool {
  rebuilds.size <= production.units.size and every at, rebuilt in rebuilds {
    if rebuilt.outcome is :failed(_) {
      kept_sheets.note_failure(unit: production.units[at].name, folder: folder) called
    }
  }
}

spec fn is_wanted(name: Name, production: Production, only: Int?) -> Bool {
  any at, unit in production.units { unit.name == name and (only is none or only == at) }
}

spec fn have_builders_exited(production: Production, only: Int?) -> Bool {
  rebuild.rebuild_all returned _ and every at in 0..production.units.size {
    if only is none or only == at { rebuild.has_exited(at) }
  }
}

// `only` is the position of a unit to rebuild alone.
pub fn run(
  production: Production,
  builder: Setting?,
  turn: Turn,
  wraps: [WrapRow],
  day: Date?,
  only: Int?,
) -> Night {
  claim before kept_sheets.keep(_, _, _, _) { have_builders_exited(production, only) }
  claim before save_report(_, _) { have_builders_exited(production, only) }

  claim never uses files except [files.read, io.make_folders, Turn.save, Turn.remove, exec.start]
  claim never uses Turn.remove except [kept_sheets.forget_failure]
  claim if succeeds { save_report returned _ }
  claim if succeeds {
    result.merged == merge.merge(result.merged.units, production.rules, wraps)
  }

  claim if succeeds {
    if day is some(date) {
      result.one_day == result.merged.on(date, production.time_zone)
    } else {
      result.one_day is none
    }
  }

  // What's saved is the report of that merge, and then of the day that was asked for. Nothing else
  // is saved but the kept sheets and their notes.
  claim never uses Turn.save except [
    save_report,
    save_day_report,
    kept_sheets.keep,
    kept_sheets.note_start,
    kept_sheets.note_failure,
  ]
  claim save_report.calls.size <= 1 and save_day_report.calls.size <= 1
  claim before save_day_report(_, date, _) { day == date and save_report returned _ }
  claim before kept_sheets.keep(_, _, _, _) { save_report never called }
  claim if succeeds {
    any Clock.now() returned now {
      any Turn.save(_, path, text) returned _ {
        path == report_file_in(turn.out)
          and text == report.render(result.merged, production, now).bytes
      }
    }
  }

  claim if succeeds {
    any Clock.now() returned now {
      last Turn.save(_, path, text) returned _
        and path
          == (if day is some(date) {
            day_file_in(turn.out, date)
          } else {
            report_file_in(turn.out)
          })
        and text == report.render(result.asked_for(), production, now).bytes
    }
  }

  // The units are rebuilt once, and each is merged with its own sheet, tonight's or its previous.
  claim rebuild.rebuild_all.calls.size <= 1
  claim before rebuild.rebuild_all(film, program, chosen) {
    identical(film, production) and program == builder and chosen == only
  }

  claim if succeeds {
    any rebuild.rebuild_all(_, _, _) returned rebuilds {
      rebuilds.size == production.units.size
        and are_faithful(result.merged.units, rebuilds)
        and are_their_own(result.merged.units, production, rebuilds)
    }
  }

  // Nothing is kept under a unit's name but the sheet that its own builder gave tonight.
  claim before kept_sheets.keep(name, sheet, _, _) {
    any rebuild.rebuild_all(_, _, _) returned rebuilds {
      any at, unit in production.units {
        unit.name == name and at < rebuilds.size and rebuilds[at].outcome == :built(sheet)
      }
    }
  }

  // Every fresh sheet is kept unless the result says otherwise, and where later nights will look.
  claim if succeeds and result.kept_every_sheet {
    are_kept_if_fresh(result.merged.units, production)
  }

  claim if succeeds { result.kept_every_sheet == kept_sheets.keep never failed }
  claim before kept_sheets.keep(_, _, folder, _) { folder == sheets_folder_in(turn.out) }
  claim before kept_sheets.previous(_, folder, time_zone) {
    folder == sheets_folder_in(turn.out) and identical(time_zone, production.time_zone)
  }

  // No builder starts until its unit has a note, and only a new sheet clears that. The reason for
  // a failure is added before the report, if the disk lets it be.
  claim before rebuild.rebuild_all(_, _, _) {
    every at, unit in production.units {
      if only is none or only == at { note_start(unit.name) returned _ }
    }
  }

  claim before save_report(_, _) {
    any rebuild.rebuild_all(_, _, _) returned rebuilds {
      are_noted_if_failed(rebuilds, production, sheets_folder_in(turn.out))
    }
  }

  claim before kept_sheets.forget_failure(name, _, _) { kept_sheets.keep(name) returned _ }
  claim before last_failure_of(_, folder) { folder == turn.out }

  // Nothing is saved or removed for a skipped unit.
  claim before kept_sheets.keep(name, _, _, _) { is_wanted(name, production, only) }
  claim before kept_sheets.note_start(name, _, _) { is_wanted(name, production, only) }
  claim before kept_sheets.note_failure(name, _, _, _) { is_wanted(name, production, only) }

  sheets_folder = sheets_folder_in(turn.out)
  io.make_folders(sheets_folder)
  for at, unit in production.units {
    if not rebuild.is_skipped(at, only) { note_start(unit.name, turn) }
  }

  rebuilds = rebuild.rebuild_all(production, builder, only)
  var units = List<UnitSheet>(), kept_every_sheet = true
  for at, rebuilt in rebuilds {
    invariant are_faithful(units, rebuilds[..at])
    invariant are_their_own(units, production, rebuilds)
    invariant are_noted_if_failed(rebuilds[..at], production, sheets_folder)
    invariant if kept_every_sheet { are_kept_if_fresh(units, production) }

    name = production.units[at].name
    previous = kept_sheets.previous(name, sheets_folder, production.time_zone)
    last_failure = if rebuilt.outcome is :skipped { last_failure_of(name, turn.out) } else { none }

    standing = Standing.choose(rebuilt.outcome, previous, last_failure)
    unit = UnitSheet { name: name.typed, standing }
    log_outcome(unit, rebuilt.errors)

    if rebuilt.outcome is :failed(failure) { note_failure(name, failure, turn) }

    // Tonight's report doesn't need the kept copy, so it's written even if this fails.
    if unit.standing is :fresh(sheet) {
      {
        kept_sheets.keep(name, sheet, sheets_folder, turn)
        forget_failure(name, turn)  // Not sooner, or the stale sheet could pass as good.
      } catch e {
        logging.error("sheet not kept", [("unit", "{unit.name}"), ("reason", "{e}")])
        kept_every_sheet = false
      }
    }

    units.push(unit)
  }

  merged = merge.merge(units, production.rules, wraps)
  now = Clock.now()
  save_report(turn, report.render(merged, production, now))

  date = day else return Night { merged, one_day: none, kept_every_sheet }
  one_day = merged.on(date, production.time_zone)
  save_day_report(turn, date, report.render(one_day, production, now))
  Night { merged, one_day, kept_every_sheet }
}
