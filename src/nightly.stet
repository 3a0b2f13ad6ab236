// One night's work: rebuild every sheet or one, fall back where that failed, and write the report.
import exec
import io
import time { Date }
import ./kept_sheets
import ./merge { Merged }
import ./names { Name }
import ./production { Production }
import ./rebuild { Rebuild, is_wanted }
import ./rebuild_notes
import ./report_files
import ./tonights_sheets { Settled, settle }
import ./turns { Turn }
import ./wrap_rows { WrapRow }

pub data Night { merged: Merged, one_day: Merged?, kept_every_sheet: Bool }

// What the printed summary and the exit code are about.
pub fn Night.asked_for(self) -> read Merged {
  claim identical(result, @one_day else @merged)

  if @one_day is some(day) { day } else { @merged }
}

spec fn names_wanted_unit(name: Name, production: Production, only: Int?) -> Bool {
  any at, unit in production.units { unit.name == name and is_wanted(at, only) }
}

spec fn have_builders_exited(production: Production, only: Int?) -> Bool {
  rebuild.rebuild_all returned _ and every at in 0..production.units.size {
    if is_wanted(at, only) { rebuild.has_exited(at) }
  }
}

fn note_and_rebuild(
  production: Production,
  builder: Setting?,
  only: Int?,
  turn: Turn,
) -> List<Rebuild?> {
  // The units are rebuilt once, as was asked.
  claim rebuild.rebuild_all.calls.size <= 1
  claim if succeeds { rebuild.rebuild_all returned result }
  claim before rebuild.rebuild_all(film, program, chosen) {
    identical(film, production) and program == builder and chosen == only
  }

  // No builder starts until its unit has a note.
  claim before rebuild.rebuild_all(_, _, _) {
    every at, unit in production.units {
      if is_wanted(at, only) { rebuild_notes.begin(unit.name) returned _ }
    }
  }

  claim never uses Turn.save except [rebuild_notes.begin]

  io.make_folders(kept_sheets.folder_in(turn.out))
  for at, unit in production.units {
    if not rebuild.is_skipped(at, only) { rebuild_notes.begin(unit.name, turn) }
  }

  rebuild.rebuild_all(production, builder, only)
}

// `only` is the position of a unit to rebuild alone. Each step has the claims on what it does, so
// these are on how the steps fit together.
pub fn run(
  production: Production,
  builder: Setting?,
  turn: Turn,
  wraps: [WrapRow],
  day: Date?,
  only: Int?,
) -> Night {
  // Each step is taken once, on what the step before it gave.
  claim note_and_rebuild.calls.size <= 1 and settle.calls.size <= 1
  claim report_files.save.calls.size <= 1
  claim before note_and_rebuild(film, program, chosen, _) {
    identical(film, production) and program == builder and chosen == only
  }

  claim before settle(film, rebuilds, _) {
    identical(film, production) and note_and_rebuild(_, _, _, _) returned rebuilds
  }

  claim before report_files.save(merged, date, film, _) {
    identical(film, production) and date == day and any settle(_, _, _) returned settled {
      merged == merge.merge(settled.units, production.rules, wraps)
    }
  }

  // The result is what was kept and reported.
  claim if succeeds { report_files.save(result.merged) returned result.one_day }
  claim if succeeds { result.kept_every_sheet == kept_sheets.keep never failed }

  // No sheet or report is saved until every builder has exited.
  claim before kept_sheets.keep(_, _, _) { have_builders_exited(production, only) }
  claim before report_files.save(_, _, _, _) { have_builders_exited(production, only) }

  // Nothing is saved or removed for a skipped unit.
  claim before kept_sheets.keep(name, _, _) { names_wanted_unit(name, production, only) }
  claim before rebuild_notes.begin(name, _) { names_wanted_unit(name, production, only) }
  claim before rebuild_notes.add_reason(name, _, _) { names_wanted_unit(name, production, only) }

  // Nothing is built, saved or removed but by those steps.
  claim never uses files except [files.read, io.make_folders, Turn.save, Turn.remove, exec.start]
  claim never uses rebuild.rebuild_all except [note_and_rebuild]
  claim never uses Turn.save except [note_and_rebuild, settle, report_files.save]
  claim never uses Turn.remove except [settle]

  rebuilds = note_and_rebuild(production, builder, only, turn)
  Settled { units, kept_every_sheet } = settle(production, rebuilds, turn)
  merged = merge.merge(units, production.rules, wraps)
  one_day = report_files.save(merged, day, production, turn)
  Night { merged, one_day, kept_every_sheet }
}
