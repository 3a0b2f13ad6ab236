// A unit's note says that a rebuild has begun since its sheet was kept, so that the unit is stale
// to any run that skips it. It has a file of its own, so that a failure never touches the sheet.
//
// It's kept beside the sheet. If sheets/ refuses it, it goes beside the report, which may still be
// saved.
import io
import logging
import ./kept_sheets { was_missing }
import ./names { Name }
import ./turns { Turn }

// Notes were once only for failures, and those that are on disk still have to be found.
fn name_of(unit: Name) -> Text { "{unit.key}.failed" }

fn usual_file(unit: Name, out: Path) -> Path { "{kept_sheets.folder_in(out)}/{name_of(unit)}" }

fn spare_file(unit: Name, out: Path) -> Path { "{out}/{name_of(unit)}" }

// The note is empty, so that even a full disk has room for it.
pub fn begin(unit: Name, turn: Turn) {
  claim before Turn.save(_, path, _) {
    path == usual_file(unit, turn.out) or path == spare_file(unit, turn.out)
  }

  claim if succeeds {
    Turn.save returned _ or any Turn.save(_, _, _) failed error { error.reason is :invalid }
  }

  turn.save(usual_file(unit, turn.out), "") catch e {
    // If the name is too long for a note, then none can be read either, which counts as having one.
    if e.reason is not :invalid { turn.save(spare_file(unit, turn.out), "") }
  }
}

// Says why the rebuild failed. The unit is stale even without that, so trouble here is only logged.
pub fn add_reason(unit: Name, reason: Str, turn: Turn) {
  claim Turn.save called
  claim before Turn.save(_, path, text) {
    path == usual_file(unit, turn.out) and text == reason.bytes
  }

  turn.save(usual_file(unit, turn.out), reason) catch e {
    logging.error("failure not noted", [("unit", "{unit.typed}"), ("reason", "{e}")])
  }
}

// A note that stays only leaves the unit stale, so trouble here is only logged.
pub fn clear(unit: Name, turn: Turn) {
  claim before Turn.remove(_, folder, name) {
    (folder == kept_sheets.folder_in(turn.out) or folder == turn.out) and name == name_of(unit)
  }

  {
    turn.remove(kept_sheets.folder_in(turn.out), name_of(unit))
    turn.remove(turn.out, name_of(unit))
  } catch e {
    logging.error("old failure still noted", [("unit", "{unit.typed}"), ("reason", "{e}")])
  }
}

fn reason_in(file: Path) -> Text? {
  claim (result is none) == was_missing(file)

  note = io.read(file) catch e {
    if e.reason is :missing { return none }
    return "its last rebuild may have failed: {e}"
  }

  if note.is_empty() { "its last rebuild was cut short or wasn't kept" } else { note.utf8_lossy() }
}

// Returns why no sheet was kept from the unit's last rebuild, or none if it has no note.
pub fn find(unit: Name, out: Path) -> Text? {
  claim if result is none {
    reason_in(usual_file(unit, out)) returned none
      and reason_in(spare_file(unit, out)) returned none
  } else {
    reason_in(usual_file(unit, out)) returned some(_)
      or reason_in(spare_file(unit, out)) returned some(_)
  }

  reason_in(usual_file(unit, out)) else reason_in(spare_file(unit, out))
}
