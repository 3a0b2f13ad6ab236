// Each unit's last good sheet, which is kept for a night on which its rebuild fails or is skipped,
// and a note of whether a rebuild has been started since.
import io
import json { Json }
import unicode
import zone { Zone }
import ./names { Name }
import ./sheets { Sheet }
import ./turns { Turn }

data KeptSheet { built_at: Moment, csv: Text }

KeptSheet is Json { is_saved = true }

pub type Previous = found(Sheet) | never_built | unreadable(Text)

// Careful: a change in how names are matched renames these, and has to look for the old ones too.
fn file_of(unit: Name, folder: Path) -> Path { "{folder}/{unit.key}.json" }

// A unit has one file, however its name is typed.
claim every one: Name, other: Name, folder: Path {
  if one.key == other.key { file_of(one, folder) == file_of(other, folder) }
}

// Where earlier versions kept the sheet. It's read only until the unit has one in `file_of`.
fn former_file_of(unit: Name, folder: Path) -> Path {
  "{folder}/{unicode.name_key(unit.typed)}.json"
}

fn read_file(unit: Name, folder: Path) -> List<u8> {
  io.read(file_of(unit, folder)) catch io.Error { reason: :missing, .. } {
    io.read(former_file_of(unit, folder))
  }
}

pub fn keep(unit: Name, sheet: Sheet, folder: Path, turn: Turn) {
  claim if succeeds { Turn.save returned _ }
  claim before Turn.save(_, path, contents) {
    path == file_of(unit, folder)
      and json.spells(contents, KeptSheet { built_at: sheet.built_at, csv: sheet.csv })
  }

  kept = KeptSheet { built_at: sheet.built_at, csv: sheet.csv }
  turn.save(file_of(unit, folder), json.encode(kept))
}

spec fn was_missing(file: Path) -> Bool {
  any io.read(path, _) failed error { path == file and error.reason is :missing }
}

pub fn previous(unit: Name, folder: Path, time_zone: Zone) -> Previous {
  claim before io.read(path, _) {
    path == file_of(unit, folder)
      or (path == former_file_of(unit, folder) and was_missing(file_of(unit, folder)))
  }

  // A sheet is never made up, even for a file that's damaged.
  claim if result is :found(sheet) {
    any io.read(_, _) returned contents {
      json.decode<KeptSheet>(contents) returns kept
        and sheet.csv == kept.csv
        and sheet.built_at == kept.built_at
    }
  }

  claim io.read called
  claim if result is :never_built {
    was_missing(file_of(unit, folder)) and was_missing(former_file_of(unit, folder))
  }

  // If the file holds what `keep` saved, that's the sheet, with the time that it was first built.
  claim every io.read(_, _) returned contents {
    every kept: KeptSheet {
      if json.spells(contents, kept)
          and Sheet.parse(kept.csv, kept.built_at, time_zone) returns sheet {
        result == :found(sheet)
      }
    }
  }

  contents = read_file(unit, folder) catch e {
    return if e.reason is :missing { :never_built } else { :unreadable("{e}") }
  }

  kept = json.decode<KeptSheet>(contents) catch e { return :unreadable("{e}") }
  sheet = Sheet.parse(kept.csv, kept.built_at, time_zone) catch e {
    // An earlier version may have kept one with two headings for a column. It's still the unit's
    // last good sheet, so it's read as it was then.
    Sheet.parse(kept.csv, kept.built_at, time_zone, :exact) catch _ { return :unreadable(e.reason) }
  }

  :found(sheet)
}

// It has a file of its own, so that a failure never touches the sheet, even one that can't be read.
fn note_name(unit: Name) -> Text { "{unit.key}.failed" }

fn note_of(unit: Name, folder: Path) -> Path { "{folder}/{note_name(unit)}" }

pub fn note_failure(unit: Name, reason: Str, folder: Path, turn: Turn) {
  claim if succeeds { Turn.save returned _ }
  claim before Turn.save(_, path, _) { path == note_of(unit, folder) }

  turn.save(note_of(unit, folder), reason)
}

// The note is empty, so that even a full disk has room for it.
pub fn note_start(unit: Name, folder: Path, turn: Turn) {
  claim if succeeds { Turn.save returned _ }
  claim before Turn.save(_, path, _) { path == note_of(unit, folder) }

  turn.save(note_of(unit, folder), "")
}

pub fn forget_failure(unit: Name, folder: Path, turn: Turn) {
  claim before Turn.remove(_, place, name) { place == folder and name == note_name(unit) }

  turn.remove(folder, note_name(unit))
}

// Returns why no sheet was kept from the unit's last rebuild, or none if one was.
pub fn last_failure(unit: Name, folder: Path) -> Text? {
  claim (result is none) == was_missing(note_of(unit, folder))

  note = io.read(note_of(unit, folder)) catch e {
    if e.reason is :missing { return none }
    return "its last rebuild may have failed: {e}"
  }

  if note.is_empty() { "its last rebuild was cut short or wasn't kept" } else { note.utf8_lossy() }
}
