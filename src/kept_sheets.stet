// Each unit's last good sheet, which is kept for a night on which its rebuild fails or is skipped.
import io
import json { Json }
import unicode
import zone { Zone }
import ./names { Name }
import ./sheets { Sheet }
import ./turns { Turn }

data KeptSheet { built_at: Moment, csv: Text }

KeptSheet is Json { is_saved = true }

pub type Previous = found(Sheet) | never_built | unreadable(Text)

pub fn folder_in(out: Path) -> Path { "{out}/sheets" }

// Careful: a change in how names are matched renames these, and has to look for the old ones too.
fn file_of(unit: Name, out: Path) -> Path { "{folder_in(out)}/{unit.key}.json" }

// A unit has one file, however its name is typed.
claim every one: Name, other: Name, out: Path {
  if one.key == other.key { file_of(one, out) == file_of(other, out) }
}

// Where earlier versions kept the sheet. It's read only until the unit has one in `file_of`.
fn former_file_of(unit: Name, out: Path) -> Path {
  "{folder_in(out)}/{unicode.name_key(unit.typed)}.json"
}

fn read_file(unit: Name, out: Path) -> List<u8> {
  io.read(file_of(unit, out)) catch io.Error { reason: :missing, .. } {
    io.read(former_file_of(unit, out))
  }
}

pub fn keep(unit: Name, sheet: Sheet, turn: Turn) {
  claim if succeeds { Turn.save returned _ }
  claim before Turn.save(_, path, contents) {
    path == file_of(unit, turn.out)
      and json.spells(contents, KeptSheet { built_at: sheet.built_at, csv: sheet.csv })
  }

  kept = KeptSheet { built_at: sheet.built_at, csv: sheet.csv }
  turn.save(file_of(unit, turn.out), json.encode(kept))
}

pub spec fn was_missing(file: Path) -> Bool {
  any io.read(path, _) failed error { path == file and error.reason is :missing }
}

pub fn previous(unit: Name, out: Path, time_zone: Zone) -> Previous {
  claim before io.read(path, _) {
    path == file_of(unit, out)
      or (path == former_file_of(unit, out) and was_missing(file_of(unit, out)))
  }

  // A sheet is never made up, even for a file that's damaged.
  claim if result is :found(sheet) {
    any io.read(_, _) returned contents {
      json.decode<KeptSheet>(contents) returns kept
        and sheet.csv == kept.csv
        and sheet.built_at == kept.built_at
    }
  }

  claim io.read called
  claim if result is :never_built {
    was_missing(file_of(unit, out)) and was_missing(former_file_of(unit, out))
  }

  // If the file holds what `keep` saved, that's the sheet, with the time that it was first built.
  claim every io.read(_, _) returned contents {
    every kept: KeptSheet {
      if json.spells(contents, kept)
          and Sheet.parse(kept.csv, kept.built_at, time_zone) returns sheet {
        result == :found(sheet)
      }
    }
  }

  contents = read_file(unit, out) catch e {
    return if e.reason is :missing { :never_built } else { :unreadable("{e}") }
  }

  kept = json.decode<KeptSheet>(contents) catch e { return :unreadable("{e}") }
  sheet = Sheet.parse(kept.csv, kept.built_at, time_zone) catch e {
    // An earlier version may have kept one with two headings for a column. It's still the unit's
    // last good sheet, so it's read as it was then.
    Sheet.parse(kept.csv, kept.built_at, time_zone, :exact) catch _ { return :unreadable(e.reason) }
  }

  :found(sheet)
}
