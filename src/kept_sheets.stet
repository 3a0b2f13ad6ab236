// Each unit's last good sheet, which is kept for a night on which its rebuild fails.
import io
import json { Json }
import zone { Zone }
import ./names { Name }
import ./sheets { Sheet }

data KeptSheet { built_at: Moment, csv: Text }

KeptSheet is Json { is_saved = true }

pub type Previous = found(Sheet) | never_built | unreadable(Text)

fn file_of(unit: Name, folder: Path) -> Path { "{folder}/{unit.key}.json" }

pub fn keep(unit: Name, sheet: Sheet, folder: Path) {
  kept = KeptSheet { built_at: sheet.built_at, csv: sheet.csv }
  io.save(file_of(unit, folder), json.encode(kept))
}

pub fn previous(unit: Name, folder: Path, time_zone: Zone) -> Previous {
  contents = io.read(file_of(unit, folder)) catch e {
    return if e.reason is :missing { :never_built } else { :unreadable("{e}") }
  }

  kept = json.decode<KeptSheet>(contents) catch e { return :unreadable("{e}") }
  sheet = Sheet.parse(kept.csv, kept.built_at, time_zone) catch e { return :unreadable(e.reason) }
  :found(sheet)
}
