// Saves tonight's report, and then the report of a day, if one was asked for.
import time { Date }
import ./merge { Merged }
import ./production { Production }
import ./report
import ./turns { Turn }

fn whole_file_in(out: Path) -> Path { "{out}/report.txt" }

fn day_file_in(out: Path, date: Date) -> Path { "{out}/{date.text()}.txt" }

spec fn is_saved(file: Path, merged: Merged, production: Production) -> Bool {
  any Clock.now() returned now {
    any Turn.save(_, path, text) returned _ {
      path == file and text == report.render(merged, production, now).bytes
    }
  }
}

// Returns the part of the merge that's in the day's report.
pub fn save(merged: Merged, day: Date?, production: Production, turn: Turn) -> Merged? {
  // What's saved is the report of the merge, and of the day that was asked for.
  claim if succeeds { is_saved(whole_file_in(turn.out), merged, production) }
  claim if succeeds {
    if day is some(date) {
      result is some(one_day)
        and one_day == merged.on(date, production.time_zone)
        and is_saved(day_file_in(turn.out, date), one_day, production)
    } else {
      result is none
    }
  }

  // Nothing else is saved, and the day's report waits until the whole one has been.
  claim Turn.save.calls.size <= if day is none { 1 } else { 2 }
  claim before Turn.save(_, path, _) {
    if Turn.save never called {
      path == whole_file_in(turn.out)
    } else {
      day is some(date) and path == day_file_in(turn.out, date) and Turn.save returned _
    }
  }

  now = Clock.now()
  turn.save(whole_file_in(turn.out), report.render(merged, production, now))

  date = try day
  one_day = merged.on(date, production.time_zone)
  turn.save(day_file_in(turn.out, date), report.render(one_day, production, now))
  one_day
}
