// Runs take turns at out/, or a slow one could replace newer sheets or settings with older ones.
import file_changes { Writer }
import file_details
import io

// The lock is on the folder that was at `out` when the turn came. If another takes its place, a
// newer run may be saving there, so files are only changed through these methods.
pub type Turn { pub readonly out: Path, lock: io.Lock }

pub fn Turn.wait_at(out: Path) -> Turn {
  claim if succeeds { result.out == out and io.lock returned _ }

  io.make_folders(out)
  Turn { out, lock: io.lock("{out}/") }
}

fn Turn.confirm(self) {
  locked = file_details.metadata_of(@lock.file)
  if file_details.metadata(@out, follow: true) is some(found) and found.is_same_file(locked) {
    return
  }

  fail io.Error { path: "{@out} (moved or replaced during this run)", reason: :changed }
}

// The draft takes its name in the folder that it was made in, wherever that is by then. So once the
// turn is confirmed with the draft open, no later move can send it to another run's folder.
pub fn Turn.save(self, file: Path, contents: [u8]) {
  // One draft is made, for this file, and it's given the contents and nothing else.
  claim file_changes.save_by_writer.calls.size <= 1 and Writer.add.calls.size <= 1
  claim before file_changes.save_by_writer(path, is_durable, _) { path == file and is_durable }
  claim before Writer.add(_, added) { added == contents }
  claim if succeeds {
    file_changes.save_by_writer returned _ and Writer.add returned _
  }

  claim never uses files except [files.read, file_changes.save_by_writer, Writer.add]

  // The turn is confirmed before the draft is made.
  claim before file_changes.save_by_writer(_, _, _) { Turn.confirm returned _ }

  @confirm()

  // io.save_with would do the same, but a claim can't see what's passed to its writer.
  file_changes.save_by_writer(file, (edit writer) => {
    // It's confirmed again before the draft takes its name.
    claim if succeeds { Turn.confirm returned _ }

    writer.add(contents)
    @confirm()
  })
}

// As in a save, the folder is opened before the turn is confirmed.
pub fn Turn.remove(self, folder: Path, name: Str) {
  claim before io.Folder.open_to_edit(path) { path == folder }
  claim before io.Folder.remove(_, removed, _) { removed == name and Turn.confirm returned _ }

  opened = io.Folder.open_to_edit(folder)
  @confirm()
  opened.remove(name)
}
