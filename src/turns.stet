// Runs take turns at out/, or a slow one could replace newer sheets or settings with older ones.
import file_details
import io

// The lock is on the folder that was at `out` when the turn came. If another takes its place, a
// newer run may be saving there, so files are only changed through these methods.
pub type Turn { pub readonly out: Path, lock: io.Lock }

pub fn Turn.wait_at(out: Path) -> Turn {
  claim if succeeds { result.out == out and io.lock returned _ }

  io.make_folders(out)
  Turn { out, lock: io.lock("{out}/") }
}

fn Turn.confirm(self) {
  locked = file_details.metadata_of(@lock.file)
  if file_details.metadata(@out, follow: true) is some(found) and found.is_same_file(locked) {
    return
  }

  fail io.Error { path: "{@out} (moved or replaced during this run)", reason: :changed }
}

// The draft takes its name in the folder that it was made in, wherever that is by then. So once the
// turn is confirmed with the draft open, no later move can send it to another run's folder.
pub fn Turn.save(self, file: Path, contents: [u8]) {
  claim before io.save_with(path, _, _) { path == file and Turn.confirm returned _ }
  claim if succeeds { io.save_with returned _ }

  @confirm()
  io.save_with(file, add => {
    claim if succeeds { Turn.confirm returned _ }

    add(contents)
    @confirm()
  })
}

// As in a save, the folder is opened before the turn is confirmed.
pub fn Turn.remove(self, folder: Path, name: Str) {
  claim before io.Folder.open_to_edit(path) { path == folder }
  claim before io.Folder.remove(_, removed, _) { removed == name and Turn.confirm returned _ }

  opened = io.Folder.open_to_edit(folder)
  @confirm()
  opened.remove(name)
}
