// Removes the drafts that killed saves left. `Disk.draft` only removes one whose name it needs.
//
// A file's first draft is .FILE.HASH.saving~, and those that are begun beside it have -2, -3 and so
// on after the hash. A save holds a lock on its draft for as long as it runs.
import io
import system { OpenFile }
import unix { FileControl, FileInfo }

const ending = ".saving~"

// The byte that's locked, which is the one that `file_changes.remove_temps` goes by.
const lock_offset = 1 << 62

// `own` is the draft that this save has begun for `path`, in `folder`. Whatever can't be removed is
// left for a later save, since it does this one no harm.
pub fn remove(path: Path, folder: OpenFile, own: OpenFile) {
  names = io.list_names(path.parent() else ".") catch _ { return }
  drafts = names.filter(name => name.ends_with(ending)).filter_map(system.encode_file_name)
  own_name = drafts.first_where(name => is_name_of(own, folder, name)) else return
  for name in drafts {
    if name != own_name and stem(name) == stem(own_name) { remove_if_dead(folder, name) }
  }
}

// What all of a file's drafts have before their number.
fn stem(name: [u8]) -> [u8] {
  numbered = name[..name.size - ending.size]
  (before, some(digits)) = numbered.cut_last('-') else return numbered
  if digits.parse_digits(10) is some(number) and number >= 2 and digits[0] != '0' {
    before
  } else {
    numbered
  }
}

fn remove_if_dead(folder: OpenFile, name: [u8]) {
  claim before FileControl.remove_in(_, _) {
    Disk.lock returned :done and last is_name_of returned true
  }

  :ok(draft) = Disk.open(folder.entry(name), :write, :private) else return

  // Until it's locked, its save could finish, and another could take its name.
  if Disk.lock(draft, lock_offset, 1, :exclusive) is :done and is_name_of(draft, folder, name) {
    _ = FileControl.remove_in(folder, name)
  }
}

fn is_name_of(file: OpenFile, folder: OpenFile, name: [u8]) -> Bool {
  FileInfo.stat(folder.entry(name), false) is :ok(named)
    and FileInfo.stat_of(file) is :ok(opened)
    and named.is_same_file(opened)
}
