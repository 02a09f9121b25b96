// Adds up the space that's used on a drive, leaving out what's denied in a system's own folders.
import io

// Operating systems keep these for themselves, and may not let anyone else look inside.
const system_folders: List<Text> = [
  "lost+found",
  "System Volume Information",
  ".Trash",
  ".Trashes",
  ".Spotlight-V100",
  ".fseventsd",
  ".TemporaryItems",
  ".DocumentRevisions-V100",
]

// Whether the path, from the drive's top, is a system's own folder or is inside one.
fn is_system_path(path: Str) -> Bool {
  (top, _) = path.cut('/')
  if top.strip_prefix(".Trash-") is some(user) {
    return not user.is_empty() and user.bytes.all(byte => byte.is_digit())
  }

  system_folders.has(top) or top.equals_no_case_ascii("$RECYCLE.BIN")
}

fn may_leave_out(path: Str, failure: io.Error) -> Bool {
  failure.reason == :denied and is_system_path(path)
}

fn path_in(folder: Str, name: Str) -> Text {
  if folder == "" { name } else { "{folder}/{name}" }
}

// `Folder.list` and `Folder.walk` give up a whole folder if one name in it can't be looked up.
fn list_folder(root: io.Folder, folder: Str) -> List<io.Entry> {
  root.list(folder) catch io.Error { reason: :denied, .. } {
    root.list_names(folder).filter_map(name => {
      path = path_in(folder, name)
      stat = root.stat(path) catch e {
        if may_leave_out(path, e) { none } else { fail e }
      }

      io.Entry { name, stat: try stat }
    })
  }
}

// Returns all that's on the drive, by its path, but for what's denied in a system's own folders.
fn walk(root: io.Folder) -> List<io.Entry> {
  var found = List<io.Entry>(), waiting = list_folder(root, "")
  while waiting.pop() is some(entry) {
    if entry.stat.kind == :folder {
      below = list_folder(root, entry.name) catch e {
        if e.reason == :missing or may_leave_out(entry.name, e) { continue }
        fail e
      }

      waiting += below.map(inner => io.Entry { ..inner, name: path_in(entry.name, inner.name) })
    }

    found.push(entry)
  }

  found
}

spec fn size_of_files(entries: [io.Entry]) -> Int {
  entries.sum(entry => if entry.stat.kind == :folder { 0 } else { entry.stat.size })
}

// Adds up the sizes of all of the drive's files, whoever put them there.
pub fn bytes_used(root: io.Folder) -> Size {
  claim if succeeds {
    any walk(walked) returned found {
      walked.handle == root.handle and result == size_of_files(found)
    }
  }

  entries = walk(root)
  var total: Size = 0
  for at, entry in entries {
    invariant total == size_of_files(entries[..at])

    if entry.stat.kind == :folder { continue }
    total = Size.of(i128(total) + entry.stat.size) else fail root.error(entry.name, :too_large)
  }

  total
}
