// The label and the copies on an attached drive. All of them are reached through its open folder,
// so a link on the drive can't lead anywhere else.
import io
import json { Json }
import unicode
import ./fingerprint { Fingerprint }
import ./record { Reading, Seen }
import ./space
import ./tower { Document }

const label_file = "placer-label.json"
const copies_folder = "emergency-documents"

// A new copy has this name until it's verified. No document's name can begin with a dot.
const draft_file = ".placer-draft"

// A drive is known by its label, because it isn't always mounted in the same place. The name is
// only for people to read.
pub data Label { drive: Text, id: Text }

pub Label is Json { is_saved = true }

pub fn Label.contents(self) -> Text { "{json.encode(self)}\n" }

// Returns none if the label is missing or damaged.
pub fn read_label(root: io.Folder) -> Label? {
  saved = root.read(label_file) catch io.Error { reason: :missing, .. } { return none }
  json.try_decode<Label>(try saved.utf8())
}

pub fn write_label(root: io.Folder, label: Label) {
  claim never uses files except [io.Folder.save]
  claim before io.Folder.save(folder, path, _, _, is_durable) {
    folder.handle == root.handle and path == label_file and is_durable
  }

  claim if succeeds { io.Folder.save returned _ }

  root.save(label_file, label.contents())
}

fn copy_path(file: Str) -> Text { "{copies_folder}/{file}" }

pub data Inspection {
  reading: Reading,
  unreadable: List<io.Error>,
  unlisted: List<Text>,
  ignores_case: Bool,
}

// Whether each hash is that of the file that has the document's name on this drive.
spec fn has_true_hashes(copies: Map<Text, Seen>, root: io.Folder) -> Bool {
  every file, seen in copies {
    if seen.sha256 is some(hash) {
      fingerprint.was_found(root, copy_path(file), seen.size, hash)
    }
  }
}

// Reads every byte of every copy. A size or a date wouldn't show that one has decayed.
pub fn inspect(root: io.Folder, documents: [Document]) -> Inspection {
  claim if succeeds { has_true_hashes(result.reading.copies, root) }

  // A document is left out only if nothing has its name.
  claim if succeeds {
    every document in documents {
      result.reading.copies.has(document.file)
        or size_at(path: copy_path(document.file)) returned none
    }
  }

  claim if succeeds { counts_every_byte(result.reading, root) }

  var copies = Map<Text, Seen>(), unreadable = List<io.Error>(), verified = List<Text>()
  for document in documents {
    invariant has_true_hashes(copies, root)

    path = copy_path(document.file)
    size = size_at(root, path) else continue
    found = fingerprint.of(root.open(path)) catch e {
      unreadable.push(e)
      copies[document.file] = Seen { size, sha256: none }
      continue
    }

    copies[document.file] = Seen { size: found.size, sha256: found.sha256 }
    verified.push(path)
  }

  // After a kill, or a copy by hand, what was read may so far be only in the system's memory.
  // So may the absence of a copy that was removed.
  if not verified.is_empty() or root.exists(copies_folder) {
    root.sync_all(verified + [copies_folder, ""]) catch io.Error {
      reason: :read_only | :unsupported,
      ..,
    } {}
  }

  Inspection {
    reading: measure(root, copies),
    unreadable,
    unlisted: unlisted_names(root, documents),
    ignores_case: is_same_file(root, label_file, label_file.upper_ascii()),
  }
}

// Whether the reading's bytes add up to what the drive was found to hold, apart from a draft.
spec fn counts_every_byte(reading: Reading, root: io.Folder) -> Bool {
  counted = reading.other_bytes + reading.copies.values().sum(seen => seen.size)
  any space.bytes_used(measured) returned used {
    measured.handle == root.handle and any size_at(_, path) returned draft {
      path == copy_path(draft_file) and counted + (draft else 0) == used
    }
  }
}

// Completes a reading with how full the drive is. A draft that a crash left behind doesn't count,
// since it's removed before anything is written.
fn measure(root: io.Folder, take copies: Map<Text, Seen>) -> Reading {
  used = space.bytes_used(root)
  own_bytes =
    copies.values().sum(seen => Int(seen.size)) + (size_at(root, copy_path(draft_file)) else 0)
  other_bytes = Size.of(used - own_bytes) else fail root.error("", :changed)
  disk_bytes = match Disk.free_space(root.handle) {
    :ok(free) => Size.of(used + free)
    :failed(:unsupported) => none
    :failed(reason) => fail root.error("", reason)
  }

  Reading { at: Clock.now(), copies, other_bytes, disk_bytes }
}

// Returns none if nothing is there. A folder's files are counted by themselves.
fn size_at(root: io.Folder, path: Str) -> Size? {
  stat = try root.stat(path)
  if stat.kind == :folder { 0 } else { Size.of(stat.size) else fail root.error(path, :too_large) }
}

// Finds files that a team could take for current documents, though nothing keeps them so.
fn unlisted_names(root: io.Folder, documents: [Document]) -> List<Text> {
  if not root.exists(copies_folder) { return [] }
  listed = Map.of(documents, document => (unicode.name_key(document.file), document.file))
  root.list_names(copies_folder).filter(name => {
    is_listed = listed.get(unicode.name_key(name)) is some(file)
      and is_same_file(root, copy_path(name), copy_path(file))
    not is_listed and not name.starts_with(".")
  })
}

// Only the drive knows whether two spellings name one file.
fn is_same_file(root: io.Folder, first: Str, second: Str) -> Bool {
  if first == second { return true }
  root.stat(first) is some(one) and root.stat(second) is some(other) and one.is_same_file(other)
}

// Looks again after a step on this file has failed. Whatever now has its name isn't vouched for,
// because after a failed sync a file can read back well and still not be on the drive.
pub fn inspect_after_failure(root: io.Folder, before: Reading, file: Str) -> Reading {
  claim if succeeds { counts_every_byte(result, root) }
  claim if succeeds {
    result.copies.has(file) or size_at(path: copy_path(file)) returned none
  }

  var copies = copy before.copies
  _ = copies.swap_remove(file)
  if size_at(root, copy_path(file)) is some(size) { copies[file] = Seen { size, sha256: none } }
  measure(root, copies)
}

// Whether the copy can be read now, and matches.
pub fn has_copy(root: io.Folder, file: Str, expected: Fingerprint) -> Bool {
  claim if result {
    fingerprint.was_found(root, copy_path(file), expected.size, expected.sha256)
  }

  found = fingerprint.of(root.open(copy_path(file))) catch _ { return false }
  found == expected
}

pub data Mismatch {}

// Copies the master to the drive. If it fails, any older copy is still there.
pub fn write_copy(root: io.Folder, file: Str, master: io.File, expected: Fingerprint) {
  // A draft takes the document's name only after it has been read back and has matched.
  claim before io.Folder.rename(_, renamed, _, _, _) {
    io.File.sync returned _
      and (last io.Folder.open(_, opened) returned _ and opened == renamed)
      and (last fingerprint.of returned found and found == expected)
  }

  // It's the draft that is synced and hashed, and nothing is added to it after that.
  claim before io.File.sync(synced) {
    any io.Folder.create_new returned created { created.handle == synced.handle }
  }

  claim before fingerprint.of(hashed) {
    any io.Folder.open(folder, path) returned opened {
      folder.handle == root.handle
        and path == copy_path(draft_file)
        and opened.handle == hashed.handle
    }
  }

  claim before io.File.add(_, _) { io.File.sync never called and fingerprint.of never called }

  // An earlier draft isn't counted as taking up room, so it has to go first.
  claim before io.Folder.create_new(folder, path, _, _, _) {
    folder.handle == root.handle and path == copy_path(draft_file) and remove_draft returned _
  }

  // No more of the master is copied than there was room for.
  claim before io.File.read_with(source, _, limit, _) {
    io.File.sync called or (source.handle == master.handle and limit == expected.size)
  }

  // Only the draft and this document's copy are touched, and the copy only by a durable rename.
  claim before io.Folder.remove(folder, path, _) {
    folder.handle == root.handle and path == copy_path(draft_file)
  }

  claim before io.Folder.rename(folder, from, to, is_durable, into) {
    folder.handle == root.handle
      and into is none
      and from == copy_path(draft_file)
      and to == copy_path(file)
      and is_durable
  }

  claim never uses files except [
    files.read,
    io.Folder.make_folders,
    io.Folder.remove,
    io.Folder.create_new,
    io.File.add,
    io.File.sync,
    io.File.close,
    io.Folder.rename,
  ]

  claim if succeeds { io.Folder.rename returned _ }

  root.make_folders(copies_folder)  // Even if it's there, a failed run may not have synced it.
  remove_draft(root)
  draft_path = copy_path(draft_file)
  draft = root.create_new(draft_path, replacing: none)

  // The master may have grown since its room was found.
  master.read_with(max_bytes: expected.size, f: chunk => draft.add(chunk))
  draft.sync()
  draft.close()
  if fingerprint.of(root.open(draft_path)) != expected { fail Mismatch {} }
  root.rename(draft_path, copy_path(file))
}

pub fn remove_copy(root: io.Folder, file: Str) {
  claim never uses files except [io.Folder.remove]
  claim before io.Folder.remove(folder, path, is_durable) {
    folder.handle == root.handle and path == copy_path(file) and is_durable
  }

  claim if succeeds { io.Folder.remove returned _ }

  root.remove(copy_path(file))
}

pub fn remove_draft(root: io.Folder) {
  claim never uses files except [files.read, io.Folder.remove]
  claim before io.Folder.remove(folder, path, _) {
    folder.handle == root.handle and path == copy_path(draft_file)
  }

  // A draft isn't counted as taking up room, so it can't be left there in silence.
  claim if succeeds {
    io.Folder.remove returned _ or any io.Folder.exists(folder, path) returned is_there {
      folder.handle == root.handle and path == copy_path(draft_file) and not is_there
    }
  }

  if root.exists(copy_path(draft_file)) { root.remove(copy_path(draft_file)) }
}
