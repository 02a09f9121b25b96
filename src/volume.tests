import file_details
import system { FakeDisk }

with Fs, Disk, FileInfo, FileControl = FakeDisk.new()

test "a copy that doesn't match what was planned never replaces the old one" {
  io.make_folders("drive/emergency-documents")
  io.save("drive/emergency-documents/plan", "version 1")
  io.save("master", "version 2")
  expected = fingerprint.of(io.open("master"))

  io.save("master", each("version 3", "version", "a much longer version"))
  root = io.Folder.open_to_edit("drive")
  expect write_copy(root, "plan", io.open("master"), expected) fails Mismatch {}
  expect io.read_text("drive/emergency-documents/plan") == "version 1"
  expect bytes_used(root) <= "version 1".size + expected.size
}

test "only the system's own folders may be unreadable" {
  io.make_folders("drive/lost+found")
  io.make_folders("drive/private")
  io.save("drive/private/photo", "12345")
  root = io.Folder.open_to_edit("drive")

  file_details.chmod("drive/lost+found", 0)
  expect bytes_used(root) == 5
  file_details.chmod("drive/private", 0)
  expect bytes_used(root) fails io.Error { reason: :denied, .. }
}

const plan_only: List<Document> = [Document { file: "plan", teams: [0] }]

fn drive_with(files: [(Str, Str)]) -> io.Folder {
  for (path, contents) in files { Fs.write_file("drive/{path}", contents) }
  io.Folder.open_to_edit("drive")
}

test "hidden and nested files take up room, and only a leftover draft doesn't" {
  root = drive_with([
    (".Trashes/501/photo", "1"),
    ("emergency-documents/._plan", "12"),
    ("emergency-documents/old", "1234"),
    ("emergency-documents/plan", "12345678"),
    ("emergency-documents/.placer-draft", "1234567890123456"),
  ])

  found = inspect(root, plan_only)
  expect found.reading.other_bytes == 7 and found.reading.copies["plan"].size == 8
  expect found.unlisted == ["old"]
}

test "a folder with a document's name is no verified copy, and its files count once" {
  found = inspect(drive_with([("emergency-documents/plan/page", "123")]), plan_only)
  expect found.reading.copies["plan"] == Seen { size: 0, sha256: none }
  expect found.reading.other_bytes == 3 and found.unreadable.size == 1
}

test "a disk's size is what it holds plus its free space, if the system says" {
  root = drive_with([("photo", "123")])
  Disk.free_space.answer_next(:ok(100))
  expect inspect(root, plan_only).reading.disk_bytes == 103
  Disk.free_space.answer_next(:failed(:unsupported))
  expect inspect(root, plan_only).reading.disk_bytes is none
}

test "a copy that was just made by hand survives a power cut once it has been verified" {
  io.make_folders("drive/emergency-documents")
  io.save("drive/emergency-documents/plan", "version 1", durable: false)
  _ = inspect(io.Folder.open_to_edit("drive"), plan_only)
  Disk.restart(each(0..10))
  expect io.read_text("drive/emergency-documents/plan") == "version 1"
}

test "a copy that was just deleted by hand stays gone after a power cut, once it's been missed" {
  io.make_folders("drive/emergency-documents")
  io.save("drive/emergency-documents/plan", "version 1")
  io.remove("drive/emergency-documents/plan", durable: false)
  _ = inspect(io.Folder.open_to_edit("drive"), plan_only)
  Disk.restart(each(0..10))
  expect not io.exists("drive/emergency-documents/plan")
}

test "a write-protected drive can still be verified, but not one that fails to sync" {
  root = drive_with([("emergency-documents/plan", "version 1")])
  Disk.sync_yielding.answer_next(:failed(each(:read_only, :unsupported)))
  expect inspect(root, plan_only).reading.copies["plan"].sha256 is not none
  Disk.sync_yielding.answer_next(:failed(:full))
  expect inspect(root, plan_only) fails io.Error { reason: :full, .. }
}

test "what a failed step leaves under a document's name is kept as an unverified copy" {
  root = drive_with([("emergency-documents/plan", "version 1")])
  before = inspect(root, plan_only).reading
  expect inspect_after_failure(root, before, "plan").copies["plan"]
    == Seen { size: 9, sha256: none }
  remove_copy(root, "plan")
  expect inspect_after_failure(root, before, "plan").copies.is_empty()
}

test "an old copy is reported even if its name differs only in case" {
  root = drive_with([("emergency-documents/Plan", "old"), ("emergency-documents/plan", "new")])
  expect inspect(root, plan_only).unlisted == ["Plan"]
}

test "each visible file is either checked as a copy or reported, and never both" {
  Fs.ignores_case = each(false, true)
  spellings = ["ガスa", "ガスA", "カ\u{3099}スa", " ガスa", "ガスａ"]
  root = drive_with([("mine", "")])
  for name in spellings {
    if each(false, true) { Fs.write_file("drive/emergency-documents/{name}", "1") }
  }

  // Each file has one byte.
  found = inspect(root, [Document { file: spellings[0], teams: [0] }])
  expect found.reading.copies.size + found.unlisted.size == bytes_used(root)
  expect not found.unlisted.has(spellings[0])
}

type Denial = no_access | no_listing | no_entering | no_lookup

// Returns a drive with the plan, and with files of 1, 2 and 4 bytes at three depths below `top`.
// The folder at this depth is denied.
fn drive_denying(top: Str, depth: Size, denial: Denial) -> io.Folder {
  folders: List<Text> = [top, "{top}/501", "{top}/501/files"]
  for at, folder in folders { Fs.write_file("drive/{folder}/old", "x".repeat(1 << at)) }
  root = drive_with([("emergency-documents/plan", "version 1")])
  path = "drive/{folders[depth]}"
  match denial {
    :no_access => file_details.chmod(system.any_path(path), 0)
    :no_listing => file_details.chmod(system.any_path(path), 0o333)
    :no_entering => file_details.chmod(system.any_path(path), 0o666)
    :no_lookup => Fs.denied = [path]
  }

  root
}

test "however a system's folder is denied, the copies count, and so does all that can be measured" {
  top = each(
    "lost+found",
    "System Volume Information",
    ".Trashes",
    ".Spotlight-V100",
    ".fseventsd",
    ".TemporaryItems",
    ".DocumentRevisions-V100",
    ".Trash",
    ".Trash-0",
    ".Trash-1000",
    ".Trash-99999999999999999999",
    "$RECYCLE.BIN",
    "$Recycle.Bin",
    "$recycle.bin",
  )

  (depth, measurable) = each((0, 0), (1, 1), (2, 3))
  found = inspect(drive_denying(top, depth, each(Denial.all)), plan_only)
  expect found.reading.copies["plan"].sha256 is not none and found.unreadable.is_empty()
  expect found.reading.other_bytes == measurable
}

test "however a folder that isn't a system's own is denied, the drive can't be read" {
  top = each(
    "private",
    "private/.Trashes",
    "emergency-documents/.Trash-1000",
    ".Trash-",
    ".Trash-1a",
    ".Trash-+1",
    ".Trash-\u{ff11}",
    ".Trash1000",
    ".Trashes2",
    ".trash",
    "LOST+FOUND",
    "RECYCLE.BIN",
    "$RECYCLE.BIN.old",
  )

  root = drive_denying(top, each(0..3), each(Denial.all))
  expect inspect(root, plan_only) fails io.Error { reason: :denied, .. }
}
