import system { FakeDisk }

with Fs, Disk, FileInfo, FileControl = FakeDisk.new()

test "a copy that doesn't match what was planned never replaces the old one" {
  io.make_folders("drive/emergency-documents")
  io.save("drive/emergency-documents/plan", "version 1")
  io.save("master", "version 2")
  expected = fingerprint.of(io.open("master"))

  io.save("master", each("version 3", "version", "a much longer version"))
  root = io.Folder.open_to_edit("drive")
  expect write_copy(root, "plan", io.open("master"), expected) fails Mismatch {}
  expect io.read_text("drive/emergency-documents/plan") == "version 1"
  expect space.bytes_used(root) <= "version 1".size + expected.size
}

const plan_only: List<Document> = [Document { file: "plan", teams: [0] }]

fn drive_with(files: [(Str, Str)]) -> io.Folder {
  for (path, contents) in files { Fs.write_file("drive/{path}", contents) }
  io.Folder.open_to_edit("drive")
}

test "hidden and nested files take up room, and only a leftover draft doesn't" {
  root = drive_with([
    (".Trashes/501/photo", "1"),
    ("emergency-documents/._plan", "12"),
    ("emergency-documents/old", "1234"),
    ("emergency-documents/plan", "12345678"),
    ("emergency-documents/.placer-draft", "1234567890123456"),
  ])

  found = inspect(root, plan_only)
  expect found.reading.other_bytes == 7 and found.reading.copies["plan"].size == 8
  expect found.unlisted == ["old"]
}

test "a folder with a document's name is no verified copy, and its files count once" {
  found = inspect(drive_with([("emergency-documents/plan/page", "123")]), plan_only)
  expect found.reading.copies["plan"] == Seen { size: 0, sha256: none }
  expect found.reading.other_bytes == 3 and found.unreadable.size == 1
}

test "a disk's size is what it holds plus its free space, if the system says" {
  root = drive_with([("photo", "123")])
  Disk.free_space.answer_next(:ok(100))
  expect inspect(root, plan_only).reading.disk_bytes == 103
  Disk.free_space.answer_next(:failed(:unsupported))
  expect inspect(root, plan_only).reading.disk_bytes is none
}

test "a copy that was just made by hand survives a power cut once it has been verified" {
  io.make_folders("drive/emergency-documents")
  io.save("drive/emergency-documents/plan", "version 1", durable: false)
  _ = inspect(io.Folder.open_to_edit("drive"), plan_only)
  Disk.restart(each(0..10))
  expect io.read_text("drive/emergency-documents/plan") == "version 1"
}

test "a copy that was just deleted by hand stays gone after a power cut, once it's been missed" {
  io.make_folders("drive/emergency-documents")
  io.save("drive/emergency-documents/plan", "version 1")
  io.remove("drive/emergency-documents/plan", durable: false)
  _ = inspect(io.Folder.open_to_edit("drive"), plan_only)
  Disk.restart(each(0..10))
  expect not io.exists("drive/emergency-documents/plan")
}

test "a write-protected drive can still be verified, but not one that fails to sync" {
  root = drive_with([("emergency-documents/plan", "version 1")])
  Disk.sync_yielding.answer_next(:failed(each(:read_only, :unsupported)))
  expect inspect(root, plan_only).reading.copies["plan"].sha256 is not none
  Disk.sync_yielding.answer_next(:failed(:full))
  expect inspect(root, plan_only) fails io.Error { reason: :full, .. }
}

test "what a failed step leaves under a document's name is kept as an unverified copy" {
  root = drive_with([("emergency-documents/plan", "version 1")])
  before = inspect(root, plan_only).reading
  expect inspect_after_failure(root, before, "plan").copies["plan"]
    == Seen { size: 9, sha256: none }
  remove_copy(root, "plan")
  expect inspect_after_failure(root, before, "plan").copies.is_empty()
}

test "an old copy is reported even if its name differs only in case" {
  root = drive_with([("emergency-documents/Plan", "old"), ("emergency-documents/plan", "new")])
  expect inspect(root, plan_only).unlisted == ["Plan"]
}

test "each visible file is either checked as a copy or reported, and never both" {
  Fs.ignores_case = each(false, true)
  spellings = ["ガスa", "ガスA", "カ\u{3099}スa", " ガスa", "ガスａ"]
  root = drive_with([("mine", "")])
  for name in spellings {
    if each(false, true) { Fs.write_file("drive/emergency-documents/{name}", "1") }
  }

  // Each file has one byte.
  found = inspect(root, [Document { file: spellings[0], teams: [0] }])
  expect found.reading.copies.size + found.unlisted.size == space.bytes_used(root)
  expect not found.unlisted.has(spellings[0])
}
