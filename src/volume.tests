import file_details
import system { FakeDisk }

with Fs, Disk, FileInfo, FileControl = FakeDisk.new()

test "a copy that doesn't match what was planned never replaces the old one" {
  io.make_folders("drive/emergency-documents")
  io.save("drive/emergency-documents/plan", "version 1")
  io.save("master", "version 2")
  expected = fingerprint.of(io.open("master"))

  io.save("master", each("version 3", "version", "a much longer version"))
  root = io.Folder.open_to_edit("drive")
  expect write_copy(root, "plan", io.open("master"), expected) fails Mismatch {}
  expect io.read_text("drive/emergency-documents/plan") == "version 1"
  expect bytes_used(root) <= "version 1".size + expected.size
}

test "only the system's own folders may be unreadable" {
  io.make_folders("drive/lost+found")
  io.make_folders("drive/private")
  io.save("drive/private/photo", "12345")
  root = io.Folder.open_to_edit("drive")

  file_details.chmod("drive/lost+found", 0)
  expect bytes_used(root) == 5
  file_details.chmod("drive/private", 0)
  expect bytes_used(root) fails io.Error { reason: :denied, .. }
}
