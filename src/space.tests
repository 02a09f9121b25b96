import file_details
import system { FakeDisk }
import ./tower { Document }
import ./volume

with Fs, Disk, FileInfo, FileControl = FakeDisk.new()

test "only the system's own folders may be unreadable" {
  io.make_folders("drive/lost+found")
  io.make_folders("drive/private")
  io.save("drive/private/photo", "12345")
  root = io.Folder.open_to_edit("drive")

  file_details.chmod("drive/lost+found", 0)
  expect bytes_used(root) == 5
  file_details.chmod("drive/private", 0)
  expect bytes_used(root) fails io.Error { reason: :denied, .. }
}

type Denial = no_access | no_listing | no_entering | no_lookup

// Returns a drive with the plan, and with files of 1, 2 and 4 bytes at three depths below `top`.
// The folder at this depth is denied.
fn drive_denying(top: Str, depth: Size, denial: Denial) -> io.Folder {
  folders: List<Text> = [top, "{top}/501", "{top}/501/files"]
  for at, folder in folders { Fs.write_file("drive/{folder}/old", "x".repeat(1 << at)) }
  Fs.write_file("drive/emergency-documents/plan", "version 1")
  root = io.Folder.open_to_edit("drive")
  path = "drive/{folders[depth]}"
  match denial {
    :no_access => file_details.chmod(system.any_path(path), 0)
    :no_listing => file_details.chmod(system.any_path(path), 0o333)
    :no_entering => file_details.chmod(system.any_path(path), 0o666)
    :no_lookup => Fs.denied = [path]
  }

  root
}

fn inspect_plan(root: io.Folder) -> volume.Inspection {
  volume.inspect(root, [Document { file: "plan", teams: [0] }])
}

test "however a system's folder is denied, the copies count, and so does all that can be measured" {
  top = each(
    "lost+found",
    "System Volume Information",
    ".Trashes",
    ".Spotlight-V100",
    ".fseventsd",
    ".TemporaryItems",
    ".DocumentRevisions-V100",
    ".Trash",
    ".Trash-0",
    ".Trash-1000",
    ".Trash-99999999999999999999",
    "$RECYCLE.BIN",
    "$Recycle.Bin",
    "$recycle.bin",
  )

  (depth, measurable) = each((0, 0), (1, 1), (2, 3))
  found = inspect_plan(drive_denying(top, depth, each(Denial.all)))
  expect found.reading.copies["plan"].sha256 is not none and found.unreadable.is_empty()
  expect found.reading.other_bytes == measurable
}

test "however a folder that isn't a system's own is denied, the drive can't be read" {
  top = each(
    "private",
    "private/.Trashes",
    "emergency-documents/.Trash-1000",
    ".Trash-",
    ".Trash-1a",
    ".Trash-+1",
    ".Trash-\u{ff11}",
    ".Trash1000",
    ".Trashes2",
    ".trash",
    "LOST+FOUND",
    "RECYCLE.BIN",
    "$RECYCLE.BIN.old",
  )

  root = drive_denying(top, each(0..3), each(Denial.all))
  expect inspect_plan(root) fails io.Error { reason: :denied, .. }
}
