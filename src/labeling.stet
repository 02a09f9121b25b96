// Ties a physical drive to its name in the listing.
import io
import uuid
import ./office { Office, Refusal }
import ./record { Entry }
import ./space
import ./volume { Label }

pub fn label_drive(edit home: Office, name: Str, path: Path, is_replacing: Bool) {
  claim if succeeds { Office.save_record returned _ }

  // A replacement inherits nothing, whatever label it came with.
  claim if succeeds and is_replacing { volume.write_label returned _ }

  // Labeling credits no drive with a copy, and brings back none that was forgotten.
  claim before Office.save_record(_, saved) {
    every known, entry in saved.drives {
      (old home.record).drives.get(known) == entry or (known == name and entry.reading is none)
    }
  }

  claim before Office.save_record(_, saved) { identical(saved.cards, (old home.record).cards) }

  // By the time that a drive has a new label, the record knows it as one that was never read.
  claim before volume.write_label(_, written) {
    last Office.save_record(_, saved) returned _
      and saved.drives.get(name) == Entry { id: written.id, reading: none }
  }

  // The label fits beside all that's on the drive.
  claim before volume.write_label(labeled, written) {
    last space.bytes_used(measured) returned used
      and measured.handle == labeled.handle
      and any listed in (old home.tower).drives {
        listed.name == name and used + written.contents().size <= listed.capacity
      }
  }

  drive = home.tower.drives.first_where(drive => drive.name == name)
    else fail Refusal { message: "\"{name}\" isn't a listed drive" }
  root = io.Folder.open_to_edit(path) catch e { fail Refusal { message: "{e}" } }
  home.refuse_if_on(path)
  found = volume.read_label(root)
  owner = if found is some(label) { home.record.owner(label.id) } else { none }
  if owner == name and not is_replacing {
    home.save_record(home.record)  // It may have just dropped a drive that's no longer listed.
    return
  }

  if not is_replacing and found is some(label) {
    fail Refusal {
      message: "\"{root.name}\" is already labeled \"{label.drive}\". To label it afresh, add --replace",
    }
  }

  if not is_replacing and home.record.drives.has(name) {
    fail Refusal {
      message: "another drive is already labeled \"{name}\". If it was lost or erased, add --replace",
    }
  }

  label = Label { drive: name, id: "{uuid.v4(Random.bytes(16))}" }
  if space.bytes_used(root) + label.contents().size > drive.capacity {
    fail Refusal {
      message: "\"{root.name}\" has no room for a label within the capacity of \"{name}\"",
    }
  }

  // The record goes first, so that after a crash it can't credit this drive under its old name.
  if owner is some(old_name) { _ = home.record.drives.swap_remove(old_name) }
  home.record.drives[name] = Entry { id: label.id }
  home.save_record(home.record)
  volume.write_label(root, label)
}
