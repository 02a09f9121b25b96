// The files on an attached drive. All of them are reached through its open folder, so a link on the
// drive can't lead anywhere else.
import io
import json { Json }

pub const label_file = "placer-label.json"

// Operating systems keep these for themselves, and may not let anyone else look inside.
const system_folders: List<Text> = [
  "lost+found",
  "System Volume Information",
  ".Trashes",
  ".Spotlight-V100",
  ".fseventsd",
  ".TemporaryItems",
  ".DocumentRevisions-V100",
]

// A drive is known by its label, because it isn't always mounted in the same place. The name is
// only for people to read.
pub data Label { drive: Text, id: Text }

pub Label is Json { is_saved = true }

pub fn Label.contents(self) -> Text { "{json.encode(self)}\n" }

// Returns none if the label is missing or damaged.
pub fn read_label(root: io.Folder) -> Label? {
  saved = root.read(label_file) catch io.Error { reason: :missing, .. } { return none }
  json.try_decode<Label>(try saved.utf8())
}

pub fn write_label(root: io.Folder, label: Label) { root.save(label_file, label.contents()) }

// Adds up the sizes of all of the drive's files, whoever put them there.
pub fn bytes_used(root: io.Folder) -> Size {
  entries = root.walk(enter: _ => true, on_failure: (name, failure) => {
    if not (failure.reason == :denied and system_folders.has(name)) { fail failure }
  })

  var total: Size = 0
  for entry in entries {
    if entry.stat.kind == :folder { continue }
    total = Size.of(i128(total) + entry.stat.size) else fail root.error(entry.name, :too_large)
  }

  total
}
