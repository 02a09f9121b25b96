// What's remembered about each drive between runs, since most are never attached at the same time.
import json { Json }

pub data Entry {
  id: Text,  // matches the label on the drive itself
}

pub data Record { drives: Map<Text, Entry> = Map() }  // by name

pub Record is Json { is_saved = true }

// Returns the name of the drive whose label has this id.
pub fn Record.owner(self, id: Str) -> Text? {
  for name, entry in @drives {
    if entry.id == id { return name }
  }

  none
}
