// What's remembered about each drive between runs, since most are never attached at the same time.
import json { Json }
import unicode

// A file that was found under a document's name. It has no hash if it couldn't be verified.
pub data Seen { size: Size, sha256: Text? }

// What a drive held when it was last read.
pub data Reading {
  at: Moment,
  copies: Map<Text, Seen>,  // by file name
  other_bytes: Size,
  disk_bytes: Size?,  // what it held plus its free space, if the system said
}

// A drive whose files add up to more than a Size is never recorded.
pub fn Reading.is_possible(self) -> Bool {
  Size.of(@copies.values().sum(seen => i128(seen.size)) + @other_bytes) is not none
}

// A reading that's dated far ahead was taken, or is being judged, by a clock that's wrong.
pub fn Reading.has_expired(self, now: Moment, max_age_days: Int) -> Bool {
  now - @at > 24h * max_age_days or @at - now > 24h
}

pub data Entry {
  id: Text,  // matches the label on the drive itself
  reading: Reading? = none,
  // Files that may be on the drive, though the reading has no size or hash for them, because they
  // weren't listed or a failure took them out of it. They only serve to report kept-off copies.
  known_by_name: List<Text> = [],
  ignores_case: Bool = false,
}

// Defaults are left out, since an earlier version refuses a record that has those keys.
pub Entry is Json {
  omits_defaults = true
  known_by_name as "unaccounted"
}

pub fn Entry.knows_of(self, file: Str) -> Bool {
  @known_by_name.has(file) or (@reading is some(last) and last.copies.has(file))
}

// An unlisted file isn't verified, but its name is kept, as it may later be kept off this drive.
pub fn Entry.note_read(
  edit self,
  take reading: Reading,
  take unlisted: List<Text>,
  ignores_case: Bool,
) {
  @reading = reading
  @known_by_name = unlisted
  @ignores_case = ignores_case
}

// Keeps what's left of the reading. A failure doesn't show that a kept-off copy has gone, since the
// drive may only be unreadable, and a removal that wasn't flushed can be undone.
pub fn Entry.note_failed(edit self, take left: Reading?) {
  claim every file: Text {
    if (old self).knows_of(file) { @knows_of(file) }
  }

  if @reading is some(last) {
    @known_by_name += last.copies.keys()
      .filter(file => not (left is some(kept) and kept.copies.has(file)))
  }

  @reading = left
}

pub data Record {
  drives: Map<Text, Entry> = Map(),  // by name
  cards: Map<Text, Text> = Map(),    // what each team's issued card said, below its first line
}

// An empty `cards` is left out, since an earlier version refuses a record that has that key.
pub Record is Json {
  is_saved = true
  omits_defaults = true
}

// Returns the name of the drive whose label has this id.
pub fn Record.owner(self, id: Str) -> Text? {
  for name, entry in @drives {
    if entry.id == id { return name }
  }

  none
}

pub fn Record.reading(self, drive: Str) -> Reading? { (try @drives.get(drive)).reading }

// Whether the drive had a file of this name when it could last be read, however long ago that was.
pub fn Record.knows_of(self, drive: Str, file: Str) -> Bool {
  @drives.get(drive) is some(entry) and entry.knows_of(file)
}

// A drive that ignores case, as FAT does, holds each of its files under other spellings too.
// Returns the `name_key` of each file that's known to be on such a drive, and nothing for any other
// drive.
pub fn Record.name_keys(self, drive: Str) -> Set<Text> {
  claim every file: Text {
    if @knows_of(drive, file) and @drives[drive].ignores_case { result.has(unicode.name_key(file)) }
  }

  entry = @drives.get(drive) else return Set()
  if not entry.ignores_case { return Set() }
  var files = copy entry.known_by_name
  if entry.reading is some(last) { files += last.copies.keys() }
  Set.of(files.map(file => unicode.name_key(file)))
}

pub spec fn Record.seen(self, drive: Str, file: Str) -> Seen? {
  last = try @drives.get(drive)?.reading
  last.copies.get(file)
}

// Whether the record says that this copy was read, and what it held.
pub spec fn Record.vouches_for(self, drive: Str, file: Str) -> Bool {
  @seen(drive, file) is some(seen) and seen.sha256 is not none
}

// Whether everything that this record vouches for is just as the other has it.
pub spec fn Record.adds_nothing_to(self, other: Record) -> Bool {
  every drive: Text {
    every file: Text {
      if @vouches_for(drive, file) { @seen(drive, file) == other.seen(drive, file) }
    }
  }
}

pub spec fn Record.forgets_nothing_of(self, other: Record) -> Bool {
  every drive: Text {
    every file: Text {
      if other.knows_of(drive, file) { @knows_of(drive, file) }
    }
  }
}

// Stops vouching for a copy, though it still takes up room.
pub fn Record.distrust(edit self, drive: Str, file: Str) {
  claim not @vouches_for(drive, file) and @adds_nothing_to(old self)
  claim @forgets_nothing_of(old self)

  edit entry = @drives.get(drive) else return
  edit reading = entry.reading else return
  if edit reading.copies.get(file) is some(seen) { seen.sha256 = none }
}
