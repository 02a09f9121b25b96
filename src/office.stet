// The tower's own folder, which holds its listing, its masters and the record of its drives.
import io
import json
import ./fingerprint { Fingerprint }
import ./record { Record }
import ./tower { Tower }
import ./tower_file

const listing_file = "tower.json"
const masters_folder = "masters"
const record_file = "record.json"

// Something that the user has to put right. Nothing has been changed.
pub data Refusal { message: Text }

pub type Office {
  path: Path,
  folder: io.Folder,
  lock: io.Lock,
  pub readonly started: Moment,  // when this run's turn came
  pub readonly tower: Tower,
  pub record: Record,
}

// Waits for any other run to end. Two at once could each remove the copy that the other relies on.
pub fn open(path: Path) -> Office {
  // A drive that's been taken off the list is forgotten.
  claim if succeeds {
    every name, _ in result.record.drives {
      any drive in result.tower.drives { drive.name == name }
    }
  }

  // Readings are judged by the clock as it is once the run's turn has come.
  claim before Clock.now() { io.Folder.lock returned _ }
  claim if succeeds { last Clock.now returned now and result.started == now }

  {
    folder = io.Folder.open_to_edit(path)
    lock = folder.lock()
    started = Clock.now()  // The run that this one waited for may have dated readings until now.
    listed = read_listing(folder)
    record = read_record(folder, listed)
    Office { path, folder, lock, started, tower: listed, record }
  } catch io.Error(e) {
    fail Refusal { message: "{e}" }
  }
}

fn read_listing(folder: io.Folder) -> Tower {
  tower_file.parse(folder.read(listing_file)) catch tower_file.Invalid(e) {
    fail Refusal { message: "{listing_file}: {e.message}" }
  }
}

fn read_record(folder: io.Folder, listed: Tower) -> Record {
  // A drive that's still listed is remembered just as it was saved.
  claim if succeeds {
    every json.decode_saved<Record> returned decoded {
      every drive in listed.drives {
        result.drives.get(drive.name) == decoded.drives.get(drive.name)
      }
    }
  }

  // A team keeps its issued card for just as long as it's listed.
  claim if succeeds {
    every json.decode_saved<Record> returned decoded {
      every team: Text {
        result.cards.get(team)
          == if listed.teams.has(team) { decoded.cards.get(team) } else { none }
      }
    }
  }

  saved = folder.read(record_file) catch io.Error { reason: :missing, .. } { return Record {} }
  var known = json.decode_saved<Record>(saved) catch e { fail damaged_record("{e}") }
  if known.drives.any((_, entry) => entry.reading is some(last) and not last.is_possible()) {
    fail damaged_record("a drive's sizes add up to too much")
  }

  // A drive that's listed later under a retired name mustn't inherit the old one's copies.
  known.drives.retain((name, _) => listed.drives.any(drive => drive.name == name))
  known.cards.retain((team, _) => listed.teams.has(team))
  known
}

fn damaged_record(why: Str) -> Refusal {
  Refusal {
    message: "{record_file} is damaged ({why}). Restore it, or delete it and label the drives again",
  }
}

// Saving the record would change such a drive, and take room on it that no step had checked.
pub fn Office.refuse_if_on(self, drive: Path) {
  if io.is_within(@path, drive) {
    fail Refusal { message: "the tower's folder can't be kept on the drive \"{drive}\"" }
  }
}

fn master_path(file: Str) -> Text { "{masters_folder}/{file}" }

pub fn Office.open_master(self, file: Str) -> io.File {
  claim if succeeds {
    any io.Folder.open(folder, path) returned opened {
      folder.handle == @folder.handle
        and path == master_path(file)
        and opened.handle == result.handle
    }
  }

  @folder.open(master_path(file))
}

// Reads each document's master, which decides what's current for the rest of the run.
pub fn Office.read_masters(self) -> List<Fingerprint> {
  claim if succeeds {
    result.size == @tower.documents.size and every at, master in result {
      fingerprint.was_found(
        @folder,
        master_path(@tower.documents[at].file),
        master.size,
        master.sha256,
      ) and master.size > 0
    }
  }

  @tower.documents.map(document => {
    master = fingerprint.of(@open_master(document.file)) catch e { fail Refusal { message: "{e}" } }

    // A failed save can leave an empty file, which would then replace every good copy.
    if master.size == 0 {
      fail Refusal { message: "the master of \"{document.file}\" is empty" }
    }

    master
  })
}

pub fn Office.save_record(self, saved: Record) {
  claim never uses files except [io.Folder.save]
  claim before io.Folder.save(folder, path, _, _, is_durable) {
    folder.handle == @folder.handle and path == record_file and is_durable
  }

  claim if succeeds { io.Folder.save returned _ }

  @folder.save(record_file, "{json.pretty(json.encode(saved))}\n")
}
