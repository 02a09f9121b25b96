// What one run knows of the drives: what it read from the attached ones, and what's remembered of
// the others. Only this module can change a Survey, which keeps its record and its placement in
// step.
import io
import ./attaching { Attached, has_label }
import ./fingerprint { Fingerprint }
import ./office { Office }
import ./placement { Placement, Step }
import ./readings
import ./record { Entry, Reading, Seen }
import ./volume

pub type Survey {
  pub readonly home: Office,
  pub readonly masters: List<Fingerprint>,
  pub readonly attached: Map<Text, Attached>,  // by the drive's name
  pub readonly placement: Placement,
  pub readonly troubles: List<Text>,  // what went wrong without ending the run
}
  // The placement that steps are checked against never drifts from the record that's saved.
  claim readings.describes(@placement, @home, @masters, @attached)

spec fn is_fresh(reading: Reading?, root: io.Folder) -> Bool {
  any volume.inspect(inspected, _) returned found {
    inspected.handle == root.handle and reading is some(kept) and identical(kept, found.reading)
  }
}

spec fn knows_all_found(entry: Entry?, root: io.Folder) -> Bool {
  any volume.inspect(inspected, _) returned found {
    inspected.handle == root.handle and entry is some(kept) and every file: Text {
      kept.knows_of(file) == (found.reading.copies.has(file) or found.unlisted.has(file))
    }
  }
}

pub fn take_stock(take opened: Office, paths: [Path]) -> Survey {
  claim if succeeds {
    result.home.tower == opened.tower
      and result.home.started == opened.started
      and identical(result.home.record.cards, opened.record.cards)
      and last Office.read_masters returned found
      and result.masters == found
  }

  // An attached drive has the label that the record has for its name, and was read in this run.
  claim if succeeds {
    every name, drive in result.attached {
      has_label(drive.root, name, opened) and is_fresh(result.home.record.reading(name), drive.root)
    }
  }

  // The record knows of just the files that were found there, whether or not they're listed.
  claim if succeeds {
    every name, drive in result.attached {
      knows_all_found(result.home.record.drives.get(name), drive.root)
    }
  }

  // Any other drive is credited with what was remembered of it, or with nothing.
  claim if succeeds {
    every name, entry in result.home.record.drives {
      result.attached.has(name) or entry.reading is none or opened.record.drives.get(name) == entry
    }
  }

  // A copy is forgotten only if its drive has been read again.
  claim if succeeds {
    every name: Text {
      every file: Text {
        if opened.record.knows_of(name, file) {
          result.attached.has(name) or result.home.record.knows_of(name, file)
        }
      }
    }
  }

  var home = opened, attached = Map<Text, Attached>(), troubles = List<Text>()
  masters = home.read_masters()
  var roots = attaching.identify(home, paths, edit troubles)
  for name in roots.keys() {
    invariant every unread, root in roots {
      has_label(root, unread, old opened) and not attached.has(unread)
    }

    invariant every done, drive in attached { has_label(drive.root, done, old opened) }
    invariant every done, drive in attached {
      is_fresh(home.record.drives.get(done)?.reading, drive.root)
    }

    invariant every done, drive in attached {
      knows_all_found(home.record.drives.get(done), drive.root)
    }

    invariant every drive: Text {
      every file: Text {
        if (old opened).record.knows_of(drive, file) {
          attached.has(drive) or home.record.knows_of(drive, file)
        }
      }
    }

    root = roots.swap_remove(name) else panic("each drive is read once")
    found = volume.inspect(root, home.tower.documents) catch e {
      troubles.push(given_up(name, e))
      home.record.drives[name].note_failed(none)
      continue
    }

    for failure in found.unreadable {
      troubles.push("a copy on \"{name}\" can't be read: {failure}")
    }

    home.record.drives[name].note_read(found.reading, found.unlisted, found.ignores_case)
    attached[name] = Attached { root, unlisted: found.unlisted }
  }

  placement = readings.placement_of(home, masters, attached)
  Survey { home, masters, attached, placement, troubles }
}

// Saves the record, and returns whether that worked. It doesn't vouch for the copies that the
// `pending` steps will change, so it stays true if the run is killed among them.
pub fn Survey.save(edit self, pending: [Step] = []) -> Bool {
  spec start = old self
  claim before Office.save_record(_, written) {
    written.adds_nothing_to(start.home.record)
      and (every step in pending {
        not written.vouches_for(start.drive_name(step), start.file_name(step))
      })
      and if pending.is_empty() { identical(written, start.home.record) }
  }

  claim before Office.save_record(_, written) { identical(written.cards, start.home.record.cards) }
  claim before Office.save_record(_, written) { written.forgets_nothing_of(start.home.record) }

  claim if result {
    last Office.save_record(_, written) returned _
      and every step in pending { not written.vouches_for(@drive_name(step), @file_name(step)) }
  }

  claim Office.save_record called
  claim result == (Office.save_record returned _)
  claim result or not @troubles.is_empty()

  var saved = copy @home.record
  for step in pending { saved.distrust(@drive_name(step), @file_name(step)) }
  @home.save_record(saved) catch e {
    @troubles.push("the record wasn't saved: {e}")
    return false
  }

  true
}

pub fn Survey.drive_name(self, step: Step) -> Text { @home.tower.drives[step.drive].name }
pub fn Survey.file_name(self, step: Step) -> Text { @home.tower.documents[step.document].file }

pub fn Survey.note_trouble(edit self, take trouble: Text) { @troubles.push(trouble) }

pub fn Survey.note_issued(edit self, team: Str, body: Str) { @home.record.cards[team] = body }

pub fn Survey.note_done(edit self, step: Step) {
  spec start = old self
  spec verified = start.masters[step.document]

  // The record gains or loses this one copy, and no other.
  claim every drive: Text {
    every held: Text {
      @home.record.seen(drive, held)
        == if drive != start.drive_name(step) or held != start.file_name(step) {
          start.home.record.seen(drive, held)
        } else if step.action == :write {
          Seen { size: verified.size, sha256: verified.sha256 }
        } else {
          none
        }
    }
  }

  name = @drive_name(step)
  file = @file_name(step)
  master = @masters[step.document]
  if not @placement.apply(step) { panic("a step is checked before it's taken") }
  edit reading = @home.record.drives[name].reading else panic("an attached drive has been read")
  match step.action {
    :write => reading.copies[file] = Seen { size: master.size, sha256: master.sha256 }
    :remove => _ = reading.copies.swap_remove(file)
  }
}

// Finds out what's left of a copy that failed a step or a check. If it can't, the drive is given
// up.
pub fn Survey.note_failed(edit self, step: Step) {
  spec start = old self
  claim not @home.record.vouches_for(start.drive_name(step), start.file_name(step))
  claim @home.record.adds_nothing_to(start.home.record)
  claim @home.record.forgets_nothing_of(start.home.record)

  name = @drive_name(step)
  before = @home.record.reading(name) else panic("an attached drive has been read")
  after: Reading? = volume.inspect_after_failure(
    @attached[name].root,
    before,
    @file_name(step),
  ) catch e {
    @troubles.push(given_up(name, e))
    _ = @attached.swap_remove(name)
    none
  }

  @home.record.drives[name].note_failed(after)
  @placement = readings.placement_of(@home, @masters, @attached)
}

fn given_up(name: Str, failure: io.Error) -> Text {
  "nothing on \"{name}\" counts, because it can't be read: {failure}"
}
