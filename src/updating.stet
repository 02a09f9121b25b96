// Takes the planned steps on the attached drives.
import io
import ./office
import ./placement { Placement, Step }
import ./record { Record, Seen }
import ./survey { Survey }
import ./volume

// A drive may have been given up since the start, but no name has come to mean another.
spec fn has_same_drives(found: Survey, start: Survey) -> Bool {
  found.home.tower == start.home.tower and every name, drive in found.attached {
    start.attached.has(name) and drive.root.handle == start.attached[name].root.handle
  }
}

// Whether each copy that's vouched for either was so at the start, or has been written since.
spec fn is_accounted_for(known: Record, start: Survey) -> Bool {
  every drive: Text {
    every file: Text {
      not known.vouches_for(drive, file)
        or known.seen(drive, file) == start.home.record.seen(drive, file)
        or any volume.write_copy(root, written, _, verified) returned _ {
          start.attached.has(drive)
            and root.handle == start.attached[drive].root.handle
            and written == file
            and known.seen(drive, file) == Seen { size: verified.size, sha256: verified.sha256 }
        }
    }
  }
}

// Whether each copy that was known of at the start still is, unless it has been removed since.
spec fn forgets_only_removed(known: Record, start: Survey) -> Bool {
  every drive: Text {
    every file: Text {
      not start.home.record.knows_of(drive, file)
        or known.knows_of(drive, file)
        or any volume.remove_copy(root, removed) returned _ {
          start.attached.has(drive)
            and root.handle == start.attached[drive].root.handle
            and removed == file
        }
    }
  }
}

// Returns how many steps were done. After a failure it goes on with those that are still safe.
pub fn carry_out(edit found: Survey, steps: [Step]) -> Size {
  spec start = old found

  // No step is left undone in silence.
  claim result == steps.size or not found.troubles.is_empty()

  // In case the run is killed, the saved record doesn't vouch for a copy that's being changed.
  claim never uses volume.write_copy except [change_drive]
  claim never uses volume.remove_copy except [change_drive]
  claim before change_drive(now, taken) {
    last office.Office.save_record(_, saved) returned _
      and not saved.vouches_for(now.drive_name(taken), now.file_name(taken))
  }

  // A saved record vouches for nothing new but the copies that were written and verified here.
  claim before office.Office.save_record(_, saved) { is_accounted_for(saved, start) }
  claim after take_step returned _ { office.Office.save_record called }

  // Whatever fails, a copy that may still be there isn't forgotten.
  claim forgets_only_removed(found.home.record, start)
  claim before office.Office.save_record(_, saved) { forgets_only_removed(saved, start) }

  // No issued card is forgotten, even if the run is killed.
  claim identical(found.home.record.cards, start.home.record.cards)
  claim before office.Office.save_record(_, saved) {
    identical(saved.cards, start.home.record.cards)
  }

  var done: Size = 0
  if not steps.is_empty() and found.save(pending: steps) {
    for step in steps {
      invariant has_same_drives(found, start)

      // This is what keeps the final save true.
      invariant is_accounted_for(found.home.record, start)
      invariant forgets_only_removed(found.home.record, start)

      if step.action == :remove { recheck_stand_ins(edit found, step) }
      if take_step(edit found, step) { done += 1 }
    }

    _ = found.save()
  }

  for name in found.attached.keys() {
    volume.remove_draft(found.attached[name].root) catch e {
      found.note_trouble("an unfinished copy is still on \"{name}\": {e}")
    }
  }

  done
}

// The scan may be minutes old, so the copies that could allow this removal are read again.
fn recheck_stand_ins(edit found: Survey, removal: Step) {
  spec start = old found
  claim has_same_drives(found, start)
  claim found.home.record.adds_nothing_to(start.home.record)
  claim found.home.record.forgets_nothing_of(start.home.record)

  file = found.file_name(removal)
  for drive in 0..found.placement.stocks.size {
    if not found.placement.can_stand_in(drive, removal.document, removal.drive) { continue }
    there = Step { ..removal, drive }
    name = found.drive_name(there)
    if volume.has_copy(found.attached[name].root, file, found.masters[removal.document]) {
      continue
    }

    found.note_trouble(
      "\"{file}\" on \"{name}\" has changed or can't be read, though it was verified earlier in this run"
    )
    found.note_failed(there)
  }
}

fn take_step(edit found: Survey, step: Step) -> Bool {
  spec start = old found
  spec drive = start.home.tower.drives[step.drive]
  spec document = start.home.tower.documents[step.document]

  // A drive is changed only by a step that the rules allow as things stand.
  claim before change_drive(_, taken) { taken == step and (old found.placement).allows(step) }

  // What's done is the step that was checked: once, on its drive, to its file and from its master.
  claim volume.write_copy.calls.size + volume.remove_copy.calls.size <= 1
  claim before volume.write_copy(root, file, master, expected) {
    step.action == :write
      and start.placement.allows(step)
      and root.handle == start.attached[drive.name].root.handle
      and file == document.file
      and expected == start.masters[step.document]
      and expected.size == start.placement.sizes[step.document]
      and any office.Office.open_master(_, name) returned opened {
        name == document.file and opened.handle == master.handle
      }
  }

  claim before volume.remove_copy(root, file) {
    step.action == :remove
      and start.placement.allows(step)
      and root.handle == start.attached[drive.name].root.handle
      and file == document.file
  }

  // Whatever was planned, no document is written to a drive that it's kept off.
  claim before volume.write_copy(_, _, _, _) { not document.keep_off.has(drive.name) }

  // An allowed step is always tried, and counts as done only if it worked.
  claim if start.placement.allows(step) { change_drive called }
  claim result == (volume.write_copy returned _ or volume.remove_copy returned _)
  claim result or not found.troubles.is_empty()

  // The record follows what really happened.
  claim before Survey.note_done(_, noted) {
    noted == step and (volume.write_copy returned _ or volume.remove_copy returned _)
  }

  claim result == (Survey.note_done called)
  claim has_same_drives(found, start)
  claim is_accounted_for(found.home.record, start)
  claim forgets_only_removed(found.home.record, start)
  claim if start.placement.allows(step) and not result {
    not found.home.record.vouches_for(drive.name, document.file)
  }

  subject = "\"{found.file_name(step)}\" on \"{found.drive_name(step)}\""

  // The plan supposed that every earlier step would work.
  if not found.placement.allows(step) {
    found.note_trouble("skipped a step for {subject}, which an earlier failure ruled out")
    return false
  }

  change_drive(found, step) catch e {
    why = match e {
      io.Error(failure) => "{failure}"
      volume.Mismatch(_) =>
        "the new copy didn't match. Either the master has just changed, or the drive is faulty"
    }

    found.note_trouble("couldn't {step.action.name} {subject}: {why}")
    found.note_failed(step)
    return false
  }

  found.note_done(step)
  true
}

fn change_drive(found: Survey, step: Step) {
  root = found.attached[found.drive_name(step)].root
  file = found.file_name(step)
  match step.action {
    :write =>
      volume.write_copy(root, file, found.home.open_master(file), found.masters[step.document])
    :remove => volume.remove_copy(root, file)
  }
}
