// Takes the planned steps on the attached drives.
import io
import ./office
import ./placement { Placement, Step }
import ./survey { Survey }
import ./volume

// Returns how many steps were done. After a failure it goes on with those that are still safe.
pub fn carry_out(edit found: Survey, steps: [Step]) -> Size {
  var done: Size = 0
  if not steps.is_empty() and found.save(pending: steps) {
    for step in steps {
      if take_step(edit found, step) { done += 1 }
    }

    _ = found.save()
  }

  for name in found.attached.keys() {
    volume.remove_draft(found.attached[name].root) catch e {
      found.troubles.push("an unfinished copy is still on \"{name}\": {e}")
    }
  }

  done
}

fn take_step(edit found: Survey, step: Step) -> Bool {
  spec start = old found
  spec drive = start.home.tower.drives[step.drive]
  spec document = start.home.tower.documents[step.document]

  // A drive is changed only by a step that the rules allow as things stand.
  claim before change_drive(_, taken) { taken == step and (old found.placement).allows(step) }

  // What's done is the step that was checked: once, on its drive, to its file and from its master.
  claim volume.write_copy.calls.size + volume.remove_copy.calls.size <= 1
  claim before volume.write_copy(root, file, master, expected) {
    step.action == :write
      and start.placement.allows(step)
      and root.handle == start.attached[drive.name].root.handle
      and file == document.file
      and expected == start.masters[step.document]
      and expected.size == start.placement.sizes[step.document]
      and any office.Office.open_master(_, name) returned opened {
        name == document.file and opened.handle == master.handle
      }
  }

  claim before volume.remove_copy(root, file) {
    step.action == :remove
      and start.placement.allows(step)
      and root.handle == start.attached[drive.name].root.handle
      and file == document.file
  }

  // An allowed step is always tried, and counts as done only if it worked.
  claim if start.placement.allows(step) { change_drive called }
  claim result == (volume.write_copy returned _ or volume.remove_copy returned _)

  subject = "\"{found.file_name(step)}\" on \"{found.drive_name(step)}\""

  // The plan supposed that every earlier step would work.
  if not found.placement.allows(step) {
    found.troubles.push("skipped a step for {subject}, which an earlier failure ruled out")
    return false
  }

  change_drive(found, step) catch e {
    why = match e {
      io.Error(failure) => "{failure}"
      volume.Mismatch(_) =>
        "the new copy didn't match. Either the master has just changed, or the drive is faulty"
    }

    found.troubles.push("couldn't {step.action.name} {subject}: {why}")
    found.note_failed(step)
    return false
  }

  found.note_done(step)
  true
}

fn change_drive(found: Survey, step: Step) {
  root = found.attached[found.drive_name(step)].root
  file = found.file_name(step)
  match step.action {
    :write =>
      volume.write_copy(root, file, found.home.open_master(file), found.masters[step.document])
    :remove => volume.remove_copy(root, file)
  }
}
