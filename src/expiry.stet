// What an expired reading can still tell staff: which copies were good then, and so which drives
// are worth checking. `readings.has_expired` decides whether it has expired.
import ./placement { Need }
import ./readings
import ./record { Seen }
import ./survey { Survey }

// Whether this copy matched today's master, in a reading that has expired.
pub fn is_unchecked(found: Survey, document: Size, drive: Size) -> Bool {
  claim result == is_unchecked_spec(found, document, drive)

  name = found.home.tower.drives[drive].name
  readings.has_expired(name, found.home, found.attached)
    and found.home.record.drives[name].reading is some(last)
    and last.copies.get(found.home.tower.documents[document].file) is some(seen)
    and readings.matches(seen, found.masters[document])
}

// Specifies `is_unchecked`. It shares no code with it, so that one slip can't change both.
pub spec fn is_unchecked_spec(found: Survey, document: Size, drive: Size) -> Bool {
  document < found.masters.size
    and document < found.home.tower.documents.size
    and drive < found.home.tower.drives.size
    and readings.has_expired_spec(found.home.tower.drives[drive].name, found.home, found.attached)
    and found.home.record.seen(
      found.home.tower.drives[drive].name,
      found.home.tower.documents[document].file,
    ) == Seen { size: found.masters[document].size, sha256: found.masters[document].sha256 }
}

// Returns the first expired drive in the gap's reach that held today's master when it was read.
pub fn due_for_check(found: Survey, gap: Need) -> Size? {
  // Staff are sent to check a drive exactly when that could close the gap.
  claim (result is none) == every drive in found.placement.reach(gap) {
    not is_unchecked_spec(found, gap.document, drive)
  }

  claim if result is some(drive) {
    found.placement.reach(gap).has(drive) and is_unchecked_spec(found, gap.document, drive)
  }

  found.placement.reach(gap).first_where(drive => is_unchecked(found, gap.document, drive))
}
