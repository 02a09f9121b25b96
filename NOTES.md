# Notes

## Rules that must always hold
1. We're only told that we have a document if a drive that we can reach holds a copy that was read
   and found to match the current master, in a reading that hasn't expired.
2. No step takes away our last reachable copy in any listed scenario, even if it fails halfway.
   Nor does expiry ever cost us that copy, and it stays even on a drive that it's kept off.
3. Nothing is written that would put a drive over its capacity, even for a moment.
4. Every gap that remains is reported, by document, team and scenario.
5. Looking changes no drive, and an update touches nothing but its own copies on our own drives.
6. Under each scenario, our card gives each document that we need exactly once, and never sends us to
   a lost drive or along a lost route.
7. Our card says `current` exactly where scan finds no gap, and the drive that it names held that
   verified copy.
8. An issued card that's no longer right never goes unreported by a scan or an update.
9. A document is never written to a drive that it's kept off. A copy that's known to be there never
   goes unreported by a scan, a preview or an update, even if its document wasn't listed when the
   drive's last reading found it.
10. Being denied a system's own folder never costs a drive its coverage. Only what's denied in one, at
    any depth, is left out of the drive's used bytes. Those folders are these, at the drive's top:
    `lost+found`, `System Volume Information`, `.Trash`, `.Trashes`, `.Trash-` followed by digits,
    `.Spotlight-V100`, `.fseventsd`, `.TemporaryItems`, `.DocumentRevisions-V100` and `$RECYCLE.BIN`.
    Only the last may be in any case.

## Other rules

### The listing and the masters
- Names can't differ only in case, and one in `keep_off` or `--team` has to be spelled just as it's
  listed. `keep_off` may repeat a name. If a drive and a place share a name, a scenario that names it
  loses both.
- A document's file name can't begin with a dot. Its part before the first dot, ignoring case and
  trailing spaces, can't be CON, PRN, AUX, NUL, `CONIN$` or `CONOUT$`, or COM or LPT followed by one
  of 0 to 9, ¹, ² and ³. Nor can it have the form of a short name: at most eight characters (not
  bytes) that end in `~` and digits, and then nothing, or one dot and one to three characters.
- `max_age_days` has to be written as a plain whole number, so `90.0`, `9e1` and `null` are refused.
- What's current is decided by the masters as they were at the start of the run. A master that's
  missing, empty or a symbolic link stops the run.
- A second run on the same tower waits for the first, and starts when its turn comes.

### Drives and their readings
- A drive that's renamed, or taken off the list, is forgotten by the next command that isn't refused,
  and has to be labeled again.
- If a new label can't be written, the name's old drive is still forgotten, and a retry needs `--replace`.
- Two folders with one label stop the run. So does a drive that holds the tower's folder, or another
  drive that was given.
- Nothing counts on a drive whose label can be read but whose folders can't, until they can again.
  Rule 10 is the one exception.
- No link on a drive is followed.
- A reading's age is taken at the start of the run, in days of 24 hours, and one that's exactly at the
  limit still counts. One that's dated far ahead counts again once the clock is within 24 hours of it.
  Only reading a drive gives it a new date.

### Full drives
- Capacity covers every file on the drive, apart from rule 10's and a killed update's draft, which the
  next update removes before it writes to that drive. If the disk has less room than is listed, that
  applies. An expired reading's bytes still count, so they can still make the exit code 1.
- A replacement needs room for both versions. Without that, the old one goes first if nobody relies on
  it, and otherwise it stays and the gap is reported. One stale copy can't stand in for another, so two
  full drives can keep each other from being updated.
- The report warns of such a drive in advance, from the update that fills it on, supposing that the
  next version is no larger. It names the first listed document that lacks room. Only current,
  permitted copies count for this, so a kept-off or expired one neither causes the warning nor spares
  another drive from it.

### Kept-off copies
- A kept-off copy that nobody relies on is always removed. To make room for the stand-ins of one
  that's relied on, other documents may be moved, but not at the cost of a gap. While it stays, it can
  stand in for another copy that's removed.
- If a drive can't be read, or a removal fails, a kept-off copy that was there is still reported until
  the drive is read again. On a drive that ignores case, a file is reported as such a copy even if its
  name differs from the document's in case, in how an accent is encoded, or in spaces at its ends.

### Steps
- A stale copy is replaced even if that closes no gap, and even if someone edited it on the drive.
- A current copy is removed only to make room for a needed one, to bring a drive within capacity, or
  because it's kept off that drive.
- Files that aren't listed documents are never removed, including copies of a retired document.
  Those in `emergency-documents/` are reported, unless they're hidden.
- When room is short, plans are ranked by their gaps with no loss, then all gaps, then kept-off
  copies that are left, then steps.
- The steps for later suppose that a drive that was never read is empty.
- `update` takes no step if it can't print them. After a failed step, it takes the others that are
  still safe.
- `preview` exits by the gaps as they are now, and not as they would be after an update.

### Cards
- `cards` saves what it read. It exits by the whole tower's gaps, even with `--team`.
- A copy that couldn't be read, or that a killed update was changing, is `stale` on a card, and is
  named as outdated or damaged.
- A card is issued once it has been printed, even if it has gaps or a drive was skipped. If printing
  fails, the earlier cards stay issued. If the record then can't be saved, the run says that the
  cards may not have been issued, and exits with 3.
- Reprint lines come in the teams' listing order. `preview` has none for a card that's wrong now if
  its steps would make it right again, and `cards` and `label` never have any.
