# Notes

## Open questions about the spec
- **Should a gap wait for a detached drive, if closing it now leaves a kept-off copy as a last one?**
  Today it doesn't wait, since gaps rank first. So an update of only some drives can remove a permitted
  copy and keep the private one, where an update of all of them would have done the opposite.

## Rules that must always hold
1. We're only told that we have a document if a drive that we can reach holds a copy that was read
   and found to match the current master, in a reading that hasn't expired.
2. No step takes away our last reachable copy in any listed scenario, even if it fails halfway.
   Nor does expiry ever cost us that copy, and it stays even on a drive that it's kept off.
3. Nothing is written that would put a drive over its capacity, even for a moment.
4. Every gap that remains is reported, by document, team and scenario.
5. Looking changes no drive, and an update touches nothing but its own copies on our own drives.
6. Under each scenario, our card gives each document that we need exactly once, and never sends us to
   a lost drive or along a lost route.
7. Our card says `current` exactly where scan finds no gap, and the drive that it names held that
   verified copy.
8. An issued card that's no longer right never goes unreported by a scan or an update.
9. A document is never written to a drive that it's kept off.
10. A copy that's known to be on such a drive never goes unreported by a scan, a preview or an update.
    That includes any that the drive's last reading found, whether or not its document was listed then.
11. Being denied a system's own folder never costs a drive its coverage.

## Other rules
- A reading's age is taken at the start of the run, in days of 24 hours, and one that's exactly at the
  limit still counts. A run that waits for another starts when its turn comes.
- `max_age_days` has to be written as a plain whole number, so `90.0`, `9e1` and `null` are refused.
- Every copy in an expired reading is stale, for the warnings of full drives too. Its bytes still
  count, so an expired drive that was over its capacity still makes the exit code 1.
- Only reading a drive gives it a new date. A reading that's dated far ahead counts again once the
  clock is within 24 hours of it.
- If an expired drive within a gap's reach held today's master, the gap's whole reason is that the
  first such drive in the listing "is due for a check", even if a step for that gap failed.
- One stale copy can't stand in for another, so two full drives can keep each other from being updated.
- Capacity covers every file on the drive. If the disk has less room than is listed, that applies.
  Only what's denied in a system's own folders, at any depth, is left out, and a draft that a killed
  update left behind, which the next update removes before it writes to that drive.
- A system's own folders are these, at the drive's top: `lost+found`, `System Volume Information`,
  `.Trash`, `.Trashes`, `.Trash-` followed by digits, `.Spotlight-V100`, `.fseventsd`, `.TemporaryItems`,
  `.DocumentRevisions-V100` and `$RECYCLE.BIN`. Only the last may be in any case.
- A stale copy is replaced even if that closes no gap, and even if someone edited it on the drive.
- A replacement needs room for both versions. Without that, the old one goes first if nobody relies
  on it, and otherwise it stays and the gap is reported. The report warns of such a drive in advance,
  from the update that fills it on, supposing that the next version is no larger.
- A current copy is removed only to make room for a needed one, to bring a drive within capacity, or
  because it's kept off that drive.
- A name in `keep_off` has to be spelled just as it's listed, and may be repeated.
- A kept-off copy that nobody relies on is always removed. One that's relied on is first copied to
  other drives, for which other documents may be moved, but not at the cost of a gap. While it stays,
  it can stand in for another copy that's removed.
- Room on a drive that a document is kept off is no room for its next version, so it doesn't spare
  another drive the warning that it's full. That warning names the first listed document that lacks
  room, and never one that's kept off the drive.
- If a drive can't be read, or a removal fails, a kept-off copy that was there is still reported until
  the drive is read again. A drive that's labeled with `--replace` is a new one, with no known copies.
- A copy whose document wasn't listed when its drive was last read counts for no gap or card until the
  drive is read again, and the drive's used bytes stay as they were read.
- On a drive that ignores case, a file is reported as a kept-off copy even if its name differs from the
  document's in case, in how an accent is encoded, or in spaces at its ends.
- Files that aren't listed documents are never removed, including copies of a retired document.
  Those in `emergency-documents/` are reported, unless they're hidden.
- When room is short, plans are ranked by their gaps with no loss, then all gaps, then kept-off
  copies that are left, then steps.
- A gap that an attached drive can close is closed now, even if an absent drive would suit it better.
  The steps for later suppose that a drive that was never read is empty.
- `update` doesn't ask before it acts, but takes no step if it can't print them. After a failed step,
  it takes the others that are still safe.
- `preview` exits by the gaps as they are now, and not as they would be after an update.
- What's current is decided by the masters as they were at the start of the run. A master that's
  missing, empty or a symbolic link stops the run. No link on a drive is followed either.
- Nothing counts on a drive whose label can be read but whose folders can't, until they can again,
  unless it's only a system's own that are denied. Two folders with one label stop the run.
- If a new label can't be written, the name's old drive is still forgotten, and a retry needs `--replace`.
- A drive that holds the tower's folder, or another drive that was given, stops the run.
- A drive that's renamed, or taken off the list, is forgotten by the next command that isn't refused,
  and has to be labeled again.
- Names can't differ only in case. If a drive and a place share a name, a scenario that names it
  loses both.
- A document's file name has to be valid on FAT, and can't begin with a dot. Its part before the
  first dot, ignoring case and trailing spaces, can't be CON, PRN, AUX, NUL, `CONIN$` or `CONOUT$`, or
  COM or LPT followed by one of 0 to 9, ¹, ² and ³. Nor can it have the form of a short name: at most
  eight characters (not bytes) that end in `~` and digits, and then nothing, or one dot and one to
  three characters.
- A second run on the same tower waits for the first.
- `cards` saves what it read, as `scan` does. It exits by the whole tower's gaps, even with `--team`,
  whose name has to be spelled just as it's listed.
- A copy that couldn't be read, or that a killed update was changing, is `stale` on a card, and is
  named as outdated or damaged.
- A card is issued once it has been printed, even if it has gaps or a drive was skipped. If printing
  fails, the earlier cards stay issued. If the record then can't be saved, the run says that the
  cards may not have been issued, and exits with 3.
- Reprint lines come in the teams' listing order. `preview` has none for a card that's wrong now if
  its steps would make it right again, and `cards` and `label` never have any.
