# Notes

## Open questions about the spec
- **Does a copy on a drive that isn't attached count?** Yes, if it matched today's master when the
  drive was last read. Otherwise no tower could be covered without every drive on one desk. The
  report gives the date of that reading, and a reading doesn't expire.
- **May a removal rely on such a copy?** No. The drive may have failed since, so only copies that
  were read in this run can stand in for one that's removed.
- **Is an outdated copy a "last reachable copy"?** Yes. It isn't coverage, but an old floor plan is
  better than none, so it stays until a current one is within reach. Another stale copy won't do,
  since it may be damaged, so two full drives can keep each other from being updated.
- **Whose last copy is protected?** That of each team that's listed for the document. A team that
  merely can reach the drive doesn't keep a copy there.
- **What if a drive is taken off the list, and its name is listed again before any command has run?**
  It's taken for the same drive, since nothing shows otherwise. A refused command doesn't count, as
  it changes nothing. Labeling the new drive, which needs `--replace`, ends the old one's credit.
- **What if a drive's label is erased or can't be read?** That run skips the path and exits with 3,
  but can't tell which drive it was. So the drive's copies count until its name is labeled again.
  The alternative is to have readings expire, which would also limit the harm of an old `record.json`.
- **Does a killed update's draft count against capacity?** No, since the next update removes it before
  it writes. So a drive that's over its capacity only by a draft isn't reported. If it counted, a
  preview would show less room than the update has.
- **May others change the drives or the masters during a run?** We suppose not, except that a removal
  reads the copies that it relies on again. Files that are added meanwhile can put a drive over its
  listed capacity, and a master that's saved meanwhile may go unnoticed, until the next run. The
  alternative is to measure the drive before each copy and read the masters twice, which is slower.
- **Must each drive be a device of its own?** Any folder will do. So two folders on one device count
  as two drives, and so do nested ones that are never given together, where a copy on the inner one
  can overfill the outer. The alternative is to accept only the top of a mounted device.
- **Will the drives be read on Windows?** Names that are special there, such as `aux.pdf` or the short
  name `FLOORP~1.PDF`, are accepted. They should be refused if so.

## Rules that must always hold
1. We're only told that we have a document if a drive that we can reach holds a copy that was read
   and found to match the current master.
2. No step takes away our last reachable copy in any listed scenario, even if it fails halfway.
3. Nothing is written that would put a drive over its capacity, even for a moment.
4. Every gap that remains is reported, by document, team and scenario.
5. Looking changes no drive, and an update touches nothing but its own copies on our own drives.

## Other rules
- Capacity covers every file on the drive. If the disk has less room than is listed, that applies.
  Only an operating system's own unreadable folders, such as `lost+found`, are left out, and a draft
  that a killed update left behind, which the next update removes before it writes to that drive.
- A stale copy is replaced even if that closes no gap, and even if someone edited it on the drive.
- A replacement needs room for both versions. Without that, the old one goes first if nobody relies
  on it, and otherwise it stays and the gap is reported. The report warns of such a drive in advance,
  from the update that fills it on, supposing that the next version is no larger.
- A current copy is removed only to make room for a needed one, or to bring a drive within capacity.
- Files that aren't listed documents are never removed, including copies of a retired document.
  Those in `emergency-documents/` are reported, unless they're hidden.
- When room is short, plans are ranked by their gaps with no loss, then all gaps, then steps.
- A gap that an attached drive can close is closed now, even if an absent drive would suit it better.
  The steps for later suppose that a drive that was never read is empty.
- `update` doesn't ask before it acts, but takes no step if it can't print them. After a failed step,
  it takes the others that are still safe.
- `preview` exits by the gaps as they are now, and not as they would be after an update.
- What's current is decided by the masters as they were at the start of the run. A master that's
  missing, empty or a symbolic link stops the run. No link on a drive is followed either.
- Nothing counts on a drive whose label can be read but whose folders can't, until they can again.
  Two folders with one label stop the run.
- If a new label can't be written, the name's old drive is still forgotten, and a retry needs `--replace`.
- A drive that holds the tower's folder, or another drive that was given, stops the run.
- A drive that's renamed, or taken off the list, is forgotten by the next command that isn't refused,
  and has to be labeled again.
- Names can't differ only in case. A document's file name has to be valid on FAT, and can't begin
  with a dot. If a drive and a place share a name, a scenario that names it loses both.
- A second run on the same tower waits for the first.
