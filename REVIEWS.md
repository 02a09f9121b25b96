# Reviews

## 2027-01-08, after `keep_off` (4a42570)

Tried on the built program:
- 20,000 random small towers with stale, kept-off and detached copies, against a separate model. No step
  lost a last copy, overfilled a drive or wrote to a kept-off one. Gaps, kept-off lines and exit codes
  were right, previews matched, and a second update did nothing. An exhaustive search of the smaller
  two thirds found 14 where safe steps could have reached exit code 0 and the update didn't.
- Links, pipes and folders in a copy's place, Japanese and Shift-JIS names, a label and a record cut
  short, one drive given three ways, odd values of `keep_off` and `capacity`, the edges of expiry, eight
  updates at once, killed updates, and README.md's examples.
- 200 documents on 50 drives, crowded and roomy, with up to 1,111 kept-off copies: 23 s at most.

### Bugs
Every drive is labeled, and there are no scenarios. Unless it says otherwise, one team needs every
document and reaches every drive, there's plenty of room, and contacts.csv has `"keep_off": ["red"]`.

1. **A private copy that placer has seen goes unreported, with exit code 0.**
   - Input: list only plan.pdf, put contacts.csv in red's `emergency-documents/`, and run
     `update t red blue`. It says `red holds contacts.csv, which isn't listed and won't be kept current.`
     Now list contacts.csv, kept off red, and run `update t blue` and `scan t`.
   - Right: `red holds contacts.csv, which is to be kept off it.`, a removal for later, and exit code 1.
     Red's last reading found the file, and the ticket says that a known copy never goes unreported.
   - Seen: no line, no removal, and exit code 0 from both. A copy that's already being reported is
     forgotten too, if red is scanned while the document is off the list for a time.
2. **An update deletes the permitted copy, and so leaves the private one stuck on the kept-off drive.**
   - Input: teams fire and aid need contacts.csv, and fire needs plan.pdf. Each is 1,000 bytes. Both reach
     red (`1500 B`), fire reaches blue (`1500 B`), and aid reaches green (`1 GB`). Red and blue hold a
     current contacts.csv, and there are no other copies. Run `update t red blue green`.
   - Right: copy contacts.csv to green, remove it from red, copy plan.pdf to red, and exit with 0. The
     ticket has update remove the copy, and here that costs no gap and no last copy. placer takes just
     those steps if plan.pdf is listed one update later.
   - Seen: `remove contacts.csv blue (relies on red)` and `copy plan.pdf blue`, with exit code 1. Green
     stays empty, red now has fire's last copy, and the next update has "Nothing to do". README.md allows
     that the search can miss a way, but here its own step is what makes the copy impossible to remove.
3. **The warning of a full drive names a document that will never be written there, and hides a true one.**
   - Input: the only drive, red (`410 B`), holds a current contacts.csv (100 bytes, listed first) and
     plan.pdf (200 bytes). Run `update t red`.
   - Right: the warning names plan.pdf, since no amount of room lets contacts.csv be replaced on red.
   - Seen: only `red has no room for a new version of contacts.csv beside the old one.` Freeing the
     50 bytes that this calls for would help neither document.
4. **After a failed read, a kept-off copy's removal is missing from the steps for later.**
   - Input: scan red and blue, which both hold a current contacts.csv. Make `scan t red` fail, as by
     putting a link in the place of its `emergency-documents`. Then run `preview t`.
   - Right: `remove contacts.csv red` for later, as the ticket says of a detached drive.
   - Seen: the copy is reported, but has no step, so nothing says that blue has to be attached with red.

### For the owner to decide
Each was seen. Most follow from a rule or a limit in NOTES.md or README.md, but could hurt.
- **Should a killed update's copies be remembered?** Kill an update after it has written contacts.csv to
  red, and then add `keep_off`. `update t blue` exits with 0, and the copy isn't reported until red is read.
- **Should a leftover draft be reported?** If that kill comes during the copy, the part that was written
  stays in red's `.placer-draft` until red's next update. Even `scan t red` says nothing, and exits with 0.
- **Should a kept-off drive that hasn't been read allow exit code 0?** After `label --replace` on the very
  same drive, or renaming it in the listing and in `keep_off`, a scan drops the line and exits with 0,
  though the copy is still there.
- **May one stale copy stand in for an identical one?** With the same old contacts.csv on two drives that
  it's kept off, update removes neither, though the team would still have the other.
- **Should the report say why a kept-off copy stays?** For a last copy (NOTES.md's open question), update
  says "Nothing to do on the attached drives" and "No gaps", but not which team or scenario needs it.
  `cards` exits with 1 for a kept-off copy, and gives no reason.
- **Should a folder inside a labeled drive be refused?** With blue's folder inside red,
  `update t red/blue` writes contacts.csv there, and so onto red, and exits with 0.

## 2027-01-08, a second look (30f73b7)

The code hasn't changed, so the bugs and questions above are still open. This review tried what that one
didn't, on the release build:
- Denied permissions on a drive, a copy, a label, other folders and the tower's folder. Also a write cut
  short, closed output, a repeated JSON key, two towers on one drive, and 200,000 files with 64 descriptors.
- 3,645 runs of a seven-step update, each with an error or a kill injected at a file system call. None
  lost a last copy, overfilled the tight drive, left a false `current` on a card or hid the kept-off copy.
  The next update always finished the job.
- 4,000 random histories with only some drives attached, revised masters and expired readings. Previews
  and their reprint lines matched the updates, and updating one drive at a time always settled. Unless a
  reading had expired, the steps for later were just those that an update of every drive then took.
- 30,000 histories of revising masters on tight drives. With no gap or warning of a full drive beforehand,
  an update of every drive left no gap, and "no room found" was never said where an attached drive had room.
- About 30 large towers of other shapes, with one drive attached and with all. Real FAT drives are still untried.

### Bugs
Neither loses data or gives a false "all is well".

1. **A system's own trash folder makes a good drive count for nothing.**
   - Input: one team needs plan.pdf, and red holds the only copy, which is current. On red, make
     `.Trashes/501` unreadable to the user, leaving `.Trashes` readable. Run `scan t red`, then `cards t`.
   - Right: "No gaps", exit code 0 and a `current` row, as when all of `.Trashes` is unreadable. NOTES.md
     says that an operating system's own unreadable folders are left out.
   - Seen: `nothing on "red" counts, because it can't be read: "red/.Trashes/501": access is denied`, and
     exit code 3. The card then says `none`, and no update writes to red. The scan and the card are the
     same for `.TemporaryItems/folders.501`, Linux's `.Trash-1000` and Windows's `$RECYCLE.BIN/S-1-5-21-1`.
     So another user who moves a file to the trash can put a drive that keeps permissions out of use.
2. **Updating one drive takes 76 s, at the size for which README.md says "up to about half a minute".**
   - Input: the tower that this Python describes. Sizes and capacities are in bytes, each drive is reached
     directly by its four teams, and each scenario loses the drives in one list. Update all 50 drives,
     give the revised masters new contents of their new sizes, and run `update t d0`.

         g = random.Random(5)
         teams = [f"t{i}" for i in range(20)]
         docs = {f"{i}.pdf": (g.randint(100, 8000), g.sample(teams, g.randint(1, 20))) for i in range(200)}
         total = sum(size for size, _ in docs.values())
         drives = {f"d{i}": (int(total * .23 * g.uniform(.5, 1.5)) + 100, g.sample(teams, 4)) for i in range(50)}
         losses = [g.sample(list(drives), 12) for _ in range(30)]
         revised = {file: g.randint(100, 8000) for file in g.sample(list(docs), 66)}

   - Right: about half a minute at most. The slowest run of `test/large.py 200` took 31 s on this machine.
   - Seen: 76 s on an idle machine, for 16 steps on d0, and 79 s for `preview`. `scan` takes 0.02 s.
     Another such tower took 62 s, though most were near README.md's figure or under it.

### For the owner to decide
Each was seen, and follows from a rule or a limit in NOTES.md or README.md, but could hurt.
- **Should a master that has been cut short replace every good copy?** Truncate plan.pdf to one byte, and
  `update` overwrites it on all attached drives and exits with 0. Only an empty master is refused.
- **Should a copied label be noticed?** Copying red's files onto blue by hand also copies its label. Then
  `update t blue` takes blue for red, writes a document there that's kept off blue, and exits with 0. The
  card says that red is `current`, though the real red has the old version. The only sign is the name
  in the report.
- **Should a drive that's known to be failing go on counting?** If red's label can't be read, `scan t red`
  exits with 3 but says "No gaps". The next `scan t` exits with 0, and the card still sends the team to red.
- **Should another tower's drive be named as such?** `label` says only `is already labeled "red". To label
  it afresh, add --replace`. After that, `update` overwrites the first tower's plan.pdf with the second's,
  and the first tower's card still says `current`.
- **Should a retired document be reported on a detached drive?** Its line appears only while the drive is
  attached, and never on a card, so a team can take the old file for a current one.
- **Should a new copy keep the old one's permissions?** Under `umask 077`, a copy that everyone could read
  is replaced by one that only its owner can, and counts as current. Under 022, a private one becomes public.
- **Should an update try another drive after a failed write?** With red write-protected and blue roomy,
  each `update t red blue` picks red, fails, and leaves gaps that blue could close. It does exit with 3.
- **Should "no room found" be said when checking a drive would make room?** Red and blue (`4500 B` each)
  hold plan.pdf (3,000 bytes). Team a reaches both, team b reaches blue, and both need it. Team a also needs
  contacts.csv (2,000 bytes). Once blue has expired, `preview t red` says "no room found" for contacts.csv,
  with no steps for later, yet `update t red blue` closes every gap.
