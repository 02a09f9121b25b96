# Reviews

## 2027-01-08, after `keep_off` (4a42570)

Tried on the built program:
- 20,000 random small towers with stale, kept-off and detached copies, against a separate model. No step
  lost a last copy, overfilled a drive or wrote to a kept-off one. Gaps, kept-off lines and exit codes
  were right, previews matched, and a second update did nothing. An exhaustive search of the smaller
  two thirds found 14 where safe steps could have reached exit code 0 and the update didn't.
- Links, pipes and folders in a copy's place, Japanese and Shift-JIS names, a label and a record cut
  short, one drive given three ways, odd values of `keep_off` and `capacity`, the edges of expiry, eight
  updates at once, killed updates, and README.md's examples.
- 200 documents on 50 drives, crowded and roomy, with up to 1,111 kept-off copies: 23 s at most.

### Bugs
Every drive is labeled, and there are no scenarios. Unless it says otherwise, one team needs every
document and reaches every drive, there's plenty of room, and contacts.csv has `"keep_off": ["red"]`.

1. **A private copy that placer has seen goes unreported, with exit code 0.**
   - Input: list only plan.pdf, put contacts.csv in red's `emergency-documents/`, and run
     `update t red blue`. It says `red holds contacts.csv, which isn't listed and won't be kept current.`
     Now list contacts.csv, kept off red, and run `update t blue` and `scan t`.
   - Right: `red holds contacts.csv, which is to be kept off it.`, a removal for later, and exit code 1.
     Red's last reading found the file, and the ticket says that a known copy never goes unreported.
   - Seen: no line, no removal, and exit code 0 from both. A copy that's already being reported is
     forgotten too, if red is scanned while the document is off the list for a time.
2. **An update deletes the permitted copy, and so leaves the private one stuck on the kept-off drive.**
   - Input: teams fire and aid need contacts.csv, and fire needs plan.pdf. Each is 1,000 bytes. Both reach
     red (`1500 B`), fire reaches blue (`1500 B`), and aid reaches green (`1 GB`). Red and blue hold a
     current contacts.csv, and there are no other copies. Run `update t red blue green`.
   - Right: copy contacts.csv to green, remove it from red, copy plan.pdf to red, and exit with 0. The
     ticket has update remove the copy, and here that costs no gap and no last copy. placer takes just
     those steps if plan.pdf is listed one update later.
   - Seen: `remove contacts.csv blue (relies on red)` and `copy plan.pdf blue`, with exit code 1. Green
     stays empty, red now has fire's last copy, and the next update has "Nothing to do". README.md allows
     that the search can miss a way, but here its own step is what makes the copy impossible to remove.
3. **The warning of a full drive names a document that will never be written there, and hides a true one.**
   - Input: the only drive, red (`410 B`), holds a current contacts.csv (100 bytes, listed first) and
     plan.pdf (200 bytes). Run `update t red`.
   - Right: the warning names plan.pdf, since no amount of room lets contacts.csv be replaced on red.
   - Seen: only `red has no room for a new version of contacts.csv beside the old one.` Freeing the
     50 bytes that this calls for would help neither document.
4. **After a failed read, a kept-off copy's removal is missing from the steps for later.**
   - Input: scan red and blue, which both hold a current contacts.csv. Make `scan t red` fail, as by
     putting a link in the place of its `emergency-documents`. Then run `preview t`.
   - Right: `remove contacts.csv red` for later, as the ticket says of a detached drive.
   - Seen: the copy is reported, but has no step, so nothing says that blue has to be attached with red.

### For the owner to decide
Each was seen. Most follow from a rule or a limit in NOTES.md or README.md, but could hurt.
- **Should a killed update's copies be remembered?** Kill an update after it has written contacts.csv to
  red, and then add `keep_off`. `update t blue` exits with 0, and the copy isn't reported until red is read.
- **Should a leftover draft be reported?** If that kill comes during the copy, the part that was written
  stays in red's `.placer-draft` until red's next update. Even `scan t red` says nothing, and exits with 0.
- **Should a kept-off drive that hasn't been read allow exit code 0?** After `label --replace` on the very
  same drive, or renaming it in the listing and in `keep_off`, a scan drops the line and exits with 0,
  though the copy is still there.
- **May one stale copy stand in for an identical one?** With the same old contacts.csv on two drives that
  it's kept off, update removes neither, though the team would still have the other.
- **Should the report say why a kept-off copy stays?** For a last copy (NOTES.md's open question), update
  says "Nothing to do on the attached drives" and "No gaps", but not which team or scenario needs it.
  `cards` exits with 1 for a kept-off copy, and gives no reason.
- **Should a folder inside a labeled drive be refused?** With blue's folder inside red,
  `update t red/blue` writes contacts.csv there, and so onto red, and exits with 0.
