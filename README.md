# placer

Spreads a tower's emergency documents across offline drives, so that each team still has a current
copy after each listed loss. It finds the gaps, previews copies that close them, and updates
whichever drives are attached. It remembers the rest from when they were last read, until those
readings expire. It also prints a card for each team that says where to go.

## Try it

Build it with `stet release -o out/placer`. Here, three folders stand in for mounted drives:

    mkdir -p tmp/try && cd tmp/try && PATH="$PWD/../../out:$PATH"
    cp -r ../../example tower && mkdir usb1 usb2 usb3

    placer label tower red usb1      # once for each drive
    placer label tower blue usb2
    placer label tower green usb3

    placer scan tower usb1 usb2      # read these drives, and list the gaps
    placer preview tower usb1 usb2   # also show the steps that would close them
    placer update tower usb1 usb2    # show the steps, and take them without asking

The update ends with what's left, which `placer update tower usb3` then closes:

    Did 4 of 4 steps.
    1 gap:
    DOCUMENT        TEAM  SCENARIO    WHY
    floor-plan.txt  fire  earthquake  no copy, waiting for green

A drive is known by its label, so it can be mounted anywhere. Its copies are plain files in
`emergency-documents/`. A *stale* copy is one that's outdated, damaged or unreadable, or whose
reading has expired. If a drive is lost or erased, label its successor with `--replace`, or take it
off the list. After `--replace`, nothing on a drive counts until it's read again.

A drive in a drawer can fail unseen. So a detached drive's reading *expires* once it's more than
`max_age_days` old, or if it's dated more than 24 hours ahead. A gap that such a drive would have
covered says `red is due for a check`: attach it and scan. Expiry takes nothing out of the record, so
raising the limit makes an old reading count again.

| Exit code | Meaning |
|-|-|
| 0 | All is well |
| 1 | There's a gap, or a drive is over its capacity or holds a document that's kept off it |
| 2 | The command or the tower's files need correcting, and nothing was changed |
| 3 | A drive, a step, the record or the output failed, or a path was skipped. Standard error says which |

## Cards

`placer cards tower` reads any drives that you give it and exits as `scan` does, but prints only a
card for each team. `--team NAME` prints just one. Once all three drives above have been updated:

    Card for fire, verified 2027-01-08 UTC
    SCENARIO     DRIVE  LOCATION         VIA          COPY     DOCUMENTS
    no loss      red    1F control room  direct       current  floor-plan.txt
    fire on 12F  red    1F control room  direct       current  floor-plan.txt
    earthquake   green  24F office       west stairs  current  floor-plan.txt

| COPY | Meaning |
|-|-|
| `current` | It matched today's master. The card's date is that of the oldest such reading |
| `unchecked` | It matched today's master, in a reading that has expired |
| `stale` | It's outdated, damaged or unreadable, and there's no better one in reach |
| `none` | No drive in reach has a copy |

Each scenario gives each of the team's documents once, with the best copies first. Among those, each
row is the drive with the most that's still lacking. A tie goes to the shorter VIA, which is the
team's open route with the fewest places, and then to the first listed. Below the table, a line such
as `floor-plan.txt on blue is outdated or damaged.` names each bad copy of the team's documents on a
drive that it can reach with no loss.

Add `--issue` when you print cards to hand out, and the record remembers them. Whenever one differs,
below its first line, from the card that its team would get now, `scan` and `update` end with:

    Reprint the card for fire.

`preview` says `After an update, reprint the card for fire.` if that would be so after its steps for
the attached drives. The line goes when you issue the card again, or when the old one is right again,
and it changes no step and no exit code. A team that's taken off the list loses its card. So does a
renamed team, whose card has to be issued again.

## Keeping a document off a drive

To keep a private document off some drives, name them in its `keep_off` in `tower.json`:

    {"file": "contacts.csv", "teams": ["first aid"], "keep_off": ["red"]}

It's then never copied to those drives, or replaced there. While a drive's last reading has such a
copy, the exit code is 1, even if that reading has expired or the document wasn't listed then, and
`scan`, `preview` and `update` say:

    red holds contacts.csv, which is to be kept off it.

`update` removes the copy, whether it's current or stale, after copying the document to other drives
if a team relies on it. Attach those drives too: the `remove` step names them. Until the copy is
gone, it counts for gaps and cards like any other, provided that it was listed when the drive was read.

**A team's last reachable copy in a scenario is never removed,** even from such a drive. It stays and
is reported until you give that team another drive with room, or delete it yourself and scan the
drive. That's so in the example, where first aid can reach only red after a fire on 12F. Once the copy
is deleted, `preview` and `update` give the gap as `no copy, and kept off every drive in reach`.

## The tower's folder

`masters/` holds the current version of each document, and placer keeps `record.json`. You write
`tower.json`, as in [example/tower.json](example/tower.json):

| Key | Holds |
|-|-|
| `teams`, `locations` | Names. Each name has to be listed before it's used, so that typos are caught |
| `facilities` | Optional names of anything else that can be lost, such as stairwells and circuits |
| `documents` | For each, its `file` in `masters/`, the `teams` that need it, and any drives to `keep_off` |
| `drives` | For each, its `name`, `location`, `capacity` (as in `"16 GB"`), any facilities that it `needs`, and the routes that it's `reached_by` |
| `scenarios` | For each, its `name` and the locations, facilities and drives that it `loses` |
| `max_age_days` | Optional. How many days a detached drive's reading counts for, from 1 to 36500. Without it, 365 |

A route is a `team` and the facilities or locations that it goes `via`, all of which have to be
there. List a team twice if it has two ways to the drive. A scenario named "no loss" is added for you.

A document's name has to work on FAT and on Windows. So device names such as `aux.pdf` or `COM1.txt`
are refused, as are names in the form of a short name, such as `FLOORP~1.PDF`.

## What's proved, and what isn't

The proofs are about the tower as it was listed and the drives as they were read. A *reading* is what
placer found on a drive, and a *draft* is a new copy that doesn't have its name yet. That readings and
cards come back from `record.json` just as they were saved is only tested.

| What's proved | Where the proof stops, and tests take over |
|-|-|
| Every document, team, drive, route and loss in `tower.json` is taken as listed, and so are `keep_off` and `max_age_days` | Decoding the JSON, the default of 365 days, reading a size such as `"16 GB"`, and refusing a misspelled or unusable name |
| A team counts as reaching a drive exactly when the scenario spares the drive, its location, what it needs, and one of that team's routes | |
| A drive counts as attached only if it has the label that's recorded for its name, and was read in this run | Reading the label, noticing a clone or a folder inside another, and reading every drive that was given |
| Each hash in a new reading is that of the file with the document's name on that drive, and each master's is that of its file | Spelling the file's path, working out its SHA-256, and flushing the copy |
| A reading has expired exactly when its drive isn't attached and, by the clock at the start of the run, it's more than `max_age_days` old or more than 24 hours ahead | Dating a new reading, and printing the drive's state |
| A copy counts as current exactly when its drive's last reading hasn't expired, and has the master's size and hash for it. Any other copy in that reading counts as stale, and never as missing | Telling whether a file is there |
| A drive's used bytes are all of its reading's, a retired document's included. A new reading adds up every file that was found, apart from a leftover draft | Finding all of the files, and the disk's free space |
| The list of gaps has every document, team and scenario with no current copy in reach, and no others | Printing it |
| A drive is found to be due for a check exactly when an expired one in the gap's reach held today's master, and it's such a drive | Choosing the first in the listing, and printing it |
| Under each scenario, a card's rows give each document that the team needs exactly once, and no other. Each drive that they name is in reach, by one of the team's routes that's open | Choosing among drives and routes, and printing the rows |
| A row is `current` exactly where there's no gap, and its drive's reading has that verified copy. Any other row's drive has the copy that it says, and none in reach has a better one | The card's date, and the lines below its table |
| A team is found to need a reprint exactly when its issued card differs, below its first line, from the one that it would get | Judging by the drives as the command leaves them, or would, and printing the line |
| A card is issued only with `--issue`, and after the printing has worked. Reading the record keeps the cards of just the listed teams, and labeling, reading drives and taking steps change none | That what's remembered is what was printed |
| A step changes only the drive and the file that it was checked for, apart from its draft, and copies no more of that document's master than there was room for | |
| Once a drive has been read, the record knows of just the copies and the unlisted files that the reading found | Listing `emergency-documents/`, and telling whether the drive ignores case |
| Every kept-off copy that's in the record is found, even if its reading has expired. The record can lack a copy that placer has seen or written: see the limits below | Printing the line, planning the removal, and dropping the line once the copy has gone |
| A drive is never found to lack room for a new version of a document that's kept off it | Which other document the warning names, and printing it |
| A failed read or a failed step never drops a copy from the record | |
| A new copy takes its name only after it has been flushed, read back and found to match the master's hash | |
| An update's steps add no copy to the record but those that they wrote and verified. A copy isn't recorded as verified while it's being changed, or after its step has failed | |
| A drive that's off the list is dropped as the record is read. A new label starts with no copies, and fits within the listed capacity | |
| `label --replace` always writes a new label, and every command saves the record, unless it's refused or reports a failure | Passing on the command line's options |
| The outcome of `scan`, `preview`, `update` or `cards` is 3 if any failure was noted. Otherwise it's 0 if there's no gap, no drive over its capacity and no known kept-off copy, and 1 if there is. A planned step that isn't done is always noted as a failure | Noting other failures, and exiting with that code |
| A refused command writes no record, label or copy. `scan`, `preview` and `cards` write no file but the record, and only ever flush a drive | |

Checked at run time before every step, by a check that's proved to run and to mean this:
- No team loses its last reachable copy of a document that it needs, current or stale, in any scenario.
- A new copy fits within the drive's capacity, beside the old one and everything else there.
- No document is written to a drive that it's kept off.

That no two drives or documents share a name is also checked at run time, and the proofs rely on it.

Only tested:
- The commands as a whole. Random histories revise masters, damage copies, edit the listing, move
  the clock, relabel drives, attach different ones and issue cards. The gaps, used bytes, cards,
  reprint lines, kept-off copies and exit codes are checked against the files.
- That expiry leaves the record as it was.
- That the copies which a removal relies on are read again just before it.
- The warnings of full drives and unlisted files, and the reason that's given for each gap.
- That being denied a system's own folder, such as a trash folder, doesn't stop a drive from counting.
- Surviving kills, power cuts, failing disks and two runs at once, in simulation.
- The choice of steps. It's a search, so "no room found" doesn't prove that no arrangement exists. It
  matches an exhaustive search on 500 small towers with empty drives, but can miss a way to rearrange
  full ones, and so leave a gap or a kept-off copy. On 5,000 small, tight towers, it never gives up a
  permitted copy for a kept-off one where safe steps could have left no gap and no kept-off copy. With
  200 documents, 20 teams, 30 scenarios and 50 crowded drives, it usually takes half a minute or less.

Limits:
- A detached drive counts by its last reading until that expires, even if it has failed since, or its
  label was erased. Expiry goes by the computer's clock.
- A removal relies only on copies that were read in that run, so those drives have to be attached together.
- A last copy is protected even if it's stale, but only for the teams that are listed for it.
- A name that's taken off the list and listed again, with no accepted command between, is the same drive.
- A killed update's draft isn't counted against capacity. The next update removes it.
- Changes that others make to the drives or the masters during a run may go unnoticed until the next.
- Any folder may be a drive. Two on one device count as two, as do nested ones that are never given together.
- A read-back may come from the computer's cache. To test the drive itself, plug it in again and scan.
- On FAT and exFAT, a power cut in the instant that a copy is replaced can lose both versions.
- It can't know if a drive isn't kept where it's listed.
- A `record.json` from a backup may count copies that have gone since. Scan every drive after restoring one,
  and issue the cards again.
- It knows that a card was printed, but not that it was handed out. If `cards --issue` is killed just
  after printing, the cards may not be remembered.
- `keep_off` covers only the file with the document's name in `emergency-documents/`. Removing it is an
  ordinary deletion, so a recovery tool may still find its contents.
- Exit code 0 doesn't show that a detached drive has no kept-off copy. The record lacks one that a killed
  update wrote, any on a drive that was renamed or labeled with `--replace`, and one that wasn't listed
  when an earlier version last read its drive. Run `update` with the drive attached after any of those.
  That also removes a killed update's draft, which may hold the document and is never reported.
- A kept-off copy may have no removal among the steps for later, if its drive's last read failed or its
  document wasn't listed then. Run `preview` with that drive attached, to see which others it needs.
- A copied label makes one drive pass for another, so never copy a whole drive by hand. Label the new
  drive and update it. If a label was copied, give that drive its own with `label --replace`.
- `label --replace` takes over another tower's drive. Check whose a labeled drive is before you use it.
- A master that's cut short is still taken as current. Open each changed master before an update.
- A retired document is reported only while its drive is attached. Scan each drive, and delete it by hand.
- A new copy doesn't keep the old one's permissions. If they matter, set them again after an update.
- After a failed write, `update` tries no other drive in its place. Run it again without the failing drive.
- "No room found" may change once expired drives are checked. Attach those and update before adding room.
- The largest towers can take longer than half a minute: updating one drive of such a tower has taken
  91 seconds. Let it finish, or use `scan` if you only need the gaps.
- An earlier version may refuse a record that this one has saved, so use the same version everywhere.
- A gap that an attached drive can close doesn't wait for a detached one, even if that would suit it
  better, and even if closing it leaves a kept-off copy as a team's last one. A later update may not
  undo that. So after changing `keep_off`, update with all of the drives attached.
