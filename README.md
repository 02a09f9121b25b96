# placer

placer is a command for the staff who keep a high-rise's floor plans and contact sheets on offline
drives in several offices. It spreads those documents across the drives, so that each team can still
reach a current copy after a loss such as a blocked stairwell or a dead power circuit.

You list the teams, documents, drives and losses. placer reads the drives and finds each *gap*, which
is a document that a team would lack after one of those losses, or even with none. It shows you the
copies that would close the gaps, and makes them on whichever drives are attached. It remembers what
the other drives held, so you can bring them in one at a time.

## Try it

From this project's folder, build placer and copy the example. Three folders stand in for the drives.

```sh
stet release -o out/placer
mkdir -p tmp/try && cd tmp/try && PATH="$PWD/../../out:$PATH"
cp -r ../../example tower && mkdir usb1 usb2 usb3
```

The folder `tower/masters/` holds the *master* of each document, which is its current version. The
*listing* in `tower/tower.json` says who needs each one, where the drives are, and what could be lost:

```json
{
  "teams": ["fire", "first aid"],
  "locations": ["1F control room", "12F office", "24F office"],
  "facilities": ["east stairs", "west stairs", "circuit A"],
  "documents": [
    {"file": "floor-plan.txt", "teams": ["fire", "first aid"]},
    {"file": "contacts.csv", "teams": ["first aid"]}
  ],
  "drives": [
    {
      "name": "red", "location": "1F control room", "capacity": "16 GB",
      "needs": ["circuit A"],
      "reached_by": [{"team": "fire"}, {"team": "first aid", "via": ["east stairs"]}]
    },
    {
      "name": "blue", "location": "12F office", "capacity": "8 GB",
      "reached_by": [{"team": "first aid"}, {"team": "fire", "via": ["east stairs"]}]
    },
    {
      "name": "green", "location": "24F office", "capacity": "8 GB",
      "reached_by": [{"team": "fire", "via": ["east stairs"]}, {"team": "fire", "via": ["west stairs"]}]
    }
  ],
  "scenarios": [
    {"name": "fire on 12F", "loses": ["12F office"]},
    {"name": "earthquake", "loses": ["east stairs", "circuit A"]}
  ]
}
```

First give each drive a label with its listed name. You only do this once, and from then on the drive
can be mounted anywhere.

```console
$ placer label tower red usb1
Labeled "red".
$ placer label tower blue usb2
Labeled "blue".
$ placer label tower green usb3
Labeled "green".
```

Now suppose that only red and blue are at hand, and update them:

```console
$ placer update tower usb1 usb2
DRIVE  LOCATION         STATE         USED             COPIES
red    1F control room  attached      60 B of 16.0 GB  0 current
blue   12F office       attached      61 B of 8.0 GB   0 current
green  24F office       not verified

4 steps for the attached drives:
STEP  DOCUMENT        DRIVE  EFFECT
copy  contacts.csv    red    closes 2 gaps
copy  contacts.csv    blue   closes 1 gap
copy  floor-plan.txt  red    closes 4 gaps
copy  floor-plan.txt  blue   closes 1 gap

1 step for when more drives are attached:
STEP  DOCUMENT        DRIVE  EFFECT
copy  floor-plan.txt  green  closes 1 gap

Did 4 of 4 steps.
1 gap:
DOCUMENT        TEAM  SCENARIO    WHY
floor-plan.txt  fire  earthquake  no copy, waiting for green
```

The copies are plain files in each drive's `emergency-documents/` folder. One gap is left, because
green is the only drive that the fire team could use after an earthquake. Fetch it and update again.
Your output will have today's date.

```console
$ placer update tower usb3
DRIVE  LOCATION         STATE                     USED              COPIES
red    1F control room  last read 2027-01-08 UTC  174 B of 16.0 GB  2 current
blue   12F office       last read 2027-01-08 UTC  175 B of 8.0 GB   2 current
green  24F office       attached                  62 B of 8.0 GB    0 current

1 step for the attached drives:
STEP  DOCUMENT        DRIVE  EFFECT
copy  floor-plan.txt  green  closes 1 gap

Did 1 of 1 step.
No gaps.
```

When a document changes, replace its master and update the drives again.

## Commands

`TOWER` is the tower's folder, and each `DRIVE` is the folder where a drive is mounted.

| Command | What it does |
|-|-|
| `placer label TOWER NAME DRIVE` | Gives a drive its listed name |
| `placer scan TOWER [DRIVE...]` | Reads those drives, and lists the gaps |
| `placer preview TOWER [DRIVE...]` | Also shows the steps that would close them |
| `placer update TOWER [DRIVE...]` | Shows the steps, and takes them without asking |
| `placer cards TOWER [DRIVE...]` | Prints a card for each team that says where to go |

If a drive is lost or erased, label its successor with `--replace`, or take it off the list. After
`--replace`, nothing on a drive counts until it's read again.

| Exit code | Meaning |
|-|-|
| 0 | All is well |
| 1 | There's a gap, or a drive is over its capacity or holds a document that's kept off it |
| 2 | The command or the tower's files need correcting, and nothing was changed |
| 3 | A drive, a step, the record or the output failed, or a path was skipped. Standard error says which |

## The tower's folder

You keep the masters in `masters/` and write `tower.json`, which has these keys:

| Key | Holds |
|-|-|
| `teams`, `locations` | Names. Each name has to be listed before it's used, so that typos are caught |
| `facilities` | Optional names of anything else that can be lost, such as stairwells and circuits |
| `documents` | For each, its `file` in `masters/`, the `teams` that need it, and any drives to `keep_off` |
| `drives` | For each, its `name`, `location`, `capacity` (as in `"16 GB"`), any facilities that it `needs`, and the routes that it's `reached_by` |
| `scenarios` | For each, its `name` and the locations, facilities and drives that it `loses` |
| `max_age_days` | Optional. How many days a detached drive's reading counts for, from 1 to 36500. Without it, 365 |

A route is a `team` and the facilities or locations that it goes `via`, all of which have to be
there. List a team twice if it has two ways to the drive. A scenario named "no loss" is added for you.

A document's name has to work on FAT and on Windows. So device names such as `aux.pdf` or `COM1.txt`
are refused, as are names in the form of a short name, such as `FLOORP~1.PDF`.

## Drives that aren't attached

A *reading* is what placer found on a drive. It keeps each drive's last one in the *record*, which is
`record.json` in the tower's folder, and goes by that while the drive is away.

A drive in a drawer can fail unseen. So a detached drive's reading *expires* once it's more than
`max_age_days` old, or if it's dated more than 24 hours ahead. A gap that such a drive would have
covered says `red is due for a check`: attach it and scan. Expiry takes nothing out of the record, so
raising the limit makes an old reading count again.

A copy is *stale* if it's outdated, damaged or unreadable, or if its reading has expired.

## Cards

`placer cards tower` reads any drives that you give it and exits as `scan` does, but prints only a
card for each team. `--team NAME` prints just one. After the updates above, this is the fire team's:

```console
$ placer cards tower --team fire
Card for fire, verified 2027-01-08 UTC
SCENARIO     DRIVE  LOCATION         VIA          COPY     DOCUMENTS
no loss      red    1F control room  direct       current  floor-plan.txt
fire on 12F  red    1F control room  direct       current  floor-plan.txt
earthquake   green  24F office       west stairs  current  floor-plan.txt
```

| COPY | Meaning |
|-|-|
| `current` | It matched today's master. The card's date is that of the oldest such reading |
| `unchecked` | It matched today's master, in a reading that has expired |
| `stale` | It's outdated, damaged or unreadable, and there's no better one in reach |
| `none` | No drive in reach has a copy |

Each scenario gives each of the team's documents once, with the best copies first. Among those, each
row is the drive with the most that's still lacking. A tie goes to the shorter VIA, which is the
team's open route with the fewest places, and then to the first listed. Below the table, a line such
as `floor-plan.txt on blue is outdated or damaged.` names each bad copy of the team's documents on a
drive that it can reach with no loss.

Add `--issue` when you print cards to hand out, and the record remembers them. Whenever one differs,
below its first line, from the card that its team would get now, `scan` and `update` end with:

    Reprint the card for fire.

`preview` says `After an update, reprint the card for fire.` if that would be so after its steps for
the attached drives. The line goes when you issue the card again, or when the old one is right again,
and it changes no step and no exit code. A team that's taken off the list loses its card. So does a
renamed team, whose card has to be issued again.

## Keeping a document off a drive

To keep a private document off some drives, name them in its `keep_off` in `tower.json`:

    {"file": "contacts.csv", "teams": ["first aid"], "keep_off": ["red"]}

It's then never copied to those drives, or replaced there. While a drive's last reading has such a
copy, the exit code is 1, even if that reading has expired or the document wasn't listed then, and
`scan`, `preview` and `update` say:

    red holds contacts.csv, which is to be kept off it.

`update` removes the copy, whether it's current or stale, after copying the document to other drives
if a team relies on it. Attach those drives too: the `remove` step names them. Until the copy is
gone, it counts for gaps and cards like any other, provided that it was listed when the drive was read.

**A team's last reachable copy in a scenario is never removed,** even from such a drive. It stays and
is reported until you give that team another drive with room, or delete it yourself and scan the
drive. That's so in the example, where first aid can reach only red after a fire on 12F. Once the copy
is deleted, `preview` and `update` give the gap as `no copy, and kept off every drive in reach`.

## What's proved, and what's only tested

A proof covers every tower, while a test covers the cases that it tries. The proofs are about the tower
as you listed it and the drives as they were read. These are the main promises:

1. **Only a verified copy counts.** A copy is current exactly when its drive's last reading hasn't
   expired, and found the master's size and hash. Working out the hash is only tested.
2. **Every gap is found.** The list has every document, team and scenario with no current copy in reach,
   and no others. Printing it is only tested.
3. **Each step is checked just before it's taken.** It's proved that the check always runs, and that it
   allows no step that would do any of these:
   - take a team's last reachable copy of a document that it needs, current or stale, in any scenario
   - write a copy that doesn't fit within the drive's capacity, beside the old one and all else there
   - write a document to a drive that it's kept off
4. **A new copy is verified before it replaces the old one.** It's first written as a hidden *draft*, and
   takes its name only after it has been flushed, read back and found to match the master.
5. **A card never sends a team to a lost drive or along a lost route.** Under each scenario it gives each
   document that the team needs exactly once, and says `current` exactly where there's no gap. Choosing
   among drives and routes, and printing the rows, are only tested.
6. **Looking changes no drive.** `scan`, `preview` and `cards` write no file but the record, and only ever
   flush a drive. A refused command writes no record, label or copy.

The sections below give the smaller promises, and where each one's proof stops.

### The listing
It's proved that every document, team, drive, route and loss is taken as you listed it, as are
`keep_off` and `max_age_days`. A team counts as reaching a drive exactly when the scenario spares the
drive, its location, what it needs, and one of that team's routes. That no two drives or documents
share a name is checked on every run, and the proofs rely on it.

Decoding the JSON, the default of 365 days, reading a size such as `"16 GB"`, and refusing a misspelled
or unusable name are only tested.

### Reading the drives
- A drive counts as attached only if it has the label that's recorded for its name, and was read in this
  run. Reading the label, noticing a clone or a folder inside another, and reading every drive that you
  gave are only tested.
- Each hash in a new reading is that of the file with the document's name on that drive, and each
  master's is that of its own file. Spelling the file's path and flushing it are only tested.
- A copy that's found but isn't current counts as stale, and never as missing. Telling whether a file
  is there is only tested.
- A drive's used bytes add up every file that was found, including a retired document's, but not a
  leftover draft. Finding all of the files, allowing for a denied system folder such as the trash, and
  reading the disk's free space are only tested.
- A reading expires exactly as described above, by the clock at the start of the run. A gap names a drive
  as due for a check exactly when an expired one in its reach held today's master, and it names such a
  drive. Dating a reading, choosing the first such drive, and printing any of this are only tested.

### The record
- Once a drive has been read, the record knows of just the copies and unlisted files that were found.
  Listing `emergency-documents/`, and telling whether the drive ignores case, are only tested.
- An update's steps add no copy to the record but those that they wrote and verified. A copy isn't
  recorded as verified while it's being changed, or after its step has failed, but neither a failed read
  nor a failed step makes the record forget it.
- A drive that's off the list is dropped as the record is read. `label --replace` always writes a new
  label, and every command saves the record, unless it's refused or reports a failure. A new label starts
  with no copies, and fits within the listed capacity. Passing on the command line's options is only tested.
- It's only tested that readings and cards come back from `record.json` just as they were saved, and that
  expiry leaves the record as it was.

### Steps, warnings and exit codes
- A step changes only the drive and the file that it was checked for, apart from its draft, and copies no
  more of the master than there was room for. It's only tested that the copies which a removal relies on
  are read again just before it.
- Every kept-off copy that's in the record is found, even if its reading has expired, though the record
  can lack one (see the limits below). Printing its line, planning its removal, and dropping the line once
  the copy has gone are only tested.
- A drive is never found to lack room for a new version of a document that's kept off it. Otherwise, the
  warnings of full drives and unlisted files are only tested, as is the reason that's given for a gap.
- The outcome of `scan`, `preview`, `update` or `cards` is 3 if any failure was noted. Otherwise it's 0
  if there's no gap, no drive over its capacity and no known kept-off copy, and 1 if there is. A planned
  step that isn't done is always noted. Noting other failures, and exiting with that code, are only tested.
- The choice of steps is only tested. It matches an exhaustive search on 500 small towers with empty
  drives. On 5,000 small, tight towers, it never gives up a permitted copy for a kept-off one where safe
  steps could have left no gap and no kept-off copy.

### Cards
- A card gives only documents that its team needs. Each row's drive held the kind of copy that the row
  says, and none in reach held a better one. The date and the lines below the table are only tested.
- A team is found to need a reprint exactly when its issued card differs, below its first line, from the
  one that it would get. Judging by the drives as the command leaves them, or would, and printing the
  line are only tested.
- A card is issued only with `--issue`, and after the printing has worked. The record keeps the cards of
  just the listed teams, and labeling, reading drives and taking steps change none. It's only tested that
  what's remembered is what was printed.

### The commands as a whole
These are only tested. Random histories revise masters, damage copies, edit the listing, move the clock,
relabel drives, attach different ones and issue cards. The gaps, used bytes, cards, reprint lines,
kept-off copies and exit codes are checked against the files. Kills, power cuts, failing disks, two runs
at once and drives that ignore case are tested in simulation.

## Limits

### Drives that are away
- A detached drive counts by its last reading until that expires, even if it has failed since, or its
  label was erased. Expiry goes by the computer's clock. Lower `max_age_days` to be asked to check sooner.
- placer can't know if a drive isn't kept where it's listed. Edit the listing when you move one.
- A retired document is reported only while its drive is attached. Scan each drive, and delete it by hand.
- A removal relies only on copies that were read in that run, so those drives have to be attached together.

### Labels and the record
- A copied label makes one drive pass for another, so never copy a whole drive by hand. Label the new
  drive and update it. If a label was copied, give that drive its own with `label --replace`.
- `label --replace` takes over another tower's drive. Check whose a labeled drive is before you use it.
- Any folder may be a drive. Two on one device count as two, as do nested ones that are never given
  together. So label only the top folder of each device.
- A name that's taken off the list and listed again, with no accepted command between, is the same drive.
  If it's really another, label that one with `--replace`.
- A `record.json` from a backup may count copies that have gone since. Scan every drive after restoring one,
  and issue the cards again.
- An earlier version may refuse a record that this one has saved, so use the same version everywhere.

### Masters and copies
- A master that's cut short is still taken as current. Open each changed master before an update.
- Changes that others make to the drives or the masters during a run may go unnoticed until the next.
- A read-back may come from the computer's cache. To test the drive itself, plug it in again and scan.
- A new copy doesn't keep the old one's permissions. If they matter, set them again after an update.
- A last copy is protected even if it's stale, but only for the teams that are listed for it.

### Failures during a command
- On FAT and exFAT, a power cut in the instant that a copy is replaced can lose both versions.
- A killed update's draft isn't counted against capacity. The next update removes it.
- After a failed write, `update` tries no other drive in its place. Run it again without the failing drive.
- placer knows that a card was printed, but not that it was handed out. If `cards --issue` is killed just
  after printing, the cards may not be remembered, so issue them again.

### Kept-off documents
- `keep_off` covers only the file with the document's name in `emergency-documents/`. Removing it is an
  ordinary deletion, so a recovery tool may still find its contents.
- A gap that an attached drive can close doesn't wait for a detached one, even if that would suit it
  better, and even if closing it leaves a kept-off copy as a team's last one. A later update may not
  undo that. So after changing `keep_off`, update with all of the drives attached.
- Exit code 0 doesn't show that a detached drive has no kept-off copy. The record lacks one that a killed
  update wrote, any on a drive that was renamed or labeled with `--replace`, and one that wasn't listed
  when an earlier version last read its drive. Run `update` with the drive attached after any of those.
  That also removes a killed update's draft, which may hold the document and is never reported.
- A kept-off copy may have no removal among the steps for later, if its drive's last read failed or its
  document wasn't listed then. Run `preview` with that drive attached, to see which others it needs.

### Crowded drives and large towers
- The steps come from a search, so "no room found" doesn't prove that no arrangement exists. It can miss
  a way to rearrange full drives, and so leave a gap or a kept-off copy.
- "No room found" may change once expired drives are checked. Attach those and update before adding room.
- With 200 documents, 20 teams, 30 scenarios and 50 crowded drives, the search usually takes half a minute
  or less, but updating one drive of such a tower has taken 91 seconds. Let it finish, or use `scan` if
  you only need the gaps.

## Changing placer

[SPEC.md](SPEC.md) is the brief, and [NOTES.md](NOTES.md) has the rules that must always hold and those
that this page leaves out. In `src/`, `survey` reads the drives, `readings` turns that into a
`placement`, `planner` proposes steps, `updating` checks and takes them, and `report` words the result.
A change has to pass `stet prove --thorough` and `stet test --thorough --scripts`.
