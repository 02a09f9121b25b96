# Notes

## Open questions about the spec
- **Does a copy on a drive that isn't attached count?** Yes, if it matched today's master when the
  drive was last read. Otherwise no tower could be covered without every drive on one desk. The
  report gives the date of that reading, and a reading doesn't expire.
- **May a removal rely on such a copy?** No. The drive may have failed since, so only copies that
  were read in this run can stand in for one that's removed.
- **Is an outdated copy a "last reachable copy"?** Yes. It isn't coverage, but an old floor plan is
  better than none, so it stays until a current one is within reach.
- **Whose last copy is protected?** That of each team that's listed for the document. A team that
  merely can reach the drive doesn't keep a copy there.

## Rules that must always hold
1. We're only told that we have a document if a drive that we can reach holds a copy that was read
   and found to match the current master.
2. No step takes away our last reachable copy in any listed scenario, even if it fails halfway.
3. Nothing is written that would put a drive over its capacity, even for a moment.
4. Every gap that remains is reported, by document, team and scenario.
5. Looking changes no drive, and an update touches nothing but its own copies on our own drives.
