#!/usr/bin/env python3
"""Runs $PROGRAM on a large, crowded tower through several revisions of its documents.

After each update, it works out from the files alone what each team can reach, and compares.
An argument sets the number of documents. With 200, the whole run takes a minute or two."""
import json
import os
import random
import re
import subprocess
import sys
import time
from pathlib import Path

DOCUMENT_COUNT = int(sys.argv[1]) if len(sys.argv) > 1 else 30
rng = random.Random(1)

teams = [f"team {n}" for n in range(20)]
floors = [f"{n}F" for n in range(1, 26)]
stairs = [f"stairs {n}" for n in range(4)]
circuits = [f"circuit {n}" for n in range(6)]
documents = [{"file": f"{n}.pdf", "teams": rng.sample(teams, rng.randint(1, 20))}
             for n in range(DOCUMENT_COUNT)]
capacities = {f"d{n}": rng.randint(200, 1500) * DOCUMENT_COUNT for n in range(50)}
drives = [{"name": name, "location": rng.choice(floors), "capacity": f"{capacity} B",
           "needs": [rng.choice(circuits)],
           "reached_by": [{"team": team, "via": [rng.choice(stairs)]} for team in rng.sample(teams, 4)]}
          for name, capacity in capacities.items()]
scenarios = [{"name": f"loss {n}", "loses": rng.sample(stairs + circuits + floors[:5], 2)}
             for n in range(30)]

reach = {}
for scenario in [{"name": "no loss", "loses": []}] + scenarios:
    lost = set(scenario["loses"])
    for team in teams:
        reach[team, scenario["name"]] = {
            drive["name"] for drive in drives
            if not lost & {drive["location"], *drive["needs"]}
            and any(route["team"] == team and not lost & set(route["via"]) for route in drive["reached_by"])}


def run(*arguments):
    began = time.monotonic()
    done = subprocess.run([os.environ["PROGRAM"], *arguments], capture_output=True, text=True)
    assert done.stderr == "", done.stderr
    if arguments[0] != "label":
        print(f"{arguments[0]} with {len(capacities.keys() & arguments)} drives: {time.monotonic() - began:.1f} s")
    return done


def revise(document):
    Path("tower/masters", document["file"]).write_bytes(rng.randbytes(rng.randint(100, 8000)))


def unmet_needs(current_only, expired=()):
    unmet = set()
    for document in documents:
        file = document["file"]
        master = Path("tower/masters", file).read_bytes()
        copies = {name: Path(name, "emergency-documents", file) for name in capacities if name not in expired}
        holders = {name for name, copy in copies.items()
                   if copy.exists() and (not current_only or copy.read_bytes() == master)}
        unmet |= {(file, team, scenario) for (team, scenario), within in reach.items()
                  if team in document["teams"] and not within & holders}
    return unmet


def reported_gaps(done):
    rows = done.stdout.partition("WHY\n")[2].splitlines()
    return {tuple(re.split("  +", row)[:3]) for row in rows if "print the card" not in row}


def reprints(done):
    return re.findall(r"print the card for (.*)\.\n", done.stdout)


def issue_cards(attached, gaps):
    """Checks the cards against the files, and returns each below its first line."""
    done = run("cards", "tower", *attached, "--issue")
    bodies = dict(zip(teams, (card.splitlines()[1:] for card in done.stdout.split("\n\n"))))
    given, lacking = [], set()
    for team, lines in bodies.items():
        for row in [line for line in lines[1:] if not line.endswith("damaged.")]:
            scenario, drive, _, _, grade, files = re.split("  +", row)
            assert grade == "none" or drive in reach[team, scenario]
            for file in files.split(", "):
                given.append((file, team, scenario))
                if grade == "current":
                    copy = Path(drive, "emergency-documents", file)
                    assert copy.read_bytes() == Path("tower/masters", file).read_bytes()
                else:
                    lacking.add((file, team, scenario))
    assert sorted(given) == sorted((document["file"], team, scenario) for document in documents
                                   for team, scenario in reach if team in document["teams"])
    assert lacking == gaps and done.returncode == (1 if gaps else 0)
    return bodies


def check_update(attached, expired=()):
    gaps, without_any = unmet_needs(True, expired), unmet_needs(False)
    issued = issue_cards(attached, gaps)
    scanned = run("scan", "tower", *attached)
    assert reported_gaps(scanned) == gaps and reprints(scanned) == []
    previewed = run("preview", "tower", *attached)
    done = run("update", "tower", *attached)

    left = unmet_needs(True, expired)
    print(f"{len(gaps)} gaps before, {len(left)} after")
    assert left < gaps and unmet_needs(False) <= without_any
    assert reported_gaps(done) == reported_gaps(previewed) == left
    now = issue_cards([], left)
    assert reprints(done) == reprints(previewed) == [team for team in teams if now[team] != issued[team]]
    assert done.stdout.count(" is due for a check\n") == len(left - unmet_needs(True))
    assert done.returncode == (1 if left else 0)
    for name, capacity in capacities.items():
        assert sum(file.stat().st_size for file in Path(name).rglob("*") if file.is_file()) <= capacity


def kept_off_copies():
    paths = {(name, document["file"]): Path(name, "emergency-documents", document["file"])
             for name in capacities for document in documents if name in document.get("keep_off", [])}
    return {place: path.read_bytes() for place, path in paths.items() if path.exists()}


def has_to_stay(name, file, is_crowded):
    """Whether a team that reaches this copy has no other that's current, or with room, can't have one."""
    document = next(document for document in documents if document["file"] == file)
    master = Path("tower/masters", file).read_bytes()
    copies = {other: Path(other, "emergency-documents", file) for other in capacities if other != name}
    stand_ins = {other for other, copy in copies.items() if copy.exists() and copy.read_bytes() == master}
    if not is_crowded:
        stand_ins |= capacities.keys() - document["keep_off"]
    return any(team in document["teams"] and name in within and not within & stand_ins
               for (team, _), within in reach.items())


def check_keep_off(is_crowded):
    write_listing()
    before, gaps, without_any = kept_off_copies(), unmet_needs(True), unmet_needs(False)
    scanned = run("scan", "tower")
    done = run("update", "tower", *capacities)

    after = kept_off_copies()
    print(f"{len(before)} kept-off copies before, {len(after)} after")
    assert after.items() <= before.items()
    assert all(has_to_stay(name, file, is_crowded) for name, file in after)
    assert reported_gaps(done) == unmet_needs(True) <= gaps and unmet_needs(False) <= without_any
    for text, copies in [(scanned.stdout, before), (done.stdout.split("\nDid ")[-1], after)]:
        assert re.findall(r"(?m)^(.*) holds (.*), which is to be kept off it\.$", text) == list(copies)


def write_listing():
    Path("tower/tower.json").write_text(json.dumps({
        "teams": teams, "locations": floors, "facilities": stairs + circuits,
        "documents": documents, "drives": drives, "scenarios": scenarios}))


Path("tower/masters").mkdir(parents=True)
write_listing()
for document in documents:
    revise(document)
for name in capacities:
    Path(name).mkdir()
    assert run("label", "tower", name, name).returncode == 0

check_update(rng.sample(list(capacities), 20))
check_update(list(capacities))
for document in rng.sample(documents, DOCUMENT_COUNT // 3):
    revise(document)
check_update(list(capacities))

# Half of the drives have lain in a drawer for years.
in_drawer = rng.sample(list(capacities), 25)
record = json.loads(Path("tower/record.json").read_text())
for name in in_drawer:
    record["drives"][name]["reading"]["at"] = "2019-03-01T09:00:00Z"
Path("tower/record.json").write_text(json.dumps(record))
check_update([name for name in capacities if name not in in_drawer], in_drawer)

# Half of the documents are now to be kept off a fifth of the drives.
for document in rng.sample(documents, DOCUMENT_COUNT // 2):
    document["keep_off"] = rng.sample(list(capacities), 10)
check_keep_off(is_crowded=True)
for drive in drives:
    drive["capacity"] = "1 GB"
check_keep_off(is_crowded=False)
