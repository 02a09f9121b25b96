// Several commands in a row, as staff would type them, with all that each one prints.
import server/scenarios { CommandResult, run_command, write_file }
import ./commands { copy_on, copy_path, edit_listing, files_on_drives, master, refusal }
import ./main

const listing = `
  {
    "teams": ["fire", "aid"],
    "locations": ["1F", "12F"],
    "facilities": ["stairs"],
    "documents": [
      {"file": "plan.txt", "teams": ["fire"]},
      {"file": "contacts.csv", "teams": ["aid"]}
    ],
    "drives": [
      {"name": "red", "location": "1F", "capacity": "10 kB", "reached_by": [{"team": "fire"}]},
      {"name": "blue", "location": "12F", "capacity": "10 kB",
       "reached_by": [{"team": "fire", "via": []}, {"team": "aid"}]}
    ],
    "scenarios": []
  }
  `

const plan = "Use the east stairs.\n"
const contacts = "fire,119\n"

fn with_tower(scene: fn()) {
  scenarios.run(main.main, autostart: false, () => {
    write_file("t/tower.json", listing)
    write_file("t/masters/plan.txt", plan)
    write_file("t/masters/contacts.csv", contacts)
    scene()
  })
}

fn list_scenarios(listed: Str) { edit_listing(`"scenarios": []`, "\"scenarios\": [{listed}]") }

// Each drive is at a folder of its own name.
fn label_both() {
  for drive in ["red", "blue"] {
    write_file("{drive}/mine", "")
    expect run_command("label t {drive} {drive}").exit_code == 0
  }
}

test "the first drive is labeled and filled, and a folder with no label is left alone"
    with scenarios {
  with_tower(() => {
    list_scenarios(
      `{"name": "fire on 1F", "loses": ["1F"]}, {"name": "fire on 12F", "loses": ["12F"]}`
    )
    write_file("usb/photo.jpg", "0123456789")
    write_file("spare/notes.txt", "mine\n")
    expect run_command("label t red usb") == CommandResult { stdout: "Labeled \"red\".\n" }
    expect run_command("label t blue usb")
      == refusal(`"usb" is already labeled "red". To label it afresh, add --replace`)

    var expected = files_on_drives()
    expected[copy_path("usb", "plan.txt")] = plan
    result = run_command("update t usb spare")
    expect files_on_drives() == expected
    expect result.exit_code == 3 and result.stderr.starts_with(`placer: skipped "spare"`)
    expect result.stdout == """
      DRIVE  LOCATION  STATE        USED             COPIES
      red    1F        attached     70 B of 10.0 kB  0 current
      blue   12F       not labeled

      1 step for the attached drives:
      STEP  DOCUMENT  DRIVE  EFFECT
      copy  plan.txt  red    closes 2 gaps

      2 steps for when more drives are attached:
      STEP  DOCUMENT      DRIVE  EFFECT
      copy  contacts.csv  blue   closes 2 gaps
      copy  plan.txt      blue   closes 1 gap

      Did 1 of 1 step.
      4 gaps:
      DOCUMENT      TEAM  SCENARIO     WHY
      plan.txt      fire  fire on 1F   no copy, waiting for blue
      contacts.csv  aid   no loss      no copy, waiting for blue
      contacts.csv  aid   fire on 1F   no copy, waiting for blue
      contacts.csv  aid   fire on 12F  no drive in reach

      """
  })
}

test "a drive over its capacity gives up a spare copy, and its successor starts with none"
    with scenarios {
  with_tower(() => {
    list_scenarios(`{"name": "no stairs", "loses": ["stairs"]}`)
    edit_listing(`"via": []`, `"via": ["stairs"]`)
    edit_listing(`"1F", "capacity": "10 kB"`, `"1F", "capacity": "85 B"`)
    label_both()
    for drive in ["red", "blue"] {
      write_file(copy_path(drive, "plan.txt"), plan)
      write_file(copy_path(drive, "contacts.csv"), contacts)
    }

    expect run_command("update t red blue") == CommandResult {
      stdout: """
        DRIVE  LOCATION  STATE     USED             COPIES
        red    1F        attached  90 B of 85 B     2 current
        blue   12F       attached  91 B of 10.0 kB  2 current
        red is 5 B over its capacity.

        1 step for the attached drives:
        STEP    DOCUMENT      DRIVE  EFFECT
        remove  contacts.csv  red    no team that needs it can reach it

        Did 1 of 1 step.
        red has no room for a new version of plan.txt beside the old one.
        No gaps.

        """,
    }

    expect copy_on("red", "plan.txt") == plan and copy_on("red", "contacts.csv") is none

    write_file("new/notes.txt", "")
    expect run_command("label t red new --replace")
      == CommandResult { stdout: "Labeled \"red\".\n" }
    expect run_command("scan t blue") == CommandResult {
      exit_code: 1,
      stdout: """
        DRIVE  LOCATION  STATE         USED             COPIES
        red    1F        not verified
        blue   12F       attached      91 B of 10.0 kB  2 current

        1 gap:
        DOCUMENT  TEAM  SCENARIO   WHY
        plan.txt  fire  no stairs  no copy

        """,
    }
  })
}

test "on tight drives, each gap has its reason, and a copied label stops the update"
    with scenarios {
  with_tower(() => {
    edit_listing("10 kB", "200 B")
    edit_listing(`["aid"]}`, `["aid"]}, {"file": "map.txt", "teams": ["fire"]}`)
    write_file("t/masters/plan.txt", "Go east..\n".repeat(10))
    write_file("t/masters/contacts.csv", "fire,0119\n".repeat(10))
    write_file("t/masters/map.txt", "Room 1201\n".repeat(30))
    label_both()
    write_file(copy_path("blue", "plan.txt"), master("plan.txt"))
    expect run_command("preview t blue") == CommandResult {
      exit_code: 1,
      stdout: """
        DRIVE  LOCATION  STATE         USED            COPIES
        red    1F        not verified
        blue   12F       attached      161 B of 200 B  1 current
        blue has no room for a new version of plan.txt beside the old one.

        Nothing to do on the attached drives.

        3 steps for when more drives are attached:
        STEP    DOCUMENT      DRIVE  EFFECT
        copy    plan.txt      red    stands in for a removed copy
        remove  plan.txt      blue   relies on red
        copy    contacts.csv  blue   closes 1 gap

        2 gaps now, and 2 after an update:
        DOCUMENT      TEAM  SCENARIO  WHY
        contacts.csv  aid   no loss   no copy, until other drives make room on blue
        map.txt       fire  no loss   no copy, and no room found

        """,
    }

    write_file("clone/placer-label.json", files_on_drives()["blue/placer-label.json"])
    expect run_command("update t red blue clone")
      == refusal(`"blue" and "clone" are both labeled "blue"`)
  })
}
