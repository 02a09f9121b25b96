// These tests run the real main on a simulated machine.
import server/scenarios { CommandResult, read_file, remove_file, run_command, write_file }

// The fire team can reach both drives, though not the upper one without the stairs. The medical
// team can reach only the upper one.
const listing = `
  {
    "teams": ["fire", "medical"],
    "locations": ["1F", "12F"],
    "facilities": ["stairs"],
    "documents": [
      {"file": "plan.pdf", "teams": ["fire"]},
      {"file": "contacts.csv", "teams": ["medical"]}
    ],
    "drives": [
      {"name": "lower", "location": "1F", "capacity": "1 kB", "reached_by": [{"team": "fire"}]},
      {"name": "upper", "location": "12F", "capacity": "2 kB",
       "reached_by": [{"team": "fire", "via": ["stairs"]}, {"team": "medical"}]}
    ],
    "scenarios": [{"name": "no stairs", "loses": ["stairs"]}, {"name": "flood", "loses": ["1F"]}]
  }
  `

// The tower's folder is t, and there are three drives at a, b and c.
fn with_blank_drives(scene: fn()) {
  scenarios.run(
    main,
    autostart: false,
    files: [
      ("t/tower.json", listing),
      ("t/masters/plan.pdf", "plan 1"),
      ("t/masters/contacts.csv", "contacts 1"),
      ("a/mine", "a"),
      ("b/mine", "b"),
      ("c/mine", "c"),
    ],
    scene,
  )
}

fn with_labeled_drives(scene: fn()) {
  with_blank_drives(() => {
    expect run_command("label t lower a") == CommandResult { stdout: "Labeled \"lower\".\n" }
    expect run_command("label t upper b").exit_code == 0
    scene()
  })
}

fn refusal(message: Str) -> CommandResult {
  CommandResult { exit_code: 2, stderr: "placer: {message}\n" }
}

test "labeling a drive again changes nothing" with scenarios {
  with_labeled_drives(() => {
    before = (read_file("a/placer-label.json"), read_file("t/record.json"))
    expect run_command("label t lower a").exit_code == 0
    expect (read_file("a/placer-label.json"), read_file("t/record.json")) == before
  })
}

test "a label or a name is only taken over with --replace" with scenarios {
  with_labeled_drives(() => {
    expect run_command("label t upper a")
      == refusal(`"a" is already labeled "lower". To label it afresh, add --replace`)
    expect run_command("label t upper c") == refusal(
      `another drive is already labeled "upper". If it was lost or erased, add --replace`
    )
    expect run_command("label t upper a --replace").exit_code == 0
    expect run_command("label t lower c").exit_code == 0
  })
}

test "a label needs a listed name, a folder and room" with scenarios {
  with_blank_drives(() => {
    expect run_command("label t middle a") == refusal(`"middle" isn't a listed drive`)
    expect run_command("label t lower x") == refusal(`"x": no such file or folder`)
    write_file("a/photos/1.jpg", "x".repeat(990))
    expect run_command("label t lower a")
      == refusal(`"a" has no room for a label within the capacity of "lower"`)
    expect read_file("a/placer-label.json") is none and read_file("t/record.json") is none
  })
}

test "a damaged record or listing stops the command" with scenarios {
  with_labeled_drives(() => {
    write_file("t/record.json", "\{")
    damaged = run_command("label t lower a")
    expect damaged.exit_code == 2 and damaged.stderr.starts_with("placer: record.json is damaged")
    expect read_file("t/record.json") == "\{"

    write_file("t/tower.json", listing.replace(`"loses": ["1F"]`, `"loses": ["B1"]`))
    expect run_command("label t lower a")
      == refusal(`tower.json: scenario "flood": "B1" isn't a listed location, facility or drive`)
    remove_file("t/tower.json")
    expect run_command("label t lower a") == refusal(`"t/tower.json": no such file or folder`)
  })
}
