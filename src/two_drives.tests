// A tower with two drives and two documents, in the states that the command tests start from.
import server/scenarios { CommandResult, run_command, write_file }
import ./commands { edit_listing }
import ./main

// The fire team can reach both drives, though not the upper one without the stairs. The medical
// team can reach only the upper one.
pub const listing = `
  {
    "teams": ["fire", "medical"],
    "locations": ["1F", "12F"],
    "facilities": ["stairs"],
    "documents": [
      {"file": "plan.pdf", "teams": ["fire"]},
      {"file": "contacts.csv", "teams": ["medical"]}
    ],
    "drives": [
      {"name": "lower", "location": "1F", "capacity": "1 kB", "reached_by": [{"team": "fire"}]},
      {"name": "upper", "location": "12F", "capacity": "2 kB",
       "reached_by": [{"team": "fire", "via": ["stairs"]}, {"team": "medical"}]}
    ],
    "scenarios": [{"name": "no stairs", "loses": ["stairs"]}, {"name": "flood", "loses": ["1F"]}]
  }
  `

// The tower's folder is t, and there are three drives at a, b and c.
pub fn with_blank_drives(scene: fn()) {
  scenarios.run(
    main.main,
    autostart: false,
    files: [
      ("t/tower.json", listing),
      ("t/masters/plan.pdf", "plan 1"),
      ("t/masters/contacts.csv", "contacts 1"),
      ("a/mine", "a"),
      ("b/mine", "b"),
      ("c/mine", "c"),
    ],
    scene,
  )
}

// Lower is at a, and upper is at b.
pub fn with_labeled_drives(scene: fn()) {
  with_blank_drives(() => {
    expect run_command("label t lower a") == CommandResult { stdout: "Labeled \"lower\".\n" }
    expect run_command("label t upper b").exit_code == 0
    scene()
  })
}

// Puts copies on the drives that leave no gap.
pub fn copy_by_hand() {
  write_file("a/emergency-documents/plan.pdf", "plan 1")
  write_file("b/emergency-documents/plan.pdf", "plan 1")
  write_file("b/emergency-documents/contacts.csv", "contacts 1")
}

pub const large_plan = "p".repeat(600)
pub const large_contacts = "c".repeat(1500)

// Without the flood, the plan on the upper drive isn't needed, and the contacts don't fit beside
// it.
pub fn with_crowded_drive(scene: fn()) {
  with_labeled_drives(() => {
    edit_listing(`, {"name": "flood", "loses": ["1F"]}`, "")
    write_file("t/masters/plan.pdf", large_plan)
    write_file("t/masters/contacts.csv", large_contacts)
    write_file("b/emergency-documents/plan.pdf", large_plan)
    scene()
  })
}

// Each drive is too full for the contacts, and each one's plan is spare as long as the other stays.
pub fn with_two_spare_copies(scene: fn()) {
  with_crowded_drive(() => {
    edit_listing(`, "via": ["stairs"]`, "")
    edit_listing("1 kB", "2 kB")
    edit_listing(`[{"team": "fire"}]`, `[{"team": "fire"}, {"team": "medical"}]`)
    write_file("a/emergency-documents/plan.pdf", large_plan)
    scene()
  })
}
