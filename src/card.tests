// Cards, through the real commands. The simulated clock starts on 2027-03-01.
import file_details
import json
import server/scenarios {
  CommandResult, check_concurrent, main_host, power_loss, read_file, run_command, start_command,
  write_file,
}
import ./commands {
  File, Remembered, edit_listing, refusal, saved_record, write_label, write_record,
}
import ./main
import ./record { Record }

const listing = `
  {
    "teams": ["fire", "first aid", "reception"],
    "locations": ["1F", "12F", "24F"],
    "facilities": ["east stairs", "west stairs"],
    "max_age_days": 36500,
    "documents": [
      {"file": "plan.txt", "teams": ["fire", "first aid"]},
      {"file": "contacts.csv", "teams": ["fire", "first aid"]},
      {"file": "aed.txt", "teams": ["first aid"]}
    ],
    "drives": [
      {"name": "red", "location": "1F", "capacity": "10 kB",
       "reached_by": [{"team": "fire"}, {"team": "first aid", "via": ["east stairs"]}]},
      {"name": "blue", "location": "12F", "capacity": "10 kB",
       "reached_by": [{"team": "first aid"}, {"team": "fire", "via": ["east stairs"]}]},
      {"name": "green", "location": "24F", "capacity": "10 kB",
       "reached_by": [
         {"team": "fire", "via": ["east stairs", "12F"]}, {"team": "fire", "via": ["west stairs"]},
         {"team": "first aid", "via": ["west stairs"]}, {"team": "first aid", "via": ["east stairs"]}
       ]}
    ],
    "scenarios": [
      {"name": "fire on 1F", "loses": ["1F"]},
      {"name": "west stairs out", "loses": ["west stairs", "red"]}
    ]
  }
  `

const plan = File { name: "plan.txt", text: "Use the east stairs.\n" }
const contacts = File { name: "contacts.csv", text: "fire,119\n" }
const aed = File { name: "aed.txt", text: "The AED is on 12F.\n" }

fn with_record(drives: [Remembered], scene: fn()) {
  scenarios.run(main.main, autostart: false, files: [("t/tower.json", listing)], () => {
    for file in [plan, contacts, aed] { write_file("t/masters/{file.name}", file.text) }
    write_record(drives)
    scene()
  })
}

// There are no gaps. Blue is at usb, with all three documents on it.
fn with_covered_tower(scene: fn()) {
  drives = [
    Remembered { name: "red", date: "2026-11-02", held: [plan, contacts] },
    Remembered { name: "blue", date: "2026-12-01", held: [plan, contacts, aed] },
    Remembered { name: "green", date: "2026-10-15", held: [plan] },
  ]

  with_record(drives, () => {
    write_label("usb", "blue")
    for file in [plan, contacts, aed] {
      write_file("usb/emergency-documents/{file.name}", file.text)
    }

    scene()
  })
}

test "each team's card says where to go in each scenario" with scenarios {
  drives = [
    Remembered { name: "red", date: "2026-11-02", held: [plan, contacts] },
    Remembered { name: "blue", date: "2026-12-01", held: [plan, aed] },
    Remembered { name: "green", date: "2026-10-15", held: [plan, contacts] },
  ]

  with_record(drives, () => {
    expect run_command("cards t") == CommandResult {
      stdout: """
        Card for fire, verified 2026-10-15 UTC
        SCENARIO         DRIVE  LOCATION  VIA               COPY     DOCUMENTS
        no loss          red    1F        direct            current  plan.txt, contacts.csv
        fire on 1F       green  24F       west stairs       current  plan.txt, contacts.csv
        west stairs out  green  24F       east stairs, 12F  current  plan.txt, contacts.csv

        Card for first aid, verified 2026-10-15 UTC
        SCENARIO         DRIVE  LOCATION  VIA          COPY     DOCUMENTS
        no loss          blue   12F       direct       current  plan.txt, aed.txt
        no loss          red    1F        east stairs  current  contacts.csv
        fire on 1F       blue   12F       direct       current  plan.txt, aed.txt
        fire on 1F       green  24F       west stairs  current  contacts.csv
        west stairs out  blue   12F       direct       current  plan.txt, aed.txt
        west stairs out  green  24F       east stairs  current  contacts.csv

        Card for reception

        """,
    }
  })
}

test "a card falls back on unchecked and stale copies, and names the bad ones" with scenarios {
  old_contacts = File { ..contacts, text: "fire,110\n" }
  drives = [
    Remembered { name: "red", date: "2026-11-02", held: [plan, old_contacts] },
    Remembered {
      name: "blue",
      date: "1920-03-01",
      held: [File { ..plan, text: "Use the lift.\n" }, contacts],
    },
    Remembered { name: "green", date: "2026-10-15", held: [old_contacts] },
  ]

  with_record(drives, () => {
    expect run_command(`cards t --team "first aid"`) == CommandResult {
      exit_code: 1,
      stdout: """
        Card for first aid, verified 2026-11-02 UTC
        SCENARIO         DRIVE  LOCATION  VIA          COPY       DOCUMENTS
        no loss          red    1F        east stairs  current    plan.txt
        no loss          blue   12F       direct       unchecked  contacts.csv
        no loss          -      -         -            none       aed.txt
        fire on 1F       blue   12F       direct       unchecked  contacts.csv
        fire on 1F       blue   12F       direct       stale      plan.txt
        fire on 1F       -      -         -            none       aed.txt
        west stairs out  blue   12F       direct       unchecked  contacts.csv
        west stairs out  blue   12F       direct       stale      plan.txt
        west stairs out  -      -         -            none       aed.txt
        plan.txt on blue is outdated or damaged.
        contacts.csv on red is outdated or damaged.
        contacts.csv on green is outdated or damaged.

        """,
    }

    // The exit code is the whole tower's.
    expect run_command("cards t --team reception")
      == CommandResult { exit_code: 1, stdout: "Card for reception\n" }
  })
}

test "a card with no current row has no date" with scenarios {
  with_record([Remembered { name: "red", date: "1920-03-01", held: [plan] }], () => {
    expect run_command("cards t --team fire").stdout == """
      Card for fire
      SCENARIO         DRIVE  LOCATION  VIA     COPY       DOCUMENTS
      no loss          red    1F        direct  unchecked  plan.txt
      no loss          -      -         -       none       contacts.csv
      fire on 1F       -      -         -       none       plan.txt, contacts.csv
      west stairs out  -      -         -       none       plan.txt, contacts.csv

      """
  })
}

test "an unlisted team is refused, and nothing is saved" with scenarios {
  with_covered_tower(() => {
    (name, before) = (each("cleaners", "Fire"), read_file("t/record.json"))
    expect run_command("cards t usb --team {name} --issue")
      == refusal("\"{name}\" isn't a listed team")
    expect read_file("t/record.json") == before
  })
}

test "cards reads and remembers drives as scan does, and calls an unreadable copy stale"
    with scenarios {
  with_covered_tower(() => {
    main_host().run_function(() => file_details.chmod("usb/emergency-documents/aed.txt", 0))
    result = run_command(`cards t usb --team "first aid"`)
    expect result.exit_code == 3 and result.stderr.starts_with(`placer: a copy on "blue" can't be`)
    expect result.stdout.starts_with("Card for first aid, verified 2027-03-01 UTC\n")
    expect result.stdout.ends_with("stale    aed.txt\naed.txt on blue is outdated or damaged.\n")
    expect run_command(`cards t --team "first aid"`)
      == CommandResult { exit_code: 1, stdout: result.stdout }
  })
}

fn issued() -> Map<Text, Text> { json.decode<Record>(saved_record()).cards }

test "cards are printed the same with --issue, and are remembered only with it" with scenarios {
  with_covered_tower(() => {
    plain = run_command("cards t")
    expect not saved_record().contains("cards")
    expect run_command("cards t --issue") == plain
    expect plain == CommandResult {
      stdout: """
        Card for fire, verified 2026-11-02 UTC
        SCENARIO         DRIVE  LOCATION  VIA          COPY     DOCUMENTS
        no loss          red    1F        direct       current  plan.txt, contacts.csv
        fire on 1F       blue   12F       east stairs  current  plan.txt, contacts.csv
        west stairs out  blue   12F       east stairs  current  plan.txt, contacts.csv

        Card for first aid, verified 2026-12-01 UTC
        SCENARIO         DRIVE  LOCATION  VIA     COPY     DOCUMENTS
        no loss          blue   12F       direct  current  plan.txt, contacts.csv, aed.txt
        fire on 1F       blue   12F       direct  current  plan.txt, contacts.csv, aed.txt
        west stairs out  blue   12F       direct  current  plan.txt, contacts.csv, aed.txt

        Card for reception

        """,
    }

    expect issued().keys() == ["fire", "first aid", "reception"]
    expect issued().values().all(body => plain.stdout.contains(body))
  })
}

test "issuing one team's card replaces that one alone" with scenarios {
  with_covered_tower(() => {
    expect run_command("cards t --issue").exit_code == 0
    var expected = issued()
    edit_listing("fire on 1F", "flood")
    expected["fire"] = run_command("cards t --team fire --issue").stdout.cut('\n').1 else ""
    expect issued() == expected and expected["fire"].contains("flood")
  })
}

test "cards that can't be printed aren't remembered, and the earlier ones stay" with scenarios {
  with_covered_tower(() => {
    expect run_command("cards t --team fire --issue").exit_code == 0
    before = issued()
    edit_listing("fire on 1F", "flood")

    process = start_command("cards t --issue")
    process.close_output()
    expect process.wait_for_exit(1m) == 3 and process.stderr().contains("standard output")
    expect issued() == before
  })
}

test "if the record can't be saved, staff are told that the cards may not be issued"
    with scenarios {
  with_covered_tower(() => {
    main_host().run_function(() => file_details.chmod("t", 0o555))
    result = run_command("cards t --issue")
    expect result.exit_code == 3 and issued().is_empty()
    expect result.stderr.ends_with(
      "placer: the cards may not have been issued. Try again before handing them out\n"
    )
  })
}

test "whatever fails, all of the cards are issued or none, and none that wasn't printed"
    with scenarios {
  set_time_limit(120s)
  with_covered_tower(() => {
    result = simulate(() => run_command("cards t --issue"))
    power_loss()
    if result.exit_code == 0 or not issued().is_empty() {
      expect issued().size == 3 and issued().values().all(body => result.stdout.contains(body))
    }
  })
}

test "a team that's off the list loses its card at the next command, and no other does"
    with scenarios {
  with_covered_tower(() => {
    expect run_command("cards t --issue").exit_code == 0
    var kept = issued()
    _ = kept.swap_remove("reception")

    edit_listing(`, "reception"`, "")
    next = each("scan t", "preview t", "update t usb", "cards t", "label t blue usb --replace")
    expect run_command(next).stderr == ""
    expect issued() == kept
  })
}

fn with_issued_cards(scene: fn()) {
  with_covered_tower(() => {
    expect run_command("cards t --issue").exit_code == 0
    scene()
  })
}

fn reprints(command: Str) -> List<Text> {
  lines = run_command(command).stdout.lines().map(line => "{line}")
  lines.filter(line => line.contains("print the card"))
}

test "a revision calls for a reprint, until an update makes the card right again" with scenarios {
  with_issued_cards(() => {
    write_file("t/masters/aed.txt", "The AED is on 24F.\n")
    expect run_command("scan t") == CommandResult {
      exit_code: 1,
      stdout: """
        DRIVE  LOCATION  STATE                     USED              COPIES
        red    1F        last read 2026-11-02 UTC  90 B of 10.0 kB   2 current
        blue   12F       last read 2026-12-01 UTC  110 B of 10.0 kB  2 current, 1 stale
        green  24F       last read 2026-10-15 UTC  83 B of 10.0 kB   1 current

        3 gaps:
        DOCUMENT  TEAM       SCENARIO         WHY
        aed.txt   first aid  no loss          only a stale copy
        aed.txt   first aid  fire on 1F       only a stale copy
        aed.txt   first aid  west stairs out  only a stale copy
        Reprint the card for first aid.

        """,
    }

    // A preview counts on the attached drives' steps, and not on those for later.
    expect reprints("preview t") == ["After an update, reprint the card for first aid."]
    expect reprints("preview t usb").is_empty() and reprints("cards t").is_empty()
    expect run_command("update t usb") == CommandResult {
      stdout: """
        DRIVE  LOCATION  STATE                     USED              COPIES
        red    1F        last read 2026-11-02 UTC  90 B of 10.0 kB   2 current
        blue   12F       attached                  110 B of 10.0 kB  2 current, 1 stale
        green  24F       last read 2026-10-15 UTC  83 B of 10.0 kB   1 current

        1 step for the attached drives:
        STEP     DOCUMENT  DRIVE  EFFECT
        replace  aed.txt   blue   closes 3 gaps

        Did 1 of 1 step.
        No gaps.

        """,
    }
  })
}

test "a team that needs another document needs another card, though there's no gap" with scenarios {
  with_issued_cards(() => {
    edit_listing(`"aed.txt", "teams": ["first aid"]`, `"aed.txt", "teams": ["first aid", "fire"]`)
    expect run_command("preview t usb") == CommandResult {
      stdout: """
        DRIVE  LOCATION  STATE                     USED              COPIES
        red    1F        last read 2026-11-02 UTC  90 B of 10.0 kB   2 current
        blue   12F       attached                  110 B of 10.0 kB  3 current
        green  24F       last read 2026-10-15 UTC  83 B of 10.0 kB   1 current

        Nothing to do on the attached drives.

        0 gaps now, and none after an update.
        After an update, reprint the card for fire.

        """,
    }
  })
}

test "moving a drive calls for a reprint of each card that names it, until that's done"
    with scenarios {
  with_issued_cards(() => {
    edit_listing(`"blue", "location": "12F"`, `"blue", "location": "24F"`)
    expect run_command("update t usb") == CommandResult {
      stdout: """
        DRIVE  LOCATION  STATE                     USED              COPIES
        red    1F        last read 2026-11-02 UTC  90 B of 10.0 kB   2 current
        blue   24F       attached                  110 B of 10.0 kB  3 current
        green  24F       last read 2026-10-15 UTC  83 B of 10.0 kB   1 current

        Nothing to do on the attached drives.

        No gaps.
        Reprint the card for fire.
        Reprint the card for first aid.

        """,
    }

    expect run_command("cards t --team fire --issue").exit_code == 0
    expect reprints("scan t") == ["Reprint the card for first aid."]
  })
}

test "a card with only its first line is reprinted once its team needs something" with scenarios {
  with_issued_cards(() => {
    edit_listing(`["first aid"]}`, `["first aid", "reception"]}`)
    expect reprints("scan t") == ["Reprint the card for reception."]
  })
}

test "expiry calls for a reprint, and reading the drive again takes that back" with scenarios {
  with_issued_cards(() => {
    edit_listing("36500", "30")
    expect reprints("scan t") == ["Reprint the card for fire.", "Reprint the card for first aid."]
    expect reprints("scan t usb") == ["Reprint the card for fire."]
  })
}

test "a bad copy calls for a reprint, even if it leaves no gap and no row names it" with scenarios {
  with_issued_cards(() => {
    write_label("g", "green")
    write_file("g/emergency-documents/plan.txt", "Use the lift.\n")
    result = run_command("scan t g")
    expect result.exit_code == 0
    expect result.stdout.ends_with(
      "No gaps.\nReprint the card for fire.\nReprint the card for first aid.\n"
    )
  })
}

test "an update that fails is judged by what it left, and not by its plan" with scenarios {
  with_issued_cards(() => {
    write_file("t/masters/aed.txt", "The AED is on 24F.\n")
    main_host().run_function(() => file_details.chmod("usb/emergency-documents", 0o555))
    expect reprints("preview t usb").is_empty()
    expect reprints("update t usb") == ["Reprint the card for first aid."]
  })
}

test "two runs at once each leave their own card issued" with scenarios {
  set_time_limit(120s)
  with_covered_tower(
    () => check_concurrent("cards t --team fire --issue", "cards t --team reception --issue")
  )
}
