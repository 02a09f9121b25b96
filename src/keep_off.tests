// Documents that are kept off drives, through the real commands. The simulated clock starts on
// 2027-03-01.
import server/scenarios {
  CommandResult, main_host, move_clock, power_loss, read_file, remove_file, run_command, write_file,
}
import ./commands { copy_on, edit_listing, refusal }
import ./main

const plan = "Use the east stairs.\n"
const contacts = "fire,119\n"
const old_contacts = "fire,110,old\n"

// The fire team can reach both drives, and the one scenario loses red.
const listing = `
  {
    "teams": ["fire"],
    "locations": ["1F", "12F"],
    "documents": [
      {"file": "plan.txt", "teams": ["fire"], "keep_off": []},
      {"file": "contacts.csv", "teams": ["fire"], "keep_off": ["red"]}
    ],
    "drives": [
      {"name": "red", "capacity": "10 kB", "location": "1F", "reached_by": [{"team": "fire"}]},
      {"name": "blue", "capacity": "10 kB", "location": "12F", "reached_by": [{"team": "fire"}]}
    ],
    "scenarios": [{"name": "fire on 1F", "loses": ["1F"]}]
  }
  `

fn lose_nothing() { edit_listing(`{"name": "fire on 1F", "loses": ["1F"]}`, "") }

fn lose_blue_instead() {
  edit_listing(`1F", "loses": ["1F"]`, `12F", "loses": ["12F"]`)
}

fn contacts_on(drive: Str) -> Text? { copy_on(drive, "contacts.csv") }

// Both drives have just been read. Each holds the plan, and these contacts.
fn with_contacts(red: Text?, blue: Text?, scene: fn()) {
  scenarios.run(main.main, autostart: false, () => {
    write_file("t/tower.json", listing)
    write_file("t/masters/plan.txt", plan)
    write_file("t/masters/contacts.csv", contacts)
    for (drive, held) in [("red", red), ("blue", blue)] {
      write_file("{drive}/emergency-documents/plan.txt", plan)
      if held is some(text) { write_file("{drive}/emergency-documents/contacts.csv", text) }
      expect run_command("label t {drive} {drive}").exit_code == 0
    }

    expect run_command("scan t red blue").stderr == ""
    scene()
  })
}

test "a document goes to another drive, though the one that it's kept off is emptier"
    with scenarios {
  with_contacts(none, none, () => {
    lose_nothing()
    expect run_command("update t red blue") == CommandResult {
      stdout: """
        DRIVE  LOCATION  STATE     USED             COPIES
        red    1F        attached  81 B of 10.0 kB  1 current
        blue   12F       attached  82 B of 10.0 kB  1 current

        1 step for the attached drives:
        STEP  DOCUMENT      DRIVE  EFFECT
        copy  contacts.csv  blue   closes 1 gap

        Did 1 of 1 step.
        No gaps.

        """,
    }

    expect contacts_on("red") is none and contacts_on("blue") == contacts
  })
}

test "a gap says so if its document is kept off every drive in reach" with scenarios {
  with_contacts(none, contacts, () => {
    lose_blue_instead()
    result = run_command("{each("preview", "update")} t {each("red blue", "")}")
    expect result.exit_code == 1 and contacts_on("red") is none
    expect result.stdout.ends_with("""
      DOCUMENT      TEAM  SCENARIO     WHY
      contacts.csv  fire  fire on 12F  no copy, and kept off every drive in reach

      """)
  })
}

test "a gap isn't blamed on keep_off if no drive is in reach, or a permitted one is full"
    with scenarios {
  with_contacts(none, none, () => {
    edit_listing(`"loses": ["1F"]`, `"loses": ["1F", "12F"]`)
    write_file("t/masters/contacts.csv", "c".repeat(10_000))
    expect run_command("update t red blue").stdout.ends_with("""
      contacts.csv  fire  no loss     no copy, and no room found
      contacts.csv  fire  fire on 1F  no drive in reach

      """)
  })
}

test "keeping a document off a drive that isn't listed stops the command" with scenarios {
  with_contacts(contacts, contacts, () => {
    edit_listing(`["red"]`, `["lobby"]`)
    expect run_command(each("scan t", "update t red blue"))
      == refusal(`tower.json: document "contacts.csv": "lobby" isn't a listed drive`)
  })
}

const red_holds_contacts = "red holds contacts.csv, which is to be kept off it.\n"

test "a scan reports each kept-off copy, in listing order, and exits with 1" with scenarios {
  with_contacts(contacts, contacts, () => {
    edit_listing(`"keep_off": []`, `"keep_off": ["red"]`)
    expect run_command("scan t") == CommandResult {
      exit_code: 1,
      stdout: """
        DRIVE  LOCATION  STATE                     USED             COPIES
        red    1F        last read 2027-03-01 UTC  90 B of 10.0 kB  2 current
        blue   12F       last read 2027-03-01 UTC  91 B of 10.0 kB  2 current
        red holds plan.txt, which is to be kept off it.
        red holds contacts.csv, which is to be kept off it.

        No gaps.

        """,
    }
  })
}

test "a kept-off copy is reported even if it's stale, or its reading has expired" with scenarios {
  with_contacts(each(contacts, old_contacts, ""), contacts, () => {
    move_clock(each(0h, 24h * 400))
    result = run_command("{each("scan", "preview", "update")} t blue")
    expect result.exit_code == 1 and result.stdout.count(red_holds_contacts) == 1
  })
}

test "a kept-off copy's warning follows its drive's other warnings, and precedes the next drive's"
    with scenarios {
  with_contacts(contacts, contacts, () => {
    edit_listing("10 kB", "90 B")
    write_file("red/emergency-documents/old.txt", "old")
    expect run_command("scan t red").stdout.lines()[3..7] == [
      "red is 3 B over its capacity.",
      "red holds old.txt, which isn't listed and won't be kept current.",
      "red holds contacts.csv, which is to be kept off it.",
      "blue is 1 B over its capacity.",
    ]
  })
}

test "a kept-off copy counts on a card, and makes its exit code 1" with scenarios {
  with_contacts(contacts, none, () => {
    lose_blue_instead()
    printed = run_command("cards t")
    edit_listing(`["red"]`, "[]")
    expect printed.exit_code == 1
      and run_command("cards t") == CommandResult { stdout: printed.stdout }
  })
}

test "room on a drive that a document is kept off is no room for its next version" with scenarios {
  with_contacts(contacts, contacts, () => {
    lose_nothing()
    edit_listing(`"blue", "capacity": "10 kB"`, `"blue", "capacity": "91 B"`)
    expect run_command("scan t").stdout
      .contains("blue has no room for a new version of contacts.csv")
  })
}

test "the warning of a full drive passes over a document that's kept off it" with scenarios {
  with_contacts(contacts, none, () => {
    edit_listing(`"keep_off": ["red"]`, `"keep_off": ["blue"]`)
    edit_listing(`"keep_off": []`, `"keep_off": ["red", "blue"]`)
    edit_listing(`"red", "capacity": "10 kB"`, `"red", "capacity": "90 B"`)
    expect run_command("scan t").stdout.lines().filter(line => line.contains("no room"))
      == ["red has no room for a new version of contacts.csv beside the old one."]

    // Now only the plan, which is kept off red, wouldn't fit twice.
    edit_listing("90 B", "99 B")
    expect not run_command("scan t").stdout.contains("no room")
  })
}

test "an update removes a kept-off copy" with scenarios {
  with_contacts(contacts, contacts, () => {
    expect run_command("update t red blue") == CommandResult {
      stdout: """
        DRIVE  LOCATION  STATE     USED             COPIES
        red    1F        attached  90 B of 10.0 kB  2 current
        blue   12F       attached  91 B of 10.0 kB  2 current
        red holds contacts.csv, which is to be kept off it.

        1 step for the attached drives:
        STEP    DOCUMENT      DRIVE  EFFECT
        remove  contacts.csv  red    relies on blue

        Did 1 of 1 step.
        No gaps.

        """,
    }

    expect contacts_on("red") is none
    expect run_command("scan t red blue") == CommandResult {
      stdout: """
        DRIVE  LOCATION  STATE     USED             COPIES
        red    1F        attached  81 B of 10.0 kB  1 current
        blue   12F       attached  91 B of 10.0 kB  2 current

        No gaps.

        """,
    }
  })
}

test "a preview shows that a stale kept-off copy would be removed, and not replaced"
    with scenarios {
  with_contacts(old_contacts, contacts, () => {
    expect run_command("preview t red blue") == CommandResult {
      exit_code: 1,
      stdout: """
        DRIVE  LOCATION  STATE     USED             COPIES
        red    1F        attached  94 B of 10.0 kB  1 current, 1 stale
        blue   12F       attached  91 B of 10.0 kB  2 current
        red holds contacts.csv, which is to be kept off it.

        1 step for the attached drives:
        STEP    DOCUMENT      DRIVE  EFFECT
        remove  contacts.csv  red    relies on blue

        0 gaps now, and none after an update.

        """,
    }

    expect contacts_on("red") == old_contacts
  })
}

test "a detached drive's kept-off copy is left for later, and the update ends by warning of it"
    with scenarios {
  with_contacts(old_contacts, old_contacts, () => {
    expect run_command("update t blue") == CommandResult {
      exit_code: 1,
      stdout: """
        DRIVE  LOCATION  STATE                     USED             COPIES
        red    1F        last read 2027-03-01 UTC  94 B of 10.0 kB  1 current, 1 stale
        blue   12F       attached                  95 B of 10.0 kB  1 current, 1 stale
        red holds contacts.csv, which is to be kept off it.

        1 step for the attached drives:
        STEP     DOCUMENT      DRIVE  EFFECT
        replace  contacts.csv  blue   closes 2 gaps

        1 step for when more drives are attached:
        STEP    DOCUMENT      DRIVE  EFFECT
        remove  contacts.csv  red    relies on blue

        Did 1 of 1 step.
        red holds contacts.csv, which is to be kept off it.
        No gaps.

        """,
    }
  })
}

test "a kept-off copy that's a team's only one is written elsewhere before it's removed"
    with scenarios {
  held = each(contacts, old_contacts)
  with_contacts(held, none, () => {
    expect run_command("update t red").exit_code == 1 and contacts_on("red") == held
    expect run_command("update t red blue").exit_code == 0
    expect contacts_on("red") is none and contacts_on("blue") == contacts
  })
}

test "a kept-off copy that's a team's last in a scenario stays as it is, and is reported"
    with scenarios {
  (held, ending) = each(
    (contacts, "No gaps.\n"),
    (old_contacts, "only a stale copy, and kept off every drive in reach\n"),
  )

  with_contacts(held, contacts, () => {
    lose_blue_instead()
    result = run_command("update t red blue")
    expect result.exit_code == 1 and contacts_on("red") == held
    expect result.stdout.contains("{red_holds_contacts}\nNothing to do on the attached drives.\n")
    expect result.stdout.ends_with(ending)
  })
}

test "a kept-off copy is reported while its drive can't be read, until it's seen to be gone"
    with scenarios {
  with_contacts(contacts, contacts, () => {
    main_host().edit_disk(disk => disk.denied = ["red/emergency-documents"])
    for (command, exit_code) in [("scan t red", 3), ("update t red", 3), ("preview t", 1)] {
      result = run_command(command)
      expect result.exit_code == exit_code and result.stdout.contains(red_holds_contacts)
    }

    main_host().edit_disk(disk => disk.denied = [])
    remove_file("red/emergency-documents/contacts.csv")
    expect run_command(each("scan t red", "label t red red --replace")).exit_code == 0
    expect run_command("scan t").exit_code == 0
    expect read_file("t/record.json") is some(saved) and not saved.contains("unaccounted")
  })
}

test "whatever fails while a kept-off copy is moved, it's gone or still reported" with scenarios {
  set_time_limit(120s)
  with_contacts(contacts, none, () => {
    first = simulate(() => run_command("update t red blue"))
    power_loss()

    expect contacts_on("red") == contacts or contacts_on("blue") == contacts
    if contacts_on("red") is not none {
      remembered = run_command("scan t")
      expect first.exit_code != 0 and remembered.exit_code == 1
      expect remembered.stdout.contains(red_holds_contacts)
    }

    expect run_command("update t red blue").exit_code == 0
    power_loss()
    expect contacts_on("red") is none and contacts_on("blue") == contacts
  })
}

test "after a failed update, a scan doesn't rely on a removal that was never synced"
    with scenarios {
  set_time_limit(120s)
  with_contacts(contacts, contacts, () => {
    remove_file("red/emergency-documents/plan.txt")
    _ = simulate(except: [:power_loss], () => run_command("update t red blue"))
    result = run_command("scan t red blue")
    power_loss()
    expect result.stdout.contains(red_holds_contacts) == (contacts_on("red") is not none)
  })
}

// Scans red while the contacts are off the list, and then lists them again.
fn scan_red_without_contacts() -> CommandResult {
  entry = `{"file": "contacts.csv", "teams": ["fire"], "keep_off": ["red"]}`
  (before, some(after)) = listing.cut_text(entry) else panic("the contacts are listed")
  write_file("t/tower.json", "{before.trim_end().trim_suffix(",")}{after}")
  result = run_command("scan t red")
  write_file("t/tower.json", listing)
  result
}

test "a kept-off copy is reported even if it wasn't listed when its drive was read" with scenarios {
  was_listed_earlier = each(false, true)
  with_contacts(if was_listed_earlier { contacts } else { none }, contacts, () => {
    write_file("red/emergency-documents/contacts.csv", contacts)
    unlisted = scan_red_without_contacts()
    expect unlisted.exit_code == 0
    expect unlisted.stdout.contains("red holds contacts.csv, which isn't listed")

    expect run_command("scan t") == CommandResult {
      exit_code: 1,
      stdout: """
        DRIVE  LOCATION  STATE                     USED             COPIES
        red    1F        last read 2027-03-01 UTC  90 B of 10.0 kB  1 current
        blue   12F       last read 2027-03-01 UTC  91 B of 10.0 kB  2 current
        red holds contacts.csv, which is to be kept off it.

        No gaps.

        """,
    }

    expect run_command("cards t") == CommandResult {
      exit_code: 1,
      stdout: """
        Card for fire, verified 2027-03-01 UTC
        SCENARIO    DRIVE  LOCATION  VIA     COPY     DOCUMENTS
        no loss     blue   12F       direct  current  plan.txt, contacts.csv
        fire on 1F  blue   12F       direct  current  plan.txt, contacts.csv

        """,
    }
  })
}

test "a kept-off copy seen while unlisted is reported until it's gone, despite expiry or a failed read"
    with scenarios {
  with_contacts(contacts, contacts, () => {
    _ = scan_red_without_contacts()
    move_clock(each(0h, 24h * 400))
    if each(false, true) {
      main_host().edit_disk(disk => disk.denied = ["red/emergency-documents"])
      expect run_command("scan t red").exit_code == 3
      main_host().edit_disk(disk => disk.denied = [])
    }

    for command in ["scan", "preview", "update"] {
      result = run_command("{command} t blue")
      expect result.exit_code == 1 and result.stdout.count(red_holds_contacts) == 1
    }

    expect run_command("update t red blue").exit_code == 0 and contacts_on("red") is none
    expect run_command("scan t").exit_code == 0
  })
}

test "whatever was listed when a drive was read, its kept-off copies are those that a new reading finds"
    with scenarios {
  set_time_limit(120s)
  names = ["café.csv", "Café.CSV", "cafe\u{301}.csv", "other.csv"]
  (held, listed_then, listed_now) = (each(names), each(names), each(names[..2]))
  ignores_case = each(false, true)
  with_contacts(none, none, () => {
    main_host().edit_disk(disk => disk.ignores_case = ignores_case)
    for name in names { write_file("t/masters/{name}", contacts) }
    write_file("red/emergency-documents/{held}", contacts)
    edit_listing("contacts.csv", listed_then)
    expect run_command("scan t red").stderr == ""

    edit_listing(listed_then, listed_now)
    line = "red holds {listed_now}, which is to be kept off it.\n"
    is_there = held == listed_now or (ignores_case and held != "other.csv")
    expect ["scan t", "scan t red"].map(command => run_command(command).stdout.contains(line))
      == [is_there, is_there]
  })
}

fn any_order(items: [Text]) -> Text {
  var left = copy items, chosen = List<Text>()
  while not left.is_empty() { chosen.push(left.remove(each(0..left.size))) }
  chosen.join(", ")
}

// Red and blue each have room for one document of 100 bytes.
fn tight_listing() -> Text {
  teams = any_order([`"fire"`, `"aid"`])
  documents = any_order([
    `{"file": "contacts.csv", "teams": ["fire", "aid"], "keep_off": ["red"]}`,
    `{"file": "plan.txt", "teams": ["fire"]}`,
  ])

  drives = any_order([
    `{"name": "red", "location": "1F", "capacity": "200 B", "reached_by": [{"team": "fire"}, {"team": "aid"}]}`,
    `{"name": "blue", "location": "1F", "capacity": "200 B", "reached_by": [{"team": "fire"}]}`,
    `{"name": "green", "location": "1F", "capacity": "10 kB", "reached_by": [{"team": "aid"}]}`,
  ])

  """
    \{"teams": [{teams}], "locations": ["1F"], "documents": [{documents}], "drives": [{drives}],
     "scenarios": []}
    """
}

test "the kept-off copy makes way for a gap, and the permitted one stays, in any listing order"
    with scenarios {
  scenarios.run(main.main, autostart: false, () => {
    long_contacts = "fire,0119\n".repeat(10)
    write_file("t/tower.json", tight_listing())
    write_file("t/masters/contacts.csv", long_contacts)
    write_file("t/masters/plan.txt", "Go east..\n".repeat(10))
    write_file("green/mine", "")
    for drive in ["red", "blue"] {
      write_file("{drive}/emergency-documents/contacts.csv", long_contacts)
    }

    for drive in ["red", "blue", "green"] {
      expect run_command("label t {drive} {drive}").exit_code == 0
    }

    result = run_command("update t red blue green")
    expect result.exit_code == 0
    expect result.stdout.contains("""
      3 steps for the attached drives:
      STEP    DOCUMENT      DRIVE  EFFECT
      copy    contacts.csv  green  stands in for a removed copy
      remove  contacts.csv  red    relies on
      """)
    expect result.stdout.contains("copy    plan.txt      red    closes 1 gap\n\nDid 3 of 3 steps.")
    expect contacts_on("red") is none and contacts_on("blue") == long_contacts

    again = run_command("update t red blue green")
    expect again.exit_code == 0
    expect again.stdout.ends_with("Nothing to do on the attached drives.\n\nNo gaps.\n")
  })
}
