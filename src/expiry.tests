// Old readings, through the real commands. The simulated clock starts on 2027-03-01.
import file_details
import server/scenarios {
  CommandResult, main_host, move_clock, read_file, remove_file, run_command, write_file,
}
import ./commands { File, Remembered, copy_on, edit_listing, refusal, write_label, write_record }
import ./main

// The fire team can reach both drives, and each scenario loses one.
fn list(files: [Text], max_age_days: Int? = none) {
  documents = files.map(file => "\{'file': '{file}', 'teams': ['fire']}")
  limit = if max_age_days is some(days) { "'max_age_days': {days}," } else { "" }
  text = """
    \{'teams': ['fire'], 'locations': ['1F', '12F'], {limit} 'documents': [{documents.join(", ")}],
     'drives': [
       \{'name': 'red', 'location': '1F', 'capacity': '10 kB', 'reached_by': [\{'team': 'fire'}]},
       \{'name': 'blue', 'location': '12F', 'capacity': '10 kB', 'reached_by': [\{'team': 'fire'}]}],
     'scenarios': [
       \{'name': 'fire on 1F', 'loses': ['1F']}, \{'name': 'fire on 12F', 'loses': ['12F']}]}
    """
  write_file("t/tower.json", text.replace("'", `"`))
}

const plan = "Use the east stairs.\n"

// The plan has just been put on red, which is at r, and on blue, which is at b.
fn with_filled_drives(scene: fn()) {
  scenarios.run(main.main, autostart: false, files: [("r/mine", ""), ("b/mine", "")], () => {
    list(["plan.txt"])
    write_file("t/masters/plan.txt", plan)
    expect run_command("label t red r").exit_code == 0
    expect run_command("label t blue b").exit_code == 0
    expect run_command("update t r b").exit_code == 0
    scene()
  })
}

test "a reading counts for 365 days, and for a day before its date" with scenarios {
  with_filled_drives(() => {
    (shift, is_expired) =
      each((24h * 365 - 1m, false), (24h * 365 + 1m, true), (-24h + 1m, false), (-24h - 1m, true))

    move_clock(shift)
    result = run_command("{each("scan", "preview", "update")} t")
    expect result.exit_code == if is_expired { 1 } else { 0 }
    expect result.stdout.count("expired, last read 2027-03-01 UTC")
      == if is_expired { 2 } else { 0 }
    expect result.stdout.count("0 current, 1 stale") == if is_expired { 2 } else { 0 }
  })
}

test "expiry leaves the record as it was, so a higher limit brings a reading back" with scenarios {
  with_filled_drives(() => {
    saved = read_file("t/record.json")
    move_clock(24h * 400)
    for command in ["scan t", "preview t", "update t"] {
      expect run_command(command).exit_code == 1
    }

    expect run_command("label t red r").exit_code == 0
    expect read_file("t/record.json") == saved

    list(["plan.txt"], 401)
    expect run_command("scan t").exit_code == 0
  })
}

test "reading a drive gives it a new date, and gives no other drive one" with scenarios {
  with_filled_drives(() => {
    move_clock(24h * 400)
    expect run_command("scan t r").stdout.contains("red    1F        attached ")
    expect run_command("scan t").stdout.lines()[1..3] == [
      "red    1F        last read 2028-04-04 UTC           81 B of 10.0 kB  1 current",
      "blue   12F       expired, last read 2027-03-01 UTC  82 B of 10.0 kB  0 current, 1 stale",
    ]
  })
}

test "an expired drive that leaves no gap doesn't change the exit code" with scenarios {
  with_filled_drives(() => {
    edit_listing(`"loses": ["1F"]`, `"loses": []`)
    move_clock(24h * 400)
    result = run_command("{each("scan", "preview", "update")} t r")
    expect result.exit_code == 0 and result.stdout.contains("expired, last read")

    // It's still as full as it was.
    edit_listing(`"12F", "capacity": "10 kB"`, `"12F", "capacity": "80 B"`)
    overfull = run_command("scan t r")
    expect overfull.exit_code == 1 and overfull.stdout.contains("blue is 2 B over its capacity.")
  })
}

test "a last copy stays when its reading has expired, though it's in the way" with scenarios {
  with_filled_drives(() => {
    edit_listing("10 kB", "90 B")
    move_clock(24h * 400)
    result = run_command(each("update t", "update t r", "update t b"))
    expect result.exit_code == 1 and not result.stdout.contains("remove")
    expect copy_on("r", "plan.txt") == plan
    expect copy_on("b", "plan.txt") == plan
  })
}

const only_the_plan: List<File> = [File { name: "plan.txt", text: plan }]

// Has the record say that red was last read on this date, and blue on 2020-09-01.
fn date_readings(red_date: Str, on_red: [File] = only_the_plan, on_blue: [File] = only_the_plan) {
  write_record([
    Remembered { name: "red", date: red_date, held: on_red },
    Remembered { name: "blue", date: "2020-09-01", held: on_blue },
  ])

  write_label("r", "red")
  write_label("b", "blue")
}

test "a gap names the first expired drive in its reach that held today's master" with scenarios {
  with_filled_drives(() => {
    list(["1F~12F.txt", "com10.csv"])
    write_file("t/masters/1F~12F.txt", plan)
    write_file("t/masters/com10.csv", "fire,119\n")
    floors = File { name: "1F~12F.txt", text: plan }
    date_readings(
      "2019-03-01",
      on_red: [floors, File { name: "com10.csv", text: "fire,1\n" }],
      on_blue: [floors, File { name: "com10.csv", text: "fire,119\n" }],
    )

    expect run_command("scan t") == CommandResult {
      exit_code: 1,
      stdout: """
        DRIVE  LOCATION  STATE                              USED             COPIES
        red    1F        expired, last read 2019-03-01 UTC  88 B of 10.0 kB  0 current, 2 stale
        blue   12F       expired, last read 2020-09-01 UTC  91 B of 10.0 kB  0 current, 2 stale

        6 gaps:
        DOCUMENT    TEAM  SCENARIO     WHY
        1F~12F.txt  fire  no loss      red is due for a check
        1F~12F.txt  fire  fire on 1F   blue is due for a check
        1F~12F.txt  fire  fire on 12F  red is due for a check
        com10.csv   fire  no loss      blue is due for a check
        com10.csv   fire  fire on 1F   blue is due for a check
        com10.csv   fire  fire on 12F  only a stale copy

        """,
    }

    list(["1F~12F.txt", "com10.csv"], 36_500)
    expect run_command("scan t") == CommandResult {
      exit_code: 1,
      stdout: """
        DRIVE  LOCATION  STATE                     USED             COPIES
        red    1F        last read 2019-03-01 UTC  88 B of 10.0 kB  1 current, 1 stale
        blue   12F       last read 2020-09-01 UTC  91 B of 10.0 kB  2 current

        1 gap:
        DOCUMENT   TEAM  SCENARIO     WHY
        com10.csv  fire  fire on 12F  only a stale copy

        """,
    }
  })
}

test "a reading from the future has expired, even under the highest limit" with scenarios {
  with_filled_drives(() => {
    list(["plan.txt"], 36_500)
    date_readings("2099-03-01")
    expect run_command("preview t") == CommandResult {
      exit_code: 1,
      stdout: """
        DRIVE  LOCATION  STATE                              USED             COPIES
        red    1F        expired, last read 2099-03-01 UTC  81 B of 10.0 kB  0 current, 1 stale
        blue   12F       last read 2020-09-01 UTC           82 B of 10.0 kB  1 current

        Nothing to do on the attached drives.

        1 step for when more drives are attached:
        STEP     DOCUMENT  DRIVE  EFFECT
        replace  plan.txt  red    closes 1 gap

        1 gap now, and 1 after an update:
        DOCUMENT  TEAM  SCENARIO     WHY
        plan.txt  fire  fire on 12F  red is due for a check

        """,
    }
  })
}

test "an update fills the attached drive, and leaves the expired one to be checked" with scenarios {
  with_filled_drives(() => {
    list(["plan.txt"], 90)
    date_readings("2019-03-01")
    remove_file("b/emergency-documents/plan.txt")
    expect run_command("update t b") == CommandResult {
      exit_code: 1,
      stdout: """
        DRIVE  LOCATION  STATE                              USED             COPIES
        red    1F        expired, last read 2019-03-01 UTC  81 B of 10.0 kB  0 current, 1 stale
        blue   12F       attached                           61 B of 10.0 kB  0 current

        1 step for the attached drives:
        STEP  DOCUMENT  DRIVE  EFFECT
        copy  plan.txt  blue   closes 2 gaps

        1 step for when more drives are attached:
        STEP     DOCUMENT  DRIVE  EFFECT
        replace  plan.txt  red    closes 1 gap

        Did 1 of 1 step.
        1 gap:
        DOCUMENT  TEAM  SCENARIO     WHY
        plan.txt  fire  fire on 12F  red is due for a check

        """,
    }

    expect run_command("scan t r b") == CommandResult {
      stdout: """
        DRIVE  LOCATION  STATE     USED             COPIES
        red    1F        attached  81 B of 10.0 kB  1 current
        blue   12F       attached  82 B of 10.0 kB  1 current

        No gaps.

        """,
    }
  })
}

test "a drive that's due for a check is a gap's whole reason, even if the update failed"
    with scenarios {
  with_filled_drives(() => {
    date_readings("2019-03-01")
    remove_file("b/emergency-documents/plan.txt")
    main_host().run_function(() => file_details.chmod("b/emergency-documents", 0o555))
    result = run_command("update t b")
    expect result.exit_code == 3
    expect result.stdout.ends_with("""
      plan.txt  fire  no loss      red is due for a check
      plan.txt  fire  fire on 1F   no copy, as the update failed
      plan.txt  fire  fire on 12F  red is due for a check

      """)
  })
}

test "a reading at either end of the calendar has expired, and keeps its date" with scenarios {
  with_filled_drives(() => {
    date = each("0000-01-01", "9999-12-31")
    list(["plan.txt"], 36_500)
    date_readings(date)
    for _ in 0..2 {
      expect run_command("scan t").stdout.contains("expired, last read {date} UTC")
    }
  })
}

test "a max_age_days of 0 stops the command" with scenarios {
  with_filled_drives(() => {
    list(["plan.txt"], 0)
    expect run_command("scan t") == refusal(`tower.json: "max_age_days": must be 1 to 36500`)
  })
}
