// Old readings, through the real commands. The simulated clock starts on 2027-03-01.
import server/scenarios { CommandResult, move_clock, read_file, run_command, write_file }
import ./main

// The fire team can reach both drives, and each scenario loses one.
fn list(files: [Text], max_age_days: Int? = none) {
  documents = files.map(file => "\{'file': '{file}', 'teams': ['fire']}")
  limit = if max_age_days is some(days) { "'max_age_days': {days}," } else { "" }
  text = """
    \{'teams': ['fire'], 'locations': ['1F', '12F'], {limit} 'documents': [{documents.join(", ")}],
     'drives': [
       \{'name': 'red', 'location': '1F', 'capacity': '10 kB', 'reached_by': [\{'team': 'fire'}]},
       \{'name': 'blue', 'location': '12F', 'capacity': '10 kB', 'reached_by': [\{'team': 'fire'}]}],
     'scenarios': [
       \{'name': 'fire on 1F', 'loses': ['1F']}, \{'name': 'fire on 12F', 'loses': ['12F']}]}
    """
  write_file("t/tower.json", text.replace("'", `"`))
}

const plan = "Use the east stairs.\n"

// The plan has just been put on red, which is at r, and on blue, which is at b.
fn with_filled_drives(scene: fn()) {
  scenarios.run(main.main, autostart: false, files: [("r/mine", ""), ("b/mine", "")], () => {
    list(["plan.txt"])
    write_file("t/masters/plan.txt", plan)
    expect run_command("label t red r").exit_code == 0
    expect run_command("label t blue b").exit_code == 0
    expect run_command("update t r b").exit_code == 0
    scene()
  })
}

test "a reading counts for 365 days, and for a day before its date" with scenarios {
  with_filled_drives(() => {
    (shift, is_expired) =
      each((24h * 365 - 1m, false), (24h * 365 + 1m, true), (-24h + 1m, false), (-24h - 1m, true))

    move_clock(shift)
    result = run_command("{each("scan", "preview", "update")} t")
    expect result.exit_code == if is_expired { 1 } else { 0 }
    expect result.stdout.count("expired, last read 2027-03-01 UTC")
      == if is_expired { 2 } else { 0 }
    expect result.stdout.count("0 current, 1 stale") == if is_expired { 2 } else { 0 }
  })
}

test "expiry leaves the record as it was, so a higher limit brings a reading back" with scenarios {
  with_filled_drives(() => {
    saved = read_file("t/record.json")
    move_clock(24h * 400)
    for command in ["scan t", "preview t", "update t"] {
      expect run_command(command).exit_code == 1
    }

    expect run_command("label t red r").exit_code == 0
    expect read_file("t/record.json") == saved

    list(["plan.txt"], 401)
    expect run_command("scan t").exit_code == 0
  })
}

test "reading a drive gives it a new date, and gives no other drive one" with scenarios {
  with_filled_drives(() => {
    move_clock(24h * 400)
    expect run_command("scan t r").stdout.contains("red    1F        attached ")
    expect run_command("scan t").stdout.lines()[1..3] == [
      "red    1F        last read 2028-04-04 UTC           81 B of 10.0 kB  1 current",
      "blue   12F       expired, last read 2027-03-01 UTC  82 B of 10.0 kB  0 current, 1 stale",
    ]
  })
}

fn edit_listing(old_text: Str, new_text: Str) {
  listing = read_file("t/tower.json") else panic("it was written")
  write_file("t/tower.json", listing.replace(old_text, new_text))
}

test "an expired drive that leaves no gap doesn't change the exit code" with scenarios {
  with_filled_drives(() => {
    edit_listing(`"loses": ["1F"]`, `"loses": []`)
    move_clock(24h * 400)
    result = run_command("{each("scan", "preview", "update")} t r")
    expect result.exit_code == 0 and result.stdout.contains("expired, last read")

    // It's still as full as it was.
    edit_listing(`"12F", "capacity": "10 kB"`, `"12F", "capacity": "80 B"`)
    overfull = run_command("scan t r")
    expect overfull.exit_code == 1 and overfull.stdout.contains("blue is 2 B over its capacity.")
  })
}

test "a last copy stays when its reading has expired, though it's in the way" with scenarios {
  with_filled_drives(() => {
    edit_listing("10 kB", "90 B")
    move_clock(24h * 400)
    result = run_command(each("update t", "update t r", "update t b"))
    expect result.exit_code == 1 and not result.stdout.contains("remove")
    expect read_file("r/emergency-documents/plan.txt") == plan
    expect read_file("b/emergency-documents/plan.txt") == plan
  })
}
