// Where the tower's folder and the drives are in relation to each other, through the real commands.
import file_details
import io
import server/scenarios { main_host, read_file, run_command, write_file }
import ./commands { bytes_in, files_on_drives, refusal }
import ./main
import ./two_drives { large_plan, with_blank_drives, with_labeled_drives }

const listing = `
  {
    "teams": ["fire"],
    "locations": ["1F", "12F"],
    "documents": [{"file": "plan", "teams": ["fire"]}],
    "drives": [
      {"name": "red", "location": "1F", "capacity": "9 kB", "reached_by": [{"team": "fire"}]},
      {"name": "blue", "location": "12F", "capacity": "9 kB", "reached_by": [{"team": "fire"}]}
    ],
    "scenarios": [{"name": "flood", "loses": ["1F"]}, {"name": "fire", "loses": ["12F"]}]
  }
  `

// How a folder is named on the command line, and where it really is.
table Place | given: Str | real: Str {
  outer     | "a"        | "a"
  inner     | "a/b/c"    | "a/b/c"
  linked    | "link"     | "a/b"
  beside    | "ab"       | "ab"
  apart     | "d"        | "d"
}

fn Place.holds(self, other: Place) -> Bool { "{other.real}/".starts_with("{@real}/") }

test "wherever the folders are, a drive gains only its own copy" with scenarios {
  set_time_limit(120s)
  (tower, red, blue) = (each(Place.all), each(Place.all), each(Place.all))
  if red == blue { return }

  scenarios.run(main.main, autostart: false, () => {
    for place in Place.all { write_file("{place.real}/mine", "") }
    main_host().run_function(() => file_details.make_symlink("a/b", "link"))
    write_file("{tower.real}/tower.json", listing)
    write_file("{tower.real}/masters/plan", "p".repeat(2000))
    _ = run_command("label {tower.given} red {red.given}")
    _ = run_command("label {tower.given} blue {blue.given}")

    drives = [red, blue].filter(drive => read_file("{drive.real}/placer-label.json") is not none)
    before = drives.map(drive => bytes_in(files_on_drives(), drive.real))
    result = run_command("update {tower.given} {red.given} {blue.given}")

    overlaps = red.holds(blue) or blue.holds(red) or red.holds(tower) or blue.holds(tower)
    for at, drive in drives {
      expect bytes_in(files_on_drives(), drive.real) - before[at] is 0 | 2000
    }

    expect (result.exit_code == 0) == (not overlaps)
  })
}

test "a drive inside another is refused, since a copy on one would fill both" with scenarios {
  with_blank_drives(() => {
    write_file("a/inner/mine", "")
    write_file("t/masters/plan.pdf", large_plan)
    expect run_command("label t lower a").exit_code == 0
    expect run_command("label t upper a/inner").exit_code == 0

    result = run_command("update t a a/inner")
    expect bytes_in(files_on_drives(), "a") <= 1000
    expect result == refusal(`"a/inner" is inside "a", so they can't be two drives`)
  })
}

test "a drive that holds the tower's folder is refused, since the record would fill it"
    with scenarios {
  with_labeled_drives(() => {
    main_host().run_function(() => io.rename("t", "b/t"))
    before = files_on_drives()
    result = run_command(each("scan b/t b", "update b/t b", "label b/t upper b"))
    expect result == refusal(`the tower's folder can't be kept on the drive "b"`)
    expect files_on_drives() == before
  })
}
