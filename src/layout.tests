// Tries the tower's folder and two drives in every arrangement of a few folders.
import file_details
import server/scenarios { main_host, read_file, run_command, write_file }
import ./commands { bytes_in, files_on_drives }
import ./main

const listing = `
  {
    "teams": ["fire"],
    "locations": ["1F", "12F"],
    "documents": [{"file": "plan", "teams": ["fire"]}],
    "drives": [
      {"name": "red", "location": "1F", "capacity": "9 kB", "reached_by": [{"team": "fire"}]},
      {"name": "blue", "location": "12F", "capacity": "9 kB", "reached_by": [{"team": "fire"}]}
    ],
    "scenarios": [{"name": "flood", "loses": ["1F"]}, {"name": "fire", "loses": ["12F"]}]
  }
  `

// How a folder is named on the command line, and where it really is.
table Place | given: Str | real: Str {
  outer     | "a"        | "a"
  inner     | "a/b/c"    | "a/b/c"
  linked    | "link"     | "a/b"
  beside    | "ab"       | "ab"
  apart     | "d"        | "d"
}

fn Place.holds(self, other: Place) -> Bool { "{other.real}/".starts_with("{@real}/") }

test "wherever the folders are, a drive gains only its own copy" with scenarios {
  set_time_limit(120s)
  (tower, red, blue) = (each(Place.all), each(Place.all), each(Place.all))
  if red == blue { return }

  scenarios.run(main.main, autostart: false, () => {
    for place in Place.all { write_file("{place.real}/mine", "") }
    main_host().run_function(() => file_details.make_symlink("a/b", "link"))
    write_file("{tower.real}/tower.json", listing)
    write_file("{tower.real}/masters/plan", "p".repeat(2000))
    _ = run_command("label {tower.given} red {red.given}")
    _ = run_command("label {tower.given} blue {blue.given}")

    drives = [red, blue].filter(drive => read_file("{drive.real}/placer-label.json") is not none)
    before = drives.map(drive => bytes_in(files_on_drives(), drive.real))
    result = run_command("update {tower.given} {red.given} {blue.given}")

    overlaps = red.holds(blue) or blue.holds(red) or red.holds(tower) or blue.holds(tower)
    for at, drive in drives {
      expect bytes_in(files_on_drives(), drive.real) - before[at] is 0 | 2000
    }

    expect (result.exit_code == 0) == (not overlaps)
  })
}
