// A tower that changes between commands, on the simulated machine. It works out the gaps from the
// files themselves, and calls none of the program's code.
import random { Rng }
import time
import server/scenarios { move_clock, read_file, remove_file, write_file }
import ./commands { Files, Lines, bytes_in, copy_path, files_on_drives, master }

pub const folders: List<Text> = ["a", "b", "c", "d"]
pub const drive_names: List<Text> = ["red", "blue", "green"]
const file_names: List<Text> = ["plan.pdf", "contacts.csv", "valves.txt"]
pub const teams: List<Text> = ["fire", "medical"]

// Each scenario but the first is named for the one thing that it loses.
const scenario_names: List<Text> = ["no loss", "stairs", "circuit", "1F", "red"]

type Access = closed | direct | by_stairs

pub data Drive { capacity: Int, location: Text, needs_circuit: Bool, access: Map<Text, Access> }
pub data Need { file: Text, team: Text, scenario: Text }

// What a drive held at the end of the last command that it was attached for.
pub data Memory {
  copies: Map<Text, Text>,  // of the documents that were listed then
  names: List<Text>,        // of every document there, listed or not
  bytes: Int,
  hour: Int,
}

pub data World {
  rng: Rng,
  documents: Map<Text, List<Text>> = Map(),  // the teams for each listed file
  drives: Map<Text, Drive> = Map(),
  keep_off: Set<(Text, Text)> = Set(),  // each file and drive
  labeled: Map<Text, Text> = Map(),     // the folder that has each drive's label
  remembered: Map<Text, Memory> = Map(),
  issued: Map<Text, Lines> = Map(),  // each team's card, below its first line
  hour: Int = 0,                     // how far the clock has been moved
  max_age_days: Int? = none,
}

pub fn World.new(seed: Int) -> World {
  var world = World { rng: random.new(seed) }
  for folder in folders { write_file("{folder}/mine", "") }
  for name in drive_names { world.list_drive(name) }
  for file in file_names {
    world.list_document(file)
    world.revise(file)
    name = world.pick(drive_names)
    if world.one_in(3) { world.keep_off.add((file, name)) }
  }

  write_file("t/tower.json", world.listing())
  world
}

pub fn World.pick(edit self, names: [Text]) -> Text { names[@rng.below(names.size)] }
pub fn World.one_in(edit self, odds: Int) -> Bool { @rng.below(odds) == 0 }

// There are few versions, so that one may have the size of another, or come back.
pub fn World.revise(edit self, file: Str) {
  write_file("t/masters/{file}", @pick(["x", "y"]).repeat(50 * (1 + @rng.below(3))))
}

fn World.list_document(edit self, file: Str) {
  needing: List<Text> = if @one_in(3) { teams } else { [@pick(teams)] }
  @documents[file] = needing
}

// A label takes 60 to 62 bytes, so copies often just fit, or miss by a byte.
fn World.list_drive(edit self, name: Str) {
  drive = Drive {
    capacity: 61 + 50 * (2 + @rng.below(7)),
    location: @pick(["1F", "12F", "12F"]),
    needs_circuit: @one_in(4),
    access: Map.of(
      teams,
      team => (team, if @one_in(2) { Access.direct } else { Access.all[@rng.below(3)] }),
    ),
  }

  @drives[name] = drive
}

// Does one thing that staff, or decay, might do between commands.
pub fn World.change(edit self) {
  (file, name, folder) = (@pick(file_names), @pick(drive_names), @pick(folders))
  path = copy_path(folder, file)
  match @rng.below(10) {
    0 | 1 => @revise(file)
    2 => if read_file(path) is some(text) { write_file(path, "!{text[1..]}") }
    3 => if read_file(path) is not none { remove_file(path) }
    4 => write_file(path, master(file))
    5 => write_file("{folder}/photos/1.jpg", "p".repeat(50 * @rng.below(4)))
    6 if @documents.size > 1 and @one_in(3) => _ = @documents.swap_remove(file)
    6 => @list_document(file)
    7 if @one_in(2) => _ = @drives.swap_remove(name)
    8 if @one_in(3) => _ = @keep_off.add((file, name))
    8 => _ = @keep_off.swap_remove((file, name))
    else => @list_drive(name)
  }

  write_file("t/tower.json", @listing())
}

// Fills one drive by hand, with current and outdated copies, up to its capacity or beyond. Most of
// the others are given room, so that an update is likely to move something.
pub fn World.crowd(edit self) {
  if @labeled.is_empty() { return }
  for name in @labeled.keys() {
    if not @one_in(6) { @drives[name].capacity = 661 }
  }

  full = @pick(@labeled.keys())
  for file in @documents.keys() {
    text = if @one_in(4) { "z".repeat(50) } else { master(file) }
    write_file(copy_path(@labeled[full], file), text)
  }

  excess = [0, 1, 50, 100][@rng.below(4)]
  @drives[full].capacity = bytes_in(files_on_drives(), @labeled[full]) - excess
  write_file("t/tower.json", @listing())
}

// Lets time pass, sets the clock back, or changes the limit. The clock moves in steps of 11 hours,
// so that no age is at a limit, where the moments that commands take would decide.
pub fn World.change_time(edit self) {
  if @one_in(4) {
    @max_age_days = if @one_in(3) { none } else { 1 + @rng.below(3) }
    write_file("t/tower.json", @listing())
    return
  }

  hours = 11 * if @one_in(5) { 790 + @rng.below(10) } else { @rng.below(12) - 4 }
  @hour += hours
  move_clock(1h * hours)
}

fn quoted(names: [Text]) -> Text { "[{names.map(name => "'{name}'").join(", ")}]" }

fn World.listing(self) -> Text {
  documents = @documents.map((file, needing) => {
    kept_off = @drives.keys().filter(name => @is_kept_off(file, name))
    "\{'file': '{file}', 'teams': {quoted(needing)}, 'keep_off': {quoted(kept_off)}}"
  })

  drives = @drives.map((name, drive) => drive.listing(name))
  losses = scenario_names[1..].map(lost => {
    // A scenario can't name a drive that's off the list.
    is_listed = @drives.has(lost) or not drive_names.has(lost)
    loses: List<Text> = if is_listed { [lost] } else { [] }
    "\{'name': '{lost}', 'loses': {quoted(loses)}}"
  })

  limit = if @max_age_days is some(days) { "'max_age_days': {days}," } else { "" }
  text = """
    \{'teams': {quoted(teams)}, 'locations': ['1F', '12F'], 'facilities': ['stairs', 'circuit'],
     'documents': [{documents.join(", ")}], 'drives': [{drives.join(", ")}],
     {limit} 'scenarios': [{losses.join(", ")}]}
    """
  text.replace("'", `"`)
}

fn Drive.listing(self, name: Str) -> Text {
  var routes = List<Text>()
  for team, access in @access {
    match access {
      :closed => {}
      :direct => routes.push("\{'team': '{team}'}")
      :by_stairs => routes.push("\{'team': '{team}', 'via': ['stairs']}")
    }
  }

  needs = if @needs_circuit { "['circuit']" } else { "[]" }
  """
    \{'name': '{name}', 'location': '{@location}', 'capacity': '{@capacity} B', 'needs': {needs},
     'reached_by': [{routes.join(", ")}]}
    """
}

pub fn World.needs(self) -> List<Need> {
  var needs = List<Need>()
  for file, needing in @documents {
    for team in needing {
      for scenario in scenario_names { needs.push(Need { file, team, scenario }) }
    }
  }

  needs
}

pub fn World.reaches(self, need: Need, name: Str) -> Bool {
  drive = @drives.get(name) else return false
  lost = need.scenario
  if lost == name or lost == drive.location or (lost == "circuit" and drive.needs_circuit) {
    return false
  }

  drive.access[need.team] == :direct or (drive.access[need.team] == :by_stairs and lost != "stairs")
}

pub fn World.is_kept_off(self, file: Str, name: Str) -> Bool { @keep_off.has((file, name)) }

// Returns the line for each kept-off copy, going by each drive as it was last seen.
pub fn World.keep_off_lines(self) -> List<Text> {
  var lines = List<Text>()
  for name, _ in @drives {
    memory = @remembered.get(name) else continue
    for file, _ in @documents {
      if @is_kept_off(file, name) and memory.names.has(file) {
        lines.push("{name} holds {file}, which is to be kept off it.")
      }
    }
  }

  lines
}

// Returns what the team would really find, whatever the record says.
pub fn World.copies_in_reach(self, files: Files, need: Need) -> List<Text> {
  var copies = List<Text>()
  for name, folder in @labeled {
    if @reaches(need, name) and files.get(copy_path(folder, need.file)) is some(text) {
      copies.push(text)
    }
  }

  copies
}

pub fn World.is_expired(self, memory: Memory) -> Bool {
  age = @hour - memory.hour
  age > 24 * (@max_age_days else 365) or age < -24
}

// Returns the first listed drive in reach that had today's master, in a reading that has expired.
pub fn World.due_for_check(self, need: Need) -> Text? {
  @drives.keys().first_where(
    name => @reaches(need, name)
      and @remembered.get(name) is some(memory)
      and @is_expired(memory)
      and memory.copies.get(need.file) == master(need.file)
  )
}

// Returns the gaps that have to be reported, going by each drive as it was last seen.
pub fn World.gaps(self) -> List<Need> {
  masters = Map.of(file_names, file => (file, master(file)))
  @needs().filter(
    need => not @remembered.any(
      (name, memory) => @reaches(need, name)
        and not @is_expired(memory)
        and memory.copies.get(need.file) == masters[need.file]
    )
  )
}

// Returns what a card would call this copy.
fn World.grade(self, name: Str, file: Str) -> Text {
  memory = @remembered.get(name) else return "none"
  text = memory.copies.get(file) else return "none"
  if text != master(file) { "stale" } else if @is_expired(memory) { "unchecked" } else { "current" }
}

// Returns the row for as many of these documents as one drive can give, which is never none.
fn World.next_row(self, team: Str, scenario: Str, lacking: [Text]) -> List<Text> {
  for grade in ["current", "unchecked", "stale"] {
    var best = List<Text>(), most = 0
    for (access, via) in [(Access.direct, "direct"), (Access.by_stairs, "stairs")] {
      for name, drive in @drives {
        if drive.access[team] != access { continue }
        files = lacking.filter(
          file => @reaches(Need { file, team, scenario }, name) and @grade(name, file) == grade
        )

        if files.size > most {
          most = files.size
          best = [scenario, name, drive.location, via, grade, files.join(", ")]
        }
      }
    }

    if most > 0 { return best }
  }

  [scenario, "-", "-", "-", "none", lacking.join(", ")]
}

// Returns the team's card, below its first line.
pub fn World.card(self, team: Str) -> Lines {
  needed = @documents.keys().filter(file => @documents[file].has(team))
  if needed.is_empty() { return [] }

  var lines: Lines = [["SCENARIO", "DRIVE", "LOCATION", "VIA", "COPY", "DOCUMENTS"]]
  for scenario in scenario_names {
    var lacking = copy needed
    while not lacking.is_empty() {
      row = @next_row(team, scenario, lacking)
      lacking.retain(file => not row[5].contains(file))
      lines.push(row)
    }
  }

  for file in needed {
    for name, drive in @drives {
      if drive.access[team] != :closed and @grade(name, file) == "stale" {
        lines.push(["{file} on {name} is outdated or damaged."])
      }
    }
  }

  lines
}

pub fn World.heading(self, team: Str) -> Text {
  current = @card(team).filter(row => row.size > 1 and row[4] == "current")
  hour = current.map(row => @remembered[row[1]].hour).min() else return "Card for {team}"
  start = time.parse("2027-03-01T09:00:00Z") else panic("it's a time")
  "Card for {team}, verified {time.date(start + 1h * hour)} UTC"
}

pub fn World.reprints(self) -> List<Text> {
  teams.filter(team => @issued.get(team) is some(card) and card != @card(team))
}

pub fn World.keep_drives(edit self, kept: [Text]) {
  @labeled.retain((name, _) => kept.has(name))
  @remembered.retain((name, _) => kept.has(name))
}

pub fn World.remember(edit self, files: Files, attached: [Text]) {
  for name, folder in @labeled {
    if not attached.has(folder) { continue }
    var copies = Map<Text, Text>()
    for file, _ in @documents {
      if files.get(copy_path(folder, file)) is some(text) { copies[file] = text }
    }

    names = file_names.filter(file => files.has(copy_path(folder, file)))
    @remembered[name] = Memory { copies, names, bytes: bytes_in(files, folder), hour: @hour }
  }
}
