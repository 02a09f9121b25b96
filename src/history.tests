// Draws whole histories through the real commands, and checks what they print against the files.
import server/scenarios { CommandResult, power_loss, run_command }
import ./commands {
  Files, Lines, bytes_in, cells_of, copy_path, files_on_drives, master, rows_after,
}
import ./main
import ./world { World }

// Returns the teams that are named by lines with this beginning, which have to come last.
fn printed_reprints(result: CommandResult, beginning: Str = "Reprint") -> List<Text> {
  prefix = "{beginning} the card for "
  lines = result.stdout.lines().last_items(result.stdout.count("print the card for "))
  expect lines.all(line => line.starts_with(prefix) and line.ends_with("."))
  lines.map(line => "{line.trim_prefix(prefix).trim_suffix(".")}")
}

// Any reprint lines follow the last gap, with no blank line between.
fn gap_table(result: CommandResult) -> Lines {
  rows_after("WHY", result).filter(row => not row.any(cell => cell.contains("print the card for ")))
}

fn printed_gaps(result: CommandResult) -> List<world.Need> {
  gap_table(result).map(row => world.Need { file: row[0], team: row[1], scenario: row[2] })
}

fn keep_off_lines(text: Str) -> List<Text> {
  text.lines().filter(line => line.ends_with("kept off it.")).map(line => "{line}")
}

fn changed_paths(before: Files, after: Files) -> List<Text> {
  Set.of(before.keys() + after.keys()).keys().filter(path => before.get(path) != after.get(path))
}

fn label(edit tower: World, name: Str, folder: Str) {
  before = files_on_drives()
  is_repeat = tower.labeled.get(name) == folder and tower.one_in(2)
  result = run_command("label t {name} {folder} {if is_repeat { "" } else { "--replace" }}")
  changed = changed_paths(before, files_on_drives())
  label_size = `{"drive":"","id":""}`.size + name.size + 36 + 1  // with a UUID and a newline
  if not is_repeat and bytes_in(before, folder) + label_size > tower.drives[name].capacity {
    expect result.exit_code == 2 and changed.is_empty()
    return
  }

  expect result.exit_code == 0
  expect changed == if is_repeat { [] } else { ["{folder}/placer-label.json"] }
  tower.keep_drives(
    tower.drives.keys()
      .filter(other => is_repeat or (other != name and tower.labeled.get(other) != folder))
  )
  tower.labeled[name] = folder
}

fn is_overfull(tower: World) -> Bool {
  tower.remembered.any((name, memory) => memory.bytes > tower.drives[name].capacity)
}

// If none of a team's permitted current copies has room for a new version beside it, the staff are
// told of each such drive, by the first such document. They get no other warning of that kind.
fn expect_warnings(tower: World, text: Str) {
  masters = Map.of(tower.documents.keys(), file => (file, master(file)))
  var first_stuck = Map<Text, Text>()
  for need in tower.needs() {
    var full = List<Text>(), has_room = false
    for name, memory in tower.remembered {
      if tower.is_expired(memory) or tower.is_kept_off(need.file, name) { continue }
      if tower.reaches(need, name) and memory.copies.get(need.file) == masters[need.file] {
        if memory.bytes + masters[need.file].size > tower.drives[name].capacity {
          full.push(name)
        } else {
          has_room = true
        }
      }
    }

    if has_room { continue }
    for name in full { _ = first_stuck.get_or_insert(name, need.file) }
  }

  var warnings = List<Text>()
  for name, drive in tower.drives {
    file = first_stuck.get(name) else continue
    if tower.remembered[name].bytes > drive.capacity {
      expect text.contains("\n{name} is ")
    } else {
      warnings.push("{name} has no room for a new version of {file} beside the old one.")
    }
  }

  expect text.lines().filter(line => line.contains(" has no room ")).map(line => "{line}")
    == warnings
}

// Runs a scan, a preview or an update, and checks all that they have in common.
fn run(edit tower: World, command: Str, attached: [Text]) -> CommandResult {
  tower.keep_drives(tower.drives.keys())
  tower.remember(files_on_drives(), attached)
  result = run_command("{command} t {attached.join(" ")}")

  // The drives are listed as they were found.
  rows = rows_after("COPIES", result)
  expect result.stdout.contains("over its capacity") == is_overfull(tower)
  for name, memory in tower.remembered {
    row = rows.first_where(cells => cells[0] == name) else panic("each drive has a row")
    expect (row[2] == "attached") == attached.has(tower.labeled[name])
    expect row[2].starts_with("expired, ") == tower.is_expired(memory)
    if tower.is_expired(memory) { expect row[4].starts_with("0 current") }
    expect row[3] == "{memory.bytes} B of {tower.drives[name].capacity} B"
  }

  (opening, closing) = result.stdout.cut_text("\nDid ")
  expect keep_off_lines(opening) == tower.keep_off_lines()
  expect_warnings(tower, opening)

  // Staff are only sent to fetch a drive that isn't there.
  for row in gap_table(result) {
    (_, some(name)) = row[3].cut_text("waiting for ") else continue
    expect not (tower.labeled.get(name) is some(folder) and attached.has(folder))
  }

  // A drive is due for a check only if that could close the gap.
  for row in gap_table(result) {
    gap = world.Need { file: row[0], team: row[1], scenario: row[2] }
    if tower.due_for_check(gap) is some(name) {
      expect row[3] == "{name} is due for a check"
    } else {
      expect not row[3].contains("due for a check")
      reach = tower.drives.keys().filter(name => tower.reaches(gap, name))
      is_kept_off_all =
        not reach.is_empty() and reach.all(name => tower.is_kept_off(gap.file, name))
      expect row[3].ends_with(", and kept off every drive in reach")
        == (is_kept_off_all and command != "scan")
    }
  }

  // The warnings and the exit code go by how they were left.
  tower.remember(files_on_drives(), attached)
  expect_warnings(tower, closing else opening)
  if closing is some(text) { expect keep_off_lines(text) == tower.keep_off_lines() }
  expect_outcome(tower, attached, result)
  if command != "preview" { expect printed_reprints(result) == tower.reprints() }
  result
}

fn expect_outcome(tower: World, attached: [Text], result: CommandResult) {
  skipped = attached.count(folder => not tower.labeled.values().has(folder))
  is_short =
    is_overfull(tower) or not tower.gaps().is_empty() or not tower.keep_off_lines().is_empty()
  expect result.stderr.lines().size == skipped
  expect result.exit_code == if skipped > 0 { 3 } else if is_short { 1 } else { 0 }
}

fn is_draft(path: Text) -> Bool { path.ends_with("/emergency-documents/.placer-draft") }

// These rules are about the real files, so they hold even where the record is out of date.
fn expect_no_harm(tower: World, attached: [Text], before: Files, after: Files) {
  for need in tower.needs() {
    (had, has) = (tower.copies_in_reach(before, need), tower.copies_in_reach(after, need))
    current = master(need.file)
    expect had.is_empty() or not has.is_empty()
    expect has.has(current) or not had.has(current)
  }

  var own_copies = Files()
  for name, folder in tower.labeled {
    if not attached.has(folder) { continue }
    expect bytes_in(after, folder) <= max(tower.drives[name].capacity, bytes_in(before, folder))
    for file, _ in tower.documents {
      path = copy_path(folder, file)
      own_copies[path] = master(file)
      if tower.is_kept_off(file, name) and after.has(path) {
        expect after.get(path) == before.get(path)
      }
    }
  }

  // A run that's cut short may leave its draft, which was counted above.
  for path in changed_paths(before, after).filter(changed => not is_draft(changed)) {
    expect own_copies.has(path) and (not after.has(path) or after[path] == own_copies[path])
  }
}

fn scan(edit tower: World, attached: [Text]) {
  before = files_on_drives()
  result = run(edit tower, "scan", attached)
  expect printed_gaps(result) == tower.gaps()
  expect files_on_drives() == before
}

fn cards(edit tower: World, attached: [Text]) {
  before = files_on_drives()
  tower.keep_drives(tower.drives.keys())
  tower.remember(before, attached)
  teams: List<Text> = if tower.one_in(2) { [tower.pick(world.teams)] } else { world.teams }
  var command = "cards t {attached.join(" ")}"
  if teams is [team] { command.add(" --team {team}") }
  if not tower.one_in(4) {
    command.add(" --issue")
    for team in teams { tower.issued[team] = tower.card(team) }
  }

  result = run_command(command)
  expect result.stdout.split_text("\n\n").map(cells_of)
    == teams.map(team => cells_of(tower.heading(team)) + tower.card(team))
  expect_outcome(tower, attached, result)
  expect files_on_drives() == before
}

fn preview(edit tower: World, attached: [Text]) -> CommandResult {
  before = files_on_drives()
  result = run(edit tower, "preview", attached)
  expect result.stdout.contains("\n{tower.gaps().size.with_noun("gap")} now")
  expect files_on_drives() == before
  result
}

// A kept-off copy stays only for a team that has no current one on another attached drive.
fn expect_no_spare_kept_off_copy(tower: World, attached: [Text], files: Files) {
  in_hand = tower.labeled.keys().filter(name => attached.has(tower.labeled[name]))
  for (file, name) in tower.keep_off {
    if not tower.documents.has(file) or not in_hand.has(name) { continue }
    if not files.has(copy_path(tower.labeled[name], file)) { continue }

    others = in_hand.filter(
      other => other != name and files.get(copy_path(tower.labeled[other], file)) == master(file)
    )
    expect tower.needs().any(
      need => need.file == file
        and tower.reaches(need, name)
        and not others.any(other => tower.reaches(need, other))
    )
  }
}

fn update(edit tower: World, attached: [Text]) {
  before = files_on_drives()
  result = run(edit tower, "update", attached)
  after = files_on_drives()
  expect printed_gaps(result) == tower.gaps()
  expect_no_harm(tower, attached, before, after)
  expect not after.keys().any(is_draft)
  expect_no_spare_kept_off_copy(tower, attached, after)

  // No gap is left that one more copy would close.
  for gap in tower.gaps() {
    for name, folder in tower.labeled {
      if attached.has(folder)
          and tower.reaches(gap, name)
          and not tower.is_kept_off(gap.file, name) {
        expect bytes_in(after, folder) + master(gap.file).size > tower.drives[name].capacity
      }
    }
  }
}

// A new drive is soon labeled, and now and then an old one is replaced.
fn label_some(edit tower: World) {
  for name in tower.drives.keys() {
    if tower.one_in(if tower.labeled.has(name) { 20 } else { 2 }) {
      folder = tower.pick(world.folders)
      label(edit tower, name, folder)
    }
  }
}

fn live_through(seed: Int, rounds: Int) -> World {
  var tower = World(seed)
  for at, name in world.drive_names { label(edit tower, name, world.folders[at]) }
  for _ in 0..rounds {
    for _ in 0..tower.rng.below(5) { tower.change() }
    if tower.one_in(2) { tower.change_time() }
    label_some(edit tower)

    // A folder with no label is seldom given, since its exit code hides the others.
    known = tower.labeled.values()
    var attached = world.folders.filter(folder => if known.has(folder) {
      not tower.one_in(3)
    } else {
      tower.one_in(10)
    })

    tower.rng.shuffle(edit attached)
    match tower.rng.below(5) {
      0 => scan(edit tower, attached)
      1 => _ = preview(edit tower, attached)
      2 => {
        promised = preview(edit tower, attached)
        update(edit tower, attached)
        expect printed_gaps(promised) == tower.gaps()
        expect printed_reprints(promised, "After an update, reprint") == tower.reprints()
      }
      else => update(edit tower, attached)
    }

    if tower.one_in(3) {
      cards(edit tower, if tower.one_in(2) { attached } else { [] })
    }
  }

  tower
}

test "through any history, the reports match the files and no update does harm" (seed: u32)
    with scenarios {
  set_time_limit(120s)
  scenarios.run(main.main, autostart: false, () => _ = live_through(seed, 20))
}

// Goes on with the history until an update would both remove a copy and write one. All of this is
// run again for each fault, so the sooner that comes, the more faults are tried.
fn await_removal(edit tower: World) -> List<Text> {
  for _ in 0..500 {
    for _ in 0..12 { tower.change() }
    label_some(edit tower)
    tower.keep_drives(tower.drives.keys())
    if not tower.one_in(5) { tower.crowd() }
    attached = tower.labeled.values()
    (now, _) = run(edit tower, "preview", attached).stdout.cut_text("when more drives")
    if now.contains("\nremove ") and now.contains("\ncopy ") { return attached }
    update(edit tower, attached)
  }

  panic("this history never needs a removal")
}

fn expect_every_real_gap(tower: World, result: CommandResult) {
  (files, printed) = (files_on_drives(), printed_gaps(result))
  for need in tower.needs() {
    expect printed.has(need) or tower.copies_in_reach(files, need).has(master(need.file))
  }
}

// An issued card that promises a copy which isn't really there is reported.
fn expect_no_false_promise(tower: World, result: CommandResult) {
  (files, reported) = (files_on_drives(), printed_reprints(result))
  for team, card in tower.issued {
    for row in card {
      if reported.has(team) or row.get(4) != "current" { continue }
      for file in row[5].split_text(", ") {
        expect files.get(copy_path(tower.labeled[row[1]], file)) == master(file)
      }
    }
  }
}

// Returns each team's card, below its first line.
fn card_bodies(result: CommandResult) -> Map<Text, Lines> {
  printed = result.stdout.split_text("\n\n").map(card => cells_of(card.cut('\n').1 else ""))
  Map.of_pairs(List.filled_by(world.teams.size, at => (world.teams[at], printed[at])))
}

test "whatever fails in an update late in a history, it does no harm and hides no gap" (seed: u32)
    with scenarios {
  set_time_limit(120s)
  scenarios.run(main.main, autostart: false, () => {
    var tower = live_through(seed, 1)
    attached = await_removal(edit tower)
    issued = card_bodies(run_command("cards t --issue"))
    for team in world.teams { tower.issued[team] = tower.card(team) }
    before = files_on_drives()
    result = simulate(() => run_command("update t {attached.join(" ")}"))
    if result.stdout.contains("\nDid ") {
      expect_every_real_gap(tower, result)
      expect_no_false_promise(tower, result)
    }

    expect_no_harm(tower, attached, before, files_on_drives())

    power_loss()
    expect_no_harm(tower, attached, before, files_on_drives())
    remembered = run_command("scan t")
    expect_every_real_gap(tower, remembered)
    expect_no_false_promise(tower, remembered)

    // Each kept-off copy that's really there is still reported.
    tower.remember(files_on_drives(), attached)
    expect tower.keep_off_lines().all(line => remembered.stdout.contains(line))

    // No issued card is forgotten, and each is reported if it has changed.
    now = card_bodies(run_command("cards t"))
    expect printed_reprints(remembered) == world.teams.filter(team => now[team] != issued[team])

    // The next update clears up, and reports exactly what's left.
    next = run_command("update t {attached.join(" ")}")
    tower.remember(files_on_drives(), attached)
    expect next.stderr == "" and printed_gaps(next) == tower.gaps()
    expect printed_reprints(next) == tower.reprints()
    expect_no_harm(tower, attached, before, files_on_drives())
    expect not files_on_drives().keys().any(is_draft)
  })
}
