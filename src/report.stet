// Words what was found, for the terminal.
import printf
import time
import unicode
import ./card
import ./expiry
import ./keep_off
import ./placement { Need, Placement, Step, Stock }
import ./planner { Plan }
import ./readings
import ./survey { Survey }

pub fn drives(found: Survey) -> Text { drive_table(found) + warnings(found, with_unlisted: true) }

fn drive_table(found: Survey) -> Text {
  var rows: List<List<Text>> = [["DRIVE", "LOCATION", "STATE", "USED", "COPIES"]]
  for at, drive in found.placement.tower.drives {
    var row: List<Text> = [drive.name, drive.location, drive_state(found, drive.name)]
    if found.home.record.drives.get(drive.name)?.reading is not none {
      stock = found.placement.stocks[at]
      row += ["{size(stock.used)} of {size(stock.capacity)}", copy_counts(stock)]
    }

    rows.push(row)
  }

  unicode.format_table(rows, [])
}

fn drive_state(found: Survey, name: Str) -> Text {
  entry = found.home.record.drives.get(name) else return "not labeled"
  reading = entry.reading else return "not verified"
  if found.attached.has(name) { return "attached" }
  last_read = "last read {time.date(reading.at)} UTC"
  if readings.has_expired(name, found.home, found.attached) {
    "expired, {last_read}"
  } else {
    last_read
  }
}

fn copy_counts(stock: Stock) -> Text {
  current = stock.slots.count(slot => slot is :current(_))
  stale = stock.slots.count(slot => slot is :stale(_))
  if stale == 0 { "{current} current" } else { "{current} current, {stale} stale" }
}

fn warnings(found: Survey, with_unlisted: Bool) -> Text {
  var text = ""
  for at, drive in found.placement.tower.drives {
    text.add(room_warning(found.placement, at))
    if with_unlisted { text.add(unlisted_warnings(found, drive.name)) }
    text.add(keep_off_warnings(found, drive.name))
  }

  text
}

// Returns a line if the drive is too full, and otherwise nothing.
fn room_warning(placement: Placement, drive: Size) -> Text {
  name = placement.tower.drives[drive].name
  room = placement.stocks[drive].room()
  if room < 0 { return "{name} is {size(-room)} over its capacity.\n" }
  for at, document in placement.tower.documents {
    if placement.is_hard_to_replace(at, drive) {
      return "{name} has no room for a new version of {document.file} beside the old one.\n"
    }
  }

  ""
}

fn unlisted_warnings(found: Survey, name: Str) -> Text {
  attached = found.attached.get(name) else return ""
  files = attached.unlisted.map(file => printf.replace_control_chars(file))
  files.map(file => "{name} holds {file}, which isn't listed and won't be kept current.\n").join("")
}

fn keep_off_warnings(found: Survey, name: Str) -> Text {
  keep_off.known_copies(found.home, name)
    .map(document => "{name} holds {document.file}, which is to be kept off it.\n")
    .join("")
}

fn size(bytes: Int) -> Text { printf.format_size(bytes, :decimal) }

pub fn steps(start: Placement, plan: Plan) -> Text {
  var text = if plan.now.steps.is_empty() {
    "Nothing to do on the attached drives.\n"
  } else {
    "{plan.now.steps.size.with_noun("step")} for the attached drives:\n{step_table(start, plan.now.steps)}"
  }

  if not plan.later.steps.is_empty() {
    text.add("\n{plan.later.steps.size.with_noun("step")} for when more drives are attached:\n")
    text.add(step_table(plan.now.outcome.with_every_drive_attached(), plan.later.steps))
  }

  text
}

fn step_table(start: Placement, planned: [Step]) -> Text {
  var placement = copy start, rows: List<List<Text>> = [["STEP", "DOCUMENT", "DRIVE", "EFFECT"]]
  for step in planned {
    held = placement.slot(step.document, step.drive)
    gaps_before = placement.gaps_in(step.document).size
    stand_ins = if step.action == :remove { placement.stand_ins_for(step) } else { [] }
    if not placement.apply(step) { panic("a plan holds only steps that are allowed") }

    closed = gaps_before - placement.gaps_in(step.document).size
    (verb, effect): (Text, Text) = match step.action {
      :write if held is :empty and closed == 0 => ("copy", "stands in for a removed copy")
      :write =>
        (if held is :empty { "copy" } else { "replace" }, "closes {closed.with_noun("gap")}")
      :remove if stand_ins.is_empty() => ("remove", "no team that needs it can reach it")
      :remove => {
        names = stand_ins.map(drive => start.tower.drives[drive].name)
        ("remove", "relies on {names.join(", ")}")
      }
    }

    rows.push([
      verb,
      start.tower.documents[step.document].file,
      start.tower.drives[step.drive].name,
      effect,
    ])
  }

  unicode.format_table(rows, [])
}

pub fn gaps(found: Survey) -> Text { open_gaps(found, gap => cause(found.placement, gap)) }

fn open_gaps(found: Survey, why: fn(Need) -> Text) -> Text {
  open = found.placement.gaps()
  if open.is_empty() { return "No gaps.\n" }
  "{open.size.with_noun("gap")}:\n{gap_table(found, open, why)}"
}

// Lists the gaps that would be left after the steps for the attached drives.
pub fn gaps_after(found: Survey, plan: Plan) -> Text {
  open = plan.now.outcome.gaps()
  count = "{found.placement.gaps().size.with_noun("gap")} now"
  if open.is_empty() { return "{count}, and none after an update.\n" }
  rows = gap_table(found, open, gap => obstacle(plan.now.outcome, plan.later.outcome, gap))
  "{count}, and {open.size.with_commas()} after an update:\n{rows}"
}

// Says how many steps an update did, and warns of the drives as they are now. No step touches an
// unlisted file, so those warnings aren't repeated.
pub fn progress(found: Survey, plan: Plan, done: Size) -> Text {
  if plan.now.steps.is_empty() { return "" }
  count = "Did {done.with_commas()} of {plan.now.steps.size.with_noun("step")}.\n"
  count + warnings(found, with_unlisted: false)
}

// Lists the gaps that are really left after an update.
pub fn gaps_left(found: Survey, plan: Plan) -> Text {
  open_gaps(found, gap => if plan.now.outcome.covers(gap) {
    "{cause(found.placement, gap)}, as the update failed"
  } else {
    obstacle(found.placement, plan.later.outcome, gap)
  })
}

pub fn reprints(found: Survey) -> Text {
  card.outdated(found, found.placement).map(team => "Reprint the card for {team}.\n").join("")
}

pub fn reprints_after(found: Survey, plan: Plan) -> Text {
  teams = card.outdated(found, plan.now.outcome)
  teams.map(team => "After an update, reprint the card for {team}.\n").join("")
}

// A drive that's due for a check takes the place of any other reason.
fn gap_table(found: Survey, open: [Need], why: fn(Need) -> Text) -> Text {
  listed = found.placement.tower
  var rows: List<List<Text>> = [["DOCUMENT", "TEAM", "SCENARIO", "WHY"]]
  for gap in open {
    rows.push([
      listed.documents[gap.document].file,
      listed.teams[gap.team],
      listed.scenarios[gap.scenario].name,
      if expiry.due_for_check(found, gap) is some(drive) {
        "{listed.drives[drive].name} is due for a check"
      } else {
        why(gap)
      },
    ])
  }

  unicode.format_table(rows, [])
}

// Says what keeps a gap open. `finished` is the placement after all of the plan.
fn obstacle(placement: Placement, finished: Placement, gap: Need) -> Text {
  reach = placement.reach(gap)
  if reach.is_empty() { return cause(placement, gap) }
  if reach.all(drive => placement.tower.is_kept_off(gap.document, drive)) {
    return "{cause(placement, gap)}, and kept off every drive in reach"
  }

  drive = reach.first_where(drive => finished.slot(gap.document, drive) is :current(_))
    else return "{cause(placement, gap)}, and no room found"
  name = placement.tower.drives[drive].name
  if placement.stocks[drive].is_attached {
    "{cause(placement, gap)}, until other drives make room on {name}"
  } else {
    "{cause(placement, gap)}, waiting for {name}"
  }
}

fn cause(placement: Placement, gap: Need) -> Text {
  reach = placement.reach(gap)
  if reach.is_empty() { return "no drive in reach" }
  has_stale_copy = reach.any(drive => placement.slot(gap.document, drive) is :stale(_))
  if has_stale_copy { "only a stale copy" } else { "no copy" }
}
