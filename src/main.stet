import cli
import io
import system
import ./card
import ./keep_off
import ./labeling
import ./office
import ./placement { Need }
import ./planner
import ./report
import ./survey { Survey }
import ./updating
import ./volume

// These are the only ways that any file is changed.
claim never uses files except [
  files.read,
  io.Folder.open_to_edit,
  io.Folder.lock,
  io.Folder.sync_all,
  office.Office.save_record,
  volume.write_label,
  volume.write_copy,
  volume.remove_copy,
  volume.remove_draft,
]

// Copies are written and removed only by the function that checks each step first.
claim never uses volume.write_copy except [updating.take_step]
claim never uses volume.remove_copy except [updating.take_step]
claim never uses survey.Survey.note_done except [updating.take_step]
claim never uses updating.take_step except [updating.carry_out]

// The record and the labels are written only by functions that claim what goes into them.
claim never uses office.Office.save_record except [survey.Survey.save, labeling.label_drive]
claim never uses volume.write_label except [labeling.label_drive]
claim never uses survey.Survey.note_issued except [cards]

// Spreads a tower's emergency documents across offline drives, so that each team still has a copy
// after each listed loss. TOWER is the folder that holds tower.json and masters/.
type Command =
  | label(tower: cli.File, name: Text, drive: cli.File, Labeling)  // give a drive its listed name
  | scan(tower: cli.File, drives: List<cli.File>)  // read the attached drives, and list the gaps
  | preview(tower: cli.File, drives: List<cli.File>)  // scan, and show what an update would do
  | update(tower: cli.File, drives: List<cli.File>)  // preview, and then change the attached drives
  | cards(tower: cli.File, drives: List<cli.File>, Printing)  // print where each team should go

data Labeling {
  replace: Bool,  // label it afresh, even if it has a label or another drive has the name
}

data Printing {
  team: Text?,  // print only this team's card
  issue: Bool,  // remember the printed cards, and say when one needs reprinting
}

Command is cli.Cli
Printing is cli.Cli { team as "--team NAME" }

table Outcome | exit_code: u8 {
  all_well    | 0
  shortfall   | 1
  refused     | 2
  trouble     | 3
}

fn run(command: Command) -> Outcome {
  // A command that's refused has changed nothing.
  claim if fails office.Refusal(_) {
    office.Office.save_record never called
      and volume.write_label never called
      and volume.write_copy never called
      and volume.remove_copy never called
      and volume.remove_draft never called
  }

  // Once the drives have been read, nothing keeps the run from its conclusion, which stands.
  claim after survey.take_stock returned _ { conclude called }
  claim if succeeds and command is not :label(_, _, _, _) {
    last conclude returned concluded and result == concluded
  }

  // A run that notes no trouble has saved the record.
  claim if succeeds and result != :trouble { office.Office.save_record returned _ }

  match command {
    :label(tower, name, drive, options) => {
      var home = office.open(tower.path())
      labeling.label_drive(edit home, name, drive.path(), options.replace)
      io.write_stdout("Labeled \"{name}\".\n")
      :all_well
    }
    :scan(tower, drives) => scan(tower.path(), drives.map(drive => drive.path()))
    :preview(tower, drives) => preview(tower.path(), drives.map(drive => drive.path()))
    :update(tower, drives) => update(tower.path(), drives.map(drive => drive.path()))
    :cards(tower, drives, options) =>
      cards(tower.path(), drives.map(drive => drive.path()), options)
  }
}

fn scan(tower: Path, drives: [Path]) -> Outcome {
  claim never uses files except [
    files.read,
    io.Folder.open_to_edit,
    io.Folder.lock,
    io.Folder.sync_all,
    office.Office.save_record,
  ]

  var found = survey.take_stock(office.open(tower), drives)
  _ = found.save()
  _ = show(edit found, "{report.drives(found)}\n{report.gaps(found)}{report.reprints(found)}")
  conclude(found)
}

fn preview(tower: Path, drives: [Path]) -> Outcome {
  claim never uses files except [
    files.read,
    io.Folder.open_to_edit,
    io.Folder.lock,
    io.Folder.sync_all,
    office.Office.save_record,
  ]

  var found = survey.take_stock(office.open(tower), drives)
  _ = found.save()
  plan = planner.plan(found.placement)
  steps = report.steps(found.placement, plan)
  gaps = report.gaps_after(found, plan)
  _ = show(
    edit found,
    "{report.drives(found)}\n{steps}\n{gaps}{report.reprints_after(found, plan)}",
  )
  conclude(found)
}

fn update(tower: Path, drives: [Path]) -> Outcome {
  // Unless there's trouble, every step that was planned has been done.
  claim if succeeds and result != :trouble {
    last planner.plan returned planned
      and last updating.carry_out(_, steps) returned count
      and steps == planned.now.steps
      and count == steps.size
  }

  var found = survey.take_stock(office.open(tower), drives)
  is_saved = found.save()
  plan = planner.plan(found.placement)
  if show(edit found, "{report.drives(found)}\n{report.steps(found.placement, plan)}\n") {
    done = if is_saved { updating.carry_out(edit found, plan.now.steps) } else { 0 }
    progress = report.progress(found, plan, done)
    _ = show(edit found, "{progress}{report.gaps_left(found, plan)}{report.reprints(found)}")
  }

  conclude(found)
}

fn cards(tower: Path, drives: [Path], options: Printing) -> Outcome {
  claim never uses files except [
    files.read,
    io.Folder.open_to_edit,
    io.Folder.lock,
    io.Folder.sync_all,
    office.Office.save_record,
  ]

  // A card is remembered only on request, and only once the printing has worked.
  claim before Survey.note_issued(_, _, _) { options.issue and io.write_stdout returned _ }

  home = office.open(tower)
  teams = chosen_teams(home.tower.teams, options.team)
  var found = survey.take_stock(home, drives)
  _ = found.save()
  grades = card.grades(found, found.placement)
  printed = teams.map(team => card.of(found, grades, team))
  if show(edit found, printed.map(one => one.text()).join("\n")) and options.issue {
    for one in printed { found.note_issued(one.team, one.body) }
    if not found.save() {
      found.note_trouble("the cards may not have been issued. Try again before handing them out")
    }
  }

  conclude(found)
}

fn chosen_teams(listed: [Text], only: Text?) -> List<Size> {
  name = only else return List.filled_by(listed.size, team => team)
  [listed.find(name) else fail office.Refusal { message: "\"{name}\" isn't a listed team" }]
}

// Prints the text, and returns whether that worked.
fn show(edit found: Survey, text: Str) -> Bool {
  claim result == (io.write_stdout returned _)
  claim result or not found.troubles.is_empty()

  io.write_stdout(text) catch e {
    found.note_trouble("{e}")
    return false
  }

  true
}

fn conclude(found: Survey) -> Outcome {
  spec is_covered = every need: Need {
    if found.placement.is_listed(need) { found.placement.has_current_copy(need) }
  }

  spec is_within_capacity = every stock in found.placement.stocks { stock.used <= stock.capacity }
  spec has_no_kept_off_copy = every drive in found.home.tower.drives {
    every document in found.home.tower.documents {
      not keep_off.is_known_copy(found.home, document, drive.name)
    }
  }

  // The exit code is 0 exactly when all is well, and a failure outranks a shortfall.
  claim (result.exit_code == 0)
    == (found.troubles.is_empty() and is_covered and is_within_capacity and has_no_kept_off_copy)
  claim (result.exit_code == 3) == (not found.troubles.is_empty())
  claim result.exit_code is 0 | 1 | 3

  for trouble in found.troubles { _ = complain(:trouble, trouble) }
  if not found.troubles.is_empty() { return :trouble }
  is_overfull = found.placement.stocks.any(stock => stock.room() < 0)
  has_kept_off_copy = found.home.tower.drives.any(
    drive => not keep_off.known_copies(found.home, drive.name).is_empty()
  )
  if is_overfull or has_kept_off_copy or not found.placement.gaps().is_empty() {
    :shortfall
  } else {
    :all_well
  }
}

fn complain(outcome: Outcome, message: Str) -> u8 {
  io.report(outcome.exit_code, "placer: {system.unquoted_line(message)}")
}

fn main() -> u8 {
  command = cli.read<Command>("placer") catch e { return cli.report(e) }
  outcome = run(command) catch e {
    return match e {
      office.Refusal(refusal) => complain(:refused, refusal.message)
      io.Error(failure) => complain(:trouble, "{failure}")
    }
  }

  outcome.exit_code
}
