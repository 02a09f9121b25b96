import cli
import io
import system
import ./labeling
import ./office

// Spreads a tower's emergency documents across offline drives, so that each team still has a copy
// after each listed loss. TOWER is the folder that holds tower.json and masters/.
type Command =
  | label(tower: cli.File, name: Text, drive: cli.File, Labeling)  // give a drive its listed name

data Labeling {
  replace: Bool,  // go ahead even if the drive has a label, or another drive has the name
}

Command is cli.Cli

table Outcome | exit_code: u8 {
  all_well    | 0
  refused     | 2
  trouble     | 3
}

fn run(command: Command) -> Outcome {
  match command {
    :label(tower, name, drive, options) => {
      var home = office.open(tower.path())
      labeling.label_drive(edit home, name, drive.path(), options.replace)
      io.write_stdout("Labeled \"{name}\".\n")
      :all_well
    }
  }
}

fn complain(outcome: Outcome, message: Str) -> u8 {
  io.report(outcome.exit_code, "placer: {system.unquoted_line(message)}")
}

fn main() -> u8 {
  command = cli.read<Command>("placer") catch e { return cli.report(e) }
  outcome = run(command) catch e {
    return match e {
      office.Refusal(refusal) => complain(:refused, refusal.message)
      io.Error(failure) => complain(:trouble, "{failure}")
    }
  }

  outcome.exit_code
}
