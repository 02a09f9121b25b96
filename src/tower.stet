// The tower as its staff describe it, and which drives each team can reach after each loss.

pub data Document {
  file: Text,
  teams: List<Size>,          // by their positions
  keep_off: List<Text> = [],  // the names of the drives that mustn't hold it
}

// One way for a team to get to a drive. It's open only while everything in `via` is there.
pub data Route { team: Text, via: List<Text> = [] }

pub data Drive {
  name: Text,
  location: Text,
  capacity: Size,
  needs: List<Text>,  // what anyone needs in order to use the drive, such as a power circuit
  routes: List<Route>,
}

pub data Scenario { name: Text, loses: List<Text> }

// The position of the scenario in which nothing is lost, which comes ahead of the listed ones.
pub const no_loss = 0

pub type MaxAgeDays = Int where 1 <= it <= 36_500

pub type Tower {
  pub readonly teams: List<Text>,
  pub readonly documents: List<Document>,
  pub readonly drives: List<Drive>,
  pub readonly scenarios: List<Scenario>,
  pub readonly max_age_days: MaxAgeDays,       // how long a detached drive's reading counts
  pub readonly reach: List<List<List<Size>>>,  // the drives within reach, by team and scenario
}
  claim every document in @documents {
    every team in document.teams { team < @teams.size }
  }
  claim has_distinct_names(@documents, @drives)
  claim @reach.size == @teams.size
  claim every row in @reach { row.size == @scenarios.size }
  claim every row in @reach {
    every found in row {
      every drive in found { drive < @drives.size }
    }
  }

  // The table is never out of step with the drives and the scenarios.
  claim every team, row in @reach {
    every scenario, found in row {
      every at, drive in @drives {
        found.has(at) == can_reach(@teams[team], drive, @scenarios[scenario])
      }
    }
  }

// Files and readings are found by name, so two with one name would count the same copy twice.
fn has_distinct_names(documents: [Document], drives: [Drive]) -> Bool {
  (every at, document in documents {
    every earlier in 0..at { documents[earlier].file != document.file }
  })
    and every at, drive in drives {
      every earlier in 0..at { drives[earlier].name != drive.name }
    }
}

pub fn Tower.new(
  take teams: List<Text>,
  take documents: List<Document>,
  take drives: List<Drive>,
  take scenarios: List<Scenario>,
  max_age_days: MaxAgeDays,
) -> Tower {
  require has_distinct_names(documents, drives)
  require every document in documents {
    every team in document.teams { team < teams.size }
  }

  reach = teams.map(team => scenarios.map(scenario => drives_in_reach(team, drives, scenario)))
  Tower { teams, documents, drives, scenarios, max_age_days, reach }
}

pub spec fn Tower.is_needed(self, document: Size, team: Size) -> Bool {
  document < @documents.size and @documents[document].teams.has(team)
}

pub fn Tower.is_kept_off(self, document: Size, drive: Size) -> Bool {
  @documents[document].keep_off.has(@drives[drive].name)
}

// Returns the documents that the team needs, in listing order.
pub fn Tower.needed_by(self, team: Size) -> List<Size> {
  claim every document: Size {
    result.count(other => other == document) == if @is_needed(document, team) { 1 } else { 0 }
  }

  var needed = List<Size>()
  for at, document in @documents {
    invariant every earlier: Size {
      needed.count(other => other == earlier)
        == if earlier < at and @is_needed(earlier, team) { 1 } else { 0 }
    }

    if document.teams.has(team) { needed.push(at) }
  }

  needed
}

fn drives_in_reach(team: Str, drives: [Drive], scenario: Scenario) -> List<Size> {
  claim every at in result { at < drives.size }
  claim every at, drive in drives { result.has(at) == can_reach(team, drive, scenario) }

  var found = List<Size>()
  for at, drive in drives {
    if can_reach(team, drive, scenario) { found.push(at) }
  }

  found
}

pub fn can_reach(team: Str, drive: Drive, scenario: Scenario) -> Bool {
  // Nobody is sent to a drive that's lost, or that's in a lost place or on a dead circuit.
  claim every lost in scenario.loses {
    if lost == drive.name or lost == drive.location or drive.needs.has(lost) { not result }
  }

  // Nobody is sent down a lost stairwell, or to a drive that isn't listed for their team.
  claim if result {
    any route in drive.routes {
      route.team == team and every passed in route.via { not scenario.loses.has(passed) }
    }
  }

  // A drive that the loss leaves alone stays in reach, so that its copies stay protected.
  claim every route in drive.routes {
    spec is_untouched = every lost in scenario.loses {
      lost != drive.name
        and lost != drive.location
        and not drive.needs.has(lost)
        and not route.via.has(lost)
    }

    if route.team == team and is_untouched { result }
  }

  not scenario.loses.has(drive.name)
    and not scenario.loses.has(drive.location)
    and scenario.spares(drive.needs)
    and drive.routes.any(route => route.team == team and scenario.spares(route.via))
}

pub spec fn Route.is_open_to(self, team: Str, scenario: Scenario) -> Bool {
  @team == team and every passed in @via { not scenario.loses.has(passed) }
}

// Returns the team's open route with the fewest places, and the first listed on a tie.
pub fn Drive.shortest_route(self, team: Str, scenario: Scenario) -> Route? {
  claim if result is some(chosen) { @routes.has(chosen) and chosen.is_open_to(team, scenario) }
  claim every route in @routes {
    if route.is_open_to(team, scenario) {
      result is some(chosen) and chosen.via.size <= route.via.size
    }
  }

  open = @routes.filter(route => route.team == team and scenario.spares(route.via))
  open.min_by(route => route.via.size)
}

fn Scenario.spares(self, names: [Text]) -> Bool { names.all(name => not @loses.has(name)) }
