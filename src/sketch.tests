// Small towers for tests, and a slow model of the spec's rules that calls none of the real ones.
import ./placement { Need, Placement, Slot, Step, Stock }
import ./tower { Document, Drive, Route, Scenario, Tower }

pub type Weight = Int where 1 <= it <= 5
pub type Room = Int where 0 <= it <= 12
pub type Held = nothing | stale(Weight) | current
pub type Access = closed | direct | by_stairs

// There are three documents, two teams, and three scenarios: no loss, the stairs and the circuit.
pub data SketchedDocument { size: Weight, teams: [Bool; 2] = [true, true] }

pub data SketchedDrive {
  capacity: Room,
  held: [Held; 3] = [:nothing, :nothing, :nothing],
  access: [Access; 2] = [:direct, :direct],
  needs_circuit: Bool = false,
  is_attached: Bool = true,
  has_other_file: Bool = false,
  kept_off: [Bool; 3] = [false, false, false],  // whether each document is kept off it
}

pub type SketchedDrives = List<SketchedDrive> where it.size <= 4
pub data Sketch { documents: [SketchedDocument; 3], drives: SketchedDrives }

const team_names: List<Text> = ["fire", "medical"]

// Every document is needed by both teams, except that one of size 0 is needed by neither.
pub fn of_sizes(sizes: [Int; 3], take drives: List<SketchedDrive>) -> Sketch {
  documents = sizes.map(size => SketchedDocument { size: max(size, 1), teams: [size > 0; 2] })
  Sketch { documents: [documents[0], documents[1], documents[2]], drives }
}

pub fn Sketch.placement(self) -> Placement {
  var documents = List<Document>(), drives = List<Drive>()
  for at, document in @documents {
    var teams = List<Size>()
    for team in 0..2 {
      if document.teams[team] { teams.push(team) }
    }

    var keep_off = List<Text>()
    for number, drive in @drives {
      if drive.kept_off[at] { keep_off.push("drive {number}") }
    }

    documents.push(Document { file: "document {at}", teams, keep_off })
  }

  for at, drive in @drives { drives.push(drive.listed("drive {at}")) }

  scenarios: List<Scenario> = [
    Scenario { name: "no loss", loses: [] },
    Scenario { name: "no stairs", loses: ["stairs"] },
    Scenario { name: "no power", loses: ["circuit"] },
  ]

  sizes = @documents.map(document => Size(document.size))
  Placement(
    Tower(team_names, documents, drives, scenarios, 365),
    sizes,
    @drives.map(drive => drive.stock(sizes)),
  )
}

fn SketchedDrive.listed(self, name: Str) -> Drive {
  var routes = List<Route>()
  for team, access in @access {
    match access {
      :closed => {}
      :direct => routes.push(Route { team: team_names[team] })
      :by_stairs => routes.push(Route { team: team_names[team], via: ["stairs"] })
    }
  }

  needs: List<Text> = if @needs_circuit { ["circuit"] } else { [] }
  Drive { name, location: "office", capacity: @capacity, needs, routes }
}

fn SketchedDrive.stock(self, sizes: [Size]) -> Stock {
  slots = List.filled_by(3, document => match @held[document] {
    :nothing => Slot.empty
    :stale(size) => Slot.stale(size)
    :current => Slot.current(sizes[document])
  })

  Stock(@is_attached, @capacity, if @has_other_file { 1 } else { 0 }, slots)
}

pub fn SketchedDrive.is_reached(self, need: Need) -> Bool {
  if need.scenario == 2 and @needs_circuit { return false }
  @access[need.team] == :direct or (@access[need.team] == :by_stairs and need.scenario != 1)
}

pub fn Sketch.needs(self) -> List<Need> {
  var needs = List<Need>()
  for document in 0..3 {
    for team in 0..2 {
      for scenario in 0..3 {
        if @documents[document].teams[team] { needs.push(Need { document, team, scenario }) }
      }
    }
  }

  needs
}

pub fn Sketch.gaps(self) -> List<Need> {
  @needs().filter(
    need => not @drives.any(
      drive => drive.is_reached(need) and drive.held[need.document] == :current
    )
  )
}

pub fn Sketch.room(self, at: Size) -> Int {
  drive = @drives[at]
  var room = drive.capacity - if drive.has_other_file { 1 } else { 0 }
  for document, held in drive.held {
    room -= match held {
      :nothing => 0
      :stale(size) => size
      :current => @documents[document].size
    }
  }

  room
}

// Takes the step if the rules allow it, and returns whether they do.
pub fn Sketch.apply(edit self, step: Step) -> Bool {
  if not @drives[step.drive].is_attached { return false }
  held = @drives[step.drive].held[step.document]
  if step.action == :write {
    if @drives[step.drive].kept_off[step.document] { return false }
    if held == :current or @room(step.drive) < @documents[step.document].size { return false }
    @drives[step.drive].held[step.document] = :current
    return true
  }

  var after = copy self
  after.drives[step.drive].held[step.document] = :nothing
  in_hand = Sketch { ..after, drives: after.drives.filter(drive => drive.is_attached) }
  is_missed =
    in_hand.gaps().any(gap => gap.document == step.document and @drives[step.drive].is_reached(gap))
  if held == :nothing or is_missed { return false }
  self = after
  true
}
