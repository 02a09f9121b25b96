// Which drives a team should go to in one scenario, and what to take from each.
import ./tower { Tower }

// How far a copy can be trusted, best first. An unchecked one matched today's master, in a reading
// that has expired.
pub type Grade = current | unchecked | stale

// The grade of each copy, by drive and then by document. It's none where there's no copy.
pub type Grades = List<List<Grade?>>

// A drive in reach, and the places on the way to it.
pub data Stop { drive: Size, via: List<Text> }

pub type Source = copies(stop: Stop, grade: Grade) | nowhere
pub data Row { source: Source, documents: List<Size> }

// Shares out the team's documents among the drives in its reach, best copies first.
pub fn rows(listed: Tower, grades: Grades, team: Size, scenario: Size) -> List<Row> {
  stops = stops_in_reach(listed, team, scenario)
  var lacking = listed.needed_by(team), found = List<Row>()
  for grade in Grade.all {
    while best_stop(stops, grades, grade, lacking) is some(stop) {
      held = grades[stop.drive]
      documents = lacking.filter(document => held[document] == grade)
      lacking.retain(document => held[document] != grade)
      found.push(Row { source: :copies(stop, grade), documents })
    }
  }

  if not lacking.is_empty() { found.push(Row { source: :nowhere, documents: lacking }) }
  found
}

fn stops_in_reach(listed: Tower, team: Size, scenario: Size) -> List<Stop> {
  listed.reach[team][scenario].map(drive => {
    route = listed.drives[drive].shortest_route(listed.teams[team], listed.scenarios[scenario])
      else panic("a drive in reach has an open route")
    Stop { drive, via: route.via }
  })
}

// Returns the stop with the most of these documents at this grade, unless none has any.
fn best_stop(stops: [Stop], grades: Grades, grade: Grade, lacking: [Size]) -> Stop? {
  best = try stops.min_by(
    stop => (-count_held(grades[stop.drive], grade, lacking), stop.via.size, stop.drive)
  )
  if count_held(grades[best.drive], grade, lacking) > 0 { best } else { none }
}

fn count_held(held: [Grade?], grade: Grade, documents: [Size]) -> Int {
  documents.count(document => held[document] == grade)
}
