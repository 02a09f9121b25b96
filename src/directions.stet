// Which drives a team should go to in one scenario, and what to take from each.
import ./tower { Tower }

// How far a copy can be trusted, best first. An unchecked one matched today's master, in a reading
// that has expired.
pub type Grade = current | unchecked | stale

// The grade of each copy, by drive and then by document. It's none where there's no copy.
pub type Grades = List<List<Grade?>>

// A drive in reach, and the places on the way to it.
pub data Stop { drive: Size, via: List<Text> }

pub type Source = copies(stop: Stop, grade: Grade) | nowhere
pub data Row { source: Source, documents: List<Size> }

pub spec fn grade_at(grades: Grades, drive: Size, document: Size) -> Grade? {
  try (try grades.get(drive)).get(document)
}

// Whether the scenario spares the drive, and this is one of the team's open routes to it.
spec fn is_safe(stop: Stop, listed: Tower, team: Size, scenario: Size) -> Bool {
  team < listed.teams.size
    and scenario < listed.scenarios.size
    and stop.drive < listed.drives.size
    and listed.reach[team][scenario].has(stop.drive)
    and any route in listed.drives[stop.drive].routes {
      route.via == stop.via and route.is_open_to(listed.teams[team], listed.scenarios[scenario])
    }
}

// Whether none of these drives has a copy of the document that ranks above this position in Grade.
spec fn has_none_above(rank: Int, grades: Grades, drives: [Size], document: Size) -> Bool {
  every drive in drives {
    if grade_at(grades, drive, document) is some(grade) { Int(grade) >= rank }
  }
}

// Whether the row's drive has each of its documents at that grade, and none in reach has better.
spec fn is_best(row: Row, grades: Grades, reach: [Size]) -> Bool {
  every document in row.documents {
    match row.source {
      :copies(stop, grade) => grade_at(grades, stop.drive, document) == grade
        and has_none_above(Int(grade), grades, reach, document)
      :nowhere => has_none_above(Grade.all.size, grades, reach, document)
    }
  }
}

spec fn times_given(given: [Row], document: Size) -> Int {
  given.sum(row => row.documents.count(other => other == document))
}

// Shares out the team's documents among the drives in its reach, best copies first.
pub fn rows(listed: Tower, grades: Grades, team: Size, scenario: Size) -> List<Row> {
  require team < listed.teams.size, scenario < listed.scenarios.size

  // Each document that the team needs is given exactly once, and no other is.
  claim every document: Size {
    times_given(result, document) == if listed.is_needed(document, team) { 1 } else { 0 }
  }

  // Nobody is sent to a lost drive, or along a lost route.
  claim every row in result {
    if row.source is :copies(stop, _) { is_safe(stop, listed, team, scenario) }
  }

  // Nobody is sent for a copy that isn't there, or told to do with less than they could reach.
  claim every row in result { is_best(row, grades, listed.reach[team][scenario]) }

  spec reach = listed.reach[team][scenario]
  stops = stops_in_reach(listed, team, scenario)
  var lacking = listed.needed_by(team), found = List<Row>()
  for rank, grade in Grade.all {
    while best_stop(stops, grades, grade, lacking) is some(stop) {
      invariant every document: Size {
        times_given(found, document) + lacking.count(other => other == document)
          == if listed.is_needed(document, team) { 1 } else { 0 }
      }

      invariant every document in lacking { has_none_above(rank, grades, reach, document) }
      invariant every row in found { is_best(row, grades, reach) }

      // No row so far sends the team to a lost drive, or along a lost route.
      invariant every row in found {
        if row.source is :copies(earlier, _) { is_safe(earlier, listed, team, scenario) }
      }

      held = grades[stop.drive]
      documents = lacking.filter(document => held[document] == grade)
      lacking.retain(document => held[document] != grade)
      found.push(Row { source: :copies(stop, grade), documents })
    }
  }

  if not lacking.is_empty() { found.push(Row { source: :nowhere, documents: lacking }) }
  found
}

fn stops_in_reach(listed: Tower, team: Size, scenario: Size) -> List<Stop> {
  claim every stop in result { is_safe(stop, listed, team, scenario) }
  claim every drive in listed.reach[team][scenario] {
    any stop in result { stop.drive == drive }
  }

  listed.reach[team][scenario].map(drive => {
    route = listed.drives[drive].shortest_route(listed.teams[team], listed.scenarios[scenario])
      else panic("a drive in reach has an open route")
    Stop { drive, via: route.via }
  })
}

// Returns the stop with the most of these documents at this grade, unless none has any.
fn best_stop(stops: [Stop], grades: Grades, grade: Grade, lacking: [Size]) -> Stop? {
  claim if result is some(chosen) { stops.has(chosen) }
  claim if result is none {
    every stop in stops {
      every document in lacking { grade_at(grades, stop.drive, document) != grade }
    }
  }

  best = try stops.min_by(
    stop => (-count_held(grades[stop.drive], grade, lacking), stop.via.size, stop.drive)
  )
  if count_held(grades[best.drive], grade, lacking) > 0 { best } else { none }
}

fn count_held(held: [Grade?], grade: Grade, documents: [Size]) -> Int {
  documents.count(document => held[document] == grade)
}
