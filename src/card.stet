// The card that tells a team where to go after each loss.
import time
import unicode
import ./directions { Grade, Grades, Row }
import ./expiry { is_unchecked, is_unchecked_spec }
import ./placement { Need, Placement }
import ./record { Seen }
import ./survey { Survey }
import ./tower { Tower }

pub data Card {
  team: Text,
  verified: Moment?,  // the oldest reading behind a current row
  body: Text,         // all that's below the first line
}

pub fn Card.text(self) -> Text {
  date = if @verified is some(at) { ", verified {time.date(at)} UTC" } else { "" }
  "Card for {@team}{date}\n{@body}"
}

// The placement is the survey's own, or one that steps on its attached drives would lead to.
pub fn grades(found: Survey, placement: Placement) -> Grades {
  claim result.size == placement.stocks.size
  claim every drive, held in result {
    held.size == placement.sizes.size and every document, grade in held {
      match placement.slot(document, drive) {
        :empty => grade is none
        :current(_) => grade == Grade.current
        :stale(_) => grade
          == if is_unchecked_spec(found, document, drive) { Grade.unchecked } else { Grade.stale }
      }
    }
  }

  List.filled_by(
    placement.stocks.size,
    drive => List.filled_by(
      placement.sizes.size,
      document => grade_of(found, placement, document, drive),
    ),
  )
}

fn grade_of(found: Survey, placement: Placement, document: Size, drive: Size) -> Grade? {
  match placement.slot(document, drive) {
    :empty => none
    :current(_) => Grade.current
    :stale(_) => if is_unchecked(found, document, drive) { Grade.unchecked } else { Grade.stale }
  }
}

// A row says current exactly where scan finds no gap, and its drive held that verified copy.
pub proof fn agrees_with_scan(found: Survey, need: Need, at: Size) {
  spec listed = found.home.tower
  spec rows = directions.rows(listed, grades(found, found.placement), need.team, need.scenario)

  require found.placement.is_listed(need)
  require at < rows.size and rows[at].documents.has(need.document)

  claim (rows[at].source is :copies(_, :current)) == found.placement.has_current_copy(need)
  claim if rows[at].source is :copies(stop, :current) {
    spec master = found.masters[need.document]
    found.home.record.seen(listed.drives[stop.drive].name, listed.documents[need.document].file)
      == Seen { size: master.size, sha256: master.sha256 }
  }
}

pub fn of(found: Survey, graded: Grades, team: Size) -> Card {
  listed = found.home.tower
  rows = List.filled_by(listed.scenarios.size, at => directions.rows(listed, graded, team, at))
  Card {
    team: listed.teams[team],
    verified: oldest_reading(found, rows),
    body: row_table(listed, rows) + warnings(listed, graded, team),
  }
}

// Returns the teams whose issued cards aren't the ones that this placement would give them.
pub fn outdated(found: Survey, placement: Placement) -> List<Text> {
  claim every name: Text {
    result.has(name) == any team, listed in found.home.tower.teams {
      listed == name
        and found.home.record.cards.get(name) is some(issued)
        and issued != of(found, grades(found, placement), team).body
    }
  }

  graded = grades(found, placement)
  var teams = List<Text>()
  for team, name in found.home.tower.teams {
    issued = found.home.record.cards.get(name) else continue
    if issued != of(found, graded, team).body { teams.push(name) }
  }

  teams
}

fn oldest_reading(found: Survey, rows: [List<Row>]) -> Moment? {
  var dates = List<Moment>()
  for in_scenario in rows {
    for row in in_scenario {
      :copies(stop, :current) = row.source else continue
      name = found.home.tower.drives[stop.drive].name
      reading = found.home.record.drives[name].reading else panic("a current copy has been read")
      dates.push(reading.at)
    }
  }

  dates.min()
}

// The rows are given by scenario. A team that needs nothing has none, and gets no header either.
fn row_table(listed: Tower, rows: [List<Row>]) -> Text {
  var lines: List<List<Text>> = [["SCENARIO", "DRIVE", "LOCATION", "VIA", "COPY", "DOCUMENTS"]]
  for at, scenario in listed.scenarios {
    for row in rows[at] { lines.push(cells(listed, scenario.name, row)) }
  }

  if lines.size == 1 { "" } else { unicode.format_table(lines, []) }
}

fn cells(listed: Tower, scenario: Str, row: Row) -> List<Text> {
  files = row.documents.map(document => listed.documents[document].file).join(", ")
  :copies(stop, grade) = row.source else return [scenario, "-", "-", "-", "none", files]
  drive = listed.drives[stop.drive]
  via = if stop.via.is_empty() { "direct" } else { stop.via.join(", ") }
  [scenario, drive.name, drive.location, via, grade.name, files]
}

// Names the bad copies that the team could come across, even if its card doesn't send it to them.
fn warnings(listed: Tower, graded: Grades, team: Size) -> Text {
  var text = ""
  for document in listed.needed_by(team) {
    for drive in listed.reach[team][tower.no_loss] {
      if graded[drive][document] == Grade.stale {
        file = listed.documents[document].file
        text.add("{file} on {listed.drives[drive].name} is outdated or damaged.\n")
      }
    }
  }

  text
}
