import ./tower { Document, Drive, Route, Scenario }

type Distance = Int where 0 <= it <= 2

// A drive's copies of four documents, and the length of the team's route to it, if there is one.
data Shelf { held: [Grade?; 4], distance: Distance? = 0 }
type Shelves = List<Shelf> where it.size <= 5

fn via(distance: Distance) -> List<Text> { List.filled(distance, "stairs") }

fn rows_for(shelves: [Shelf], needed: [Bool; 4] = [true; 4]) -> List<Row> {
  documents =
    List.filled_by(4, at => Document { file: "{at}", teams: if needed[at] { [0] } else { [] } })
  drives = List.filled_by(shelves.size, at => {
    var routes = List<Route>()
    if shelves[at].distance is some(places) {
      routes.push(Route { team: "fire", via: via(places) })
    }

    Drive { name: "{at}", location: "1F", capacity: 9, needs: [], routes }
  })

  listed = Tower(["fire"], documents, drives, [Scenario { name: "no loss", loses: [] }], 365)
  rows(listed, shelves.map(shelf => shelf.held.map(grade => grade)), 0, 0)
}

// Each letter is a copy's grade, and a dash is no copy.
fn shelf(letters: Str, distance: Distance? = 0) -> Shelf {
  var held: [Grade?; 4] = [none; 4]
  for at, letter in letters.bytes {
    held[at] = Grade.all.first_where(grade => grade.name[0] == letter)
  }

  Shelf { held, distance }
}

fn outline(shelves: [Shelf]) -> List<Text> {
  rows_for(shelves).map(row => match row.source {
    :copies(stop, grade) => "{stop.drive} {grade.name} {row.documents}"
    :nowhere => "none {row.documents}"
  })
}

test "each drive is chosen by what's still lacking, and not by all that it holds" {
  expect outline([shelf("cc--"), shelf("---c", 2), shelf("ccc-", 1), shelf("cccc", none)])
    == ["2 current [0, 1, 2]", "1 current [3]"]
}

test "a tie between drives goes to the shorter way, and then to the first listed" {
  expect outline([shelf("cccc", 2), shelf("cccc", 1), shelf("cccc", 1)])
    == ["1 current [0, 1, 2, 3]"]
}

test "a better copy wins however far it is, so a drive can appear more than once" {
  expect outline([shelf("sus-"), shelf("c---", 2)])
    == ["1 current [0]", "0 unchecked [1]", "0 stale [2]", "none [3]"]
}

test "with no drives there's one row, and with no needs there's none" {
  expect outline([]) == ["none [0, 1, 2, 3]"]
  expect rows_for([shelf("cccc")], [false; 4]).is_empty()
}

// Tries the largest shares first, then the shortest ways, and then the drives in order.
fn plain_next(shelves: [Shelf], lacking: [Size]) -> Row {
  for grade in [Grade.current, :unchecked, :stale] {
    for wanted in reverse 1..=4 {
      for distance in 0..=2 {
        for drive, one in shelves {
          documents = lacking.filter(document => one.held[document] == grade)
          if one.distance == distance and documents.size == wanted {
            return Row { source: :copies(Stop { drive, via: via(distance) }, grade), documents }
          }
        }
      }
    }
  }

  Row { source: :nowhere, documents: lacking }
}

test "a card's rows are those of a plain model" (shelves: Shelves, needed: [Bool; 4]) {
  all: List<Size> = [0, 1, 2, 3]
  var lacking = all.filter(document => needed[document]), expected = List<Row>()
  while not lacking.is_empty() {
    row = plain_next(shelves, lacking)
    lacking.retain(document => not row.documents.has(document))
    expected.push(row)
  }

  expect rows_for(shelves, needed) == expected
}
