fn reach_after(take loses: List<Text>) -> List<List<Size>> {
  office = Drive {
    name: "red",
    location: "12F",
    capacity: 100,
    needs: ["circuit A"],
    routes: [
      Route { team: "fire", via: ["east stairs"] },
      Route { team: "fire", via: ["west stairs", "bridge"] },
      Route { team: "medical", via: ["east stairs"] },
    ],
  }

  lobby = Drive {
    name: "blue",
    location: "1F",
    capacity: 100,
    needs: [],
    routes: [Route { team: "fire" }],
  }

  tower = Tower(["fire", "medical"], [], [office, lobby], [Scenario { name: "test", loses }], 365)
  tower.reach.map(row => row[0])
}

test "with no loss, a team reaches the drives that list it" {
  expect reach_after([]) == [[0, 1], [0]]
}

test "a drive is lost with its location, or with anything that it needs" {
  expect reach_after([each("red", "12F", "circuit A")]) == [[1], []]
}

test "one open route is enough, but all of it has to be open" {
  expect reach_after(["east stairs"]) == [[0, 1], []]
  expect reach_after(["bridge"]) == [[0, 1], [0]]
  expect reach_after(["east stairs", "bridge"]) == [[1], []]
}

fn way_after(take loses: List<Text>) -> List<Text>? {
  routes: List<Route> = [
    Route { team: "medical" },
    Route { team: "fire", via: ["lift", "bridge"] },
    Route { team: "fire", via: ["west stairs"] },
    Route { team: "fire", via: ["east stairs"] },
  ]

  drive = Drive { name: "red", location: "12F", capacity: 100, needs: [], routes }
  drive.shortest_route("fire", Scenario { name: "test", loses })?.via
}

test "a team takes its own open route with the fewest places, and the first on a tie" {
  expect way_after([]) == ["west stairs"]
  expect way_after(["west stairs"]) == ["east stairs"]
  expect way_after(["west stairs", "east stairs"]) == ["lift", "bridge"]
  expect way_after(["west stairs", "east stairs", "bridge"]) is none
}
