fn reach_after(take loses: List<Text>) -> List<List<Size>> {
  office = Drive {
    name: "red",
    location: "12F",
    capacity: 100,
    needs: ["circuit A"],
    routes: [
      Route { team: "fire", via: ["east stairs"] },
      Route { team: "fire", via: ["west stairs", "bridge"] },
      Route { team: "medical", via: ["east stairs"] },
    ],
  }

  lobby = Drive {
    name: "blue",
    location: "1F",
    capacity: 100,
    needs: [],
    routes: [Route { team: "fire" }],
  }

  tower = Tower(["fire", "medical"], [], [office, lobby], [Scenario { name: "test", loses }], 365)
  tower.reach.map(row => row[0])
}

test "with no loss, a team reaches the drives that list it" {
  expect reach_after([]) == [[0, 1], [0]]
}

test "a drive is lost with its location, or with anything that it needs" {
  expect reach_after([each("red", "12F", "circuit A")]) == [[1], []]
}

test "one open route is enough, but all of it has to be open" {
  expect reach_after(["east stairs"]) == [[0, 1], []]
  expect reach_after(["bridge"]) == [[0, 1], [0]]
  expect reach_after(["east stairs", "bridge"]) == [[1], []]
}
