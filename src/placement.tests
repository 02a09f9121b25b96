import ./sketch { Sketch, SketchedDrive }

test "a stale copy is no coverage, and a current one covers only those who can reach it" {
  drives: List<SketchedDrive> = [
    SketchedDrive { capacity: 9, held: [:stale(2), :nothing, :nothing] },
    SketchedDrive {
      capacity: 9,
      held: [:current, :nothing, :nothing],
      access: [:direct, :by_stairs],
    },
  ]

  expect sketch.of_sizes([2, 0, 0], drives).placement().gaps()
    == [Need { document: 0, team: 1, scenario: 1 }]
}

test "with no drives, every need is a gap" {
  expect sketch.of_sizes([1, 1, 1], []).placement().gaps().size == 3 * 2 * 3
}

test "the gaps are those of a plain model, in the same order" (model: Sketch) {
  expect model.placement().gaps() == model.gaps()
}
