import ./sketch { Sketch, SketchedDrive }

test "a stale copy is no coverage, and a current one covers only those who can reach it" {
  drives: List<SketchedDrive> = [
    SketchedDrive { capacity: 9, held: [:stale(2), :nothing, :nothing] },
    SketchedDrive {
      capacity: 9,
      held: [:current, :nothing, :nothing],
      access: [:direct, :by_stairs],
    },
  ]

  expect sketch.of_sizes([2, 0, 0], drives).placement().gaps()
    == [Need { document: 0, team: 1, scenario: 1 }]
}

test "with no drives, every need is a gap" {
  expect sketch.of_sizes([1, 1, 1], []).placement().gaps().size == 3 * 2 * 3
}

test "the gaps are those of a plain model, in the same order" (model: Sketch) {
  expect model.placement().gaps() == model.gaps()
}

fn allows_on_first(action: Action, take drives: List<SketchedDrive>) -> Bool {
  sketch.of_sizes([3, 0, 0], drives).placement().allows(Step { action, document: 0, drive: 0 })
}

fn holding(held: sketch.Held, capacity: sketch.Room = 9) -> SketchedDrive {
  SketchedDrive { capacity, held: [held, :nothing, :nothing] }
}

test "a write needs room for the new copy beside the old one" {
  expect allows_on_first(:write, [holding(:nothing, 3)])
  expect not allows_on_first(:write, [holding(:nothing, 2)])
  expect allows_on_first(:write, [holding(:stale(2), 5)])
  expect not allows_on_first(:write, [holding(:stale(2), 4)])
}

test "a document is neither copied to a drive that it's kept off, nor replaced there" {
  drive = holding(each(sketch.Held.nothing, sketch.Held.stale(1)))
  expect not allows_on_first(:write, [SketchedDrive { ..drive, kept_off: [true, false, false] }])
  expect allows_on_first(:write, [SketchedDrive { ..drive, kept_off: [false, true, true] }])
}

test "a copy is removed only if an attached, current one serves in every scenario" {
  first = holding(each(sketch.Held.current, sketch.Held.stale(1)))
  other = holding(:current)
  expect allows_on_first(:remove, [first, other])
  expect not allows_on_first(:remove, [first])
  expect not allows_on_first(:remove, [first, holding(:stale(3))])
  expect not allows_on_first(:remove, [first, SketchedDrive { ..other, is_attached: false }])
  expect not allows_on_first(:remove, [first, SketchedDrive { ..other, needs_circuit: true }])
  expect not allows_on_first(:remove, [
    first,
    SketchedDrive { ..other, access: [:direct, :closed] },
  ])
}

test "steps are allowed and taken as in a plain model" (
  start: Sketch,
  picks: List<(Action, u8, u8)>,
) {
  if start.drives.is_empty() { return }
  var model = copy start, real = start.placement()
  for (action, document, drive) in picks {
    step = Step { action, document: document % 3, drive: Int(drive) % start.drives.size }
    expect real.apply(step) == model.apply(step)
    expect real.gaps() == model.gaps()
    expect real.stocks[step.drive].room() == model.room(step.drive)
  }
}
