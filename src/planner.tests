import ./sketch { Sketch, SketchedDrive }

fn steps_for(sizes: [Int; 3], take drives: List<SketchedDrive>) -> List<Text> {
  steps = plan(sketch.of_sizes(sizes, drives).placement()).steps
  steps.map(step => "{step.action.name} {step.document} on {step.drive}")
}

fn holding(held: [sketch.Held; 3], capacity: sketch.Room) -> SketchedDrive {
  SketchedDrive { capacity, held }
}

// Takes the planned steps in the model, which has to allow each one.
fn after_plan(start: Sketch) -> Sketch {
  var model = copy start
  for step in plan(start.placement()).steps { expect model.apply(step) }
  model
}

test "one copy that serves in every scenario is better than two that don't" {
  drives: List<SketchedDrive> = [
    SketchedDrive { capacity: 12, needs_circuit: true },
    SketchedDrive { capacity: 12, access: [:by_stairs, :by_stairs] },
    SketchedDrive { capacity: 2 },
  ]

  expect steps_for([2, 0, 0], drives) == ["write 0 on 2"]
  expect steps_for([3, 0, 0], drives).sorted() == ["write 0 on 0", "write 0 on 1"]
}

test "a stale copy is replaced even if that closes no gap" {
  good = holding([:current, :nothing, :nothing], 3)
  expect steps_for([3, 0, 0], [good, holding([:stale(2), :nothing, :nothing], 5)])
    == ["write 0 on 1"]
  expect steps_for([3, 0, 0], [good, holding([:stale(2), :nothing, :nothing], 4)])
    == ["remove 0 on 1", "write 0 on 1"]
  expect steps_for([3, 0, 0], [good, holding([:stale(2), :nothing, :nothing], 2)])
    == ["remove 0 on 1"]
}

test "a last copy stays, even if it's stale and in the way of its replacement" {
  expect steps_for([3, 0, 0], [holding([:stale(2), :nothing, :nothing], 4)]).is_empty()
}

test "no gap remains that one more copy would close" (start: Sketch) {
  model = after_plan(start)
  for gap in model.gaps() {
    for at, drive in model.drives {
      if drive.is_attached and drive.is_reached(gap) {
        expect model.room(at) < model.documents[gap.document].size
      }
    }
  }
}

test "a second plan finds nothing to do" (start: Sketch) {
  expect plan(after_plan(start).placement()).steps.is_empty()
}

test "a spare copy makes way for a missing one" {
  drives: List<SketchedDrive> = [
    holding([:current, :nothing, :nothing], 3),
    holding([:current, :nothing, :nothing], 2),
  ]

  expect steps_for([2, 3, 0], drives) == ["remove 0 on 0", "write 1 on 0"]
}

test "a copy that's relied on is written elsewhere before it makes way" {
  drives: List<SketchedDrive> = [
    holding([:current, :nothing, :nothing], 3),
    SketchedDrive { capacity: 2, access: [:direct, :closed] },
    SketchedDrive { capacity: 2, access: [:closed, :direct] },
  ]

  expect steps_for([2, 3, 0], drives)
    == ["write 0 on 1", "write 0 on 2", "remove 0 on 0", "write 1 on 0"]
  expect steps_for([2, 3, 0], copy drives[..2]).is_empty()
}

test "nothing is removed if that wouldn't free enough" {
  drives: List<SketchedDrive> = [
    holding([:current, :current, :nothing], 4),
    holding([:current, :nothing, :nothing], 1),
  ]

  expect steps_for([1, 2, 3], drives).is_empty()
}

test "an overfull drive gives up copies, but never a last one" {
  overfull = holding([:current, :current, :nothing], 3)
  expect steps_for([2, 3, 0], [overfull]).is_empty()
  expect steps_for([2, 3, 0], [overfull, SketchedDrive { capacity: 2 }])
    == ["write 0 on 1", "remove 0 on 0"]
}
