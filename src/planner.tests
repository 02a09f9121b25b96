import random
import ./placement { Step }
import ./sketch { Sketch, SketchedDrive }

fn steps_for(sizes: [Int; 3], take drives: List<SketchedDrive>) -> List<Text> {
  described(plan(sketch.of_sizes(sizes, drives).placement()).now.steps)
}

fn described(steps: [Step]) -> List<Text> {
  steps.map(step => "{step.action.name} {step.document} on {step.drive}")
}

fn holding(held: [sketch.Held; 3], capacity: sketch.Room) -> SketchedDrive {
  SketchedDrive { capacity, held }
}

// Takes the planned steps in the model, which has to allow each one.
fn after_plan(start: Sketch) -> Sketch {
  var model = copy start
  for step in plan(start.placement()).now.steps { expect model.apply(step) }
  model
}

test "one copy that serves in every scenario is better than two that don't" {
  drives: List<SketchedDrive> = [
    SketchedDrive { capacity: 12, needs_circuit: true },
    SketchedDrive { capacity: 12, access: [:by_stairs, :by_stairs] },
    SketchedDrive { capacity: 2 },
  ]

  expect steps_for([2, 0, 0], drives) == ["write 0 on 2"]
  expect steps_for([3, 0, 0], drives).sorted() == ["write 0 on 0", "write 0 on 1"]
}

test "a stale copy is replaced even if that closes no gap" {
  good = holding([:current, :nothing, :nothing], 3)
  expect steps_for([3, 0, 0], [good, holding([:stale(2), :nothing, :nothing], 5)])
    == ["write 0 on 1"]
  expect steps_for([3, 0, 0], [good, holding([:stale(2), :nothing, :nothing], 4)])
    == ["remove 0 on 1", "write 0 on 1"]
  expect steps_for([3, 0, 0], [good, holding([:stale(2), :nothing, :nothing], 2)])
    == ["remove 0 on 1"]
}

test "a last copy stays, even if it's stale and in the way of its replacement" {
  expect steps_for([3, 0, 0], [holding([:stale(2), :nothing, :nothing], 4)]).is_empty()
}

test "no gap remains that one more copy would close" (start: Sketch) {
  model = after_plan(start)
  for gap in model.gaps() {
    for at, drive in model.drives {
      if drive.is_attached and drive.is_reached(gap) and not drive.kept_off[gap.document] {
        expect model.room(at) < model.documents[gap.document].size
      }
    }
  }
}

test "a second plan finds nothing to do" (start: Sketch) {
  expect plan(after_plan(start).placement()).now.steps.is_empty()
}

test "a spare copy makes way for a missing one" {
  drives: List<SketchedDrive> = [
    holding([:current, :nothing, :nothing], 3),
    holding([:current, :nothing, :nothing], 2),
  ]

  expect steps_for([2, 3, 0], drives) == ["remove 0 on 0", "write 1 on 0"]
}

test "a copy that's relied on is written elsewhere before it makes way" {
  drives: List<SketchedDrive> = [
    holding([:current, :nothing, :nothing], 3),
    SketchedDrive { capacity: 2, access: [:direct, :closed] },
    SketchedDrive { capacity: 2, access: [:closed, :direct] },
  ]

  expect steps_for([2, 3, 0], drives)
    == ["write 0 on 1", "write 0 on 2", "remove 0 on 0", "write 1 on 0"]
  expect steps_for([2, 3, 0], copy drives[..2]).is_empty()
}

test "nothing is removed if that wouldn't free enough" {
  drives: List<SketchedDrive> = [
    holding([:current, :current, :nothing], 4),
    holding([:current, :nothing, :nothing], 1),
  ]

  expect steps_for([1, 2, 3], drives).is_empty()
}

test "an overfull drive gives up copies, but never a last one" {
  overfull = holding([:current, :current, :nothing], 3)
  expect steps_for([2, 3, 0], [overfull]).is_empty()
  expect steps_for([2, 3, 0], [overfull, SketchedDrive { capacity: 2 }])
    == ["write 0 on 1", "remove 0 on 0"]
}

test "every team gets each document once before any gets a second copy" {
  drives: List<SketchedDrive> = [
    SketchedDrive { capacity: 2, needs_circuit: true },
    SketchedDrive { capacity: 2, access: [:by_stairs, :by_stairs] },
  ]

  expect after_plan(sketch.of_sizes([2, 2, 0], drives)).gaps().all(gap => gap.scenario != 0)
}

fn random_empty_tower(edit rng: random.Rng) -> Sketch {
  var drives = List<SketchedDrive>()
  for _ in 0..3 {
    drives.push(SketchedDrive {
      capacity: 2 + rng.below(9),
      access: [sketch.Access.all[rng.below(3)], sketch.Access.all[rng.below(3)]],
      needs_circuit: rng.below(3) == 0,
    })
  }

  sketch.of_sizes([1 + rng.below(5), 1 + rng.below(5), 1 + rng.below(5)], drives)
}

fn shortfall(model: Sketch) -> (Int, Int) {
  gaps = model.gaps()
  (gaps.count(gap => gap.scenario == 0), gaps.size)
}

// Tries every way to fill three empty drives with three documents.
fn least_shortfall(start: Sketch) -> (Int, Int) {
  var least = shortfall(start)
  for choice in 0..512 {
    var model = copy start
    for bit in 0..9 {
      if ((choice >> bit) & 1) == 1 { model.drives[bit / 3].held[bit % 3] = :current }
    }

    if [0, 1, 2].all(drive => model.room(drive) >= 0) and shortfall(model) < least {
      least = shortfall(model)
    }
  }

  least
}

test "on 500 small towers, no way of filling the drives beats the plan" {
  var rng = random.new(7)
  for _ in 0..500 {
    start = random_empty_tower(edit rng)
    expect shortfall(after_plan(start)) == least_shortfall(start)
  }
}

test "a spare copy stays if removing a larger one makes enough room" {
  drives: List<SketchedDrive> = [
    holding([:current, :current, :nothing], 5),
    holding([:nothing, :current, :nothing], 1),
    SketchedDrive { capacity: 3 },
  ]

  expect steps_for([3, 1, 4], drives) == ["write 0 on 2", "remove 0 on 0", "write 2 on 0"]
}

test "on empty drives, nothing is removed and every copy closes a gap" (sketched: Sketch) {
  var start = copy sketched
  for edit drive in start.drives { drive.held = [:nothing, :nothing, :nothing] }

  model = after_plan(start)
  for step in plan(start.placement()).now.steps {
    expect step.action == :write
    var without = copy model
    without.drives[step.drive].held[step.document] = :nothing
    expect without.gaps().size > model.gaps().size
  }
}

test "an attached drive keeps its room for what no other drive can provide" {
  drives: List<SketchedDrive> = [
    SketchedDrive { capacity: 3 },
    SketchedDrive { capacity: 2, is_attached: false },
  ]

  planned = plan(sketch.of_sizes([2, 3, 0], drives).placement())
  expect described(planned.now.steps) == ["write 1 on 0"]
  expect described(planned.later.steps) == ["write 0 on 1"]
}

test "a gap that can be closed now doesn't wait for a better drive" {
  drives: List<SketchedDrive> = [
    SketchedDrive { capacity: 3, needs_circuit: true },
    SketchedDrive { capacity: 3, is_attached: false },
  ]

  planned = plan(sketch.of_sizes([2, 0, 0], drives).placement())
  expect described(planned.now.steps) == ["write 0 on 0"]
  expect described(planned.later.steps) == ["write 0 on 1"]
}

test "a removal waits until the drive with the other copy is attached" {
  drives: List<SketchedDrive> = [
    holding([:current, :nothing, :nothing], 3),
    SketchedDrive { ..holding([:current, :nothing, :nothing], 2), is_attached: false },
  ]

  planned = plan(sketch.of_sizes([2, 3, 0], drives).placement())
  expect planned.now.steps.is_empty()
  expect described(planned.later.steps) == ["remove 0 on 0", "write 1 on 0"]
}

// The first document is kept off this drive.
fn with_first_kept_off(held: [sketch.Held; 3], capacity: sketch.Room) -> SketchedDrive {
  SketchedDrive { capacity, held, kept_off: [true, false, false] }
}

test "of two kept-off copies that are all a team has, one stays" {
  first =
    with_first_kept_off([each(sketch.Held.current, sketch.Held.stale(1)), :nothing, :nothing], 9)
  expect steps_for([2, 0, 0], [first, with_first_kept_off([:current, :nothing, :nothing], 9)])
    == ["remove 0 on 0"]
}

test "the copy that may stay isn't given up for a kept-off one, even to close a gap" {
  drives: List<SketchedDrive> = [
    holding([:current, :nothing, :nothing], 3),
    with_first_kept_off([:current, :nothing, :nothing], 2),
  ]

  expect steps_for([2, 3, 0], drives) == ["remove 0 on 1"]
}

test "a gap gets room before the stand-in for a kept-off copy does" {
  drives: List<SketchedDrive> = [
    with_first_kept_off([:current, :nothing, :nothing], 2),
    SketchedDrive { capacity: 3 },
  ]

  expect steps_for([2, 3, 0], drives) == ["write 1 on 1"]
}

test "a kept-off copy changes places with another document" {
  drives: List<SketchedDrive> = [
    with_first_kept_off([:current, :nothing, :nothing], 5),
    holding([:nothing, :current, :nothing], 3),
  ]

  expect steps_for([2, 3, 0], drives)
    == ["write 1 on 0", "remove 1 on 1", "write 0 on 1", "remove 0 on 0"]
}

test "a kept-off copy stands in while a full drive's stale one is replaced" {
  drives: List<SketchedDrive> = [
    with_first_kept_off([:current, :nothing, :nothing], 2),
    holding([:stale(2), :nothing, :nothing], 2),
  ]

  expect steps_for([2, 0, 0], drives) == ["remove 0 on 1", "write 0 on 1", "remove 0 on 0"]
}

fn Sketch.allows(self, step: Step) -> Bool {
  var trial = copy self
  trial.apply(step)
}

// A kept-off copy stays only if it was relied on, and no free room would change that.
fn expect_none_left_needlessly(start: Sketch) {
  model = after_plan(start)
  for drive, listed in model.drives {
    for document in 0..3 {
      if not listed.kept_off[document] or listed.held[document] == :nothing { continue }
      var filled = copy model
      for other in 0..model.drives.size {
        _ = filled.apply(Step { action: :write, document, drive: other })
      }

      // Two kept-off copies can each be spare at the start, though one has to stay.
      var alone = copy start
      for other, there in start.drives {
        if other != drive and there.kept_off[document] {
          alone.drives[other].held[document] = :nothing
        }
      }

      removal = Step { action: :remove, document, drive }
      expect not alone.allows(removal) and not filled.allows(removal)
    }
  }

  expect plan(model.placement()).now.steps.is_empty()
}

test "no kept-off copy is left that could be removed" (start: Sketch) {
  expect_none_left_needlessly(start)
}

test "on 2,000 randomly filled towers, no kept-off copy is left that could be removed" {
  var rng = random.new(7)
  for _ in 0..2000 {
    var start = random_empty_tower(edit rng)
    for edit drive in start.drives {
      drive.is_attached = rng.below(5) > 0
      for document in 0..3 {
        drive.kept_off[document] = rng.below(3) == 0
        drive.held[document] = match rng.below(5) {
          0 => :stale(1 + rng.below(5))
          1 | 2 => :current
          else => :nothing
        }
      }
    }

    expect_none_left_needlessly(start)
  }
}

// The first document has both a kept-off copy and a permitted one, and no drive has much room.
fn random_tight_tower(edit rng: random.Rng) -> Sketch {
  sizes = [1 + rng.below(3), 1 + rng.below(3), 1 + rng.below(3)]
  ways = [sketch.Access.direct, :direct, :closed, :by_stairs]
  var drives = List<SketchedDrive>()
  for at in 0..3 + rng.below(2) {
    var drive = SketchedDrive {
      capacity: rng.below(4),
      access: [ways[rng.below(4)], ways[rng.below(4)]],
    }

    for document in 0..3 {
      is_given = document == 0 and at < 2
      drive.kept_off[document] = if is_given { at == 0 } else { rng.below(6) == 0 }
      if is_given or rng.below(4) == 0 {
        drive.held[document] = :current
        drive.capacity += sizes[document]
      }
    }

    drives.push(drive)
  }

  rng.shuffle(edit drives)
  var start = sketch.of_sizes(sizes, drives)
  for edit document in start.documents {
    if rng.below(2) == 0 { document.teams[rng.below(2)] = false }
  }

  start
}

fn Sketch.has_kept_off_copy(self, document: Size) -> Bool {
  @drives.any(drive => drive.kept_off[document] and drive.held[document] != :nothing)
}

// Tries every series of safe steps, for one that leaves no gap and no kept-off copy.
fn could_end_well(start: Sketch) -> Bool {
  var seen = Set.of([start]), waiting: List<Sketch> = [start]
  while waiting.pop() is some(model) {
    if model.gaps().is_empty()
        and not [0, 1, 2].any(document => model.has_kept_off_copy(document)) {
      return true
    }

    for slot in 0..3 * model.drives.size {
      for action in placement.Action.all {
        var next = copy model
        if next.apply(Step { action, document: slot % 3, drive: slot / 3 }) and seen.add(next) {
          waiting.push(next)
        }
      }
    }
  }

  false
}

test "on 5,000 tight towers, no permitted copy is given up for a kept-off one if all could end well" {
  set_time_limit(120s)
  var rng = random.new(7)
  for _ in 0..5000 {
    start = random_tight_tower(edit rng)
    model = after_plan(start)
    for document in 0..3 {
      if not model.has_kept_off_copy(document) { continue }
      for at, drive in start.drives {
        was_removed =
          drive.held[document] != :nothing and model.drives[at].held[document] == :nothing
        if was_removed and not drive.kept_off[document] { expect not could_end_well(start) }
      }
    }
  }
}

test "one kept-off copy is evicted early, though evicting another would cost a gap" {
  drives: List<SketchedDrive> = [
    with_first_kept_off([:current, :nothing, :nothing], 2),
    SketchedDrive { ..holding([:current, :nothing, :nothing], 2), access: [:direct, :closed] },
    SketchedDrive { capacity: 2, access: [:closed, :direct] },
    SketchedDrive {
      ..holding([:nothing, :nothing, :current], 1),
      access: [:direct, :closed],
      kept_off: [false, false, true],
    },
  ]

  var start = sketch.of_sizes([2, 2, 1], drives)
  for document in [1, 2] { start.documents[document].teams = [true, false] }
  expect described(plan(start.placement()).now.steps)
    == ["write 0 on 2", "remove 0 on 0", "write 1 on 0"]
}
