// The moves that a plan is made of. Each step goes through Placement.apply, which holds the rules.
import ./placement { Need, Placement, Step, Stock }

// Some steps, and the placement that they lead to.
pub data Proposal { outcome: Placement, steps: List<Step> = [] }

// How far to go to make room on a drive. Each level includes those before it.
pub type Effort = use_free_room | remove_spares | move_copies

// The smallest size that each effort has failed to make room for, by drive. It saves trying a full
// drive again for every gap. It goes out of date as room is made, so it isn't kept for long.
pub type Failures = Map<(Size, Effort), Size>

// Takes the step if the rules allow it, and returns whether they do.
pub fn Proposal.offer(edit self, step: Step) -> Bool {
  if not @outcome.apply(step) { return false }
  @steps.push(step)
  true
}

// Writes a copy that meets the need, with the least effort that will do. If it's to stand in for
// another copy, `leaving` is that one's drive.
pub fn Proposal.place(
  edit self,
  need: Need,
  limit: Effort,
  leaving: Size?,
  edit failures: Failures,
) -> Bool {
  document = need.document
  size = @outcome.sizes[document]
  for effort in Effort.all[..=Int(limit)] {
    drives = @outcome.reach(need).filter(
      drive => drive != leaving
        and may_make_room(@outcome, drive, size, effort, failures)
        and not @outcome.tower.is_kept_off(document, drive)
    )
    if drives.is_empty() { continue }

    wanted = if leaving is some(drive) {
      @outcome.relying_on(document, drive)
    } else {
      @outcome.gaps_in(document)
    }

    for drive in drives.sorted_by(drive => rank(@outcome, document, wanted, drive)) {
      if @make_room(drive, size, effort, edit failures) {
        if not @offer(Step { action: :write, document, drive }) { panic("room was just made") }
        return true
      }
    }
  }

  false
}

// Lower is better. Among drives that meet as many needs, one with a stale copy has to be written
// anyway, and the emptiest leaves the most room for later versions.
fn rank(placement: Placement, document: Size, wanted: [Need], drive: Size) -> (Int, Bool, Int) {
  met = wanted.count(need => placement.reach(need).has(drive))
  (-met, placement.slot(document, drive) is :empty, -placement.stocks[drive].room())
}

fn may_make_room(
  placement: Placement,
  drive: Size,
  size: Size,
  effort: Effort,
  failures: Failures,
) -> Bool {
  stock = placement.stocks[drive]
  if not stock.is_attached { return false }
  if size <= stock.room() { return true }
  if effort == :use_free_room or size > stock.capacity - stock.other_bytes { return false }
  if failures.get((drive, effort)) is some(failed) { size < failed } else { true }
}

// Frees enough of the drive for `size` more bytes, or else changes nothing.
pub fn Proposal.make_room(
  edit self,
  drive: Size,
  size: Size,
  effort: Effort,
  edit failures: Failures,
) -> Bool {
  if size <= @outcome.stocks[drive].room() { return true }
  if not may_make_room(@outcome, drive, size, effort, failures) { return false }

  var trial = copy self
  for is_moving in [false, true] {
    if is_moving and effort != :move_copies { break }
    for document in removal_order(trial.outcome.stocks[drive]) {
      if is_moving {
        trial.move_copy(document, drive, :remove_spares, edit failures)
      } else {
        _ = trial.offer(Step { action: :remove, document, drive })
      }

      if size <= trial.outcome.stocks[drive].room() {
        self = trial
        return true
      }
    }
  }

  failures[(drive, effort)] = size
  false
}

// Stale copies go first, and then large ones, so that few current copies have to.
fn removal_order(stock: Stock) -> List<Size> {
  var documents = List<Size>()
  for document, slot in stock.slots {
    if slot is not :empty { documents.push(document) }
  }

  documents.sorted_by(
    document => (stock.slots[document] is :current(_), -stock.slots[document].size())
  )
}

// Gives everyone who relies on this copy another one and then removes it, or else changes nothing.
pub fn Proposal.move_copy(
  edit self,
  document: Size,
  drive: Size,
  limit: Effort,
  edit failures: Failures,
) {
  var trial = copy self
  for need in @outcome.needs_for(document) {
    if not trial.outcome.relies_on(need, drive) { continue }
    if not trial.place(need, limit, drive, edit failures) { return }
  }

  if trial.offer(Step { action: :remove, document, drive }) { self = trial }
}

// A stale copy misleads whoever opens it, so it's replaced even where that closes no gap. If the
// old and the new don't fit together, the old one goes first, provided that nobody relies on it.
pub fn Proposal.clear_stale_copies(edit self, drive: Size) {
  for document in 0..@outcome.sizes.size {
    if @outcome.slot(document, drive) is not :stale(_) { continue }
    write = Step { action: :write, document, drive }
    if not @offer(write) and @offer(Step { ..write, action: :remove }) { _ = @offer(write) }
  }
}
