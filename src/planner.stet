// Chooses the steps that close gaps. It only proposes them: each goes through Placement.apply,
// which holds the rules, so a mistake here can leave a gap open but can't lose a copy or overfill a
// drive.
import ./placement { Need, Placement, Step }

// Some steps, and the placement that they lead to.
pub data Draft { outcome: Placement, steps: List<Step> = [] }

// Returns steps that the attached drives allow, in the order that they have to be taken.
pub fn plan(start: Placement) -> Draft {
  var draft = Draft { outcome: start }

  // One step can make way for another. Each search that finds any closes a gap or clears up a
  // drive, and undoes neither, so this ends.
  loop {
    found = search(draft.outcome)
    if found.steps.is_empty() { return draft }
    draft = Draft { outcome: found.outcome, steps: draft.steps + found.steps }
  }
}

fn search(start: Placement) -> Draft {
  // A gap that few drives can close goes first, before another takes its room.
  gaps = start.gaps().sorted_by(gap => (start.reach(gap).size, start.sizes[gap.document]))
  attempt(start, gaps)
}

fn attempt(start: Placement, gaps: [Need]) -> Draft {
  var draft = Draft { outcome: start }
  for gap in gaps {
    if not draft.outcome.covers(gap) { _ = draft.place(gap) }
  }

  for drive in 0..start.stocks.size { draft.clear_stale_copies(drive) }
  draft
}

// Takes the step if the rules allow it, and returns whether they do.
fn Draft.offer(edit self, step: Step) -> Bool {
  if not @outcome.apply(step) { return false }
  @steps.push(step)
  true
}

// Writes a copy that meets the need, on the drive where it closes the most gaps.
fn Draft.place(edit self, need: Need) -> Bool {
  document = need.document
  drives =
    @outcome.reach(need).filter(drive => @outcome.allows(Step { action: :write, document, drive }))
  if drives.is_empty() { return false }

  wanted = @outcome.gaps_in(document)
  for drive in drives.sorted_by(drive => rank(@outcome, document, wanted, drive)) {
    if @offer(Step { action: :write, document, drive }) { return true }
  }

  false
}

// Lower is better. Among drives that meet as many needs, one with a stale copy has to be written
// anyway, and the emptiest leaves the most room for later versions.
fn rank(placement: Placement, document: Size, wanted: [Need], drive: Size) -> (Int, Bool, Int) {
  met = wanted.count(need => placement.reach(need).has(drive))
  (-met, placement.slot(document, drive) is :empty, -placement.stocks[drive].room())
}

// A stale copy misleads whoever opens it, so it's replaced even where that closes no gap. If the
// old and the new don't fit together, the old one goes first, provided that nobody relies on it.
fn Draft.clear_stale_copies(edit self, drive: Size) {
  for document in 0..@outcome.sizes.size {
    if @outcome.slot(document, drive) is not :stale(_) { continue }
    write = Step { action: :write, document, drive }
    if not @offer(write) and @offer(Step { ..write, action: :remove }) { _ = @offer(write) }
  }
}
