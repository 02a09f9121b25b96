// An eviction is the removal of a kept-off copy. If a team relies on that copy, it needs a stand-in
// on another drive first, and so competes with the gaps for room.
import ./placement { Placement, Step }
import ./proposal { Failures, Proposal }

// Returns the removal of each kept-off copy on an attached drive, whether or not it's allowed yet.
pub fn pending(placement: Placement) -> List<Step> {
  var steps = List<Step>()
  for drive, stock in placement.stocks {
    if not stock.is_attached { continue }
    for document in 0..placement.sizes.size {
      if placement.has_kept_off_copy(document, drive) {
        steps.push(Step { action: :remove, document, drive })
      }
    }
  }

  steps
}

// Begins a proposal with each eviction that needs no stand-in, and then with the `early` ones.
// Otherwise a permitted copy could be taken for the spare one, and be removed instead.
pub fn before_gaps(start: Placement, early: [Step]) -> Proposal {
  // These failures aren't passed on, since an eviction makes new room.
  var proposal = Proposal { outcome: start }, failures = Failures()
  for removal in pending(start) { _ = proposal.offer(removal) }
  evict(edit proposal, early, edit failures)
  proposal
}

// The rest get the room that the gaps have left.
pub fn after_gaps(edit proposal: Proposal, edit failures: Failures) {
  evict(edit proposal, pending(proposal.outcome), edit failures)
}

// Removes each of these copies for which stand-ins can be found.
fn evict(edit proposal: Proposal, removals: [Step], edit failures: Failures) {
  for step in removals {
    proposal.move_copy(step.document, step.drive, :move_copies, edit failures)
  }
}

// Whether the proposal removes a permitted copy of the document, which can trap a kept-off one.
pub fn gives_up_permitted_copy(proposal: Proposal, document: Size) -> Bool {
  proposal.steps.any(
    step => step.action == :remove
      and step.document == document
      and not proposal.outcome.tower.is_kept_off(document, step.drive)
  )
}
