// Chooses the steps that close gaps. It only proposes them: each goes through Placement.apply,
// which holds the rules, so a mistake here can leave a gap open but can't lose a copy or overfill a
// drive.
import ./placement { Placement }
import ./proposal { Proposal }
import ./search

pub data Plan {
  now: Proposal,    // what the attached drives allow, in the order that it has to be done
  later: Proposal,  // what would be left to do after that, with every drive attached
}

pub fn plan(start: Placement) -> Plan {
  // The attached drives get their share of a plan for the whole tower first. Otherwise one could
  // fill up with documents that an absent drive might hold, and leave out those that only it can.
  var share = Proposal { outcome: start }
  if not start.stocks.all(stock => stock.is_attached) {
    for step in plan_for_every_drive(start).steps {
      if step.action == :write { _ = share.offer(step) }
    }
  }

  now = complete(start, without_waste(start, share))
  Plan { now, later: plan_for_every_drive(now.outcome) }
}

fn plan_for_every_drive(start: Placement) -> Proposal {
  supposed = start.with_every_drive_attached()
  complete(supposed, Proposal { outcome: supposed })
}

fn complete(start: Placement, take begun: Proposal) -> Proposal {
  var proposal = begun

  // One step can make way for another. Each search that finds any closes a gap or clears up a
  // drive, and undoes neither, so this ends.
  loop {
    found = search.best_proposal(proposal.outcome)
    if found.steps.is_empty() { return proposal }
    proposal =
      without_waste(start, Proposal { outcome: found.outcome, steps: proposal.steps + found.steps })
  }
}

// A later choice can make an earlier step pointless, as when a new copy is then moved. This leaves
// out such steps, unless others depend on them.
fn without_waste(start: Placement, take proposal: Proposal) -> Proposal {
  var best = proposal
  for (document, drive) in Set.of(best.steps.map(step => (step.document, step.drive))) {
    if not could_stay(start, best.outcome, document, drive) { continue }
    others = best.steps.filter(step => step.document != document or step.drive != drive)
    var shorter = Proposal { outcome: start }
    if others.all(step => shorter.offer(step)) { best = shorter }
  }

  best
}

// Whether the outcome would be as good if this slot were left as it began.
fn could_stay(start: Placement, outcome: Placement, document: Size, drive: Size) -> Bool {
  if start.has_kept_off_copy(document, drive) { return false }
  match start.slot(document, drive) {
    :stale(_) => false
    :current(size) =>
      outcome.slot(document, drive) is :current(_) or size <= outcome.stocks[drive].room()
    :empty => outcome.is_redundant(document, drive)
  }
}
