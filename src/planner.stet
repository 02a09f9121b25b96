// Chooses the steps that close gaps. It only proposes them: each goes through Placement.apply,
// which holds the rules, so a mistake here can leave a gap open but can't lose a copy or overfill a
// drive.
import random
import ./eviction
import ./tower
import ./placement { Need, Placement, Step }
import ./proposal { Failures, Proposal }

pub data Plan {
  now: Proposal,    // what the attached drives allow, in the order that it has to be done
  later: Proposal,  // what would be left to do after that, with every drive attached
}

pub fn plan(start: Placement) -> Plan {
  // The attached drives get their share of a plan for the whole tower first. Otherwise one could
  // fill up with documents that an absent drive might hold, and leave out those that only it can.
  var share = Proposal { outcome: start }
  if not start.stocks.all(stock => stock.is_attached) {
    for step in plan_for_every_drive(start).steps {
      if step.action == :write { _ = share.offer(step) }
    }
  }

  now = complete(start, without_waste(start, share))
  Plan { now, later: plan_for_every_drive(now.outcome) }
}

fn plan_for_every_drive(start: Placement) -> Proposal {
  supposed = start.with_every_drive_attached()
  complete(supposed, Proposal { outcome: supposed })
}

fn complete(start: Placement, take begun: Proposal) -> Proposal {
  var proposal = begun

  // One step can make way for another. Each search that finds any closes a gap or clears up a
  // drive, and undoes neither, so this ends.
  loop {
    found = search(proposal.outcome)
    if found.steps.is_empty() { return proposal }
    proposal =
      without_waste(start, Proposal { outcome: found.outcome, steps: proposal.steps + found.steps })
  }
}

// A later choice can make an earlier step pointless, as when a new copy is then moved. This leaves
// out such steps, unless others depend on them.
fn without_waste(start: Placement, take proposal: Proposal) -> Proposal {
  var best = proposal
  for (document, drive) in Set.of(best.steps.map(step => (step.document, step.drive))) {
    if not could_stay(start, best.outcome, document, drive) { continue }
    others = best.steps.filter(step => step.document != document or step.drive != drive)
    var shorter = Proposal { outcome: start }
    if others.all(step => shorter.offer(step)) { best = shorter }
  }

  best
}

// Whether the outcome would be as good if this slot were left as it began.
fn could_stay(start: Placement, outcome: Placement, document: Size, drive: Size) -> Bool {
  if start.has_kept_off_copy(document, drive) { return false }
  match start.slot(document, drive) {
    :stale(_) => false
    :current(size) =>
      outcome.slot(document, drive) is :current(_) or size <= outcome.stocks[drive].room()
    :empty => outcome.is_redundant(document, drive)
  }
}

// Packing drives exactly is too hard in general, so this tries the gaps in several orders and keeps
// the best. The seed is fixed, so that an update does what its preview showed.
fn search(start: Placement) -> Proposal {
  var gaps =
    start.gaps().filter(gap => start.reach(gap).any(drive => start.stocks[drive].is_attached))

  // At first, a gap that few drives can close goes ahead, before another takes its room.
  gaps.sort_by(gap => (start.reach(gap).size, start.sizes[gap.document]))
  var best = attempt(start, gaps), rng = random.new(1)
  if best.steps.is_empty() { return best }

  var best_cost = cost(best, gaps), best_order = copy gaps
  for round in 0..retries(gaps.size) {
    if best_cost.gaps == 0 { break }
    rng.shuffle(edit gaps)
    match round % 3 {
      0 => gaps.sort_by(gap => (not is_everyday(gap), start.sizes[gap.document]))
      1 => gaps.sort_by(gap => best.outcome.covers(gap))
      else => {}
    }

    proposal = attempt(start, gaps)
    proposal_cost = cost(proposal, gaps)
    if proposal_cost < best_cost {
      best = proposal
      best_cost = proposal_cost
      best_order = copy gaps
    }
  }

  with_early_evictions(start, best_order, best)
}

// A proposal can trap a kept-off copy, by taking the room for its stand-in or by removing a
// permitted copy. So this tries again, and first evicts those that were left.
fn with_early_evictions(start: Placement, gaps: [Need], take found: Proposal) -> Proposal {
  left = eviction.pending(found.outcome)
  if left.is_empty() { return found }
  all_first = attempt(start, gaps, left)
  if cost(all_first, gaps) < cost(found, gaps) { return all_first }

  // Some may cost a gap, so each that outlasted a permitted copy gets a try of its own.
  trapped = left.filter(
    step => all_first.steps.has(step) and eviction.gives_up_permitted_copy(found, step.document)
  )
  work = gaps.size + left.sum(step => start.needs_for(step.document).size)
  var best = found, early = List<Step>()
  for step in trapped.first_items(retries(work)) {
    early.push(step)
    proposal = attempt(start, gaps, early)
    if cost(proposal, gaps) < cost(best, gaps) { best = proposal } else { _ = early.pop() }
  }

  best
}

// A large tower gets fewer tries, which keeps its search to seconds.
fn retries(need_count: Size) -> Int { (200_000 / (need_count + 1)).clamp(3, 60) }

// A team that lacks a document even when nothing is lost is the worst off.
fn is_everyday(gap: Need) -> Bool { gap.scenario == tower.no_loss }

data Cost is Ordered { everyday_gaps: Int, gaps: Int, kept_off_copies: Int, steps: Int }

fn cost(proposal: Proposal, gaps: [Need]) -> Cost {
  open = gaps.filter(gap => not proposal.outcome.covers(gap))
  Cost {
    everyday_gaps: open.count(is_everyday),
    gaps: open.size,
    kept_off_copies: eviction.pending(proposal.outcome).size,
    steps: proposal.steps.size,
  }
}

// The `early` evictions get room for their stand-ins before the gaps get any.
fn attempt(start: Placement, gaps: [Need], early: [Step] = []) -> Proposal {
  var proposal = eviction.before_gaps(start, early), failures = Failures()
  for gap in gaps {
    if not proposal.outcome.covers(gap) {
      _ = proposal.place(gap, :move_copies, none, edit failures)
    }
  }

  eviction.after_gaps(edit proposal, edit failures)
  for drive, stock in start.stocks {
    if not stock.is_attached { continue }
    _ = proposal.make_room(drive, 0, :move_copies, edit failures)  // It may have begun overfull.
    proposal.clear_stale_copies(drive)
  }

  proposal
}
