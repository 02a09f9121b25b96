// Packing drives exactly is too hard in general, so this tries several strategies and keeps the
// best. The seed is fixed, so that an update does what its preview showed.
import random
import ./eviction
import ./placement { Need, Placement, Step }
import ./proposal { Failures, Proposal }
import ./tower

// Who gets room first: these evictions, then the gaps in this order, and then any other evictions.
data Strategy { early_evictions: List<Step> = [], gaps: List<Need> }

// Lower is better, and each field outranks those after it.
data Cost is Ordered { everyday_gaps: Int, gaps: Int, kept_off_copies: Int, steps: Int }

// A strategy, and what came of it.
data Attempt { strategy: Strategy, proposal: Proposal, cost: Cost }

pub fn best_proposal(start: Placement) -> Proposal {
  var gaps =
    start.gaps().filter(gap => start.reach(gap).any(drive => start.stocks[drive].is_attached))

  // At first, a gap that few drives can close goes ahead, before another takes its room.
  gaps.sort_by(gap => (start.reach(gap).size, start.sizes[gap.document]))
  var best = attempt(start, Strategy { gaps })
  if not best.proposal.steps.is_empty() {
    vary_gap_order(start, edit best)
    vary_early_evictions(start, edit best)
  }

  best.proposal
}

fn attempt(start: Placement, take strategy: Strategy) -> Attempt {
  var proposal = eviction.before_gaps(start, strategy.early_evictions), failures = Failures()
  for gap in strategy.gaps {
    if proposal.outcome.covers(gap) { continue }
    _ = proposal.place(gap, :move_copies, none, edit failures)
  }

  eviction.after_gaps(edit proposal, edit failures)
  for drive, stock in start.stocks {
    if not stock.is_attached { continue }
    _ = proposal.make_room(drive, 0, :move_copies, edit failures)  // It may have begun overfull.
    proposal.clear_stale_copies(drive)
  }

  cost = cost_of(proposal, strategy.gaps)
  Attempt { strategy, proposal, cost }
}

fn cost_of(proposal: Proposal, gaps: [Need]) -> Cost {
  open = gaps.filter(gap => not proposal.outcome.covers(gap))
  Cost {
    everyday_gaps: open.count(is_everyday),
    gaps: open.size,
    kept_off_copies: eviction.pending(proposal.outcome).size,
    steps: proposal.steps.size,
  }
}

// A team that lacks a document even when nothing is lost is the worst off.
fn is_everyday(gap: Need) -> Bool { gap.scenario == tower.no_loss }

// Returns whether the other attempt was better, and so has replaced this one.
fn Attempt.improve_with(edit self, take other: Attempt) -> Bool {
  is_better = other.cost < @cost
  if is_better { self = other }
  is_better
}

// The orders that retries take in turn. Each breaks its ties at random.
type GapOrder =
  | everyday_and_small_first  // gaps with no loss count for most, and more small documents fit
  | still_open_first          // those that the best attempt so far has left
  | shuffled

fn vary_gap_order(start: Placement, edit best: Attempt) {
  var gaps = copy best.strategy.gaps, rng = random.new(1)
  for round in 0..retries(gaps.size) {
    if best.cost.gaps == 0 { break }
    rng.shuffle(edit gaps)
    match GapOrder.all[round % GapOrder.all.size] {
      :everyday_and_small_first =>
        gaps.sort_by(gap => (not is_everyday(gap), start.sizes[gap.document]))
      :still_open_first => gaps.sort_by(gap => best.proposal.outcome.covers(gap))
      :shuffled => {}
    }

    _ = best.improve_with(attempt(start, Strategy { gaps }))
  }
}

// Closing the gaps can trap a kept-off copy, by taking the room for its stand-in or by removing a
// permitted copy. So this tries evicting early all of those that were left.
fn vary_early_evictions(start: Placement, edit best: Attempt) {
  left = eviction.pending(best.proposal.outcome)
  if left.is_empty() { return }
  all_early = attempt(start, Strategy { ..best.strategy, early_evictions: left })
  trapped = left.filter(
    removal => all_early.proposal.steps.has(removal)
      and eviction.gives_up_permitted_copy(best.proposal, removal.document)
  )
  if best.improve_with(all_early) { return }

  // Some may cost a gap, so each that outlasted a permitted copy gets a try of its own. Each try
  // goes through the gaps, and through every need for each document that's left to evict.
  needs_per_attempt =
    best.strategy.gaps.size + left.sum(removal => start.needs_for(removal.document).size)
  for removal in trapped.first_items(retries(needs_per_attempt)) {
    early_evictions = best.strategy.early_evictions + [removal]
    _ = best.improve_with(attempt(start, Strategy { ..best.strategy, early_evictions }))
  }
}

// These trade better plans against waiting. Nothing in the spec fixes them, but a change to any
// would change some plans.
const retry_budget = 200_000  // needs to go through in all, so that a large tower gets fewer tries
const fewest_retries = 3  // even the largest gets one for each GapOrder
const most_retries = 60  // a small tower with a gap that can't be closed stops short of the budget

// This limits the attempts and not the time, since a need takes far longer when drives are crowded,
// and one plan takes several searches. An update of a large tower has taken 91 seconds.
fn retries(needs_per_attempt: Size) -> Int {
  (retry_budget / (needs_per_attempt + 1)).clamp(fewest_retries, most_retries)
}
