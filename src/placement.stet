// Which drive holds which document, where that leaves a team without one, and which steps are safe.
import ./tower { Tower }

// What a drive holds under a document's name. A copy is current only if it matched the master, in a
// reading that hasn't expired. Any other is stale, even if it's damaged or unreadable.
pub type Slot = empty | stale(size: Size) | current(size: Size)

pub fn Slot.size(self) -> Size {
  match self {
    :empty => 0
    :stale(size) | :current(size) => size
  }
}

// What's known of one drive.
pub type Stock {
  pub readonly is_attached: Bool,  // whether it was read in this run, and can be changed
  pub readonly capacity: Size,
  pub readonly other_bytes: Size,  // what's on it besides the documents
  pub readonly slots: List<Slot>,  // one for each document
  pub readonly used: Int,
}
  claim @used == @other_bytes + @slots.sum(slot => slot.size())

pub fn Stock.new(
  is_attached: Bool,
  capacity: Size,
  other_bytes: Size,
  take slots: List<Slot>,
) -> Stock {
  used = other_bytes + slots.sum(slot => Int(slot.size()))
  Stock { is_attached, capacity, other_bytes, slots, used }
}

pub fn Stock.room(self) -> Int { @capacity - @used }

fn Stock.put(edit self, document: Size, slot: Slot) {
  @used += slot.size() - @slots[document].size()
  @slots[document] = slot
}

// A team's need for a document in a scenario, each given by its position in the tower.
pub data Need { document: Size, team: Size, scenario: Size }

// A write puts a current copy on the drive, in place of any stale one.
pub type Action = write | remove
pub data Step { action: Action, document: Size, drive: Size }

pub type Placement {
  pub readonly tower: Frozen<Tower>,
  pub readonly sizes: List<Size>,    // of each document's master
  pub readonly stocks: List<Stock>,  // one for each drive
}
  claim @sizes.size == @tower.documents.size
  claim @stocks.size == @tower.drives.size
  claim every stock in @stocks { stock.slots.size == @sizes.size }

pub fn Placement.new(
  take tower: Tower,
  take sizes: List<Size>,
  take stocks: List<Stock>,
) -> Placement {
  require sizes.size == tower.documents.size, stocks.size == tower.drives.size
  require every stock in stocks { stock.slots.size == sizes.size }

  Placement { tower: Frozen.of(tower), sizes, stocks }
}

// This is only for looking ahead. A step that's really taken is judged by the real placement.
pub fn Placement.with_every_drive_attached(self) -> Placement {
  Placement { ..self, stocks: @stocks.map(stock => Stock { ..stock, is_attached: true }) }
}

pub fn Placement.slot(self, document: Size, drive: Size) -> Slot { @stocks[drive].slots[document] }

pub fn Placement.reach(self, need: Need) -> [Size] { @tower.reach[need.team][need.scenario] }

// Whether the slot holds a copy, current or stale, of a document that's kept off the drive. Only
// these can be planned for. The record may know of more, as `keep_off.known_copies` explains.
pub fn Placement.has_kept_off_copy(self, document: Size, drive: Size) -> Bool {
  @slot(document, drive) is not :empty and @tower.is_kept_off(document, drive)
}

pub spec fn Placement.is_listed(self, need: Need) -> Bool {
  need.document < @tower.documents.size
    and @tower.documents[need.document].teams.has(need.team)
    and need.scenario < @tower.scenarios.size
}

pub spec fn Placement.has_current_copy(self, need: Need) -> Bool {
  need.document < @sizes.size
    and need.team < @tower.teams.size
    and need.scenario < @tower.scenarios.size
    and any drive in @tower.reach[need.team][need.scenario] {
      @stocks[drive].slots[need.document] is :current(_)
    }
}

spec fn Placement.has_any_copy(self, need: Need) -> Bool {
  need.document < @sizes.size
    and need.team < @tower.teams.size
    and need.scenario < @tower.scenarios.size
    and any drive in @tower.reach[need.team][need.scenario] {
      @stocks[drive].slots[need.document] is not :empty
    }
}

pub fn Placement.covers(self, need: Need) -> Bool {
  @reach(need).any(drive => @slot(need.document, drive) is :current(_))
}

// Returns the needs that no current copy meets, in order of document, team and scenario.
pub fn Placement.gaps(self) -> List<Need> {
  // Every gap is found, and nothing else.
  claim every need: Need {
    result.has(need) == (@is_listed(need) and not @has_current_copy(need))
  }

  var gaps = List<Need>()
  for document in 0..@sizes.size {
    invariant every need: Need {
      gaps.has(need)
        == (need.document < document and @is_listed(need) and not @has_current_copy(need))
    }

    gaps.append(@gaps_in(document))
  }

  gaps
}

pub fn Placement.gaps_in(self, document: Size) -> List<Need> {
  claim every need: Need {
    result.has(need)
      == (need.document == document and @is_listed(need) and not @has_current_copy(need))
  }

  @needs_for(document).filter(need => not @covers(need))
}

pub fn Placement.needs_for(self, document: Size) -> List<Need> {
  claim every need: Need {
    result.has(need) == (need.document == document and @is_listed(need))
  }

  teams = @tower.documents[document].teams
  var needs = List<Need>()
  for at, team in teams {
    invariant every need: Need {
      needs.has(need)
        == (need.document == document
          and teams[..at].has(need.team)
          and need.scenario < @tower.scenarios.size)
    }

    spec earlier = needs
    for scenario in 0..@tower.scenarios.size {
      invariant every need: Need {
        needs.has(need)
          == (earlier.has(need)
            or (need.document == document and need.team == team and need.scenario < scenario))
      }

      needs.push(Need { document, team, scenario })
    }
  }

  needs
}

// Returns the needs that would be at risk without this copy, whether it's current or stale. Only a
// copy on an attached drive can stand in for it, as any other may have been lost since it was read.
pub fn Placement.relying_on(self, document: Size, drive: Size) -> List<Need> {
  @needs_for(document).filter(need => @relies_on(need, drive))
}

pub fn Placement.relies_on(self, need: Need, drive: Size) -> Bool {
  @reach(need).has(drive)
    and not @reach(need).any(other => @can_stand_in(other, need.document, drive))
}

pub fn Placement.can_stand_in(self, other: Size, document: Size, drive: Size) -> Bool {
  other != drive and @stocks[other].is_attached and @slot(document, other) is :current(_)
}

// Returns drives that are enough to allow a removal, so that staff know which to attach together.
pub fn Placement.stand_ins_for(self, step: Step) -> List<Size> {
  var drives = List<Size>()
  for need in @needs_for(step.document) {
    reach = @reach(need)
    if not reach.has(step.drive) or drives.any(drive => reach.has(drive)) { continue }
    drives.push(
      reach.first_where(other => @can_stand_in(other, step.document, step.drive))
        else panic("the removal is allowed")
    )
  }

  drives
}

// Whether there would be no more gaps without this copy. That isn't enough to allow its removal.
pub fn Placement.is_redundant(self, document: Size, drive: Size) -> Bool {
  @slot(document, drive) is not :current(_)
    or @relying_on(document, drive).all(
      need => @reach(need).any(other => other != drive and @slot(document, other) is :current(_))
    )
}

// Whether a team that uses this copy has no current one with room for the next version beside it.
pub fn Placement.is_hard_to_replace(self, document: Size, drive: Size) -> Bool {
  // Staff are never asked to make room for a document that won't be written there.
  claim if result {
    not @tower.documents[document].keep_off.has(@tower.drives[drive].name)
  }

  if @tower.is_kept_off(document, drive) { return false }
  :current(bytes) = @slot(document, drive) else return false
  bytes > @stocks[drive].room() and @needs_for(document).any(need => {
    reach = @reach(need)
    reach.has(drive)
      and not reach.any(
        other => @slot(document, other) is :current(_)
          and bytes <= @stocks[other].room()
          and not @tower.is_kept_off(document, other)
      )
  })
}

pub fn Placement.allows(self, step: Step) -> Bool {
  spec stock = @stocks[step.drive]

  // A drive that isn't attached is never changed.
  claim if result { stock.is_attached }

  // A document is never written to a drive that it's kept off.
  claim if result and step.action == :write {
    not @tower.documents[step.document].keep_off.has(@tower.drives[step.drive].name)
  }

  // The old copy stays until the new one is verified, so both have to fit.
  claim if result and step.action == :write {
    stock.other_bytes + stock.slots.sum(slot => slot.size()) + @sizes[step.document]
      <= stock.capacity
  }

  // Everyone who could reach a removed copy can reach a current one that was read in this run.
  claim if result and step.action == :remove {
    every need: Need {
      if need.document == step.document and @is_listed(need) and @reach(need).has(step.drive) {
        any other in @reach(need) {
          other != step.drive
            and @stocks[other].is_attached
            and @slot(need.document, other) is :current(_)
        }
      }
    }
  }

  slot = @slot(step.document, step.drive)
  @stocks[step.drive].is_attached and match step.action {
    :write => slot is not :current(_)
      and @sizes[step.document] <= @stocks[step.drive].room()
      and not @tower.is_kept_off(step.document, step.drive)
    :remove =>
      slot is not :empty and not @needs_for(step.document).any(need => @relies_on(need, step.drive))
  }
}

// Takes the step if it's allowed, and returns whether it was.
pub fn Placement.apply(edit self, step: Step) -> Bool {
  claim result == (old self).allows(step)

  // No step opens a gap, or takes a team's last copy even if that one is stale.
  claim every need: Need {
    if (old self).is_listed(need) and (old self).has_current_copy(need) { @has_current_copy(need) }
  }

  claim every need: Need {
    if (old self).is_listed(need) and (old self).has_any_copy(need) { @has_any_copy(need) }
  }

  // No drive goes over its capacity, and one that was already over doesn't get any fuller.
  claim @stocks.size == (old @stocks).size
  claim every drive, stock in old @stocks { @stocks[drive].used <= max(stock.capacity, stock.used) }

  if not @allows(step) { return false }
  slot: Slot = match step.action {
    :write => :current(@sizes[step.document])
    :remove => :empty
  }

  @stocks[step.drive].put(step.document, slot)
  true
}
