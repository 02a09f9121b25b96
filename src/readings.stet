// Turns the recorded readings into a placement, by judging each against the masters and the clock.
import ./attaching { Attached }
import ./fingerprint { Fingerprint }
import ./office { Office }
import ./placement { Placement, Slot, Stock }
import ./record { Reading, Seen }
import ./tower { Document, Drive }

pub fn placement_of(
  home: Office,
  masters: [Fingerprint],
  attached: Map<Text, Attached>,
) -> Placement {
  require masters.size == home.tower.documents.size
  claim describes(result, home, masters, attached)

  // The next two claims name a harm without the spec functions below, and so check those as well.

  // Nobody is told to count on a drive that has lain unread for longer than they allow.
  claim every at, drive in home.tower.drives {
    if not attached.has(drive.name)
        and any slot in result.stocks[at].slots { slot is :current(_) } {
      home.record.drives.get(drive.name)?.reading is some(last)
        and last.at + 24h * home.tower.max_age_days >= home.started
    }
  }

  // However old a reading is, each of its copies is still known, and so is protected as a last one.
  claim every at, drive in home.tower.drives {
    every document, listed in home.tower.documents {
      if home.record.seen(drive.name, listed.file) is not none {
        result.slot(document, at) is not :empty
      }
    }
  }

  stocks = home.tower.drives.map(
    drive => stock_of(
      drive,
      home.record.reading(drive.name),
      attached.has(drive.name),
      has_expired(drive.name, home, attached),
      home.tower.documents,
      masters,
    )
  )
  Placement(home.tower, masters.map(master => master.size), stocks)
}

// A drive that has never been read is taken to be empty.
fn stock_of(
  drive: Drive,
  reading: Reading?,
  is_attached: Bool,
  is_expired: Bool,
  documents: [Document],
  masters: [Fingerprint],
) -> Stock {
  require masters.size == documents.size
  claim is_stock_for(result, drive, reading, is_attached, is_expired, documents, masters)

  last =
    reading else return Stock(false, drive.capacity, 0, List.filled(documents.size, Slot.empty))
  slots = List.filled_by(
    documents.size,
    at => slot_of(last.copies.get(documents[at].file), masters[at], is_expired),
  )

  // The copies of a document that's no longer listed still take up room.
  retired_bytes =
    last.copies.values().sum(seen => Int(seen.size)) - slots.sum(slot => Int(slot.size()))
  capacity = if last.disk_bytes is some(real) { min(real, drive.capacity) } else { drive.capacity }
  Stock(is_attached, capacity, last.other_bytes + retired_bytes, slots)
}

fn slot_of(found: Seen?, master: Fingerprint, is_expired: Bool) -> Slot {
  seen = found else return :empty
  if matches(seen, master) and not is_expired { :current(seen.size) } else { :stale(seen.size) }
}

pub fn matches(seen: Seen, master: Fingerprint) -> Bool {
  seen.sha256 == master.sha256 and seen.size == master.size
}

// An attached drive was read in this run, whatever the clock has done since it started.
pub fn has_expired(name: Str, home: Office, attached: Map<Text, Attached>) -> Bool {
  claim result == has_expired_spec(name, home, attached)

  not attached.has(name)
    and home.record.drives.get(name) is some(entry)
    and entry.reading is some(last)
    and last.has_expired(home.started, home.tower.max_age_days)
}

// Specifies `has_expired`. It shares no code with it, so that one slip can't change both.
pub spec fn has_expired_spec(name: Str, home: Office, attached: Map<Text, Attached>) -> Bool {
  last = home.record.drives.get(name)?.reading else return false
  day = 24 * 60 * 60 * 1_000_000
  age = home.started.micros() - last.at.micros()
  not attached.has(name) and not (-day <= age <= home.tower.max_age_days * day)
}

// Whether the placement says of every drive just what its own reading does.
pub spec fn describes(
  placement: Placement,
  home: Office,
  masters: [Fingerprint],
  attached: Map<Text, Attached>,
) -> Bool {
  placement.tower == Frozen.of(home.tower)
    and placement.sizes.size == masters.size
    and (every at, master in masters { placement.sizes[at] == master.size })
    and every at, drive in home.tower.drives {
      is_stock_for(
        placement.stocks[at],
        drive,
        home.record.drives.get(drive.name)?.reading,
        attached.has(drive.name),
        has_expired_spec(drive.name, home, attached),
        home.tower.documents,
        masters,
      )
    }
}

// Every byte of the reading takes up room, whether or not it belongs to a listed document.
spec fn is_stock_for(
  stock: Stock,
  drive: Drive,
  reading: Reading?,
  is_attached: Bool,
  is_expired: Bool,
  documents: [Document],
  masters: [Fingerprint],
) -> Bool {
  stock.slots.size == documents.size and masters.size == documents.size and match reading {
    none => not stock.is_attached
      and stock.capacity == drive.capacity
      and stock.used == 0
      and every slot in stock.slots { slot is :empty }
    some(last) => stock.is_attached == is_attached
      and stock.capacity == min(drive.capacity, last.disk_bytes else drive.capacity)
      and stock.used == last.other_bytes + last.copies.values().sum(seen => seen.size)
      and every at, slot in stock.slots {
        is_slot_for(slot, last.copies.get(documents[at].file), masters[at], is_expired)
      }
  }
}

// A copy that was seen is never taken for no copy, even if it couldn't be read or has expired.
spec fn is_slot_for(slot: Slot, found: Seen?, master: Fingerprint, is_expired: Bool) -> Bool {
  verified = Seen { size: master.size, sha256: master.sha256 }
  match slot {
    :empty => found is none
    :stale(size) => found is some(seen) and (is_expired or seen != verified) and size == seen.size
    :current(size) => not is_expired and found == verified and size == master.size
  }
}
