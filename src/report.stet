// Words what was found, for the terminal.
import printf
import time
import unicode
import ./placement { Need, Placement }
import ./survey { Survey }

pub fn drives(found: Survey) -> Text {
  var rows: List<List<Text>> = [["DRIVE", "LOCATION", "STATE", "USED", "COPIES"]], warnings = ""
  for at, drive in found.placement.tower.drives {
    stock = found.placement.stocks[at]
    reading = found.home.record.reading(drive.name) else {
      state = if found.home.record.drives.has(drive.name) { "not verified" } else { "not labeled" }
      rows.push([drive.name, drive.location, state])
      continue
    }

    state = if stock.is_attached { "attached" } else { "last read {time.date(reading.at)} UTC" }
    current = stock.slots.count(slot => slot is :current(_))
    stale = stock.slots.count(slot => slot is :stale(_))
    rows.push([
      drive.name,
      drive.location,
      state,
      "{size(stock.used)} of {size(stock.capacity)}",
      if stale == 0 { "{current} current" } else { "{current} current, {stale} stale" },
    ])

    if stock.room() < 0 {
      warnings.add("{drive.name} is {size(-stock.room())} over its capacity.\n")
    }

    if found.attached.get(drive.name) is some(attached) {
      for name in attached.unlisted {
        warnings.add(
          "{drive.name} holds {printf.replace_control_chars(name)}, which isn't listed and won't be kept current.\n"
        )
      }
    }
  }

  unicode.format_table(rows, []) + warnings
}

fn size(bytes: Int) -> Text { printf.format_size(bytes, :decimal) }

pub fn gaps(placement: Placement) -> Text {
  open = placement.gaps()
  if open.is_empty() { return "No gaps.\n" }

  listed = placement.tower
  var rows: List<List<Text>> = [["DOCUMENT", "TEAM", "SCENARIO", "WHY"]]
  for gap in open {
    rows.push([
      listed.documents[gap.document].file,
      listed.teams[gap.team],
      listed.scenarios[gap.scenario].name,
      cause(placement, gap),
    ])
  }

  "{open.size.with_noun("gap")}:\n{unicode.format_table(rows, [])}"
}

fn cause(placement: Placement, gap: Need) -> Text {
  reach = placement.reach(gap)
  if reach.is_empty() { return "no drive in reach" }
  has_stale_copy = reach.any(drive => placement.slot(gap.document, drive) is :stale(_))
  if has_stale_copy { "only a stale copy" } else { "no copy" }
}
