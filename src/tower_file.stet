// Reads tower.json. Every name has to be declared before it's used, since a misspelled stairwell
// would otherwise survive every scenario and hide a gap.
import json { Json }
import settings
import unicode
import ./tower { Document, Drive, MaxAgeDays, Route, Scenario, Tower }

const no_loss_name = "no loss"

pub data Invalid { message: Text }

data Listing is Json {
  teams: List<Text>,
  locations: List<Text>,
  facilities: List<Text> = [],
  documents: List<ListedDocument>,
  drives: List<ListedDrive>,
  scenarios: List<ListedScenario>,
  max_age_days: MaxAgeDays = 365,
}

data ListedDocument is Json { file: Text, teams: List<Text>, keep_off: List<Text> = [] }
data ListedRoute is Json { team: Text, via: List<Text> = [] }
data ListedScenario is Json { name: Text, loses: List<Text> }

data ListedDrive is Json {
  name: Text,
  location: Text,
  capacity: Text,
  needs: List<Text> = [],
  reached_by: List<ListedRoute>,
}

// Whether the tower has all that the listing says. Anything that's left out could hide a gap.
spec fn is_as_listed(built: Tower, listing: Listing) -> Bool {
  built.teams == listing.teams
    and built.max_age_days == listing.max_age_days
    and built.documents.size == listing.documents.size
    and built.drives.size == listing.drives.size
    and built.scenarios.size == listing.scenarios.size + 1
    and built.scenarios[tower.no_loss].loses.is_empty()
    and (every at, listed in listing.documents {
      is_document_for(built.documents[at], listed, listing.teams)
    })
    and (every at, listed in listing.drives { is_drive_for(built.drives[at], listed) })
    and every at, listed in listing.scenarios {
      built.scenarios[at + 1].name == listed.name and built.scenarios[at + 1].loses == listed.loses
    }
}

spec fn is_document_for(document: Document, listed: ListedDocument, teams: [Text]) -> Bool {
  document.file == listed.file
    and document.keep_off == listed.keep_off
    and every team, name in teams { document.teams.has(team) == listed.teams.has(name) }
}

spec fn is_drive_for(drive: Drive, listed: ListedDrive) -> Bool {
  drive.name == listed.name
    and drive.location == listed.location
    and parse_capacity(listed.capacity) == drive.capacity
    and drive.needs == listed.needs
    and drive.routes.size == listed.reached_by.size
    and every at, route in listed.reached_by {
      drive.routes[at].team == route.team and drive.routes[at].via == route.via
    }
}

pub fn parse(contents: [u8]) -> Tower {
  claim if succeeds {
    any json.decode_strict<Listing> returned decoded { is_as_listed(result, decoded) }
  }

  // Some Windows editors begin a file with a byte-order mark.
  unmarked = contents.strip_prefix("\u{feff}") else contents
  listing = json.decode_strict<Listing>(unmarked) catch e { fail Invalid { message: "{e}" } }
  if listing.documents.is_empty() { fail Invalid { message: "no document is listed" } }

  drive_names = listing.drives.map(drive => drive.name)
  check_names("team", listing.teams)
  check_names("location or facility", listing.locations + listing.facilities)
  check_names("document", listing.documents.map(document => document.file))
  check_names("drive", drive_names)
  check_names("scenario", [no_loss_name] + listing.scenarios.map(scenario => scenario.name))

  losable = listing.locations + listing.facilities + drive_names
  var scenarios: List<Scenario> = [Scenario { name: no_loss_name, loses: [] }]
  for listed in listing.scenarios {
    check_listed("scenario \"{listed.name}\"", listed.loses, "location, facility or drive", losable)
    scenarios.push(Scenario { name: listed.name, loses: listed.loses })
  }

  documents = listing.documents.map(listed => listing.document(listed))
  drives = listing.drives.map(listed => listing.drive(listed))
  Tower(listing.teams, documents, drives, scenarios, listing.max_age_days)
}

fn Listing.document(self, listed: ListedDocument) -> Document {
  claim if succeeds { is_document_for(result, listed, @teams) }

  subject = "document \"{listed.file}\""
  if not is_portable(listed.file) {
    fail Invalid { message: "{subject}: not every drive can hold a file of that name" }
  }

  if listed.teams.is_empty() {
    fail Invalid { message: "{subject}: no team is listed for it" }
  }

  check_listed(subject, listed.teams, "team", @teams)
  check_listed(subject, listed.keep_off, "drive", @drives.map(drive => drive.name))

  var teams = List<Size>()
  for team, name in @teams {
    if listed.teams.has(name) { teams.push(team) }
  }

  Document { file: listed.file, teams, keep_off: listed.keep_off }
}

fn Listing.drive(self, listed: ListedDrive) -> Drive {
  claim if succeeds { is_drive_for(result, listed) }

  subject = "drive \"{listed.name}\""
  places = @locations + @facilities
  check_listed(subject, [listed.location], "location", @locations)
  check_listed(subject, listed.needs, "location or facility", places)
  for route in listed.reached_by {
    check_listed(subject, [route.team], "team", @teams)
    check_listed(subject, route.via, "location or facility", places)
  }

  capacity = parse_capacity(listed.capacity)
    else fail Invalid { message: "{subject}: the capacity has to be a size such as \"16 GB\"" }

  routes = listed.reached_by.map(route => Route { team: route.team, via: route.via })
  Drive { name: listed.name, location: listed.location, capacity, needs: listed.needs, routes }
}

fn parse_capacity(text: Str) -> Size? { Size.of(try settings.SizeBase.decimal.parse_size(text)) }

// Names that differ only in case count as the same, as they do on most removable drives.
fn check_names(kind: Str, names: [Text]) {
  var keys = Set<Text>()
  for name in names {
    if unicode.trim(name).is_empty() or name.chars.any(c => c.is_unsafe_to_print()) {
      fail Invalid { message: "the name of a {kind} is blank or has a control character" }
    }

    if not keys.add(unicode.name_key(name)) {
      fail Invalid { message: "there's already a {kind} named \"{name}\"" }
    }
  }
}

fn check_listed(subject: Str, names: [Text], kind: Str, listed: [Text]) {
  if names.first_where(name => not listed.has(name)) is some(unknown) {
    fail Invalid { message: "{subject}: \"{unknown}\" isn't a listed {kind}" }
  }
}

const forbidden_in_file_names = ascii_set(`/\:*?"<>|`)

// Removable drives mostly use FAT, which refuses or alters some names. A leading dot would hide the
// document from the team that's looking for it.
fn is_portable(file: Str) -> Bool {
  file.find_in(forbidden_in_file_names) is none
    and not file.starts_with(".")
    and not file.ends_with(".")
    and not file.ends_with(" ")
    and not is_device_name(file)
    and not is_short_name(file)
}

// Windows opens a device in place of such a file, whatever its extension.
fn is_device_name(file: Str) -> Bool {
  stem = file.cut('.').0.trim_end().upper_ascii()
  if (stem.strip_prefix("COM") else stem.strip_prefix("LPT")) is some(number) {
    return (number.size == 1 and number[0].is_digit()) or number is "¹" | "²" | "³"
  }

  stem is "CON" | "PRN" | "AUX" | "NUL" | "CONIN$" | "CONOUT$"
}

// Windows gives a long name an alias such as FLOORP~1.PDF, so this one could open another file.
fn is_short_name(file: Str) -> Bool {
  (stem, after_dot) = file.cut('.')
  (_, some(number)) = stem.cut_last('~') else return false
  if after_dot is some(extension) and (extension.has('.') or extension.char_count() is not 1..=3) {
    return false
  }

  stem.char_count() <= 8 and not number.is_empty() and number.bytes.all(byte => byte.is_digit())
}
