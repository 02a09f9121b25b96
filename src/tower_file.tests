const sample = `
  {
    "teams": ["fire", "救護班"],
    "locations": ["1F", "12F"],
    "facilities": ["east stairs", "circuit A"],
    "documents": [{"file": "避難図.pdf", "teams": ["救護班", "fire"]}, {"file": "a.csv", "teams": ["fire"]}],
    "drives": [
      {"name": "red", "location": "1F", "capacity": "16 GB", "reached_by": [{"team": "fire"}]},
      {"name": "blue", "location": "12F", "capacity": "2 KiB", "needs": ["circuit A"],
       "reached_by": [{"team": "救護班", "via": ["east stairs"]}]}
    ],
    "scenarios": [{"name": "blackout", "loses": ["circuit A"]}]
  }
  `

fn refusal(old_text: Str, new_text: Str) -> Text {
  _ = parse(sample.replace(old_text, new_text)) catch e { return e.message }
  "accepted"
}

test "a listing is read, with or without a byte-order mark" {
  listed = parse("{each("", "\u{feff}")}{sample}")
  expect listed.documents.map(document => document.teams) == [[0, 1], [0]]
  expect listed.drives.map(drive => drive.capacity) == [16_000_000_000, 2048]
  expect listed.scenarios.map(scenario => scenario.name) == ["no loss", "blackout"]
  expect listed.reach == [[[0], [0]], [[1], []]]
}

test "a misspelled name is refused, wherever it's used" {
  expect refusal(`"loses": ["circuit A"]`, `"loses": ["circuit a"]`)
    == `scenario "blackout": "circuit a" isn't a listed location, facility or drive`
  expect refusal(`"needs": ["circuit A"]`, `"needs": ["circuit"]`)
    == `drive "blue": "circuit" isn't a listed location or facility`
  expect refusal(`"via": ["east stairs"]`, `"via": ["stairs"]`)
    == `drive "blue": "stairs" isn't a listed location or facility`
  expect refusal(`"location": "1F"`, `"location": "2F"`)
    == `drive "red": "2F" isn't a listed location`
  expect refusal(`"team": "fire"`, `"team": "fir"`) == `drive "red": "fir" isn't a listed team`
  expect refusal(`"teams": ["fire"]`, `"teams": ["fir"]`)
    == `document "a.csv": "fir" isn't a listed team`
  expect refusal(`"needs"`, `"need"`)
    == `"drives[1]": line 8: need isn't allowed here. Did you mean needs?`
}

fn keeping_off(drives: Str) -> Text { refusal(`"a.csv"`, "\"a.csv\", \"keep_off\": {drives}") }

test "a document can be kept off only a list of listed drives" {
  expect keeping_off(each("[]", `["red"]`, `["blue", "red", "blue"]`)) == "accepted"
  expect keeping_off(each("null", `"red"`, "[1]")).contains("keep_off")

  name = each("lobby", "Red", "1F", "")
  expect keeping_off("[\"red\", \"{name}\"]")
    == "document \"a.csv\": \"{name}\" isn't a listed drive"
}

test "names have to be readable and distinct" {
  expect refusal(`"blue"`, `"RED"`) == `there's already a drive named "RED"`
  expect refusal("blackout", "No loss") == `there's already a scenario named "No loss"`
  expect refusal("避難図.pdf", "A.CSV") == `there's already a document named "a.csv"`
  expect refusal("blue", each("", "\u{3000}", `a\nb`))
    == "the name of a drive is blank or has a control character"
}

fn expect_unusable(file: Str) {
  expect refusal("a.csv", file)
    == "document \"{file}\": not every drive can hold a file of that name"
}

test "a document's file name has to suit any drive" {
  expect_unusable(each("../a", "a/b", ".a", "a.", "a ", "a:b", "a?"))
}

test "a name that Windows takes for a device is refused" {
  device = each("CON", "prn", "Aux", "nUL", "COM0", "com9", "LPT0", "Lpt5", "lpt9")
  expect_unusable("{device}{each("", ".pdf", ".v2.pdf", " .pdf", "   .a.b")}")
}

const windows_devices = `
  con prn aux nul conin$ conout$
  com0 com1 com2 com3 com4 com5 com6 com7 com8 com9 com¹ com² com³
  lpt0 lpt1 lpt2 lpt3 lpt4 lpt5 lpt6 lpt7 lpt8 lpt9 lpt¹ lpt² lpt³
  `

test "of all that begin like a device, just the names that Windows reserves are refused" {
  beginning = each("Con", "Prn", "Aux", "Nul", "ConIn", "ConOut", "Com", "Lpt")
  endings = "0123456789⁰¹²³⁴⁹₁½$".char_list().map(c => "{c}")
  stem = "{beginning}{each(endings + ["", "¹¹", "1²", "$1"])}"
  for spelling in [stem, stem.upper_ascii(), stem.lower_ascii()] {
    for extension in ["", ".txt", " .v2.pdf"] {
      if windows_devices.words().has(stem.lower_ascii()) {
        expect_unusable("{spelling}{extension}")
      } else {
        expect refusal("a.csv", "{spelling}{extension}") == "accepted"
      }
    }
  }
}

test "a name in the form of a short name is refused" {
  stem = each("FLOORP~1", "a~0", "~1", "a~123456", "a~b~2", "a b~1", "避難経路図面~1")
  expect_unusable("{stem}{each("", ".a", ".PDF", ".図面集", ".~1")}")
}

test "a name that only resembles a device's or a short name is accepted" {
  near_devices: List<Text> = [
    "auxiliary.pdf",
    "com10.csv",
    "com.csv",
    "lpt",
    "coma",
    "com 1",
    "con1",
    "xcom1",
    " con",
    "a.con",
    "my aux.pdf",
    "nul\u{3000}.pdf",
    "com\u{ff11}",
  ]

  near_short_names: List<Text> = [
    "1F~12F.txt",
    "floors1~12.pdf",
    "floorpl~1",
    "避難経路図面集~1.pdf",
    "a~.pdf",
    "a~1~",
    "a~1.html",
    "a~1.b.c",
    "a~1..b",
    "a.b~1",
    "a~1 .pdf",
    "a~+1",
    "a~\u{ff11}",
    "12345678",
  ]

  expect refusal("a.csv", each(near_devices + near_short_names)) == "accepted"
}

test "a listing that asks for nothing is refused" {
  expect refusal(`"teams": ["fire"]`, `"teams": []`) == `document "a.csv": no team is listed for it`
  expect parse(
    `{"teams": [], "locations": [], "documents": [], "drives": [], "scenarios": []}`
  ) fails Invalid { message: "no document is listed" }
}

test "a capacity has to be a size" {
  expect refusal("16 GB", each("", "big", "-1", "0.5", "9000 PB"))
    == `drive "red": the capacity has to be a size such as "16 GB"`
}

test "readings last for 365 days, unless the listing says otherwise" {
  expect parse(sample).max_age_days == 365
  days = each(1, 90, 36_500)
  expect parse(
    sample.replace(`"scenarios"`, "\"max_age_days\": {days}, \"scenarios\"")
  ).max_age_days == days
}

test "a max_age_days that isn't a whole number from 1 to 36500 is refused by name" {
  days =
    each("0", "-1", "36501", "1.5", "1e400", "99999999999999999999", `"90"`, `""`, "null", "true")
  expect refusal(`"scenarios"`, "\"max_age_days\": {days}, \"scenarios\"").contains("max_age_days")
}

test "a damaged listing is read or refused, and never panics" (position: u16, new_byte: u8?) {
  var contents = copy sample.bytes
  at = Int(position) % contents.size
  if new_byte is some(byte) { contents[at] = byte } else { contents.truncate(at) }
  _ = parse(contents) catch _ { return }
}
