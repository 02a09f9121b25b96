// These tests change something between the scan and the steps, which a whole command can't.
import system { FakeDisk }
import tasks
import ./labeling
import ./readings

with Fs, Disk, FileInfo, FileControl = FakeDisk.new()

const listing = `
  {
    "teams": ["fire"],
    "locations": ["1F"],
    "documents": [{"file": "plan", "teams": ["fire"]}],
    "drives": [
      {"name": "a", "location": "1F", "capacity": "1 kB", "reached_by": [{"team": "fire"}]},
      {"name": "b", "location": "1F", "capacity": "1 kB", "reached_by": [{"team": "fire"}]}
    ],
    "scenarios": []
  }
  `

const move_to_b: List<Step> = [
  Step { action: :write, document: 0, drive: 1 },
  Step { action: :remove, document: 0, drive: 0 },
]

fn label_with_plan_on_a() {
  io.make_folders("t/masters")
  io.make_folders("a/emergency-documents")
  io.make_folders("b")
  io.save("t/tower.json", listing)
  io.save("t/masters/plan", "plan 1")
  io.save("a/emergency-documents/plan", "plan 1")

  var home = office.open("t")
  labeling.label_drive(edit home, "a", "a", false)
  labeling.label_drive(edit home, "b", "b", false)
}

fn survey_with_plan_on_a() -> Survey {
  label_with_plan_on_a()
  survey.take_stock(office.open("t"), ["a", "b"])
}

test "if the master changes during a move, the old copy stays and no new one counts" {
  var found = survey_with_plan_on_a()
  io.save("t/masters/plan", "plan 2")

  expect carry_out(edit found, move_to_b) == 0
  expect found.troubles == [
    `couldn't write "plan" on "b": the new copy didn't match. Either the master has just changed, or the drive is faulty`,
    `skipped a step for "plan" on "a", which an earlier failure ruled out`,
  ]

  expect io.read_text("a/emergency-documents/plan") == "plan 1"
  expect io.list_names("b/emergency-documents").is_empty()
  expect found.placement.stocks.map(stock => stock.slots[0]) == [:current(6), :empty]
}

test "if a drive stops answering during a move, it's given up and the old copy stays" {
  var found = survey_with_plan_on_a()
  Fs.denied = ["b/emergency-documents"]

  expect carry_out(edit found, move_to_b) == 0
  expect io.read_text("a/emergency-documents/plan") == "plan 1"
  expect found.attached.keys() == ["a"] and found.home.record.reading("b") is none
}

test "a copy stays if the one that was to stand in for it has gone since the scan" {
  var found = survey_with_plan_on_a()
  expect carry_out(edit found, move_to_b[..1]) == 1
  io.remove("b/emergency-documents/plan")

  done = carry_out(edit found, move_to_b[1..])
  expect io.exists("a/emergency-documents/plan") and done == 0
  expect found.troubles == [
    `"plan" on "b" has changed or can't be read, though it was verified earlier in this run`,
    `skipped a step for "plan" on "a", which an earlier failure ruled out`,
  ]
}

type Mishap = nothing | rewritten | deleted | damaged | cut_short | erased | unreadable

test "whatever befalls the other copy during a run, one is removed only if that one is good" {
  was_there = each(false, true)
  if was_there { Fs.write_file("b/emergency-documents/plan", "plan 1") }
  var found = survey_with_plan_on_a()
  if not was_there { expect carry_out(edit found, move_to_b[..1]) == 1 }

  mishap = each(Mishap.all)
  match mishap {
    :nothing => {}
    :rewritten => io.save("b/emergency-documents/plan", "plan 1")
    :deleted => io.remove("b/emergency-documents/plan")
    :damaged => io.save("b/emergency-documents/plan", "plan !")
    :cut_short => io.save("b/emergency-documents/plan", "")
    :erased => io.remove_tree("b")
    :unreadable => Fs.denied = ["b/emergency-documents"]
  }

  is_good = mishap is :nothing | :rewritten
  _ = carry_out(edit found, move_to_b[1..])
  expect io.exists("a/emergency-documents/plan") == (not is_good)
  expect (found.placement.slot(0, 1) is :current(_)) == is_good
  expect found.troubles.is_empty() == is_good
}

test "an attached drive doesn't expire, even if the clock jumps during the run" {
  label_with_plan_on_a()
  home = office.open("t")
  _ = tasks.sleep(24h * 400)
  var found = survey.take_stock(home, ["a", "b"])
  expect not readings.has_expired("a", found.home, found.attached)
    and found.placement.gaps().is_empty()
  expect carry_out(edit found, move_to_b) == 2
}

test "a failed step brings back no expired copy" {
  {
    var earlier = survey_with_plan_on_a()
    expect earlier.save()
  }

  _ = tasks.sleep(24h * 400)
  var found = survey.take_stock(office.open("t"), ["b"])
  io.save("t/masters/plan", "plan 2")

  expect carry_out(edit found, move_to_b[..1]) == 0
  expect found.placement.stocks.map(stock => stock.slots[0]) == [:stale(6), :empty]
}
