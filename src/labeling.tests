// Labeling, replacing and forgetting drives, through the real commands.
import server/scenarios { power_loss, read_file, run_command, write_file }
import ./commands { edit_listing, gap_rows, refusal }
import ./two_drives { copy_by_hand, listing, with_blank_drives, with_labeled_drives }

test "a label needs a listed name, a folder and room" with scenarios {
  with_blank_drives(() => {
    expect run_command("label t middle a") == refusal(`"middle" isn't a listed drive`)
    expect run_command("label t lower x") == refusal(`"x": no such file or folder`)
    write_file("a/photos/1.jpg", "x".repeat(990))
    expect run_command("label t lower a")
      == refusal(`"a" has no room for a label within the capacity of "lower"`)
    expect read_file("a/placer-label.json") is none and read_file("t/record.json") is none
  })
}

test "labeling a drive again changes nothing" with scenarios {
  with_labeled_drives(() => {
    before = (read_file("a/placer-label.json"), read_file("t/record.json"))
    expect run_command("label t lower a").exit_code == 0
    expect (read_file("a/placer-label.json"), read_file("t/record.json")) == before
  })
}

test "a label or a name is only taken over with --replace" with scenarios {
  with_labeled_drives(() => {
    expect run_command("label t upper a")
      == refusal(`"a" is already labeled "lower". To label it afresh, add --replace`)
    expect run_command("label t upper c") == refusal(
      `another drive is already labeled "upper". If it was lost or erased, add --replace`
    )
    expect run_command("label t upper a --replace").exit_code == 0
    expect run_command("label t lower c").exit_code == 0
  })
}

test "a successor that was given the old drive's label still starts afresh" with scenarios {
  with_labeled_drives(() => {
    copy_by_hand()
    expect run_command("scan t a b").exit_code == 0
    write_file("c/placer-label.json", read_file("a/placer-label.json") else panic("it's labeled"))

    expect run_command("label t lower c --replace").exit_code == 0
    expect gap_rows(run_command("scan t")) == ["plan.pdf / fire / no stairs / no copy"]
    expect run_command("scan t a c").stderr.starts_with(`placer: skipped "a", which has no valid`)
  })
}

test "whatever fails while a drive is renamed, its copies aren't credited to its old name"
    with scenarios {
  set_time_limit(120s)
  with_labeled_drives(() => {
    copy_by_hand()
    expect run_command("scan t a b").exit_code == 0
    _ = simulate(() => run_command("label t upper a --replace"))
    power_loss()

    expect run_command("label t upper a --replace").exit_code == 0
    expect gap_rows(run_command("scan t a")).has("plan.pdf / fire / no stairs / no copy")
  })
}

test "a drive that's off the list is forgotten by the next command" with scenarios {
  with_labeled_drives(() => {
    copy_by_hand()
    expect run_command("scan t a b").exit_code == 0

    edit_listing("lower", "lobby")
    next = each("scan t", "preview t", "update t", "label t lobby c", "label t upper b")
    expect run_command(next).stderr == ""

    // A new drive of that name has no copies, and the old one's label is no longer valid.
    write_file("t/tower.json", listing)
    expect gap_rows(run_command("scan t")) == ["plan.pdf / fire / no stairs / no copy"]
    expect run_command("scan t a").stderr.contains("no valid label")
  })
}
