// Drives that are full or over their capacity, through the real commands.
import server/scenarios { main_host, run_command, write_file }
import ./commands { copies_on_drives, copy_on, edit_listing, gap_rows }
import ./two_drives {
  copy_by_hand, large_contacts, large_plan, listing, with_crowded_drive, with_labeled_drives,
  with_two_spare_copies,
}

test "an overfull drive is reported" with scenarios {
  with_labeled_drives(() => {
    copy_by_hand()
    write_file("a/photos/1.jpg", "x".repeat(1000))
    result = run_command("scan t a b")
    expect result.exit_code == 1 and result.stdout.contains("lower is 69 B over its capacity.\n")
  })
}

test "a disk that's smaller than its listed capacity isn't overfilled" with scenarios {
  with_labeled_drives(() => {
    edit_listing("2 kB", "2 GB")
    write_file("t/masters/contacts.csv", "c".repeat(50_000))
    main_host().edit_disk(disk => disk.free_bytes = 40_000)
    result = run_command("update t a b")
    expect result.exit_code == 1
    expect gap_rows(result)[0] == "contacts.csv / medical / no loss / no copy, and no room found"
  })
}

test "a retired document's copy stays, and takes up room even on a detached drive" with scenarios {
  with_crowded_drive(() => {
    expect run_command("scan t a b").stdout.contains("663 B of 2.0 kB")
    write_file("t/tower.json", listing)  // This brings back the flood.
    edit_listing(`{"file": "plan.pdf", "teams": ["fire"]},`, "")

    result = run_command(each("update t", "update t a b"))
    expect result.stdout.contains("663 B of 2.0 kB")
    expect gap_rows(result)[0] == "contacts.csv / medical / no loss / no copy, and no room found"
    expect copies_on_drives() == ["b/plan.pdf: {large_plan}"]
  })
}

test "a preview names the drives that a removal relies on" with scenarios {
  with_crowded_drive(() => {
    expect run_command("preview t a b").stdout.ends_with("""
      3 steps for the attached drives:
      STEP    DOCUMENT      DRIVE  EFFECT
      copy    plan.pdf      lower  closes 1 gap
      remove  plan.pdf      upper  relies on lower
      copy    contacts.csv  upper  closes 2 gaps

      3 gaps now, and none after an update.

      """)
  })
}

test "a copy is moved to make room, but only while both drives are attached" with scenarios {
  with_crowded_drive(() => {
    expect run_command("update t a").exit_code == 1
    expect run_command("update t b").exit_code == 1
    expect copies_on_drives() == ["a/plan.pdf: {large_plan}", "b/plan.pdf: {large_plan}"]
    expect run_command("update t a b").exit_code == 0
    expect copies_on_drives() == ["a/plan.pdf: {large_plan}", "b/contacts.csv: {large_contacts}"]
  })
}

test "a gap isn't said to wait for a drive that's already attached" with scenarios {
  with_crowded_drive(() => {
    expect gap_rows(run_command(each("preview t b", "update t b")))
      .has("contacts.csv / medical / no loss / no copy, until other drives make room on upper")
  })
}

const lower_is_tight = "lower has no room for a new version of plan.pdf beside the old one.\n"

test "the update that fills a drive warns of it, before the master changes" with scenarios {
  with_crowded_drive(() => {
    expect run_command("update t a b").stdout.contains(lower_is_tight)
  })
}

test "a drive that's too full to replace a last copy is reported ahead of time" with scenarios {
  with_crowded_drive(() => {
    expect run_command("update t a b").exit_code == 0
    result = run_command("scan t")
    expect result.exit_code == 0
    expect result.stdout.contains(lower_is_tight)

    write_file("t/masters/plan.pdf", "q".repeat(600))
    expect gap_rows(run_command("update t a b"))[0]
      == "plan.pdf / fire / no loss / only a stale copy, and no room found"
    expect copy_on("a", "plan.pdf") == large_plan
  })
}

test "two full drives are warned of, though each has the other's copy" with scenarios {
  with_two_spare_copies(() => {
    for drive in ["a", "b"] { write_file("{drive}/photo", "x".repeat(1000)) }
    expect run_command("scan t a b").stdout.contains(lower_is_tight)

    write_file("t/masters/plan.pdf", "q".repeat(600))
    expect gap_rows(run_command("update t a b"))[0]
      == "plan.pdf / fire / no loss / only a stale copy, and no room found"
  })
}
