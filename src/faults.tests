// Updates that fail, are cut short or meet another run, through the real commands.
import file_details
import server/scenarios {
  check_concurrent, main_host, power_loss, read_file, run_command, write_file,
}
import ./commands { bytes_in, copies_on_drives, copy_on, files_on_drives, gap_rows }
import ./two_drives { large_contacts, large_plan, with_crowded_drive, with_two_spare_copies }

test "if the new copy of a move can't be written, the old one stays" with scenarios {
  with_crowded_drive(() => {
    main_host().run_function(() => file_details.chmod("a", 0o555))
    result = run_command("update t a b")
    expect result.exit_code == 3 and result.stdout.contains("Did 0 of 3 steps.")
    expect result.stderr.lines() == [
      `placer: couldn't write "plan.pdf" on "lower": "a/emergency-documents": access is denied`,
      `placer: skipped a step for "plan.pdf" on "upper", which an earlier failure ruled out`,
      `placer: skipped a step for "contacts.csv" on "upper", which an earlier failure ruled out`,
    ]

    expect gap_rows(result)[0] == "plan.pdf / fire / no stairs / no copy, as the update failed"
    expect copies_on_drives() == ["b/plan.pdf: {large_plan}"]
    expect gap_rows(run_command("scan t")).size == 3
  })
}

// The record alone, with no drive attached, never credits a copy that isn't there. This is for the
// towers without the flood.
fn expect_honest_record() {
  gaps = gap_rows(run_command("scan t"))
  plan = read_file("t/masters/plan.pdf")
  for (is_met, need) in [
    (
      copy_on("a", "plan.pdf") == plan or copy_on("b", "plan.pdf") == plan,
      "plan.pdf / fire / no loss",
    ),
    (copy_on("a", "plan.pdf") == plan, "plan.pdf / fire / no stairs"),
    (
      copy_on("b", "contacts.csv") == read_file("t/masters/contacts.csv"),
      "contacts.csv / medical / no loss",
    ),
  ] {
    expect is_met or gaps.any(gap => gap.starts_with(need))
  }
}

test "whatever fails during a move and a replacement, no last copy is lost" with scenarios {
  set_time_limit(120s)
  with_crowded_drive(() => {
    write_file("b/emergency-documents/contacts.csv", "contacts 0")
    expect run_command("scan t a b").exit_code == 1
    first = simulate(() => run_command("update t a b"))
    power_loss()

    expect copy_on("a", "plan.pdf") == large_plan or copy_on("b", "plan.pdf") == large_plan
    expect copy_on("b", "contacts.csv") == "contacts 0"
      or copy_on("b", "contacts.csv") == large_contacts
    expect bytes_in(files_on_drives(), "a") <= 1000 and bytes_in(files_on_drives(), "b") <= 2000
    expect_honest_record()
    if first.exit_code == 0 { expect run_command("scan t").exit_code == 0 }

    expect run_command("update t a b").exit_code == 0
    power_loss()
    expect copies_on_drives() == ["a/plan.pdf: {large_plan}", "b/contacts.csv: {large_contacts}"]
  })
}

test "after a failed update, the next doesn't rely on a copy that was never synced" with scenarios {
  set_time_limit(120s)
  with_crowded_drive(() => {
    _ = simulate(except: [:power_loss], () => run_command("update t a"))
    expect run_command("update t a b").exit_code == 0
    power_loss()
    expect copies_on_drives() == ["a/plan.pdf: {large_plan}", "b/contacts.csv: {large_contacts}"]
  })
}

table Concurrent | arguments: Str {
  update_both    | "update t a b"
  update_one     | "update t b"
  scan           | "scan t a b"
  label          | "label t lower c --replace"
  issue          | "cards t --issue"
}

test "two commands at once act as if one ran after the other" (second: Concurrent) with scenarios {
  set_time_limit(120s)
  with_two_spare_copies(() => check_concurrent("update t a b", second.arguments, reads: [
    "scan t", "scan t a b",
  ]))
}
