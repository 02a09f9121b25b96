// What scan, preview and update do on an ordinary day. Each other subject has a file of its own,
// and commands.tests has the helpers that they share.
import file_details
import io
import system
import server/scenarios {
  CommandResult, main_host, read_file, remove_file, run_command, write_file,
}
import ./commands { copies_on_drives, edit_listing, files_on_drives, gap_rows, refusal }
import ./two_drives { copy_by_hand, with_labeled_drives }

test "a scan lists the drives and every gap" with scenarios {
  with_labeled_drives(() => {
    write_file("a/emergency-documents/plan.pdf", "plan 1")
    write_file("b/emergency-documents/contacts.csv", "contacts 0")
    write_file("b/emergency-documents/old.pdf", "old")
    expect run_command("scan t a b") == CommandResult {
      exit_code: 1,
      stdout: """
        DRIVE  LOCATION  STATE     USED            COPIES
        lower  1F        attached  69 B of 1.0 kB  1 current
        upper  12F       attached  76 B of 2.0 kB  0 current, 1 stale
        upper holds old.pdf, which isn't listed and won't be kept current.

        4 gaps:
        DOCUMENT      TEAM     SCENARIO   WHY
        plan.pdf      fire     flood      no copy
        contacts.csv  medical  no loss    only a stale copy
        contacts.csv  medical  no stairs  only a stale copy
        contacts.csv  medical  flood      only a stale copy

        """,
    }
  })
}

test "a detached drive counts once it's been read, and until the master changes" with scenarios {
  with_labeled_drives(() => {
    copy_by_hand()
    expect gap_rows(run_command("scan t a")).size == 4
    expect run_command("scan t b").exit_code == 0

    remembered = run_command("scan t")
    expect remembered.exit_code == 0 and remembered.stdout.count("last read") == 2
    write_file("t/masters/contacts.csv", "contacts 2")
    expect gap_rows(run_command("scan t")).size == 3
  })
}

test "a copy that has decayed, gone or become unreadable stops counting" with scenarios {
  with_labeled_drives(() => {
    copy_by_hand()
    expect run_command("scan t a b").exit_code == 0

    path = "b/emergency-documents/plan.pdf"
    (exit_code, why) = match each(0..3) {
      0 => {
        write_file(path, "plan !")
        (1, "only a stale copy")
      }
      1 => {
        remove_file(path)
        (1, "no copy")
      }
      else => {
        main_host().run_function(() => file_details.chmod("b/emergency-documents/plan.pdf", 0))
        (3, "only a stale copy")
      }
    }

    expect run_command("scan t b").exit_code == exit_code
    expect gap_rows(run_command("scan t")) == ["plan.pdf / fire / flood / {why}"]
  })
}

test "nothing counts on a drive that can't be read, or that has been replaced" with scenarios {
  with_labeled_drives(() => {
    copy_by_hand()
    expect run_command("scan t a b").exit_code == 0
    if each(true, false) {
      main_host().edit_disk(disk => disk.denied = ["a/emergency-documents"])
    } else {
      expect run_command("label t lower c --replace").exit_code == 0
    }

    expect run_command("scan t a").exit_code == 3
    expect gap_rows(run_command("scan t")) == ["plan.pdf / fire / no stairs / no copy"]
  })
}

test "a trash folder that's denied doesn't put a good drive out of use" with scenarios {
  folder =
    each(".Trashes/501", ".TemporaryItems/folders.501", ".Trash-1000", "$RECYCLE.BIN/S-1-5-21-1")
  with_labeled_drives(() => {
    copy_by_hand()
    write_file("a/{folder}/old.txt", "old")
    main_host().run_function(() => file_details.chmod(system.any_path("a/{folder}"), 0))

    scanned = run_command("scan t a b")
    expect scanned.stderr == ""
      and scanned.exit_code == 0
      and scanned.stdout.ends_with("No gaps.\n")
    printed = run_command("cards t --team fire")
    expect printed.exit_code == 0 and printed.stdout.count("current  plan.pdf") == 3
  })
}

test "a path that isn't one of the drives is reported, and the rest are read" with scenarios {
  with_labeled_drives(() => {
    copy_by_hand()
    result = run_command("scan t x c a b ./a")
    expect result.exit_code == 3 and result.stdout.ends_with("No gaps.\n")
    expect result.stderr.lines() == [
      `placer: skipped "x": no such file or folder`,
      `placer: skipped "c", which has no valid label for this tower. If it's a listed drive that was erased, label it again`,
    ]
  })
}

test "a cloned drive, or a master that's missing or empty, stops the command" with scenarios {
  with_labeled_drives(() => {
    write_file("c/placer-label.json", read_file("a/placer-label.json") else panic("it's labeled"))
    expect run_command("scan t a c") == refusal(`"a" and "c" are both labeled "lower"`)
    write_file("t/masters/plan.pdf", "")
    expect run_command("scan t a") == refusal(`the master of "plan.pdf" is empty`)
    remove_file("t/masters/plan.pdf")
    expect run_command("scan t a") == refusal(`"t/masters/plan.pdf": no such file or folder`)
  })
}

test "a preview shows the steps for now and for later, and changes no drive" with scenarios {
  with_labeled_drives(() => {
    before = files_on_drives()
    expect run_command("preview t a") == CommandResult {
      exit_code: 1,
      stdout: """
        DRIVE  LOCATION  STATE         USED            COPIES
        lower  1F        attached      63 B of 1.0 kB  0 current
        upper  12F       not verified

        1 step for the attached drives:
        STEP  DOCUMENT  DRIVE  EFFECT
        copy  plan.pdf  lower  closes 2 gaps

        2 steps for when more drives are attached:
        STEP  DOCUMENT      DRIVE  EFFECT
        copy  plan.pdf      upper  closes 1 gap
        copy  contacts.csv  upper  closes 3 gaps

        6 gaps now, and 4 after an update:
        DOCUMENT      TEAM     SCENARIO   WHY
        plan.pdf      fire     flood      no copy, waiting for upper
        contacts.csv  medical  no loss    no copy, waiting for upper
        contacts.csv  medical  no stairs  no copy, waiting for upper
        contacts.csv  medical  flood      no copy, waiting for upper

        """,
    }

    expect files_on_drives() == before
  })
}

test "a preview says why a gap can't be closed" with scenarios {
  with_labeled_drives(() => {
    edit_listing(`"loses": ["1F"]`, `"loses": ["12F"]`)
    write_file("t/masters/plan.pdf", "x".repeat(1000))
    expect gap_rows(run_command("preview t a b")) == [
      "plan.pdf / fire / no stairs / no copy, and no room found",
      "plan.pdf / fire / flood / no copy, and no room found",
      "contacts.csv / medical / flood / no drive in reach",
    ]
  })
}

test "drives can be updated one at a time, wherever they're mounted" with scenarios {
  with_labeled_drives(() => {
    first = run_command("update t a")
    expect first.exit_code == 1 and first.stdout.contains("\nDid 1 of 1 step.\n4 gaps:\n")
    expect gap_rows(first)[0] == "plan.pdf / fire / flood / no copy, waiting for upper"

    main_host().run_function(() => io.rename("b", "d"))
    second = run_command("update t d")
    expect second.exit_code == 0 and second.stdout.ends_with("\nDid 2 of 2 steps.\nNo gaps.\n")
    expect copies_on_drives()
      == ["a/plan.pdf: plan 1", "d/contacts.csv: contacts 1", "d/plan.pdf: plan 1"]
    expect run_command("scan t").exit_code == 0
    expect run_command("update t a d").stdout
      .ends_with("Nothing to do on the attached drives.\n\nNo gaps.\n")
  })
}

test "an update replaces stale copies, and leaves other files alone" with scenarios {
  with_labeled_drives(() => {
    copy_by_hand()
    write_file("a/emergency-documents/notes.txt", "mine")
    write_file("c/emergency-documents/plan.pdf", "another tower's")
    write_file("t/masters/plan.pdf", "plan 2")
    expect run_command("update t a b c").exit_code == 3
    expect copies_on_drives() == [
      "a/notes.txt: mine",
      "a/plan.pdf: plan 2",
      "b/contacts.csv: contacts 1",
      "b/plan.pdf: plan 2",
      "c/plan.pdf: another tower's",
    ]

    expect read_file("a/mine") == "a" and read_file("t/masters/plan.pdf") == "plan 2"
  })
}
