// Mistakes and damage in the tower's folder, through the real commands.
import server/scenarios { read_file, remove_file, run_command, write_file }
import ./commands { edit_listing, refusal, saved_record }
import ./two_drives { copy_by_hand, with_blank_drives, with_labeled_drives }

test "a damaged record or listing stops the command" with scenarios {
  with_labeled_drives(() => {
    write_file("t/record.json", "\{")
    damaged = run_command("label t lower a")
    expect damaged.exit_code == 2 and damaged.stderr.starts_with("placer: record.json is damaged")
    expect read_file("t/record.json") == "\{"

    edit_listing(`"loses": ["1F"]`, `"loses": ["B1"]`)
    expect run_command("label t lower a")
      == refusal(`tower.json: scenario "flood": "B1" isn't a listed location, facility or drive`)
    remove_file("t/tower.json")
    expect run_command("label t lower a") == refusal(`"t/tower.json": no such file or folder`)
  })
}

test "a document whose name is special on Windows stops the command" with scenarios {
  with_labeled_drives(() => {
    file = each("Aux.v2.pdf", "FLOORP~1.PDF", "COM¹.txt", "ConOut$.v2.pdf")
    edit_listing("plan.pdf", file)
    write_file("t/masters/{file}", "plan 1")
    expect run_command(each("scan t", "update t a b"))
      == refusal("tower.json: document \"{file}\": not every drive can hold a file of that name")
  })
}

test "a record whose sizes add up to more than any drive is refused" with scenarios {
  with_labeled_drives(() => {
    copy_by_hand()
    expect run_command("scan t a b").exit_code == 0
    damaged = saved_record().replace(`"other_bytes": 63`, "\"other_bytes\": {(1 << 56) - 1}")
    write_file("t/record.json", damaged.replace("plan.pdf", "retired.pdf"))

    result = run_command("scan t")
    expect result.exit_code == 2 and result.stderr.starts_with("placer: record.json is damaged")
  })
}

test "whatever sizes the record has, it's used or refused, and never panics" with scenarios {
  sizes = [-1, 0, 1 << 48, 1 << 56, Int.max_value()]
  (size, other_bytes, count) = (each(sizes), each(sizes), each(1, 2, 200))
  copies = List.filled_by(count, at => "\"{at}.pdf\": \{\"size\": {size}, \"sha256\": null}")
  with_blank_drives(() => {
    write_file(
      "t/record.json",
      """
        \{"drives": \{"lower": \{"id": "1", "reading": \{"at": "2027-01-01T00:00:00Z",
          "copies": \{{copies.join(", ")}}, "other_bytes": {other_bytes}, "disk_bytes": null}}}}
        """,
    )

    is_possible = size >= 0 and other_bytes >= 0 and i128(size) * count + other_bytes <= (1 << 56)
    expect run_command("preview t").exit_code == if is_possible { 1 } else { 2 }
  })
}
