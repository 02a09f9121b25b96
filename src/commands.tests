// Helpers for every test that runs the real commands on a simulated machine. The tower's folder is
// t, and any other folder may be a drive.
import codec
import sha256
import server/scenarios { CommandResult, main_host, read_file, write_file }

// Replaces each occurrence in tower.json as it is now, so that edits add up. There has to be one.
pub fn edit_listing(old_text: Str, new_text: Str) {
  listing = read_file("t/tower.json") else panic("the listing was written")
  expect listing.contains(old_text)
  write_file("t/tower.json", listing.replace(old_text, new_text))
}

pub fn master(file: Str) -> Text { read_file("t/masters/{file}") else panic("it was written") }

pub data File { name: Text, text: Text }

// A drive that an earlier run read on this date, and found to hold these copies and its label.
pub data Remembered { name: Text, date: Text, held: List<File> }

// An id has the length of a real one, so that a label takes up as much room.
fn label_id(name: Str) -> Text { name.pad_end(36, '0') }
fn label_text(name: Str) -> Text { "\{\"drive\":\"{name}\",\"id\":\"{label_id(name)}\"}\n" }

// Gives the folder the label that `write_record` records for this name.
pub fn write_label(folder: Str, name: Str) {
  write_file("{folder}/placer-label.json", label_text(name))
}

// Spells out a record in its earliest format, so that the tests also show that it still opens.
pub fn write_record(drives: [Remembered]) {
  entries = drives.map(drive => {
    copies = drive.held.map(file => {
      hash = codec.hex(sha256.sha256(file.text))
      "'{file.name}': \{'size': {file.text.size}, 'sha256': '{hash}'}"
    })

    """
      '{drive.name}': \{'id': '{label_id(drive.name)}', 'reading': \{
        'at': '{drive.date}T09:00:00Z', 'copies': \{{copies.join(", ")}},
        'other_bytes': {label_text(drive.name).size}, 'disk_bytes': 1000000}}
      """
  })

  write_file("t/record.json", "\{'drives': \{{entries.join(", ")}}}".replace("'", `"`))
}

pub fn saved_record() -> Text { read_file("t/record.json") else panic("it was written") }

pub fn copy_path(folder: Str, file: Str) -> Text { "{folder}/emergency-documents/{file}" }
pub fn copy_on(folder: Str, file: Str) -> Text? { read_file(copy_path(folder, file)) }

pub type Files = Map<Text, Text>  // contents, by path

// The tests write only text, so a file that isn't text is a fault.
pub fn files_on_drives() -> Files {
  all = main_host().edit_disk(disk => disk.files.map((path, contents) => (path, contents)))
  Map.of(
    all.filter(((path, _)) => not path.starts_with("t/")),
    ((path, contents)) => (path, Text(contents.utf8() else panic("a drive holds only text"))),
  )
}

// Returns a line such as "a/plan.pdf: plan 1" for each copy, in order of their paths.
pub fn copies_on_drives() -> List<Text> {
  files = files_on_drives()
  paths = files.keys().filter(path => path.contains("emergency-documents/")).sorted()
  paths.map(path => "{path.replace("emergency-documents/", "")}: {files[path]}")
}

pub fn bytes_in(files: Files, folder: Str) -> Int {
  files.map((path, text) => if path.starts_with("{folder}/") { text.size } else { 0 }).sum()
}

pub fn refusal(message: Str) -> CommandResult {
  CommandResult { exit_code: 2, stderr: "placer: {message}\n" }
}

pub type Lines = List<List<Text>>  // the cells of each line

pub fn cells_of(text: Str) -> Lines {
  text.lines()
    .map(row => row.split_text("  ").map(cell => "{cell.trim()}").filter(cell => cell != ""))
}

// Returns the cells of each line from the header with this ending to the next blank line.
pub fn rows_after(header: Str, result: CommandResult) -> Lines {
  (rows, _) = (result.stdout.cut_text("{header}\n").1 else "").cut_text("\n\n")
  cells_of(rows)
}

// Returns the rows of the gap table, with their cells separated by slashes.
pub fn gap_rows(result: CommandResult) -> List<Text> {
  rows_after("WHY", result).map(cells => cells.join(" / "))
}
