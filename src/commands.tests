// Helpers for every test that runs the real commands on a simulated machine. The tower's folder is
// t, and any other folder may be a drive.
import server/scenarios { CommandResult, main_host, read_file, write_file }

// Replaces each occurrence in tower.json as it is now, so that edits add up. There has to be one.
pub fn edit_listing(old_text: Str, new_text: Str) {
  listing = read_file("t/tower.json") else panic("the listing was written")
  expect listing.contains(old_text)
  write_file("t/tower.json", listing.replace(old_text, new_text))
}

pub fn master(file: Str) -> Text { read_file("t/masters/{file}") else panic("it was written") }

pub fn copy_path(folder: Str, file: Str) -> Text { "{folder}/emergency-documents/{file}" }
pub fn copy_on(folder: Str, file: Str) -> Text? { read_file(copy_path(folder, file)) }

pub type Files = Map<Text, Text>  // contents, by path

// The tests write only text, so a file that isn't text is a fault.
pub fn files_on_drives() -> Files {
  all = main_host().edit_disk(disk => disk.files.map((path, contents) => (path, contents)))
  Map.of(
    all.filter(((path, _)) => not path.starts_with("t/")),
    ((path, contents)) => (path, Text(contents.utf8() else panic("a drive holds only text"))),
  )
}

pub fn bytes_in(files: Files, folder: Str) -> Int {
  files.map((path, text) => if path.starts_with("{folder}/") { text.size } else { 0 }).sum()
}

pub fn refusal(message: Str) -> CommandResult {
  CommandResult { exit_code: 2, stderr: "placer: {message}\n" }
}

pub type Lines = List<List<Text>>  // the cells of each line

pub fn cells_of(text: Str) -> Lines {
  text.lines()
    .map(row => row.split_text("  ").map(cell => "{cell.trim()}").filter(cell => cell != ""))
}

// Returns the cells of each line from the header with this ending to the next blank line.
pub fn rows_after(header: Str, result: CommandResult) -> Lines {
  (rows, _) = (result.stdout.cut_text("{header}\n").1 else "").cut_text("\n\n")
  cells_of(rows)
}

// Returns the rows of the gap table, with their cells separated by slashes.
pub fn gap_rows(result: CommandResult) -> List<Text> {
  rows_after("WHY", result).map(cells => cells.join(" / "))
}
