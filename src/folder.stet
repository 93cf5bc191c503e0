// Tells a folder that has lost its whole log from a new one. To the log, they look the same.
import io
import server/config
import server/wal

pub const log_name = "windows"

// The log writes the first as it closes, unless it ends with a checkpoint. Then the server writes
// the second.
fn end_note(folder: Path) -> Path { "{folder}/windows.end" }
fn data_note(folder: Path) -> Path { "{folder}/windows.used" }

// Fails with exit code 4 if the folder had data at a clean stop, and its log now has none. Call it
// before the log is opened, which would begin a new one.
pub fn check_for_lost_log(folder: Path) {
  for note in [end_note(folder), data_note(folder)] {
    if io.exists(note) and is_log_blank(folder) {
      fail config.exit_error(4, "the log is missing or empty, but {note} shows that it had data")
    }
  }
}

// Any other trouble with the log is left for `wal.open` to report.
fn is_log_blank(folder: Path) -> Bool {
  wal.read(folder, log_name, _ => false) catch e { return e.cause is :missing }
  true
}

// Call this after a clean stop has closed a log that has data on disk.
pub fn note_data(folder: Path) {
  {
    if not io.exists(end_note(folder)) { io.save(data_note(folder), []) }
  } catch e {
    Log.line("a start won't notice if the whole log is lost: {e}")
  }
}
