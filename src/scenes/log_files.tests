// Lets a scene look inside the log's two files.
import bytes
import server/scenarios { read_file_bytes }
import ../journal { Record }

pub const log_paths: List<Text> = ["data/windows.0", "data/windows.1"]

pub fn read_log_files() -> List<List<u8>> {
  log_paths.map(path => read_file_bytes(path) else panic("the log has both of its files"))
}

pub fn is_in_log(record: Record) -> Bool { count_in_log(record) > 0 }

pub fn count_in_log(record: Record) -> Int {
  encoded = bytes.encode(record)
  log_paths.sum(path => {
    file = read_file_bytes(path) else []
    List.filled_by(file.size, at => at).count(at => file[at..].starts_with(encoded))
  })
}

// Returns the path and the contents of the file that has this record.
pub fn file_with(record: Record) -> (Text, List<u8>) {
  for path in log_paths {
    if read_file_bytes(path) is some(file) and file.contains(bytes.encode(record)) {
      return (path, file)
    }
  }

  panic("the record is in the log")
}
