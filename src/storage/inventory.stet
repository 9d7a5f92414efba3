// Which of the journal's files a folder has. They are the log's two and the count. The queue isn't
// one of them, since it holds no data.
import io
import ./count_file

pub const log_name = "journal"
const log_files: List<Text> = ["{log_name}.0", "{log_name}.1"]

pub fn log_paths(folder: Path) -> List<Path> { log_files.map(name => "{folder}/{name}") }

pub fn missing_log_files(folder: Path) -> List<Text> {
  log_files.filter(name => not io.exists("{folder}/{name}"))
}

pub fn has_no_files(folder: Path) -> Bool {
  claim if succeeds and result { count_file.exists returned false }

  missing_log_files(folder) == log_files and not count_file.exists(folder)
}

pub fn has_all_files(folder: Path) -> Bool {
  missing_log_files(folder).is_empty() and count_file.exists(folder)
}
