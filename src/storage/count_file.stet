// The count is the number of entries that are known to be on disk, and is kept in a file beside the
// log. The log alone can't tell a lost end from a write that a crash cut short.
//
// It's saved after the entries that it counts. So a crash may leave it behind, but never ahead.
import error
import io

const file_name = "journal.count"

// Returns none if there's no count.
pub fn load(folder: Path) -> Int? fails error.Error {
  claim if succeeds { (result is not none) == (io.read returned _) }

  saved = io.read("{folder}/{file_name}") catch e {
    if e.reason is :missing { return none }
    fail error.other("{e}")
  }

  // Without the line's end, a number that was cut short would pass for a smaller one.
  saved.strip_suffix("\n")?.parse_digits(10)
    else fail error.other("{file_name} is damaged. Restore a backup, or see README.md")
}

pub fn save(folder: Path, entry_count: Int) {
  io.save_private("{folder}/{file_name}", "{entry_count}\n")
}

pub fn exists(folder: Path) -> Bool { io.exists("{folder}/{file_name}") }
