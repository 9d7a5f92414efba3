// Helpers for the tests of what can go wrong with a journal.
import server/scenarios { CommandResult, read_file_bytes, write_file }
import ./sessions { run, with_clerks }

// The second certificate has an objection that's waiting for a ruling.
pub fn with_two_certificates(scene: fn()) {
  with_clerks(() => {
    _ = run("issue clerk c1 --to Gray")
    _ = run("issue clerk c2 --to Moss")
    _ = run("object c2 bob --reason Unlicensed")
    scene()
  })
}

pub const state: List<Text> = ["data registers", "data list clerk", "data certificates"]

const reports: List<Text> = state + ["data certificates --open", "data history c1"]

pub table Write | arguments: Str {
  create        | "data create typist --title Typist"
  retitle       | "data retitle clerk --title Assistant"
  add           | "data add clerk eve --name Eve --score 99 --applied 2026-11-05"
  strike        | "data strike clerk ann --reason Moved"
  issue         | "data issue clerk c3 --to Gray"
  object        | "data object c1 bob --reason Unlicensed"
  approve       | "data approve c2 bob --by Hale --reason Confirmed"
  select        | "data select c1 ann bob"
  cancel        | "data cancel c2 --reason Duplicate"
  decline       | "data decline c1 ann --reason Busy"
  reissue       | "data reissue c2 c3"
}

pub fn all_commands_but_init() -> List<Text> {
  others: List<Text> = [
    "data deny c2 bob --by Hale --reason Unproved",
    "data reconsider c1 ann --reason Free",
    "data return c1 --reason Unfunded",
    "data history no-such-certificate",
    "data strike no-such-register ann --reason Moved",
  ]

  Write.all.map(write => Text(write.arguments)) + reports + others
}

// Returns every file on the machine.
pub fn all_files() -> Map<Text, List<u8>> {
  scenarios.main_host().edit_disk((edit disk) => disk.files)
}

// What may have become of the log. `at` is a word in one of its entries, and "Unlicensed" is in the
// last one that `with_two_certificates` makes.
pub type Harm =
  | intact
  | overwritten(at: Text)
  | cut_short(at: Text)
  | emptied
  | first_file_gone
  | second_file_gone
  | both_files_gone

const log_files: List<Text> = ["data/journal.0", "data/journal.1"]

pub fn harm_log(harm: Harm) {
  var journal = saved_log()
  match harm {
    :intact => {}
    :overwritten(word) => {
      journal[position_of(word, journal)] = 'X'
      write_file(log_files[0], journal)
    }
    :cut_short(word) => write_file(log_files[0], journal[..position_of(word, journal)])
    :emptied => for name in log_files { write_file(name, []) }
    :first_file_gone => scenarios.remove_file(log_files[0])
    :second_file_gone => scenarios.remove_file(log_files[1])
    :both_files_gone => for name in log_files { scenarios.remove_file(name) }
  }
}

// A journal as short as these has all of its entries in the first file.
pub fn saved_log() -> List<u8> {
  read_file_bytes(log_files[0]) else panic("there's a journal")
}

fn position_of(word: Str, journal: [u8]) -> Size {
  journal.find_bytes(word) else panic("an entry has that word")
}

pub fn expect_damage_report(outcome: CommandResult) {
  expect outcome.exit_code == 3 and outcome.stdout == ""
  expect outcome.stderr.contains("the journal is damaged") and not outcome.stderr.contains("stet")
  expect outcome.stderr.ends_with("Restore a backup, or see README.md\n")
}
