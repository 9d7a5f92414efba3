// The real command under crashes, failing disks, damage and other staff working at the same time.
import server/scenarios {
  CommandResult, check_all_or_nothing, check_concurrent, read_file_bytes, run_command, write_file,
}
import ./sessions { expect_refusal, on_new_machine, run, with_clerks }

// The second certificate has an objection that's waiting for a ruling.
fn with_two_certificates(scene: fn()) {
  with_clerks(() => {
    _ = run("issue clerk c1 --to Gray")
    _ = run("issue clerk c2 --to Moss")
    _ = run("object c2 bob --reason Unlicensed")
    scene()
  })
}

const state: List<Text> = ["data registers", "data list clerk", "data certificates"]

table Write | arguments: Str {
  create    | "data create typist --title Typist"
  retitle   | "data retitle clerk --title Assistant"
  add       | "data add clerk eve --name Eve --score 99 --applied 2026-11-05"
  strike    | "data strike clerk ann --reason Moved"
  issue     | "data issue clerk c3 --to Gray"
  object    | "data object c1 bob --reason Unlicensed"
  approve   | "data approve c2 bob --by Hale --reason Confirmed"
  select    | "data select c1 ann bob"
  cancel    | "data cancel c2 --reason Duplicate"
  decline   | "data decline c1 ann --reason Busy"
  reissue   | "data reissue c2 c3"
}

test "whatever fails, a change is made wholly or not at all" with scenarios {
  write = each(Write.all)
  with_two_certificates(() => check_all_or_nothing(write.arguments, reads: state))
}

test "whatever fails, a declination is withdrawn wholly or not at all" with scenarios {
  with_two_certificates(() => {
    _ = run("decline c1 ann --reason Busy")
    check_all_or_nothing("data reconsider c1 ann --reason Free", reads: state)
  })
}

test "whatever fails, init can be run again" with scenarios {
  on_new_machine(() => check_all_or_nothing("data init", reads: ["data registers"]))
}

// Opening the log takes three syncs, so the fourth saves the entry, and the fifth the count.
table Failure    | fault: scenarios.DiskFault | exit_code: Int {
  full           | :full                      | 3
  broken         | :error                     | 3
  while_opening  | :error_after(2)            | 3
  while_saving   | :error_after(3)            | 4
  while_counting | :error_after(4)            | 4
}

test "when the disk fails, the exit code says whether the change may have been saved"
    with scenarios {
  failure = each(Failure.all)
  with_two_certificates(() => {
    scenarios.set_disk_fault(failure.fault)
    outcome = run_command("data issue clerk c3 --to Gray")
    expect outcome.exit_code == failure.exit_code and outcome.stdout == ""
    expect not outcome.stderr.contains("stet") and not outcome.stderr.contains("damaged")

    scenarios.set_disk_fault(:ok)
    if outcome.exit_code == 3 { expect_refusal("history c3", "there's no certificate c3") }
    _ = run_command("data issue clerk c3 --to Gray")
    expect run("certificates").count("c3") == 1
  })
}

test "two commands at once act as if one ran after the other" with scenarios {
  (first, second) = each(
    ("data select c1 ann", "data select c2 ann"),
    ("data select c1 ann", "data cancel c1 --reason Duplicate"),
    ("data select c1 ann", "data decline c1 ann --reason Busy"),
    ("data reissue c1 c3", "data decline c1 ann --reason Busy"),
    ("data reissue c1 c3", "data reissue c1 c4"),
    ("data select c2 cal", "data approve c2 bob --by Hale --reason Confirmed"),
    ("data issue clerk c3 --to Gray", "data strike clerk ann --reason Moved"),
    ("data retitle clerk --title Assistant", "data retitle clerk --title Assistant"),
    ("data retitle clerk --title Assistant", "data retitle clerk --title Aide"),
    ("data select c1 ann", "data list clerk"),
    ("data list clerk", "data select c1 ann"),
    ("data init", "data select c1 ann"),
  )

  with_two_certificates(() => check_concurrent(first, second, reads: state))
}

test "a damaged entry stops every command, even if it's the last one" with scenarios {
  word = each("Bob Bay", "Unlicensed")
  with_two_certificates(() => {
    var journal = read_file_bytes("data/journal.0") else panic("there's a journal")
    journal[journal.find_bytes(word) else panic("it has the word")] = 'X'
    write_file("data/journal.0", journal)

    outcome = run_command(each("data list clerk", "data select c1 ann", "data init"))
    expect outcome.exit_code == 3 and outcome.stdout == ""
    expect read_file_bytes("data/journal.0") == journal
  })
}

fn expect_damage_report(outcome: CommandResult) {
  expect outcome.exit_code == 3 and outcome.stdout == ""
  expect outcome.stderr.contains("the journal is damaged") and not outcome.stderr.contains("stet")
  expect outcome.stderr.ends_with("Restore a backup, or see README.md\n")
}

test "damage gets advice that staff can follow" with scenarios {
  command = each("data create typist --title Typist", "data init", "data registers")
  with_two_certificates(() => {
    harm_log(:overwritten)
    expect_damage_report(run_command(command))
  })
}

// The log writes a mark after its last entry, which a power failure may lose. Without that, damage
// to the last entry looks like a write that was cut short, and only the count shows it.
test "whichever byte of an entry is changed, every command gives that advice" with scenarios {
  command = each("data create typist --title Typist", "data init", "data registers")
  has_mark = each(true, false)
  on_new_machine(() => {
    expect run_command("data init").exit_code == 0
    _ = run("create clerk --title Clerk")
    _ = run("add clerk ann --name Ann --score 95 --applied 2026-11-04")
    intact = all_files()
    journal = intact["data/journal.0"]
    end = (journal.find_last_bytes("\n\n") else panic("the mark follows the last entry")) + 1
    for at in 0..end {
      for name, contents in intact { write_file(name, contents) }
      var damaged = copy journal[..if has_mark { journal.size } else { end }]
      damaged[at] ^= 1
      write_file("data/journal.0", damaged)
      expect_damage_report(run_command(command))
    }
  })
}

test "whatever else harms the log, init gives that advice" with scenarios {
  harm = each(Harm.cut_short, Harm.emptied, Harm.first_file_gone)
  with_two_certificates(() => {
    harm_log(harm)
    expect_damage_report(run_command("data init"))
  })
}

test "init doesn't put an empty journal in place of one that was lost" with scenarios {
  with_two_certificates(() => {
    scenarios.remove_file("data/journal.0")
    expect run_command("data init").exit_code == 3
    expect run_command("data registers").exit_code == 3
  })
}

test "a lost file is reported as damage, and not as a mistyped folder" with scenarios {
  with_two_certificates(() => {
    scenarios.remove_file("data/journal.0")
    expect run_command("data registers") == CommandResult {
      exit_code: 3,
      stderr: "eligibles: the journal is damaged: journal.0 is missing. Restore a backup, or see README.md\n",
    }
  })
}

test "init makes up for a lost file that held no entries" with scenarios {
  with_two_certificates(() => {
    printed = run("history c2")
    scenarios.remove_file("data/journal.1")
    expect_damage_report(run_command("data history c2"))
    expect run_command("data init").exit_code == 0
    expect run("history c2") == printed
  })
}

test "a copy that lacks the selection doesn't let the certificate be closed again" with scenarios {
  with_two_certificates(() => {
    _ = run("object c1 bob --reason Overage")
    _ = run("select c1 ann")
    journal = read_file_bytes("data/journal.0") else panic("there's a journal")
    end = journal.find_bytes("Overage") else panic("it has the objection")
    write_file("data/journal.0", journal[..end])

    outcome = run_command(each("data history c1", "data select c1 bob", "data init"))
    expect outcome.exit_code == 3 and outcome.stdout == ""
  })
}

const no_count = "eligibles: journal.count is missing, so entries may have been lost. Restore a backup, or run `init` to accept the journal as it is\n"

const no_count_warning =
  "eligibles: warning: journal.count is missing, so check that the latest changes are there\n"

test "nor does a copy that lacks the count too" with scenarios {
  with_two_certificates(() => {
    journal = read_file_bytes("data/journal.0") else panic("there's a journal")
    _ = run("select c1 ann")
    write_file("data/journal.0", journal)
    scenarios.remove_file("data/journal.count")

    expect run_command("data cancel c1 --reason Again")
      == CommandResult { exit_code: 3, stderr: no_count }
  })
}

test "empty files with no count are refused until init accepts them" with scenarios {
  on_new_machine(() => {
    for name in ["data/journal.0", "data/journal.1"] { write_file(name, []) }
    expect run_command("data create clerk --title 'Clerk II'")
      == CommandResult { exit_code: 3, stderr: no_count }

    outcome = run_command("data init")
    expect outcome.exit_code == 0 and outcome.stdout == "The journal is ready.\n"
    expect outcome.stderr.contains(no_count_warning)
    expect run("create clerk --title 'Clerk II'") == "Created register clerk.\n"
  })
}

const reports: List<Text> = state + ["data certificates --open", "data history c1"]

// Returns every file on the machine.
fn all_files() -> Map<Text, List<u8>> { scenarios.main_host().edit_disk((edit disk) => disk.files) }

test "a change of title survives a power loss, and one that's refused changes no file"
    with scenarios {
  with_two_certificates(() => {
    _ = run("retitle clerk --title Assistant")
    files = all_files()
    expect run_command("data retitle {each("clerk", "typist")} --title Assistant").exit_code == 1
    expect all_files() == files

    scenarios.power_loss()
    expect run("registers") == "Register  Eligibles  Title\nclerk             4  Assistant\n"
  })
}

// Opening a log tidies it, so most of these would be changed by a check that came too late.
type Harm = intact | cut_short | emptied | overwritten | first_file_gone | second_file_gone

fn harm_log(harm: Harm) {
  var journal = read_file_bytes("data/journal.0") else panic("there's a journal")
  at = journal.find_bytes("Unlicensed") else panic("it has the objection")
  match harm {
    :intact => {}
    :cut_short => write_file("data/journal.0", journal[..at])
    :emptied => for name in ["data/journal.0", "data/journal.1"] { write_file(name, []) }
    :overwritten => {
      journal[at] = 'X'
      write_file("data/journal.0", journal)
    }
    :first_file_gone => scenarios.remove_file("data/journal.0")
    :second_file_gone => scenarios.remove_file("data/journal.1")
  }
}

fn all_commands_but_init() -> List<Text> {
  others: List<Text> = [
    "data deny c2 bob --by Hale --reason Unproved",
    "data reconsider c1 ann --reason Free",
    "data return c1 --reason Unfunded",
    "data history no-such-certificate",
    "data strike no-such-register ann --reason Moved",
  ]

  Write.all.map(write => Text(write.arguments)) + reports + others
}

test "with no count, every command but init is refused and changes no file" with scenarios {
  harm = each(Harm.all)
  with_two_certificates(() => {
    harm_log(harm)
    scenarios.remove_file("data/journal.count")
    if each(false, true) { scenarios.remove_file("data/journal.queue") }
    files = all_files()
    for command in all_commands_but_init() {
      expect run_command(command) == CommandResult { exit_code: 3, stderr: no_count }
      expect all_files() == files
    }
  })
}

table Loss | names: Str            | in_words: Str {
  first    | "journal.0"           | "journal.0 is missing"
  second   | "journal.1"           | "journal.1 is missing"
  both     | "journal.0 journal.1" | "journal.0 and journal.1 are missing"
}

test "whichever of the log's files are lost, the count decides what staff are told" with scenarios {
  loss = each(Loss.all)
  count = each("0\n", "1\n", "8\n", "8", "")
  message = match count {
    "0\n" => "that folder has no journal (`init` starts one)"
    "8" | "" =>
      "the journal can't be read: \"journal.count\" is damaged. Restore a backup, or see README.md"
    else => "the journal is damaged: {loss.in_words}. Restore a backup, or see README.md"
  }

  with_two_certificates(() => {
    write_file("data/journal.count", count)
    for name in loss.names.words() { scenarios.remove_file("data/{name}") }
    if each(false, true) { scenarios.remove_file("data/journal.queue") }
    files = all_files()
    for command in all_commands_but_init() {
      expect run_command(command)
        == CommandResult { exit_code: 3, stderr: "eligibles: {message}\n" }
      expect all_files() == files
    }
  })
}

test "a copy whose files are empty isn't taken for an empty office" with scenarios {
  with_two_certificates(() => {
    for name in ["data/journal.0", "data/journal.1"] { write_file(name, []) }
    outcome = run_command(each("data registers", "data create clerk --title Clerk", "data init"))
    expect outcome.exit_code == 3 and outcome.stdout == ""
  })
}

test "init warns of a journal with no count, keeps its entries and starts one" with scenarios {
  with_two_certificates(() => {
    printed = run("history c2")
    scenarios.remove_file("data/journal.count")
    expect run_command("data init")
      == CommandResult { stdout: "The journal is ready.\n", stderr: no_count_warning }

    expect scenarios.read_file("data/journal.count") == "8\n"
    expect run("history c2") == printed
    _ = run("create typist --title Typist")
  })
}

test "whatever fails, init accepts a journal with no count wholly or not at all" with scenarios {
  with_two_certificates(() => {
    scenarios.remove_file("data/journal.count")
    check_all_or_nothing("data init", reads: state)
  })
}

test "a log that's gone is reported for as long as its count is there" with scenarios {
  with_two_certificates(() => {
    for name in ["data/journal.0", "data/journal.1"] { scenarios.remove_file(name) }
    expect run_command("data init").exit_code == 3
    expect run_command("data registers") == CommandResult {
      exit_code: 3,
      stderr: "eligibles: the journal is damaged: it had 8 entries, and only 0 are left. Restore a backup, or see README.md\n",
    }
  })
}

test "what staff see after a fault survives a power loss, once they've heeded any warning"
    with scenarios {
  with_two_certificates(() => {
    simulate(() => { _ = run_command("data select c1 ann") })
    seen = run_command("data history c1")
    expect seen.exit_code == 0
    if seen.stderr != "" {
      expect seen.stderr
        == "eligibles: warning: the last change was interrupted. Run `init` to be sure that it lasts\n"
      expect run_command("data init").exit_code == 0
    }

    scenarios.power_loss()
    expect run_command("data history c1").stdout == seen.stdout
  })
}

test "a disk that can't sync can still be read, with a warning" with scenarios {
  with_two_certificates(() => {
    printed = run("history c2")
    scenarios.set_disk_fault(:error_after(0))
    outcome = run_command("data history c2")
    expect outcome.exit_code == 0 and outcome.stdout == printed
    expect outcome.stderr.starts_with("eligibles: warning: the journal couldn't be synced")
  })
}
