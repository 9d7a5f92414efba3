// A journal that has lost journal.0, journal.1 or both, through the real command.
import server/scenarios { CommandResult, run_command, write_file }
import ./faults {
  Harm, all_commands_but_init, all_files, expect_damage_report, harm_log, with_two_certificates,
}
import ./sessions { run }

test "a lost file is reported as damage, and not as a mistyped folder" with scenarios {
  with_two_certificates(() => {
    harm_log(:first_file_gone)
    expect run_command("data registers") == CommandResult {
      exit_code: 3,
      stderr: "eligibles: the journal is damaged: journal.0 is missing. Restore a backup, or see README.md\n",
    }
  })
}

test "whichever of the log's files are lost, the count decides what staff are told" with scenarios {
  (loss, in_words) = each(
    (Harm.first_file_gone, "journal.0 is missing"),
    (Harm.second_file_gone, "journal.1 is missing"),
    (Harm.both_files_gone, "journal.0 and journal.1 are missing"),
  )

  count = each("0\n", "1\n", "8\n", "8", "")
  message = match count {
    "0\n" => "that folder has no journal (`init` starts one)"
    "8" | "" =>
      "the journal can't be read: \"journal.count\" is damaged. Restore a backup, or see README.md"
    else => "the journal is damaged: {in_words}. Restore a backup, or see README.md"
  }

  with_two_certificates(() => {
    write_file("data/journal.count", count)
    harm_log(loss)
    if each(false, true) { scenarios.remove_file("data/journal.queue") }
    files = all_files()
    for command in all_commands_but_init() {
      expect run_command(command)
        == CommandResult { exit_code: 3, stderr: "eligibles: {message}\n" }
      expect all_files() == files
    }
  })
}

test "init doesn't put an empty journal in place of one that was lost" with scenarios {
  with_two_certificates(() => {
    harm_log(:first_file_gone)
    expect run_command("data init").exit_code == 3
    expect run_command("data registers").exit_code == 3
  })
}

test "init makes up for a lost file that held no entries" with scenarios {
  with_two_certificates(() => {
    printed = run("history c2")
    harm_log(:second_file_gone)
    expect_damage_report(run_command("data history c2"))
    expect run_command("data init").exit_code == 0
    expect run("history c2") == printed
  })
}

test "a log that's gone is reported for as long as its count is there" with scenarios {
  with_two_certificates(() => {
    harm_log(:both_files_gone)
    expect run_command("data init").exit_code == 3
    expect run_command("data registers") == CommandResult {
      exit_code: 3,
      stderr: "eligibles: the journal is damaged: it had 8 entries, and only 0 are left. Restore a backup, or see README.md\n",
    }
  })
}
