// A journal that has no journal.count, through the real command.
import server/scenarios { CommandResult, check_all_or_nothing, run_command, write_file }
import ./faults {
  Harm, all_commands_but_init, all_files, harm_log, saved_log, state, with_two_certificates,
}
import ./sessions { on_new_machine, run }

const no_count = "eligibles: journal.count is missing, so entries may have been lost. Restore a backup, or run `init` to accept the journal as it is\n"

const no_count_warning =
  "eligibles: warning: journal.count is missing, so check that the latest changes are there\n"

// Opening a log tidies it, so most of these would be changed by a check that came too late. If both
// files are gone too, the folder has no journal at all.
test "with no count, every command but init is refused and changes no file" with scenarios {
  harm = each(
    Harm.intact,
    Harm.overwritten("Unlicensed"),
    Harm.cut_short("Unlicensed"),
    Harm.emptied,
    Harm.first_file_gone,
    Harm.second_file_gone,
  )

  with_two_certificates(() => {
    harm_log(harm)
    scenarios.remove_file("data/journal.count")
    if each(false, true) { scenarios.remove_file("data/journal.queue") }
    files = all_files()
    for command in all_commands_but_init() {
      expect run_command(command) == CommandResult { exit_code: 3, stderr: no_count }
      expect all_files() == files
    }
  })
}

test "a copy that lacks the selection and the count doesn't let the certificate be closed again"
    with scenarios {
  with_two_certificates(() => {
    journal = saved_log()
    _ = run("select c1 ann")
    write_file("data/journal.0", journal)
    scenarios.remove_file("data/journal.count")

    expect run_command("data cancel c1 --reason Again")
      == CommandResult { exit_code: 3, stderr: no_count }
  })
}

test "empty files with no count are refused until init accepts them" with scenarios {
  on_new_machine(() => {
    for name in ["data/journal.0", "data/journal.1"] { write_file(name, []) }
    expect run_command("data create clerk --title 'Clerk II'")
      == CommandResult { exit_code: 3, stderr: no_count }

    outcome = run_command("data init")
    expect outcome.exit_code == 0 and outcome.stdout == "The journal is ready.\n"
    expect outcome.stderr.contains(no_count_warning)
    expect run("create clerk --title 'Clerk II'") == "Created register clerk.\n"
  })
}

test "init warns of a journal with no count, keeps its entries and starts one" with scenarios {
  with_two_certificates(() => {
    printed = run("history c2")
    scenarios.remove_file("data/journal.count")
    expect run_command("data init")
      == CommandResult { stdout: "The journal is ready.\n", stderr: no_count_warning }

    expect scenarios.read_file("data/journal.count") == "8\n"
    expect run("history c2") == printed
    _ = run("create typist --title Typist")
  })
}

test "whatever fails, init accepts a journal with no count wholly or not at all" with scenarios {
  with_two_certificates(() => {
    scenarios.remove_file("data/journal.count")
    check_all_or_nothing("data init", reads: state)
  })
}
