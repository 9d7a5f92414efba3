// The real command under kills, power losses and failing disks.
import server/scenarios { check_all_or_nothing, run_command }
import ./faults { Write, all_files, state, with_two_certificates }
import ./sessions { expect_refusal, on_new_machine, run }

test "whatever fails, a change is made wholly or not at all" with scenarios {
  write = each(Write.all)
  with_two_certificates(() => check_all_or_nothing(write.arguments, reads: state))
}

test "whatever fails, a declination is withdrawn wholly or not at all" with scenarios {
  with_two_certificates(() => {
    _ = run("decline c1 ann --reason Busy")
    check_all_or_nothing("data reconsider c1 ann --reason Free", reads: state)
  })
}

test "whatever fails, init can be run again" with scenarios {
  on_new_machine(() => check_all_or_nothing("data init", reads: ["data registers"]))
}

// Opening the log takes three syncs, so the fourth saves the entry, and the fifth the count.
table Failure    | fault: scenarios.DiskFault | exit_code: Int {
  full           | :full                      | 3
  broken         | :error                     | 3
  while_opening  | :error_after(2)            | 3
  while_saving   | :error_after(3)            | 4
  while_counting | :error_after(4)            | 4
}

test "when the disk fails, the exit code says whether the change may have been saved"
    with scenarios {
  failure = each(Failure.all)
  with_two_certificates(() => {
    scenarios.set_disk_fault(failure.fault)
    outcome = run_command("data issue clerk c3 --to Gray")
    expect outcome.exit_code == failure.exit_code and outcome.stdout == ""
    expect not outcome.stderr.contains("stet") and not outcome.stderr.contains("damaged")

    scenarios.set_disk_fault(:ok)
    if outcome.exit_code == 3 { expect_refusal("history c3", "there's no certificate c3") }
    _ = run_command("data issue clerk c3 --to Gray")
    expect run("certificates").count("c3") == 1
  })
}

test "a change of title survives a power loss, and one that's refused changes no file"
    with scenarios {
  with_two_certificates(() => {
    _ = run("retitle clerk --title Assistant")
    files = all_files()
    expect run_command("data retitle {each("clerk", "typist")} --title Assistant").exit_code == 1
    expect all_files() == files

    scenarios.power_loss()
    expect run("registers") == "Register  Eligibles  Title\nclerk             4  Assistant\n"
  })
}

test "what staff see after a fault survives a power loss, once they've heeded any warning"
    with scenarios {
  with_two_certificates(() => {
    simulate(() => { _ = run_command("data select c1 ann") })
    seen = run_command("data history c1")
    expect seen.exit_code == 0
    if seen.stderr != "" {
      expect seen.stderr
        == "eligibles: warning: the last change was interrupted. Run `init` to be sure that it lasts\n"
      expect run_command("data init").exit_code == 0
    }

    scenarios.power_loss()
    expect run_command("data history c1").stdout == seen.stdout
  })
}

test "a disk that can't sync can still be read, with a warning" with scenarios {
  with_two_certificates(() => {
    printed = run("history c2")
    scenarios.set_disk_fault(:error_after(0))
    outcome = run_command("data history c2")
    expect outcome.exit_code == 0 and outcome.stdout == printed
    expect outcome.stderr.starts_with("eligibles: warning: the journal couldn't be synced")
  })
}
