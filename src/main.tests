// The command line and the exit codes. Like the other tests in this folder, these run the real main
// on a simulated machine, where each command replays the journal.
import server/scenarios { CommandResult, run_command }
import ./sessions { run, with_clerks }

test "a bad value exits with 2" with scenarios {
  arguments = each(
    "eve --name Eve --score -1 --applied 2026-01-01",
    "eve --name Eve --score 90.001 --applied 2026-01-01",
    "eve --name Eve --score 90 --score 91 --applied 2026-01-01",
    "eve --name Eve --score 90 --applied 2026-02-30",
    "eve --name Eve --score 90 --applied 2026-01-01 --preference yes",
    "eve --name 'Eve\nForged' --score 90 --applied 2026-01-01",
    "'e v e' --name Eve --score 90 --applied 2026-01-01",
  )

  with_clerks(() => {
    expect run_command("data add clerk {arguments}").exit_code == 2
  })
}

test "the least number of names is given as 1" with scenarios {
  command = each("issue clerk c1 --to Gray", "reissue c1 c2")
  with_clerks(() => {
    help = run("{command} --help")
    expect help.contains("at least 1") and not help.contains("at least 0")

    outcome = run_command("data {command} --names {each(-1, 0, Int.max_value())}")
    expect outcome.exit_code == 2 and outcome.stderr.contains("at least 1")
  })
}

test "a mistyped folder exits with 3" with scenarios {
  with_clerks(() => {
    expect run_command("dada {each("registers", "create typist --title Typist")}")
      == CommandResult {
        exit_code: 3,
        stderr: "eligibles: that folder has no journal (`init` starts one)\n",
      }
  })
}

test "a change is saved even if nobody reads its confirmation" with scenarios {
  with_clerks(() => {
    process = scenarios.start_command("data issue clerk c1 --to Gray")
    process.close_output()
    expect process.wait_for_exit(10s) == 141 and process.stderr() == ""
    expect run("history c1").contains("Status: open\n")
  })
}
