// These tests run the real main on a simulated machine. Each command replays the journal.
import server/scenarios { CommandResult, run_command }
import ./sessions { expect_refusal, run, set_up_clerks }

fn with_clerks(scene: fn()) {
  scenarios.run(main, autostart: false, () => {
    set_up_clerks()
    scene()
  })
}

test "a register is printed in rank order" with scenarios {
  with_clerks(() => {
    expect run("list clerk") == """
      Rank  Id   Score  Preference  Applied     Name
         1  ann  95.00  -           2026-11-04  Ann Ash
         2  bob  90.00  CP          2026-11-03  Bob Bay
         3  cal  90.00  -           2026-11-02  Cal Cho
         4  dee  80.50  -           2026-11-01  Dee Day

      """
  })
}

test "a strike lasts, and running init again loses nothing" with scenarios {
  with_clerks(() => {
    expect run("strike clerk ann --reason 'Moved away'") == "Struck ann from clerk.\n"
    expect run("init") == "The journal is ready.\n"
    expect run("registers") == "Register  Eligibles  Title\nclerk             3  Clerk II\n"
    expect_refusal("strike clerk ann --reason Again", "ann isn't on the register")
  })
}

test "a change to a register says why it's refused" with scenarios {
  with_clerks(() => {
    expect_refusal("create clerk --title Again", "register clerk already exists")
    expect_refusal("list typist", "there's no register typist")
    expect_refusal(
      "add clerk ann --name Ann --score 1 --applied 2026-01-01",
      "ann is already on the register",
    )
  })
}

test "a bad value exits with 2" with scenarios {
  arguments = each(
    "eve --name Eve --score -1 --applied 2026-01-01",
    "eve --name Eve --score 90.001 --applied 2026-01-01",
    "eve --name Eve --score 90 --score 91 --applied 2026-01-01",
    "eve --name Eve --score 90 --applied 2026-02-30",
    "eve --name Eve --score 90 --applied 2026-01-01 --preference yes",
    "eve --name 'Eve\nForged' --score 90 --applied 2026-01-01",
    "'e v e' --name Eve --score 90 --applied 2026-01-01",
  )

  with_clerks(() => {
    expect run_command("data add clerk {arguments}").exit_code == 2
  })
}

test "a mistyped folder exits with 3" with scenarios {
  with_clerks(() => {
    expect run_command("dada {each("registers", "create typist --title Typist")}")
      == CommandResult {
        exit_code: 3,
        stderr: "eligibles: that folder has no journal (`init` starts one)\n",
      }
  })
}
