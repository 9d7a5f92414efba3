// Keeping and printing a register, through the real command.
import server/scenarios
import ./sessions { expect_refusal, run, with_clerks }

test "a register is printed in rank order" with scenarios {
  with_clerks(() => {
    expect run("list clerk") == """
      Rank  Id   Score  Preference  Applied     Name
         1  ann  95.00  -           2026-11-04  Ann Ash
         2  bob  90.00  CP          2026-11-03  Bob Bay
         3  cal  90.00  -           2026-11-02  Cal Cho
         4  dee  80.50  -           2026-11-01  Dee Day

      """
  })
}

test "a strike lasts, and running init again loses nothing" with scenarios {
  with_clerks(() => {
    expect run("strike clerk ann --reason 'Moved away'") == "Struck ann from clerk.\n"
    expect run("init") == "The journal is ready.\n"
    expect run("registers") == "Register  Eligibles  Title\nclerk             3  Clerk II\n"
    expect_refusal("strike clerk ann --reason Again", "ann isn't on the register")
  })
}

test "a change to a register says why it's refused" with scenarios {
  with_clerks(() => {
    expect_refusal("create clerk --title Again", "register clerk already exists")
    expect_refusal("list typist", "there's no register typist")
    expect_refusal(
      "add clerk ann --name Ann --score 1 --applied 2026-01-01",
      "ann is already on the register",
    )
  })
}
