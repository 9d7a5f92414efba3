// These tests run the real main on a simulated machine. Each command replays the journal.
import server/scenarios { CommandResult, run_command }
import ./sessions {
  bob_is_passed_over, events_in, expect_refusal, on_new_machine, run, run_all, with_clerks,
}

test "a register is printed in rank order" with scenarios {
  with_clerks(() => {
    expect run("list clerk") == """
      Rank  Id   Score  Preference  Applied     Name
         1  ann  95.00  -           2026-11-04  Ann Ash
         2  bob  90.00  CP          2026-11-03  Bob Bay
         3  cal  90.00  -           2026-11-02  Cal Cho
         4  dee  80.50  -           2026-11-01  Dee Day

      """
  })
}

test "a strike lasts, and running init again loses nothing" with scenarios {
  with_clerks(() => {
    expect run("strike clerk ann --reason 'Moved away'") == "Struck ann from clerk.\n"
    expect run("init") == "The journal is ready.\n"
    expect run("registers") == "Register  Eligibles  Title\nclerk             3  Clerk II\n"
    expect_refusal("strike clerk ann --reason Again", "ann isn't on the register")
  })
}

test "a change to a register says why it's refused" with scenarios {
  with_clerks(() => {
    expect_refusal("create clerk --title Again", "register clerk already exists")
    expect_refusal("list typist", "there's no register typist")
    expect_refusal(
      "add clerk ann --name Ann --score 1 --applied 2026-01-01",
      "ann is already on the register",
    )
  })
}

test "a bad value exits with 2" with scenarios {
  arguments = each(
    "eve --name Eve --score -1 --applied 2026-01-01",
    "eve --name Eve --score 90.001 --applied 2026-01-01",
    "eve --name Eve --score 90 --score 91 --applied 2026-01-01",
    "eve --name Eve --score 90 --applied 2026-02-30",
    "eve --name Eve --score 90 --applied 2026-01-01 --preference yes",
    "eve --name 'Eve\nForged' --score 90 --applied 2026-01-01",
    "'e v e' --name Eve --score 90 --applied 2026-01-01",
  )

  with_clerks(() => {
    expect run_command("data add clerk {arguments}").exit_code == 2
  })
}

test "a mistyped folder exits with 3" with scenarios {
  with_clerks(() => {
    expect run_command("dada {each("registers", "create typist --title Typist")}")
      == CommandResult {
        exit_code: 3,
        stderr: "eligibles: that folder has no journal (`init` starts one)\n",
      }
  })
}

test "a certificate has the top three names, and stays open until it's closed" with scenarios {
  with_clerks(() => {
    expect run("issue clerk c1 --to 'M. Gray'") == """
      Issued certificate c1 from clerk to M. Gray.
      Rank  Id   Score  Preference  Applied     Name
         1  ann  95.00  -           2026-11-04  Ann Ash
         2  bob  90.00  CP          2026-11-03  Bob Bay
         3  cal  90.00  -           2026-11-02  Cal Cho

      """
    expect run("issue clerk c2 --to 'M. Gray' --names 4").contains("Dee Day")
    expect run_command("data issue clerk c3 --to Gray --names 0").exit_code == 2
    expect_refusal("issue clerk c1 --to Gray", "certificate c1 has already been issued")

    expect run("return c1 --reason 'No funds'")
      == "Closed certificate c1: returned unused (No funds)\n"
    expect run("cancel c2 --reason Duplicate") == "Closed certificate c2: cancelled (Duplicate)\n"
    expect_refusal("cancel c1 --reason Again", "certificate c1 is closed")
    expect_refusal("cancel c3 --reason Unknown", "there's no certificate c3")
  })
}

test "a change is saved even if nobody reads its confirmation" with scenarios {
  with_clerks(() => {
    process = scenarios.start_command("data issue clerk c1 --to Gray")
    process.close_output()
    expect process.wait_for_exit(10s) == 141 and process.stderr() == ""
    expect run("history c1").contains("Status: open\n")
  })
}

test "a selection that passes over a veteran is refused, and a fair one is recorded"
    with scenarios {
  with_clerks(() => {
    _ = run("issue clerk c1 --to 'M. Gray'")
    expect run_command("data select c1").exit_code == 2
    expect_refusal("select c1 cal", bob_is_passed_over)
    expect run("select c1 cal bob") == "Closed certificate c1: selected cal, bob\n"
    expect run("registers") == "Register  Eligibles  Title\nclerk             2  Clerk II\n"
  })
}

test "a veteran is passed over once an objection is approved" with scenarios {
  with_clerks(() => {
    _ = run("issue clerk c1 --to 'M. Gray'")
    expect run("object c1 bob --reason 'No license'")
      == "Filed an objection to bob on certificate c1.\n"
    expect run("deny c1 bob --by Hale --reason 'No evidence'")
      == "The objection to bob on certificate c1 is denied.\n"
    expect_refusal("select c1 cal", bob_is_passed_over)

    _ = run("object c1 bob --reason 'License revoked'")
    expect run("approve c1 bob --by Hale --reason Confirmed")
      == "The objection to bob on certificate c1 is approved.\n"
    expect run("select c1 cal") == "Closed certificate c1: selected cal\n"
  })
}

test "an approved pass-over on a new journal prints each of its steps" with scenarios {
  on_new_machine(() => {
    expect run("init") == "The journal is ready.\n"
    expect run("create typist --title 'Typist I'") == "Created register typist.\n"
    expect run("add typist cal --name 'Cal Cho' --score 88.5 --applied 2026-11-02")
      == "Added cal to typist.\n"
    expect run(
      "add typist bob --name 'Bob Bay' --score 88.75 --applied 2026-11-03 --preference cps"
    ) == "Added bob to typist.\n"
    expect run("issue typist 2027/T-1 --to 'L. Ito' --names 5") == """
      Issued certificate 2027/T-1 from typist to L. Ito.
      Rank  Id   Score  Preference  Applied     Name
         1  bob  88.75  CPS         2026-11-03  Bob Bay
         2  cal  88.50  -           2026-11-02  Cal Cho

      """
    expect run("object 2027/T-1 bob --reason 'Lacks the required license'")
      == "Filed an objection to bob on certificate 2027/T-1.\n"
    expect run("approve 2027/T-1 bob --by 'R. Hale' --reason 'Confirmed with the board'")
      == "The objection to bob on certificate 2027/T-1 is approved.\n"
    expect run("select 2027/T-1 cal") == "Closed certificate 2027/T-1: selected cal\n"
  })
}

test "a certificate is listed as outstanding until it's closed" with scenarios {
  with_clerks(() => {
    for id in ["c1", "c2", "c3"] { _ = run("issue clerk {id} --to Gray") }
    _ = run("object c3 bob --reason 'No license'")
    _ = run("select c1 ann")
    expect run("certificates") == """
      Certificate  Register  Issued      Manager  Status
      c1           clerk     2027-03-01  Gray     selected ann
      c2           clerk     2027-03-01  Gray     open
      c3           clerk     2027-03-01  Gray     open, awaiting a ruling on bob

      """
    expect run("certificates --open") == """
      Certificate  Register  Issued      Manager  Status
      c2           clerk     2027-03-01  Gray     open
      c3           clerk     2027-03-01  Gray     open, awaiting a ruling on bob

      """
  })
}

test "a history has all that bore on the certificate while it was open" with scenarios {
  with_clerks(() => {
    run_all([
      "strike clerk dee --reason 'Before the issue'",
      "create typist --title Typist",
      "add typist cal --name 'Cal Cho' --score 70 --applied 2026-11-02",
      "issue clerk c1 --to 'M. Gray'",
      "issue clerk c2 --to 'N. Moss'",
      "issue typist t1 --to 'N. Moss'",
      "add clerk dee --name 'Not on the certificate' --score 70 --applied 2026-11-02",
      "object c2 bob --reason 'On another certificate'",
      "deny c2 bob --by Hale --reason 'On another certificate'",
      "select t1 cal",
      "object c1 bob --reason 'No license'",
      "deny c1 bob --by Hale --reason 'No evidence'",
      "strike clerk cal --reason 'In error'",
      "add clerk cal --name 'Cal Cho' --score 90 --applied 2026-11-02",
      "select c2 ann",
      "object c1 bob --reason 'License revoked'",
      "approve c1 bob --by Hale --reason Confirmed",
      "select c1 cal",
      "strike clerk bob --reason 'After the closing'",
    ])

    expect run("history c1") == """
      Certificate c1 from clerk (Clerk II)
      Status: selected cal

      Rank  Id   Score  Preference  Applied     Name
         1  ann  95.00  -           2026-11-04  Ann Ash
         2  bob  90.00  CP          2026-11-03  Bob Bay
         3  cal  90.00  -           2026-11-02  Cal Cho

      2027-03-01 12:00:00 UTC  Issued to M. Gray
      2027-03-01 19:00:00 UTC  Objection to bob filed: No license
      2027-03-01 20:00:00 UTC  Objection to bob denied by Hale: No evidence
      2027-03-01 21:00:00 UTC  Struck cal from the register: In error
      2027-03-01 22:00:00 UTC  Restored cal to the register
      2027-03-01 23:00:00 UTC  Certificate c2 selected ann
      2027-03-02 00:00:00 UTC  Objection to bob filed: License revoked
      2027-03-02 01:00:00 UTC  Objection to bob approved by Hale: Confirmed
      2027-03-02 02:00:00 UTC  Closed: selected cal

      """
    expect_refusal("history c3", "there's no certificate c3")
  })
}

test "a history leaves out other registers, and people who aren't on the certificate"
    with scenarios {
  with_clerks(() => {
    run_all([
      "create typist --title Typist",
      "issue clerk c1 --to Gray --names 2",
      "issue clerk c2 --to Moss",
      "add typist ann --name 'Ann Ash' --score 70 --applied 2026-11-04",
      "strike typist ann --reason 'On another register'",
      "strike clerk dee --reason 'Not on the certificate'",
      "select c2 cal bob",
    ])

    expect events_in(run("history c1")) == ["Issued to Gray", "Certificate c2 selected bob"]
  })
}

test "a history shows who was struck to make way, and follows them until the closing"
    with scenarios {
  on_new_machine(() => {
    run_all([
      "init",
      "create clerk --title 'Clerk II'",
      "add clerk bob --name 'Bob Bay' --score 90 --applied 2026-11-03 --preference cp",
      "add clerk cal --name 'Cal Cho' --score 90 --applied 2026-11-02",
      "strike clerk bob --reason 'Mail returned'",
      "issue clerk 2027-001 --to 'M. Gray'",
    ])

    issued = """
      Certificate 2027-001 from clerk (Clerk II)
      Status: open

      Rank  Id   Score  Preference  Applied     Name
         1  cal  90.00  -           2026-11-02  Cal Cho

      2027-03-01 13:00:00 UTC  Before the issue, struck bob (Bob Bay, 90.00, CP, applied 2026-11-03): Mail returned
      2027-03-01 14:00:00 UTC  Issued to M. Gray

      """
    expect run("history 2027-001") == issued

    run_all([
      "add clerk bob --name 'Bob Bay' --score 90 --applied 2026-11-03 --preference cp",
      "select 2027-001 cal",
      "strike clerk bob --reason 'After the closing'",
    ])

    expect run("history 2027-001")
      == issued.replace("Status: open", "Status: selected cal")
        + "2027-03-01 15:00:00 UTC  Added bob to the register (Bob Bay, 90.00, CP, applied 2026-11-03)\n"
        + "2027-03-01 16:00:00 UTC  Closed: selected cal\n"
  })
}

test "a history doesn't call someone restored who came back with less" with scenarios {
  with_clerks(() => {
    run_all([
      "strike clerk bob --reason 'Mail returned'",
      "issue clerk c1 --to Gray",
      "add clerk bob --name 'Bob Bay' --score 60 --applied 2026-11-03",
    ])

    if each(false, true) { _ = run("cancel c1 --reason Duplicate") }
    expect events_in(run("history c1"))[..3] == [
      "Before the issue, struck bob (Bob Bay, 90.00, CP, applied 2026-11-03): Mail returned",
      "Issued to Gray",
      "Added bob to the register (Bob Bay, 60.00, no preference, applied 2026-11-03)",
    ]
  })
}

test "one of the names is restored, even if the history lists an earlier strike of theirs"
    with scenarios {
  with_clerks(() => {
    demoted = "add clerk ann --name 'Ann Ash' --score 92 --applied 2026-11-04"
    run_all(["strike clerk ann --reason Rescored", demoted, "issue clerk c1 --to Gray"])
    run_all(["strike clerk ann --reason 'In error'", demoted])
    expect events_in(run("history c1")) == [
      "Before the issue, struck ann (Ann Ash, 95.00, no preference, applied 2026-11-04): Rescored",
      "Issued to Gray",
      "Struck ann from the register: In error",
      "Restored ann to the register",
    ]
  })
}

test "a history shows a strike if the candidate came back without the preference" with scenarios {
  with_clerks(() => {
    run_all([
      "strike clerk ann --reason Moved",
      "strike clerk bob --reason 'In error'",
      "add clerk bob --name 'Bob Bay' --score 90 --applied 2026-11-03",
      "issue clerk c1 --to Gray --names 2",
    ])

    expect events_in(run("history c1")) == [
      "Before the issue, struck ann (Ann Ash, 95.00, no preference, applied 2026-11-04): Moved",
      "Before the issue, struck bob (Bob Bay, 90.00, CP, applied 2026-11-03): In error",
      "Issued to Gray",
    ]
  })
}

test "a history shows strikes from below the last name only if the certificate came up short"
    with scenarios {
  with_clerks(() => {
    run_all([
      "strike clerk dee --reason Moved",
      "strike clerk cal --reason 'In error'",
      "add clerk cal --name 'Cal Cho' --score 90 --applied 2026-11-02",
      "issue clerk full --to Gray --names 3",
      "issue clerk short --to Gray --names 4",
      "add clerk dee --name 'Dee Day' --score 80.5 --applied 2026-11-01",
    ])

    expect events_in(run("history full")) == ["Issued to Gray"]
    expect events_in(run("history short")) == [
      "Before the issue, struck dee (Dee Day, 80.50, no preference, applied 2026-11-01): Moved",
      "Issued to Gray",
      "Added dee to the register (Dee Day, 80.50, no preference, applied 2026-11-01)",
    ]
  })
}

test "an objection is only awaited until it's ruled on" with scenarios {
  with_clerks(() => {
    _ = run("issue clerk c1 --to Gray")
    _ = run("object c1 bob --reason 'No license'")
    expect run("history c1").contains("Status: open, awaiting a ruling on bob\n")
    _ = run("{each("approve", "deny")} c1 bob --by Hale --reason Reviewed")
    expect run("history c1").contains("Status: open\n")
  })
}

test "an open certificate has a history too" with scenarios {
  with_clerks(() => {
    _ = run("issue clerk c1 --to Gray")
    printed = run("history c1")
    expect printed.contains("Status: open\n") and printed.ends_with("UTC  Issued to Gray\n")
  })
}

test "a ruling can't be made by nobody, for no reason" with scenarios {
  with_clerks(() => {
    _ = run("issue clerk c1 --to Gray")
    _ = run("object c1 bob --reason 'No license'")
    expect run_command("data approve c1 bob --by '\u{200b}' --reason '\u{feff}'").exit_code == 2
    expect_refusal("select c1 cal", bob_is_passed_over)
  })
}

test "no option takes text that prints as nothing" with scenarios {
  // These are joiners, a soft hyphen, a Hangul filler, a variation selector and a tag.
  blank = each(
    " ",
    "\u{200b}",
    "\u{feff} \u{2060}",
    "\u{200d}",
    "\u{ad}",
    "\u{3164}",
    "\u{fe0f}",
    "\u{e0041}",
  )
  with_clerks(() => {
    for command in [
      "create typist --title",
      "retitle clerk --title",
      "add clerk eve --score 90 --applied 2026-11-05 --name",
      "issue clerk c1 --to",
      "object c1 bob --reason",
      "deny c1 bob --by Hale --reason",
      "object c1 bob --reason",
      "approve c1 bob --reason Confirmed --by",
      "decline c1 cal --reason",
      "reconsider c1 cal --reason",
      "strike clerk ann --reason",
      "cancel c1 --reason",
    ] {
      expect run_command("data {command} '{blank}'").exit_code == 2

      // Some names are spelled with such characters.
      _ = run("{command} 'A{blank}b'")
    }
  })
}

test "a ruling can't be signed with a blank Braille cell" with scenarios {
  with_clerks(() => {
    run_all(["issue clerk c1 --to Gray", "object c1 bob --reason 'No license'"])
    expect run_command("data approve c1 bob --by '\u{2800}' --reason '\u{2800}'").exit_code == 2
    expect_refusal("select c1 cal", bob_is_passed_over)
  })
}

test "a name is refused for what's really wrong with it" with scenarios {
  (name, problem) = each(
    ("\u{2800}", "is blank or has no letter or digit"),
    ("-", "is blank or has no letter or digit"),
    (
      "Ann Ash\u{200e}",
      "can't hold a tab, a line break, another control character or an invisible direction mark",
    ),
  )

  with_clerks(() => {
    expect run_command("data add clerk li --name '{name}' --score 95 --applied 2026-11-04")
      == CommandResult { exit_code: 2, stderr: "eligibles: --name: {problem} (see --help)\n" }
    expect run("add clerk li --name 李明 --score 95 --applied 2026-11-04") == "Added li to clerk.\n"
  })
}

test "the least number of names is given as 1" with scenarios {
  command = each("issue clerk c1 --to Gray", "reissue c1 c2")
  with_clerks(() => {
    help = run("{command} --help")
    expect help.contains("at least 1") and not help.contains("at least 0")

    outcome = run_command("data {command} --names {each(-1, 0, Int.max_value())}")
    expect outcome.exit_code == 2 and outcome.stderr.contains("at least 1")
  })
}
