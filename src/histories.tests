// A certificate's history, through the real command. The register ranks Ann, Bob (a veteran), Cal
// and Dee.
import server/scenarios
import ./sessions { events_in, expect_refusal, on_new_machine, run, run_all, with_clerks }

test "an open certificate has a history too" with scenarios {
  with_clerks(() => {
    _ = run("issue clerk c1 --to Gray")
    printed = run("history c1")
    expect printed.contains("Status: open\n") and printed.ends_with("UTC  Issued to Gray\n")
  })
}

test "a history has all that bore on the certificate while it was open" with scenarios {
  with_clerks(() => {
    run_all([
      "strike clerk dee --reason 'Before the issue'",
      "create typist --title Typist",
      "add typist cal --name 'Cal Cho' --score 70 --applied 2026-11-02",
      "issue clerk c1 --to 'M. Gray'",
      "issue clerk c2 --to 'N. Moss'",
      "issue typist t1 --to 'N. Moss'",
      "add clerk dee --name 'Not on the certificate' --score 70 --applied 2026-11-02",
      "object c2 bob --reason 'On another certificate'",
      "deny c2 bob --by Hale --reason 'On another certificate'",
      "select t1 cal",
      "object c1 bob --reason 'No license'",
      "deny c1 bob --by Hale --reason 'No evidence'",
      "strike clerk cal --reason 'In error'",
      "add clerk cal --name 'Cal Cho' --score 90 --applied 2026-11-02",
      "select c2 ann",
      "object c1 bob --reason 'License revoked'",
      "approve c1 bob --by Hale --reason Confirmed",
      "select c1 cal",
      "strike clerk bob --reason 'After the closing'",
    ])

    expect run("history c1") == """
      Certificate c1 from clerk (Clerk II)
      Status: selected cal

      Rank  Id   Score  Preference  Applied     Name
         1  ann  95.00  -           2026-11-04  Ann Ash
         2  bob  90.00  CP          2026-11-03  Bob Bay
         3  cal  90.00  -           2026-11-02  Cal Cho

      2027-03-01 12:00:00 UTC  Issued to M. Gray
      2027-03-01 19:00:00 UTC  Objection to bob filed: No license
      2027-03-01 20:00:00 UTC  Objection to bob denied by Hale: No evidence
      2027-03-01 21:00:00 UTC  Struck cal from the register: In error
      2027-03-01 22:00:00 UTC  Restored cal to the register
      2027-03-01 23:00:00 UTC  Certificate c2 selected ann
      2027-03-02 00:00:00 UTC  Objection to bob filed: License revoked
      2027-03-02 01:00:00 UTC  Objection to bob approved by Hale: Confirmed
      2027-03-02 02:00:00 UTC  Closed: selected cal

      """
    expect_refusal("history c3", "there's no certificate c3")
  })
}

test "a history leaves out other registers, and people who aren't on the certificate"
    with scenarios {
  with_clerks(() => {
    run_all([
      "create typist --title Typist",
      "issue clerk c1 --to Gray --names 2",
      "issue clerk c2 --to Moss",
      "add typist ann --name 'Ann Ash' --score 70 --applied 2026-11-04",
      "strike typist ann --reason 'On another register'",
      "strike clerk dee --reason 'Not on the certificate'",
      "select c2 cal bob",
    ])

    expect events_in(run("history c1")) == ["Issued to Gray", "Certificate c2 selected bob"]
  })
}

test "a history shows who was struck to make way, and follows them until the closing"
    with scenarios {
  on_new_machine(() => {
    run_all([
      "init",
      "create clerk --title 'Clerk II'",
      "add clerk bob --name 'Bob Bay' --score 90 --applied 2026-11-03 --preference cp",
      "add clerk cal --name 'Cal Cho' --score 90 --applied 2026-11-02",
      "strike clerk bob --reason 'Mail returned'",
      "issue clerk 2027-001 --to 'M. Gray'",
    ])

    issued = """
      Certificate 2027-001 from clerk (Clerk II)
      Status: open

      Rank  Id   Score  Preference  Applied     Name
         1  cal  90.00  -           2026-11-02  Cal Cho

      2027-03-01 13:00:00 UTC  Before the issue, struck bob (Bob Bay, 90.00, CP, applied 2026-11-03): Mail returned
      2027-03-01 14:00:00 UTC  Issued to M. Gray

      """
    expect run("history 2027-001") == issued

    run_all([
      "add clerk bob --name 'Bob Bay' --score 90 --applied 2026-11-03 --preference cp",
      "select 2027-001 cal",
      "strike clerk bob --reason 'After the closing'",
    ])

    expect run("history 2027-001")
      == issued.replace("Status: open", "Status: selected cal")
        + "2027-03-01 15:00:00 UTC  Added bob to the register (Bob Bay, 90.00, CP, applied 2026-11-03)\n"
        + "2027-03-01 16:00:00 UTC  Closed: selected cal\n"
  })
}

test "a history doesn't call someone restored who came back with less" with scenarios {
  with_clerks(() => {
    run_all([
      "strike clerk bob --reason 'Mail returned'",
      "issue clerk c1 --to Gray",
      "add clerk bob --name 'Bob Bay' --score 60 --applied 2026-11-03",
    ])

    if each(false, true) { _ = run("cancel c1 --reason Duplicate") }
    expect events_in(run("history c1"))[..3] == [
      "Before the issue, struck bob (Bob Bay, 90.00, CP, applied 2026-11-03): Mail returned",
      "Issued to Gray",
      "Added bob to the register (Bob Bay, 60.00, no preference, applied 2026-11-03)",
    ]
  })
}

test "one of the names is restored, even if the history lists an earlier strike of theirs"
    with scenarios {
  with_clerks(() => {
    demoted = "add clerk ann --name 'Ann Ash' --score 92 --applied 2026-11-04"
    run_all(["strike clerk ann --reason Rescored", demoted, "issue clerk c1 --to Gray"])
    run_all(["strike clerk ann --reason 'In error'", demoted])
    expect events_in(run("history c1")) == [
      "Before the issue, struck ann (Ann Ash, 95.00, no preference, applied 2026-11-04): Rescored",
      "Issued to Gray",
      "Struck ann from the register: In error",
      "Restored ann to the register",
    ]
  })
}

test "a history shows a strike if the candidate came back without the preference" with scenarios {
  with_clerks(() => {
    run_all([
      "strike clerk ann --reason Moved",
      "strike clerk bob --reason 'In error'",
      "add clerk bob --name 'Bob Bay' --score 90 --applied 2026-11-03",
      "issue clerk c1 --to Gray --names 2",
    ])

    expect events_in(run("history c1")) == [
      "Before the issue, struck ann (Ann Ash, 95.00, no preference, applied 2026-11-04): Moved",
      "Before the issue, struck bob (Bob Bay, 90.00, CP, applied 2026-11-03): In error",
      "Issued to Gray",
    ]
  })
}

test "a history shows strikes from below the last name only if the certificate came up short"
    with scenarios {
  with_clerks(() => {
    run_all([
      "strike clerk dee --reason Moved",
      "strike clerk cal --reason 'In error'",
      "add clerk cal --name 'Cal Cho' --score 90 --applied 2026-11-02",
      "issue clerk full --to Gray --names 3",
      "issue clerk short --to Gray --names 4",
      "add clerk dee --name 'Dee Day' --score 80.5 --applied 2026-11-01",
    ])

    expect events_in(run("history full")) == ["Issued to Gray"]
    expect events_in(run("history short")) == [
      "Before the issue, struck dee (Dee Day, 80.50, no preference, applied 2026-11-01): Moved",
      "Issued to Gray",
      "Added dee to the register (Dee Day, 80.50, no preference, applied 2026-11-01)",
    ]
  })
}
