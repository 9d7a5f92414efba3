// Certificates, objections and selections, through the real command. The register ranks Ann, Bob (a
// veteran), Cal and Dee.
import server/scenarios { run_command }
import ./sessions { bob_is_passed_over, expect_refusal, on_new_machine, run, with_clerks }

test "a certificate has the top three names, and stays open until it's closed" with scenarios {
  with_clerks(() => {
    expect run("issue clerk c1 --to 'M. Gray'") == """
      Issued certificate c1 from clerk to M. Gray.
      Rank  Id   Score  Preference  Applied     Name
         1  ann  95.00  -           2026-11-04  Ann Ash
         2  bob  90.00  CP          2026-11-03  Bob Bay
         3  cal  90.00  -           2026-11-02  Cal Cho

      """
    expect run("issue clerk c2 --to 'M. Gray' --names 4").contains("Dee Day")
    expect run_command("data issue clerk c3 --to Gray --names 0").exit_code == 2
    expect_refusal("issue clerk c1 --to Gray", "certificate c1 has already been issued")

    expect run("return c1 --reason 'No funds'")
      == "Closed certificate c1: returned unused (No funds)\n"
    expect run("cancel c2 --reason Duplicate") == "Closed certificate c2: cancelled (Duplicate)\n"
    expect_refusal("cancel c1 --reason Again", "certificate c1 is closed")
    expect_refusal("cancel c3 --reason Unknown", "there's no certificate c3")
  })
}

test "a selection that passes over a veteran is refused, and a fair one is recorded"
    with scenarios {
  with_clerks(() => {
    _ = run("issue clerk c1 --to 'M. Gray'")
    expect run_command("data select c1").exit_code == 2
    expect_refusal("select c1 cal", bob_is_passed_over)
    expect run("select c1 cal bob") == "Closed certificate c1: selected cal, bob\n"
    expect run("registers") == "Register  Eligibles  Title\nclerk             2  Clerk II\n"
  })
}

test "a veteran is passed over once an objection is approved" with scenarios {
  with_clerks(() => {
    _ = run("issue clerk c1 --to 'M. Gray'")
    expect run("object c1 bob --reason 'No license'")
      == "Filed an objection to bob on certificate c1.\n"
    expect run("deny c1 bob --by Hale --reason 'No evidence'")
      == "The objection to bob on certificate c1 is denied.\n"
    expect_refusal("select c1 cal", bob_is_passed_over)

    _ = run("object c1 bob --reason 'License revoked'")
    expect run("approve c1 bob --by Hale --reason Confirmed")
      == "The objection to bob on certificate c1 is approved.\n"
    expect run("select c1 cal") == "Closed certificate c1: selected cal\n"
  })
}

test "an approved pass-over on a new journal prints each of its steps" with scenarios {
  on_new_machine(() => {
    expect run("init") == "The journal is ready.\n"
    expect run("create typist --title 'Typist I'") == "Created register typist.\n"
    expect run("add typist cal --name 'Cal Cho' --score 88.5 --applied 2026-11-02")
      == "Added cal to typist.\n"
    expect run(
      "add typist bob --name 'Bob Bay' --score 88.75 --applied 2026-11-03 --preference cps"
    ) == "Added bob to typist.\n"
    expect run("issue typist 2027/T-1 --to 'L. Ito' --names 5") == """
      Issued certificate 2027/T-1 from typist to L. Ito.
      Rank  Id   Score  Preference  Applied     Name
         1  bob  88.75  CPS         2026-11-03  Bob Bay
         2  cal  88.50  -           2026-11-02  Cal Cho

      """
    expect run("object 2027/T-1 bob --reason 'Lacks the required license'")
      == "Filed an objection to bob on certificate 2027/T-1.\n"
    expect run("approve 2027/T-1 bob --by 'R. Hale' --reason 'Confirmed with the board'")
      == "The objection to bob on certificate 2027/T-1 is approved.\n"
    expect run("select 2027/T-1 cal") == "Closed certificate 2027/T-1: selected cal\n"
  })
}

test "an objection is only awaited until it's ruled on" with scenarios {
  with_clerks(() => {
    _ = run("issue clerk c1 --to Gray")
    _ = run("object c1 bob --reason 'No license'")
    expect run("history c1").contains("Status: open, awaiting a ruling on bob\n")
    _ = run("{each("approve", "deny")} c1 bob --by Hale --reason Reviewed")
    expect run("history c1").contains("Status: open\n")
  })
}

test "a certificate is listed as outstanding until it's closed" with scenarios {
  with_clerks(() => {
    for id in ["c1", "c2", "c3"] { _ = run("issue clerk {id} --to Gray") }
    _ = run("object c3 bob --reason 'No license'")
    _ = run("select c1 ann")
    expect run("certificates") == """
      Certificate  Register  Issued      Manager  Status
      c1           clerk     2027-03-01  Gray     selected ann
      c2           clerk     2027-03-01  Gray     open
      c3           clerk     2027-03-01  Gray     open, awaiting a ruling on bob

      """
    expect run("certificates --open") == """
      Certificate  Register  Issued      Manager  Status
      c2           clerk     2027-03-01  Gray     open
      c3           clerk     2027-03-01  Gray     open, awaiting a ruling on bob

      """
  })
}
