// Changes of title, through the real command. The register ranks Ann, Bob (a veteran), Cal and Dee.
import server/scenarios { run_command }
import ./sessions {
  bob_is_passed_over, events_in, expect_refusal, on_new_machine, run, run_all, with_clerks,
}

fn heading(id: Str) -> Text { run("history {id}").lines()[0] }

test "a register is given a new title, but not a blank one or the one that it has" with scenarios {
  on_new_machine(() => {
    expect run("init") == "The journal is ready.\n"
    expect run("create clerk --title 'Clerk II'") == "Created register clerk.\n"
    expect run("add clerk ann --name 'Ann Ash' --score 95 --applied 2026-11-04")
      == "Added ann to clerk.\n"
    expect run("retitle clerk --title 'Office Assistant II'")
      == "Changed the title of register clerk to Office Assistant II.\n"

    expect_refusal(
      "retitle clerk --title 'Office Assistant II'",
      "register clerk already has that title",
    )

    expect_refusal("retitle typist --title 'Typist I'", "there's no register typist")
    blank = run_command("data retitle clerk --title ' '")
    expect blank.exit_code == 2 and blank.stdout == "" and blank.stderr.contains("blank")
    expect run_command("data retitle clerk").exit_code == 2
    expect run_command("data retitle clerk --title 'Clerk\nForged'").exit_code == 2
    expect run("registers")
      == "Register  Eligibles  Title\nclerk             1  Office Assistant II\n"
  })
}

test "a title may differ only in case or spaces, be an earlier one, or be another register's"
    with scenarios {
  with_clerks(() => {
    run_all(["create typist --title Typist", "create aide --title Aide"])
    for title in ["clerk II", "Clerk  II", " Clerk II", "Clerk II", "Clerk II ", "Typist"] {
      expect run("retitle clerk --title '{title}'")
        == "Changed the title of register clerk to {title}.\n"
    }

    expect run("registers") == """
      Register  Eligibles  Title
      clerk             4  Typist
      typist            0  Typist
      aide              0  Aide

      """
  })
}

test "a change of title moves nobody, and alters no certificate" with scenarios {
  with_clerks(() => {
    run_all([
      "issue clerk c1 --to Gray",
      "decline c1 ann --reason Busy",
      "object c1 bob --reason Unlicensed",
    ])

    before = [run("list clerk"), run("certificates")]
    _ = run("retitle clerk --title Assistant")
    expect [run("list clerk"), run("certificates")] == before
    expect_refusal("select c1 ann", "ann has declined the certificate")
    expect_refusal("select c1 cal", bob_is_passed_over)
    run_all(["approve c1 bob --by Hale --reason Confirmed", "select c1 cal"])
  })
}

test "a history has the latest title until its certificate is closed, and then never changes"
    with scenarios {
  closing = each("select c1 ann", "return c1 --reason R", "cancel c1 --reason R", "reissue c1 c3")
  with_clerks(() => {
    run_all([
      "issue clerk c1 --to Gray",
      "issue clerk c2 --to Moss",
      "retitle clerk --title Assistant",
      "create typist --title Typist",
      "retitle typist --title 'Typist I'",
    ])

    expect heading("c1") == "Certificate c1 from clerk (Assistant)"
    _ = run(closing)
    at_closing = run("history c1")

    _ = run("retitle clerk --title Aide")
    expect run("history c1") == at_closing
    expect heading("c1") == "Certificate c1 from clerk (Assistant)"
    expect heading("c2") == "Certificate c2 from clerk (Aide)"
  })
}

test "a history has each change of its register's title, from the issue to the closing"
    with scenarios {
  with_clerks(() => {
    run_all([
      "retitle clerk --title 'Clerk III'",
      "create typist --title Typist",
      "issue clerk c1 --to Gray --names 1",
      "issue clerk c2 --to Moss",
      "retitle typist --title 'Typist I'",
      "retitle clerk --title 'Office Assistant II'",
      "decline c1 ann --reason Busy",
      "retitle clerk --title 'Clerk III'",
      "reissue c1 c3",
      "retitle clerk --title Aide",
    ])

    expect_refusal("retitle clerk --title Aide", "register clerk already has that title")
    expect run("history c1") == """
      Certificate c1 from clerk (Clerk III)
      Status: cancelled (reissued as c3)

      Rank  Id   Score  Preference  Applied     Name
         1  ann  95.00  -           2026-11-04  Ann Ash

      2027-03-01 11:00:00 UTC  Issued to Gray
      2027-03-01 14:00:00 UTC  Register retitled from Clerk III to Office Assistant II
      2027-03-01 15:00:00 UTC  Declination by ann: Busy
      2027-03-01 16:00:00 UTC  Register retitled from Office Assistant II to Clerk III
      2027-03-01 17:00:00 UTC  Closed: cancelled (reissued as c3)

      """
    expect events_in(run("history c2")) == [
      "Issued to Moss",
      "Register retitled from Clerk III to Office Assistant II",
      "Register retitled from Office Assistant II to Clerk III",
      "Register retitled from Clerk III to Aide",
    ]

    expect events_in(run("history c3")) == [
      "Before the issue, ann declined certificate c1: Busy",
      "Issued to Gray, in place of c1",
      "Register retitled from Clerk III to Aide",
    ]
  })
}
