// Reissues, through the real command.
import server/scenarios { run_command }
import ./sessions {
  bob_is_passed_over, events_in, expect_refusal, ids_in, on_new_machine, run, run_all, with_clerks,
}

// The register ranks Ann, Bob (a veteran), Cal and Dee. Certificate c1 asked for the first two.
fn with_top_two(scene: fn()) {
  with_clerks(() => {
    run_all(["issue clerk c1 --to Gray --names 2"])
    scene()
  })
}

test "a reissue reaches the nonveteran whom a veteran's declination left blocked" with scenarios {
  on_new_machine(() => {
    run_all([
      "init",
      "create clerk --title 'Clerk II'",
      "add clerk bob --name 'Bob Bay' --score 90 --applied 2026-11-03 --preference cp",
      "add clerk cal --name 'Cal Cho' --score 90 --applied 2026-11-02",
      "issue clerk 2027-001 --to 'M. Gray'",
    ])

    expect run("decline 2027-001 bob --reason 'Took another job'")
      == "Recorded that bob declined certificate 2027-001.\n"
    expect_refusal("select 2027-001 cal", bob_is_passed_over)
    expect run("reissue 2027-001 2027-002") == """
      Closed certificate 2027-001: cancelled (reissued as 2027-002)
      Issued certificate 2027-002 from clerk to M. Gray.
      Rank  Id   Score  Preference  Applied     Name
         1  cal  90.00  -           2026-11-02  Cal Cho

      """
    expect run("certificates") == """
      Certificate  Register  Issued      Manager  Status
      2027-001     clerk     2027-03-01  M. Gray  cancelled (reissued as 2027-002)
      2027-002     clerk     2027-03-01  M. Gray  open

      """

    run_all(["select 2027-002 cal"])
    expect events_in(run("history 2027-001")) == [
      "Issued to M. Gray",
      "Declination by bob: Took another job",
      "Closed: cancelled (reissued as 2027-002)",
    ]
    expect events_in(run("history 2027-002")) == [
      "Before the issue, bob declined certificate 2027-001: Took another job",
      "Issued to M. Gray, in place of 2027-001",
      "Closed: selected cal",
    ]
  })
}

test "a reissue asks for as many names as before, even if there were too few" with scenarios {
  with_top_two(() => {
    expect ids_in(run("reissue c1 c2")) == "ann bob"
    expect ids_in(run("reissue c2 c3 --names 5")) == "ann bob cal dee"
    for id in ["eve", "fay"] {
      _ = run("add clerk {id} --name N --score 99 --applied 2026-11-05")
    }

    expect ids_in(run("reissue c3 c4")) == "eve fay ann bob cal"
    expect run_command("data reissue c4 c5 --names 0").exit_code == 2
  })
}

test "declinations pass down a chain, whatever becomes of the entry, but not to a plain issue"
    with scenarios {
  with_top_two(() => {
    run_all(["decline c1 ann --reason Busy", "reissue c1 c2", "decline c2 bob --reason Busy"])
    run_all([
      "strike clerk ann --reason 'Wrong score'",
      "add clerk ann --name Ann --score 99 --applied 2026-11-04 --preference tp",
    ])

    expect ids_in(run("reissue c2 c3")) == "cal dee"
    expect ids_in(run("issue clerk c4 --to Gray")) == "ann bob cal"
  })
}

test "withdrawing an inherited declination only matters to the next reissue" with scenarios {
  with_top_two(() => {
    run_all(["decline c1 bob --reason Busy", "reissue c1 c2", "reconsider c2 bob --reason Free"])
    expect ids_in(run("history c2")) == "ann cal"
    expect_refusal(
      each("select c2 bob", "decline c2 bob --reason Busy"),
      "bob isn't on the certificate",
    )
    if each(true, false) {
      _ = run("select c2 cal")
    } else {
      expect ids_in(run("reissue c2 c3")) == "ann bob"
    }
  })
}

test "objections and approvals don't carry over" with scenarios {
  with_top_two(() => {
    _ = run("object c1 bob --reason Unlicensed")
    if each(true, false) { _ = run("approve c1 bob --by Hale --reason Confirmed") }
    _ = run("reissue c1 c2 --names 3")
    expect run("history c2").contains("Status: open\n")
    expect_refusal("select c2 cal", bob_is_passed_over)
  })
}

test "a refused reissue leaves the old certificate open" with scenarios {
  with_top_two(() => {
    run_all(["issue clerk c2 --to Moss", "cancel c2 --reason Duplicate"])
    expect_refusal("reissue c9 c3", "there's no certificate c9")
    expect_refusal("reissue c2 c3", "certificate c2 is closed")
    expect_refusal("reissue c1 c2", "certificate c2 has already been issued")
    expect_refusal("reissue c1 c1", "certificate c1 has already been issued")

    for id in ["ann", "bob"] { _ = run("decline c1 {id} --reason Busy") }
    for id in ["cal", "dee"] { _ = run("strike clerk {id} --reason Moved") }
    expect_refusal("reissue c1 c3", "register clerk has nobody to certify")
    expect run("history c1").contains("Status: open; declined by ann, bob\n")
  })
}

test "a history lists what was inherited among the strikes, and follows those candidates"
    with scenarios {
  with_top_two(() => {
    run_all([
      "decline c1 bob --reason 'No reply'",
      "reissue c1 c2 --names 3",
      "decline c2 dee --reason 'Too far'",
      "strike clerk ann --reason Moved",
      "reconsider c2 bob --reason 'Replied late'",
      "reissue c2 c3",
      "decline c3 cal --reason Withdrawn",
      "decline c3 bob --reason 'Took another job'",
      "reconsider c3 cal --reason 'In error'",
      "issue clerk other --to Moss",
      "decline other cal --reason 'On another certificate'",
      "reissue c3 c4 --names 1",
      "reconsider c4 dee --reason 'Moved closer'",
      "strike clerk dee --reason 'Mail returned'",
      "select other bob",
      "reissue c4 c5",
      "add clerk dee --name 'After the closing' --score 70 --applied 2026-11-01",
    ])

    expect run("history c4") == """
      Certificate c4 from clerk (Clerk II)
      Status: cancelled (reissued as c5)

      Rank  Id   Score  Preference  Applied     Name
         1  cal  90.00  -           2026-11-02  Cal Cho

      2027-03-01 12:00:00 UTC  Before the issue, dee declined certificate c2: Too far
      2027-03-01 13:00:00 UTC  Before the issue, struck ann (Ann Ash, 95.00, no preference, applied 2026-11-04): Moved
      2027-03-01 17:00:00 UTC  Before the issue, bob declined certificate c3: Took another job
      2027-03-01 21:00:00 UTC  Issued to Gray, in place of c3
      2027-03-01 22:00:00 UTC  Declination by dee withdrawn: Moved closer
      2027-03-01 23:00:00 UTC  Struck dee from the register: Mail returned
      2027-03-02 00:00:00 UTC  Certificate other selected bob
      2027-03-02 01:00:00 UTC  Closed: cancelled (reissued as c5)

      """
  })
}
