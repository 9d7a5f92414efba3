// Declinations, through the real command. The register ranks Ann, Bob (a veteran), Cal and Dee.
import server/scenarios
import ./sessions { bob_is_passed_over, events_in, expect_refusal, run, run_all, with_clerks }

// Certificate c1 names Ann, Bob and Cal.
fn with_top_three(scene: fn()) {
  with_clerks(() => {
    run_all(["issue clerk c1 --to Gray"])
    scene()
  })
}

test "someone who declined can't be selected from that certificate, and loses nothing else"
    with scenarios {
  with_top_three(() => {
    _ = run("issue clerk c2 --to Moss")
    ranking = run("list clerk")
    expect run("decline c1 ann --reason Busy") == "Recorded that ann declined certificate c1.\n"
    expect_refusal(each("select c1 ann", "select c1 bob ann"), "ann has declined the certificate")

    expect run("list clerk") == ranking
    expect run("issue clerk c3 --to Gray").contains("Ann Ash")
    _ = run("select {each("c2", "c3")} ann")
    expect events_in(run("history c1"))[..2] == ["Issued to Gray", "Declination by ann: Busy"]
  })
}

test "only an open certificate's names can decline, once, even if they've left the register"
    with scenarios {
  with_top_three(() => {
    expect_refusal("decline c2 ann --reason Busy", "there's no certificate c2")
    expect_refusal("decline c1 dee --reason Busy", "dee isn't on the certificate")
    run_all(["strike clerk ann --reason Moved", "decline c1 ann --reason Busy"])
    expect_refusal("decline c1 ann --reason Again", "ann has declined the certificate")
    _ = run("cancel c1 --reason Duplicate")
    expect_refusal("decline c1 bob --reason Busy", "certificate c1 is closed")
  })
}

test "a veteran who declined blocks a nonveteran until an objection is approved" with scenarios {
  with_top_three(() => {
    _ = run("decline c1 bob --reason Busy")
    expect_refusal("select c1 cal", bob_is_passed_over)
    expect_refusal("select c1 cal bob", "bob has declined the certificate")
    run_all(["object c1 bob --reason Declined", "approve c1 bob --by Hale --reason Confirmed"])
    expect run("select c1 cal") == "Closed certificate c1: selected cal\n"
  })
}

test "an open certificate's status says who has declined, in rank order" with scenarios {
  with_top_three(() => {
    run_all([
      "add clerk zoe --name 'Zoe Zed' --score 99 --applied 2026-11-05",
      "issue clerk c2 --to Moss",
      "issue clerk c3 --to Moss",
      "decline c1 cal --reason Busy",
      "object c1 bob --reason Unlicensed",
      "decline c2 ann --reason Busy",
      "decline c2 zoe --reason Busy",
      "decline c3 ann --reason Busy",
      "return c3 --reason Unfunded",
    ])

    expect run("certificates") == """
      Certificate  Register  Issued      Manager  Status
      c1           clerk     2027-03-01  Gray     open, awaiting a ruling on bob; declined by cal
      c2           clerk     2027-03-01  Moss     open; declined by zoe, ann
      c3           clerk     2027-03-01  Moss     returned unused (Unfunded)

      """
    expect run("history c2").contains("Status: open; declined by zoe, ann\n")
  })
}

test "once a declination is withdrawn, the candidate may decline again or be selected"
    with scenarios {
  with_top_three(() => {
    _ = run("decline c1 bob --reason 'No reply'")
    expect run("reconsider c1 bob --reason 'Replied late'")
      == "Withdrew the declination by bob on certificate c1.\n"
    expect run("history c1").contains("Status: open\n")

    _ = run("decline c1 bob --reason 'Took another job'")
    expect_refusal("select c1 bob", "bob has declined the certificate")
    run_all(["reconsider c1 bob --reason 'It fell through'", "select c1 bob"])
    expect events_in(run("history c1")) == [
      "Issued to Gray",
      "Declination by bob: No reply",
      "Declination by bob withdrawn: Replied late",
      "Declination by bob: Took another job",
      "Declination by bob withdrawn: It fell through",
      "Closed: selected bob",
    ]
  })
}

test "only a declination that stands on that open certificate can be withdrawn" with scenarios {
  with_top_three(() => {
    run_all(["issue clerk c2 --to Moss", "decline c1 ann --reason Busy"])
    expect_refusal("reconsider c3 ann --reason Free", "there's no certificate c3")
    expect_refusal(
      "reconsider c2 ann --reason Free",
      "no declination by ann stands on the certificate",
    )

    _ = run("cancel c1 --reason Duplicate")
    expect_refusal("reconsider c1 ann --reason Free", "certificate c1 is closed")
  })
}
