// A log that has been overwritten or has lost its end, through the real command.
import server/scenarios { run_command, write_file }
import ./faults {
  Harm, all_files, expect_damage_report, harm_log, saved_log, with_two_certificates,
}
import ./sessions { on_new_machine, run }

test "a damaged entry stops every command, even if it's the last one" with scenarios {
  word = each("Bob Bay", "Unlicensed")
  with_two_certificates(() => {
    harm_log(:overwritten(word))
    journal = saved_log()

    outcome = run_command(each("data list clerk", "data select c1 ann", "data init"))
    expect outcome.exit_code == 3 and outcome.stdout == ""
    expect saved_log() == journal
  })
}

test "damage gets advice that staff can follow" with scenarios {
  command = each("data create typist --title Typist", "data init", "data registers")
  with_two_certificates(() => {
    harm_log(:overwritten("Unlicensed"))
    expect_damage_report(run_command(command))
  })
}

// The log writes a mark after its last entry, which a power failure may lose. Without that, damage
// to the last entry looks like a write that was cut short, and only the count shows it.
test "whichever byte of an entry is changed, every command gives that advice" with scenarios {
  command = each("data create typist --title Typist", "data init", "data registers")
  has_mark = each(true, false)
  on_new_machine(() => {
    expect run_command("data init").exit_code == 0
    _ = run("create clerk --title Clerk")
    _ = run("add clerk ann --name Ann --score 95 --applied 2026-11-04")
    intact = all_files()
    journal = intact["data/journal.0"]
    end = (journal.find_last_bytes("\n\n") else panic("the mark follows the last entry")) + 1
    for at in 0..end {
      for name, contents in intact { write_file(name, contents) }
      var damaged = copy journal[..if has_mark { journal.size } else { end }]
      damaged[at] ^= 1
      write_file("data/journal.0", damaged)
      expect_damage_report(run_command(command))
    }
  })
}

test "whatever else harms the log, init gives that advice" with scenarios {
  harm = each(Harm.cut_short("Unlicensed"), Harm.emptied, Harm.first_file_gone)
  with_two_certificates(() => {
    harm_log(harm)
    expect_damage_report(run_command("data init"))
  })
}

test "a copy that lacks the selection doesn't let the certificate be closed again" with scenarios {
  with_two_certificates(() => {
    _ = run("object c1 bob --reason Overage")
    _ = run("select c1 ann")
    harm_log(:cut_short("Overage"))

    outcome = run_command(each("data history c1", "data select c1 bob", "data init"))
    expect outcome.exit_code == 3 and outcome.stdout == ""
  })
}

test "a copy whose files are empty isn't taken for an empty office" with scenarios {
  with_two_certificates(() => {
    harm_log(:emptied)
    outcome = run_command(each("data registers", "data create clerk --title Clerk", "data init"))
    expect outcome.exit_code == 3 and outcome.stdout == ""
  })
}
