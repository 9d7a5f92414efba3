// A log that has been overwritten or has lost its end, through the real command.
import server/scenarios { read_file_bytes, run_command, write_file }
import ./faults { Harm, all_files, expect_damage_report, harm_log, with_two_certificates }
import ./sessions { on_new_machine, run }

test "a damaged entry stops every command, even if it's the last one" with scenarios {
  word = each("Bob Bay", "Unlicensed")
  with_two_certificates(() => {
    var journal = read_file_bytes("data/journal.0") else panic("there's a journal")
    journal[journal.find_bytes(word) else panic("it has the word")] = 'X'
    write_file("data/journal.0", journal)

    outcome = run_command(each("data list clerk", "data select c1 ann", "data init"))
    expect outcome.exit_code == 3 and outcome.stdout == ""
    expect read_file_bytes("data/journal.0") == journal
  })
}

test "damage gets advice that staff can follow" with scenarios {
  command = each("data create typist --title Typist", "data init", "data registers")
  with_two_certificates(() => {
    harm_log(:overwritten)
    expect_damage_report(run_command(command))
  })
}

// The log writes a mark after its last entry, which a power failure may lose. Without that, damage
// to the last entry looks like a write that was cut short, and only the count shows it.
test "whichever byte of an entry is changed, every command gives that advice" with scenarios {
  command = each("data create typist --title Typist", "data init", "data registers")
  has_mark = each(true, false)
  on_new_machine(() => {
    expect run_command("data init").exit_code == 0
    _ = run("create clerk --title Clerk")
    _ = run("add clerk ann --name Ann --score 95 --applied 2026-11-04")
    intact = all_files()
    journal = intact["data/journal.0"]
    end = (journal.find_last_bytes("\n\n") else panic("the mark follows the last entry")) + 1
    for at in 0..end {
      for name, contents in intact { write_file(name, contents) }
      var damaged = copy journal[..if has_mark { journal.size } else { end }]
      damaged[at] ^= 1
      write_file("data/journal.0", damaged)
      expect_damage_report(run_command(command))
    }
  })
}

test "whatever else harms the log, init gives that advice" with scenarios {
  harm = each(Harm.cut_short, Harm.emptied, Harm.first_file_gone)
  with_two_certificates(() => {
    harm_log(harm)
    expect_damage_report(run_command("data init"))
  })
}

test "a copy that lacks the selection doesn't let the certificate be closed again" with scenarios {
  with_two_certificates(() => {
    _ = run("object c1 bob --reason Overage")
    _ = run("select c1 ann")
    journal = read_file_bytes("data/journal.0") else panic("there's a journal")
    end = journal.find_bytes("Overage") else panic("it has the objection")
    write_file("data/journal.0", journal[..end])

    outcome = run_command(each("data history c1", "data select c1 bob", "data init"))
    expect outcome.exit_code == 3 and outcome.stdout == ""
  })
}

test "a copy whose files are empty isn't taken for an empty office" with scenarios {
  with_two_certificates(() => {
    for name in ["data/journal.0", "data/journal.1"] { write_file(name, []) }
    outcome = run_command(each("data registers", "data create clerk --title Clerk", "data init"))
    expect outcome.exit_code == 3 and outcome.stdout == ""
  })
}
