// A journal from the last version that had no declinations, and didn't record how many names were
// asked for.
import codec
import server/scenarios { write_file }
import ./sessions { events_in, ids_in, on_new_machine, run, run_all }

// It added Ann, Bob (a veteran) and Cal to the register clerk, struck Cal, and then ran
// `issue clerk c1 --to Gray --names 5`.
const log_in_hex: List<Text> = [
  "0a323138343231333439362031200a0a323834353030343138312031352082ad4220731ea7e26ce47b6406c2e67f",
  "45636c65726b48436c65726b2049490a0a333938323534363334312036322082ad4220731ee5f66ce47b6406c24d",
  "2945636c65726b85df30ba42d85d968450e147416e6e20417368191c2543616e6ee01919510a0a33383936383231",
  "343632203133302082ad4220731ee3086de47b6406c24d2945636c65726b85df30ba42d85d968450e147426f6220",
  "42617919282343626f62c0af3e1918510a0a31353635353638363039203230312082ad4220731e8c1d6de47b6406",
  "c24d2945636c65726b85df30ba42d85d968450e14743616c2043686f1928234363616ce01917510a0a3235343231",
  "3936313539203237302082ad4220731e89306de47b6406c3fbbb8a45636c65726b4363616c454d6f7665640a0a36",
  "3237383735353030203332302082ad4220731e80426de47b6406c10d9e84a85cd85d6a97dbbc45636c65726b4263",
  "31a205df30ba42d85d968450e147416e6e20417368191c2543616e6ee019195147426f622042617919282343626f",
  "62c0af3e19185144477261790a0a32383534313733353531203d3432370a",
]

fn with_old_journal(scene: fn()) { with_journal(log_in_hex, 6, scene) }

fn with_journal(hex: [Text], entry_count: Int, scene: fn()) {
  on_new_machine(() => {
    var log = codec.from_hex(hex.join("")) else panic("that's hex")
    log.grow_to(4096, 0)
    write_file("data/journal.0", log)
    write_file("data/journal.1", "\n{"-".repeat(62)}\n")
    write_file("data/journal.count", "{entry_count}\n")
    scene()
  })
}

test "an old certificate's history stays as it was, though it came up short" with scenarios {
  with_old_journal(() => {
    expect run("history c1") == """
      Certificate c1 from clerk (Clerk II)
      Status: open

      Rank  Id   Score  Preference  Applied     Name
         1  ann  95.00  -           2026-11-04  Ann Ash
         2  bob  90.00  CP          2026-11-03  Bob Bay

      2027-01-07 14:45:36 UTC  Issued to Gray

      """
  })
}

test "an old certificate can be declined, and that can be withdrawn" with scenarios {
  with_old_journal(() => {
    run_all(["decline c1 ann --reason Busy", "reconsider c1 ann --reason Free", "select c1 ann"])
    expect events_in(run("history c1")) == [
      "Issued to Gray",
      "Declination by ann: Busy",
      "Declination by ann withdrawn: Free",
      "Closed: selected ann",
    ]
  })
}

test "an old certificate is reissued with as many names as it has" with scenarios {
  with_old_journal(() => {
    for id in ["dee", "eve"] {
      _ = run("add clerk {id} --name N --score 70 --applied 2026-11-05")
    }

    _ = run("decline c1 ann --reason Busy")
    expect ids_in(run("reissue c1 c2")) == "bob dee"
  })
}

test "an old register can be retitled" with scenarios {
  with_old_journal(() => {
    _ = run("retitle clerk --title 'Office Assistant II'")
    printed = run("history c1")
    expect printed.starts_with("Certificate c1 from clerk (Office Assistant II)\n")
    expect events_in(printed)
      == ["Issued to Gray", "Register retitled from Clerk II to Office Assistant II"]
  })
}

// This is from the last version that took text with no letter or digit. It has the title "?", the
// name U+2800 and the manager "*".
const wordless_log_in_hex: List<Text> = [
  "0a323138343231333439362031200a0a333031303938343234332031352082ad4220731e8ee5e3f47f6406c2e67f",
  "45636c65726b413f0a0a333236373238303633322035352082ad4220731e93ece3f47f6406c24d2945636c65726b",
  "85df30ba42d85d968450e143e2a080191c2543616e6ee01919510a0a33323136383230363733203131392082ad42",
  "20731eacf2e3f47f6406c10d9e857752a85cd85d6a97dbbc0345636c65726b426331a105df30ba42d85d968450e1",
  "43e2a080191c2543616e6ee0191951412a0a0a31373633333731343032203d3230320a",
]

test "old text with no letter or digit still opens and prints, and is reissued" with scenarios {
  with_journal(wordless_log_in_hex, 3, () => {
    expect run("reissue c1 c2").contains("Issued certificate c2 from clerk to *.\n")
    printed = run("history c1")
    expect printed.starts_with("Certificate c1 from clerk (?)\n") and printed.contains("\u{2800}\n")
    expect events_in(printed) == ["Issued to *", "Closed: cancelled (reissued as c2)"]
  })
}
