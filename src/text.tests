// The text that staff enter, through the real command. command/options.tests tries many more
// characters on the parser alone.
import server/scenarios { CommandResult, run_command }
import ./sessions { bob_is_passed_over, expect_refusal, run, run_all, with_clerks }

test "no option takes text that prints as nothing" with scenarios {
  // These are joiners, a soft hyphen, a Hangul filler, a variation selector and a tag.
  blank = each(
    " ",
    "\u{200b}",
    "\u{feff} \u{2060}",
    "\u{200d}",
    "\u{ad}",
    "\u{3164}",
    "\u{fe0f}",
    "\u{e0041}",
  )
  with_clerks(() => {
    for command in [
      "create typist --title",
      "retitle clerk --title",
      "add clerk eve --score 90 --applied 2026-11-05 --name",
      "issue clerk c1 --to",
      "object c1 bob --reason",
      "deny c1 bob --by Hale --reason",
      "object c1 bob --reason",
      "approve c1 bob --reason Confirmed --by",
      "decline c1 cal --reason",
      "reconsider c1 cal --reason",
      "strike clerk ann --reason",
      "cancel c1 --reason",
    ] {
      expect run_command("data {command} '{blank}'").exit_code == 2

      // Some names are spelled with such characters.
      _ = run("{command} 'A{blank}b'")
    }
  })
}

test "a name is refused for what's really wrong with it" with scenarios {
  (name, problem) = each(
    ("\u{2800}", "is blank or has no letter or digit"),
    ("-", "is blank or has no letter or digit"),
    (
      "Ann Ash\u{200e}",
      "can't hold a tab, a line break, another control character or an invisible direction mark",
    ),
  )

  with_clerks(() => {
    expect run_command("data add clerk li --name '{name}' --score 95 --applied 2026-11-04")
      == CommandResult { exit_code: 2, stderr: "eligibles: --name: {problem} (see --help)\n" }
    expect run("add clerk li --name 李明 --score 95 --applied 2026-11-04") == "Added li to clerk.\n"
  })
}

test "a ruling can't be made by nobody, for no reason" with scenarios {
  // These are two kinds of space that have no width, and a blank Braille cell.
  (official, reason) = each(("\u{200b}", "\u{feff}"), ("\u{2800}", "\u{2800}"))
  with_clerks(() => {
    run_all(["issue clerk c1 --to Gray", "object c1 bob --reason 'No license'"])
    expect run_command("data approve c1 bob --by '{official}' --reason '{reason}'").exit_code == 2
    expect_refusal("select c1 cal", bob_is_passed_over)
  })
}
