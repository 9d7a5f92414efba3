// Each kind of text is tried through the real parser, in every option that takes text.
import system

// Options has a path, which a test can't parse, so this stands in for it.
data Given { command: Command }

Given is cli.Cli { command as "COMMAND" }

const text_options: List<Text> = [
  "create r --title",
  "retitle r --title",
  "add r a --score 90 --applied 2026-11-05 --name",
  "strike r a --reason",
  "issue r c --to",
  "object c a --reason",
  "approve c a --reason R --by",
  "approve c a --by O --reason",
  "deny c a --reason R --by",
  "deny c a --by O --reason",
  "decline c a --reason",
  "reconsider c a --reason",
  "return c --reason",
  "cancel c --reason",
]

// Returns the message, or none if the value is accepted.
fn complaint(option: Str, value: Str) -> Text? {
  (before, some(name)) = option.cut_last(' ') else panic("a command comes first")
  joined = "{name}={value}"
  _ = cli.parse<Given>("eligibles", before.words().list() + [joined[..]]) catch e { return "{e}" }
  none
}

// These are sorted by hand, so as not to share the code's idea of what a letter is.
type Class = visible | filler | control | not_utf8

fn samples(class: Class) -> List<Char> {
  match class {
    :visible => "aZ7éЖאع李한क٣९".char_list()
    // Spaces, punctuation, symbols, an emoji, an accent, joiners and blanks that count as letters.
    :filler => " \u{a0}\u{3000}-.?_$\u{2800}\u{fffc}\u{1d159}\u{1f600}\u{301}\u{ad}\u{200b}\u{200d}\u{fe0f}\u{feff}\u{e0041}\u{115f}\u{1160}\u{3164}\u{ffa0}\u{13441}\u{13442}".char_list()
    :control =>
      "\t\n\r\u{1b}\u{7f}\u{85}\u{2028}\u{2029}\u{61c}\u{200e}\u{200f}\u{202e}\u{2066}".char_list()
    :not_utf8 => system.decode_file_name([0xe9, 0xff]).char_list()
  }
}

// `classes` are those of the characters in `text`.
fn expect_verdict(option: Str, text: Str, classes: [Class]) {
  said = complaint(option, text) else "accepted"
  expect said.contains(
    if classes.has(:not_utf8) {
      "isn't valid UTF-8"
    } else if not classes.has(:visible) {
      "is blank or has no letter or digit"
    } else if classes.has(:control) {
      "can't hold a tab, a line break, another control character or an invisible direction mark"
    } else {
      "accepted"
    }
  )
}

test "every option judges each sample rightly, alone and after a letter" {
  for option in text_options {
    expect_verdict(option, "", [])
    for class in Class.all {
      for c in samples(class) {
        expect_verdict(option, "{c}", [class])
        expect_verdict(option, "A{c}", [:visible, class])
      }
    }
  }
}

test "any mixture is accepted, or is refused for a reason that's true" (picks: List<(Class, u8)>) {
  text = picks.map(((class, n)) => "{samples(class)[Int(n) % samples(class).size]}").join("")
  expect_verdict("create r --title", text, picks.map(((class, _)) => class))
}

// Every command, with all that it needs.
fn whole_commands() -> List<Text> {
  text_options.map(option => "{option} T") + ["reissue c d", "select c a", "certificates"]
}

test "wherever the help gives an option's least value, that's accepted and nothing lower is" {
  var limit_count = 0
  for command in whole_commands() {
    _ = cli.parse<Given>("eligibles", command.words().list() + ["--help"]) catch e {
      for line in e.help.map(each => "{each}") {
        (before, some(after)) = line.cut_text("(at least ") else continue
        option = "{command} {before.words().first() else panic("the option comes first")}"
        least = after.cut(')').0.to_int() else panic("that's a number")
        expect complaint(option, "{least}") is none
        expect complaint(option, "{least - 1}")?.contains("at least {least}") == true
        limit_count += 1
      }

      continue
    }
  }

  expect limit_count > 0
}
