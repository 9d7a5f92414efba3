// The kinds of value that a journal holds. Each is checked as it's read from the journal or the
// command line. Stricter rules would shut out journals that have already been written.
pub module

pub type Code = Text where is_code(it), "has to be letters, digits, or any of - _ . /"

pub type RegisterId = distinct Code
pub type CandidateId = distinct Code
pub type CertificateId = distinct Code

// A name, a title or a reason. It can't hold a line break, so it can't forge a line of a printed
// history. Text that staff enter today has to pass the stricter `EnteredText`, in command/options.
pub type SavedText = Text where is_line(it), "has to be one line of text that isn't blank"

pub type Points = Decimal(2)
pub type Score = Points where it >= 0, "can't be negative"

fn is_code(text: Str) -> Bool {
  not text.is_empty()
    and text.bytes.all(b => b.is_letter() or b.is_digit() or b is '-' | '_' | '.' | '/')
}

fn is_line(text: Str) -> Bool {
  text.chars.any(c => not c.is_space()) and not text.chars.any(c => c.is_unsafe_to_print())
}

expect is_code("2027/clerk-2_b.1")
expect not is_code(each("", "a b", "a\n", "é"))
expect is_line("José O'Neil, Jr.")
expect not is_line(each("", "  ", "\u{a0}", "a\nb", "a\u{1b}[2J", "a\u{202e}b"))
