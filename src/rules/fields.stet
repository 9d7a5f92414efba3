// The kinds of value that staff type in. Each is checked once, where it's read.
pub module

pub type Code = Text where is_code(it), "has to be letters, digits, or any of - _ . /"

pub type RegisterId = distinct Code
pub type CandidateId = distinct Code
pub type CertificateId = distinct Code

// A name or a reason. It can't hold a line break, so it can't forge a line of a printed history.
pub type Line = Text where is_line(it), "has to be one line of text that isn't blank"

pub type Points = Decimal(2)
pub type Score = Points where it >= 0, "can't be negative"

fn is_code(text: Str) -> Bool {
  not text.is_empty()
    and text.bytes.all(b => b.is_letter() or b.is_digit() or b is '-' | '_' | '.' | '/')
}

pub fn is_line(text: Str) -> Bool {
  text.chars.any(c => not c.is_space()) and not text.chars.any(c => c.is_unsafe_to_print())
}

expect is_code("2027/clerk-2_b.1")
expect not is_code(each("", "a b", "a\n", "é"))
expect is_line("José O'Neil, Jr.")
expect not is_line(each("", "  ", "\u{a0}", "a\nb", "a\u{1b}[2J", "a\u{202e}b"))
