// The command line. The comments on the fields and cases are its help.
pub module

import cli
import system
import time
import unicode
import rules/certificate { Selections }
import rules/fields { CandidateId, CertificateId, RegisterId, SavedText, Score }
import rules/ranking { Preference }

// Keeps registers of eligibles, and the certificates that are issued from them.
pub data Options {
  folder: cli.File,  // the folder that holds the journal
  command: Command,
}

pub type Command =
  | init  // start a journal in DIR
  | create(register: RegisterId, Titled)  // start a register
  | retitle(register: RegisterId, Titled)  // change a register's title
  | add(register: RegisterId, candidate: CandidateId, Add)  // put a candidate on a register
  | strike(register: RegisterId, candidate: CandidateId, Why)  // take a candidate off a register
  | issue(register: RegisterId, certificate: CertificateId, Issue)  // certify the top names
  // cancel a certificate, and issue another without those who declined
  | reissue(certificate: CertificateId, new_certificate: CertificateId, Reissue)
  | object(certificate: CertificateId, candidate: CandidateId, Why)  // ask to pass over a veteran
  // rule for an objection
  | approve(certificate: CertificateId, candidate: CandidateId, RulingOptions)
  // rule against an objection
  | deny(certificate: CertificateId, candidate: CandidateId, RulingOptions)
  | decline(certificate: CertificateId, candidate: CandidateId, Why)  // record a declination
  | reconsider(certificate: CertificateId, candidate: CandidateId, Why)  // withdraw a declination
  | select(certificate: CertificateId, candidates: Selections)  // close a certificate by hiring
  | return_unused(certificate: CertificateId, Why)  // close a certificate that wasn't used
  | cancel(certificate: CertificateId, Why)  // close a certificate by withdrawing it
  | registers  // print the registers
  | list(register: RegisterId)  // print a register in rank order
  | certificates(Which)  // print the certificates, oldest first
  | history(certificate: CertificateId)  // print all that happened to a certificate

// A name, a title or a reason, as staff have to enter it. This is stricter than a SavedText, which
// has to go on accepting what's already in a journal. Staff are told of the first test that fails.
pub type EnteredText = Text
  where is_utf8(it), "isn't valid UTF-8",
    it.chars.any(c => is_visible_letter_or_digit(c)), "is blank or has no letter or digit",
    not it.chars.any(c => c.is_unsafe_to_print()),
    "can't hold a tab, a line break, another control character or an invisible direction mark"

// Whatever staff may enter, the journal can hold.
claim every text: EnteredText { SavedText.of(text) is not none }

fn is_utf8(argument: Str) -> Bool { system.raw_name_bytes(argument).utf8() is not none }

// Unicode counts the Hangul fillers and two blank hieroglyphs as letters, but they print as
// nothing. No letter or digit is a space, but the claim above needs that spelled out.
fn is_visible_letter_or_digit(c: Char) -> Bool {
  (unicode.is_letter(c) or unicode.is_digit(c))
    and not c.is_space()
    and not unicode.is_default_ignorable(c)
    and c is not '\u{13441}' | '\u{13442}'
}

pub data Titled {
  title: EnteredText,  // the examination or the position
}

pub data Add {
  name: EnteredText,
  score: Score,             // the final score, including any preference points
  applied: time.Date,       // the date of application, as in 2026-11-30, which breaks ties
  preference: Preference?,  // the category of veterans' preference
}

pub data Issue {
  manager: EnteredText,  // the hiring manager
  names: NameCount = 3,  // how many names to certify
}

pub data Reissue {
  names: NameCount?,  // how many names to certify, if not as many as were asked for before
}

// This is any Size but zero, and 1 << 56 is just the largest Size. The range has to be spelled out,
// since the help says "at least 0" of a Size, and nothing of a range that ends in `Size.largest()`.
pub type NameCount = Int where 1 <= it <= 1 << 56

pub data RulingOptions {
  official: EnteredText,  // who made the ruling
  reason: EnteredText,    // for the record
}

pub data Which {
  open: Bool,  // only those that still have to be closed
}

pub data Why {
  reason: EnteredText,  // for the record
}

pub Options is cli.Cli { folder as "DIR", command as "COMMAND" }
Command is cli.Cli { return_unused as "return" }
Issue is cli.Cli { manager as "--to MANAGER" }
RulingOptions is cli.Cli { official as "--by OFFICIAL" }
Add is cli.Cli { applied as "--applied DATE", preference as "--preference" }
