// The command line. The comments on the fields and cases are its help.
pub module

import cli
import time
import unicode
import rules/certificate { Selections }
import rules/fields { CandidateId, CertificateId, Line, RegisterId, Score }
import rules/ranking { Preference }

// Keeps registers of eligibles, and the certificates that are issued from them.
pub data Options {
  folder: cli.File,  // the folder that holds the journal
  command: Command,
}

pub type Command =
  | init  // start a journal in DIR
  | create(register: RegisterId, Titled)  // start a register
  | retitle(register: RegisterId, Titled)  // change a register's title
  | add(register: RegisterId, candidate: CandidateId, Add)  // put a candidate on a register
  | strike(register: RegisterId, candidate: CandidateId, Why)  // take a candidate off a register
  | issue(register: RegisterId, certificate: CertificateId, Issue)  // certify the top names
  // cancel a certificate, and issue another without those who declined
  | reissue(certificate: CertificateId, new_certificate: CertificateId, Reissue)
  | object(certificate: CertificateId, candidate: CandidateId, Why)  // ask to pass over a veteran
  | approve(certificate: CertificateId, candidate: CandidateId, Rule)  // rule for an objection
  | deny(certificate: CertificateId, candidate: CandidateId, Rule)  // rule against an objection
  | decline(certificate: CertificateId, candidate: CandidateId, Why)  // record a declination
  | reconsider(certificate: CertificateId, candidate: CandidateId, Why)  // withdraw a declination
  | select(certificate: CertificateId, candidates: Selections)  // close a certificate by hiring
  | return_unused(certificate: CertificateId, Why)  // close a certificate that wasn't used
  | cancel(certificate: CertificateId, Why)  // close a certificate by withdrawing it
  | registers  // print the registers
  | list(register: RegisterId)  // print a register in rank order
  | certificates(Which)  // print the certificates, oldest first
  | history(certificate: CertificateId)  // print all that happened to a certificate

// This is stricter than a Line, which has to go on accepting what's already in a journal.
pub type Words = Line where is_visible(it), "has to be one line of text that isn't blank"

fn is_visible(text: Str) -> Bool {
  text.chars.any(c => not c.is_space() and not unicode.is_default_ignorable(c))
}

pub data Titled {
  title: Words,  // the examination or the position
}

pub data Add {
  name: Words,
  score: Score,             // the final score, including any preference points
  applied: time.Date,       // the date of application, as in 2026-11-30, which breaks ties
  preference: Preference?,  // the category of veterans' preference
}

pub data Issue {
  manager: Words,        // the hiring manager
  names: NameCount = 3,  // how many names to certify
}

pub data Reissue {
  names: NameCount?,  // how many names to certify, if not as many as were asked for before
}

pub type NameCount = Size where it >= 1, "has to be at least 1"

pub data Rule {
  official: Words,  // who made the ruling
  reason: Words,    // for the record
}

pub data Which {
  open: Bool,  // only those that still have to be closed
}

pub data Why {
  reason: Words,  // for the record
}

pub Options is cli.Cli { folder as "DIR", command as "COMMAND" }
Command is cli.Cli { return_unused as "return" }
Issue is cli.Cli { manager as "--to MANAGER" }
Rule is cli.Cli { official as "--by OFFICIAL" }
Add is cli.Cli { applied as "--applied DATE", preference as "--preference" }
