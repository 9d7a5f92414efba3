// What staff can change, and why a change may be refused.
pub module

import ./certificate { Certificate, Outcome, Ruling }
import ./fields { CandidateId, CertificateId, RegisterId, SavedText }
import ./ranking { Eligible }

// The journal saves these, so a later version has to go on accepting those that this one did. A
// reissue is one change, so that no crash can come between its two halves.
pub type Change =
  | create(register: RegisterId, title: SavedText)
  | add(register: RegisterId, eligible: Eligible)
  | strike(register: RegisterId, candidate: CandidateId, reason: SavedText)
  | issue(Certificate)
  | object(certificate: CertificateId, candidate: CandidateId, reason: SavedText)
  | rule(certificate: CertificateId, candidate: CandidateId, ruling: Ruling)
  | close(certificate: CertificateId, outcome: Outcome)
  | decline(certificate: CertificateId, candidate: CandidateId, reason: SavedText)
  | reconsider(certificate: CertificateId, candidate: CandidateId, reason: SavedText)
  | reissue(cancelled: CertificateId, reason: SavedText, replacement: Certificate)
  | retitle(register: RegisterId, title: SavedText)

// Returns the certificate that this change opens, if it opens one.
pub fn Change.issued(self) -> read Certificate? {
  if self is :issue(certificate) | :reissue(_, _, certificate) { certificate } else { none }
}

pub data Closing { certificate: read CertificateId, outcome: Outcome }

// Returns the certificate that this change closes, if it closes one, and how.
pub fn Change.closing(self) -> Closing? {
  match self {
    :close(certificate, outcome) => Closing { certificate, outcome }
    :reissue(certificate, reason, _) => Closing { certificate, outcome: :cancelled(reason) }
    else => none
  }
}

pub type Refusal =
  | no_such_register(RegisterId)
  | register_exists(RegisterId)
  | same_title(RegisterId)
  | already_on_register(CandidateId)
  | not_on_register(CandidateId)
  | register_is_empty(RegisterId)
  | no_such_certificate(CertificateId)
  | certificate_exists(CertificateId)
  | certificate_is_closed(CertificateId)
  | certified_differently(CandidateId, CertificateId)
  | not_on_certificate(CandidateId)
  | has_no_preference(CandidateId)
  | objection_is_pending(CandidateId)
  | objection_is_approved(CandidateId)
  | no_pending_objection(CandidateId)
  | has_declined(CandidateId)
  | no_declination(CandidateId)
  | selected_twice(CandidateId)
  | passes_over(List<CandidateId>)
