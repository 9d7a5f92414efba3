// How things stand after a list of accepted changes, oldest first. The office is proved to agree
// with these, so the journal's entries settle all that it knows. None of this runs.
pub module

import ./certificate { Certificate, ObjectionStatus, Outcome }
import ./changes { Change }
import ./fields { CandidateId, CertificateId, RegisterId, SavedText }
import ./ranking { Eligible }

pub spec fn title(changes: [Change], register: RegisterId) -> SavedText? {
  last = changes.last() else return none
  match last {
    :create(id, given) | :retitle(id, given) if id == register => given
    else => title(changes[..changes.size - 1], register)
  }
}

// A candidate is listed from being added until being struck or selected.
internal spec fn listing(
  changes: [Change],
  register: RegisterId,
  candidate: CandidateId,
) -> Eligible? {
  last = changes.last() else return none
  earlier = changes[..changes.size - 1]
  match last {
    :add(to, eligible) if to == register and eligible.id == candidate => eligible
    :strike(from, struck, _) if from == register and struck == candidate => none
    :close(id, :selected(chosen))
      if chosen.has(candidate) and issued(earlier, id)?.register == register => none
    else => listing(earlier, register, candidate)
  }
}

internal spec fn issued(changes: [Change], id: CertificateId) -> Certificate? {
  last = changes.last() else return none
  match last {
    :issue(certificate) | :reissue(_, _, certificate) if certificate.id == id => certificate
    else => issued(changes[..changes.size - 1], id)
  }
}

internal spec fn objection(
  changes: [Change],
  id: CertificateId,
  candidate: CandidateId,
) -> ObjectionStatus? {
  last = changes.last() else return none
  match last {
    :object(on, about, _) if on == id and about == candidate => :pending
    :rule(on, about, ruling) if on == id and about == candidate => if ruling.is_approved {
      :approved
    } else {
      :denied
    }
    else => objection(changes[..changes.size - 1], id, candidate)
  }
}

// Returns the position of the change that recorded this candidate's declination, if one stands.
// That may have been on an earlier certificate of a chain of reissues.
pub spec fn declination(changes: [Change], id: CertificateId, candidate: CandidateId) -> Int? {
  last = changes.last() else return none
  earlier = changes[..changes.size - 1]
  match last {
    :decline(on, who, _) if on == id and who == candidate => earlier.size
    :reconsider(on, who, _) if on == id and who == candidate => none
    :issue(certificate) if certificate.id == id => none
    :reissue(cancelled, _, replacement) if replacement.id == id =>
      declination(earlier, cancelled, candidate)
    else => declination(earlier, id, candidate)
  }
}

internal spec fn outcome(changes: [Change], id: CertificateId) -> Outcome? {
  last = changes.last() else return none
  match last {
    :close(closed, how) if closed == id => how
    :reissue(cancelled, reason, _) if cancelled == id => :cancelled(reason)
    else => outcome(changes[..changes.size - 1], id)
  }
}
