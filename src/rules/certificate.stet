// A certificate, from its issue to its closing.
pub module

import ./changes { Refusal }
import ./fields { CandidateId, CertificateId, RegisterId, SavedText }
import ./ranking { Eligible }

// `names` are copied from the register in rank order, so later changes there don't alter them.
pub data Certificate {
  id: CertificateId,
  register: RegisterId,
  manager: SavedText,
  names: List<Eligible>,
  asked_for: Size? = none,  // how many names. Earlier versions didn't record this.
}

// Returns whether the certificate is known to have fewer names than were asked for.
pub fn Certificate.is_short(self) -> Bool { @asked_for is some(count) and @names.size < count }

pub type Selections = List<CandidateId> where it.size > 0, "needs at least one candidate"
pub type Outcome = selected(Selections) | returned(reason: SavedText) | cancelled(reason: SavedText)

pub data Ruling { is_approved: Bool, official: SavedText, reason: SavedText }

// Where the latest objection against each eligible stands. Earlier ones are only in the journal.
pub type Objections = Map<CandidateId, ObjectionStatus>
pub type ObjectionStatus = pending | approved | denied

// Code can't drop one of these. It has to `close` it, or `carry_over` when the session ends.
pub unique type OpenCertificate {
  pub readonly certificate: Certificate,
  pub readonly objections: Objections,
  pub readonly declined: Set<CandidateId>,  // whose declinations stand, even inherited ones
  pub readonly names_by_id: Map<CandidateId, Eligible>,
} must finish
  claim every name in @certificate.names { @names_by_id.has(name.id) }
  claim every id, name in @names_by_id { name.id == id and @certificate.names.has(name) }

pub type ClosedCertificate {
  pub readonly certificate: Certificate,
  pub readonly objections: Objections,
  pub readonly outcome: Outcome,
}
  claim if @outcome is :selected(chosen) { is_fair(@certificate.names, @objections, chosen) }

  // The harm that the rule is there to prevent, said without the ranking.
  claim if @outcome is :selected(chosen) {
    every hired in @certificate.names {
      every veteran in @certificate.names {
        if chosen.has(hired.id)
            and hired.preference is none
            and veteran.preference is not none
            and veteran.score >= hired.score {
          chosen.has(veteran.id) or @objections.get(veteran.id) == :approved
        }
      }
    }
  }

// No nonveteran is chosen over a higher-standing preference eligible without an approved objection.
pub spec fn is_fair(names: [Eligible], objections: Objections, chosen: [CandidateId]) -> Bool {
  every veteran in names {
    every other in names {
      if veteran.preference is not none
          and other.preference is none
          and veteran.outranks(other)
          and chosen.has(other.id) {
        chosen.has(veteran.id) or objections.get(veteran.id) == :approved
      }
    }
  }
}

pub fn OpenCertificate.find(self, id: CandidateId) -> read Eligible fails Refusal {
  @names_by_id.get(id) else fail Refusal.not_on_certificate(id)
}

internal fn OpenCertificate.new(
  certificate: Certificate,
  take declined: Set<CandidateId>,
) -> OpenCertificate {
  names_by_id = Map.of(certificate.names, name => (name.id, name))
  OpenCertificate { certificate, objections: Map(), declined, names_by_id }
}

// A manager may object again after a denial, as when there's new evidence.
internal fn OpenCertificate.object(edit self, candidate: CandidateId) {
  if not @find(candidate).has_preference() { fail Refusal.has_no_preference(candidate) }
  match @objections.get(candidate) {
    some(:pending) => fail Refusal.objection_is_pending(candidate)
    some(:approved) => fail Refusal.objection_is_approved(candidate)
    some(:denied) | none => @objections[candidate] = :pending
  }
}

internal fn OpenCertificate.rule(edit self, candidate: CandidateId, ruling: Ruling) {
  if @objections.get(candidate) != :pending { fail Refusal.no_pending_objection(candidate) }
  @objections[candidate] = if ruling.is_approved { :approved } else { :denied }
}

internal fn OpenCertificate.decline(edit self, candidate: CandidateId) {
  if not @names_by_id.has(candidate) { fail Refusal.not_on_certificate(candidate) }
  if @declined.has(candidate) { fail Refusal.has_declined(candidate) }
  @declined.add(candidate)
}

internal fn OpenCertificate.reconsider(edit self, candidate: CandidateId) {
  if not @declined.has(candidate) { fail Refusal.no_declination(candidate) }
  @declined.swap_remove(candidate)
}

// Returns the preference eligibles whom this selection would wrongly pass over. One who has
// declined or left the register still counts, or that would be a way around the rule.
pub fn OpenCertificate.passed_over(self, chosen: [CandidateId]) -> List<Eligible> {
  claim result.is_empty() == is_fair(@certificate.names, @objections, chosen)

  chosen_ids = Set.of(chosen)
  nonveterans =
    @certificate.names.filter(name => not name.has_preference() and chosen_ids.has(name.id))

  // Whoever stands above any of them stands above one with the lowest score.
  lowest = nonveterans.min_by(name => name.score) else return []
  @certificate.names.filter(name => {
    name.has_preference()
      and not chosen_ids.has(name.id)
      and @objections.get(name.id) != :approved
      and name.outranks(lowest)
  })
}

internal spec fn OpenCertificate.may_close(self, outcome: Outcome) -> Bool {
  :selected(chosen) = outcome else return true
  is_fair(@certificate.names, @objections, chosen)
    and every candidate in chosen { not @declined.has(candidate) }
}

// Also returns the declinations that stood. They're moved, since copying them would slow down a
// long chain of reissues.
internal fn OpenCertificate.close(
  take self,
  outcome: Outcome,
) -> (ClosedCertificate, Set<CandidateId>) {
  proved require @may_close(outcome)

  OpenCertificate { certificate, objections, declined, .. } = take self
  (ClosedCertificate { certificate, objections, outcome }, declined)
}

// Leaves the certificate open as a session ends. The next replay will open it again.
internal fn OpenCertificate.carry_over(take self) { OpenCertificate { .. } = take self }
