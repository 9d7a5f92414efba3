// A certificate, from its issue to its closing.
pub module

import ./changes { Refusal }
import ./fields { CandidateId, CertificateId, Line, RegisterId }
import ./ranking { Eligible }

// `names` are copied from the register in rank order, so later changes there don't alter them.
pub data Certificate {
  id: CertificateId,
  register: RegisterId,
  manager: Line,
  names: List<Eligible>,
}

pub type Selections = List<CandidateId> where it.size > 0, "needs at least one candidate"
pub type Outcome = selected(Selections) | returned(reason: Line) | cancelled(reason: Line)

// Code that holds one of these can't drop it. It has to `close` it, or `carry_over` at the very
// end.
pub unique type OpenCertificate { pub readonly certificate: Certificate } must finish

pub type ClosedCertificate { pub readonly certificate: Certificate, pub readonly outcome: Outcome }
  claim if @outcome is :selected(chosen) { is_fair(@certificate.names, chosen) }

  // The harm that the rule is there to prevent, said without the ranking.
  claim if @outcome is :selected(chosen) {
    every hired in @certificate.names {
      every veteran in @certificate.names {
        if chosen.has(hired.id)
            and hired.preference is none
            and veteran.preference is not none
            and veteran.score >= hired.score {
          chosen.has(veteran.id)
        }
      }
    }
  }

// No nonveteran is chosen over a higher-standing preference eligible.
pub spec fn is_fair(names: [Eligible], chosen: [CandidateId]) -> Bool {
  every veteran in names {
    every other in names {
      if veteran.preference is not none
          and other.preference is none
          and veteran.outranks(other)
          and chosen.has(other.id) {
        chosen.has(veteran.id)
      }
    }
  }
}

pub fn Certificate.find(self, id: CandidateId) -> read Eligible fails Refusal {
  @names.first_where(name => name.id == id) else fail Refusal.not_on_certificate(id)
}

internal fn OpenCertificate.new(certificate: Certificate) -> OpenCertificate {
  OpenCertificate { certificate }
}

// Returns the preference eligibles whom this selection would wrongly pass over. One who has left
// the register still counts, or a strike would be a way around the rule.
pub fn OpenCertificate.passed_over(self, chosen: [CandidateId]) -> List<Eligible> {
  claim result.is_empty() == is_fair(@certificate.names, chosen)

  nonveterans = @certificate.names.filter(name => not name.has_preference() and chosen.has(name.id))
  @certificate.names.filter(name => {
    name.has_preference()
      and not chosen.has(name.id)
      and nonveterans.any(other => name.outranks(other))
  })
}

internal fn OpenCertificate.close(take self, outcome: Outcome) -> ClosedCertificate {
  proved require if outcome is :selected(chosen) { is_fair(@certificate.names, chosen) }

  OpenCertificate { certificate } = take self
  ClosedCertificate { certificate, outcome }
}

// Leaves the certificate open as a session ends. The next replay will open it again.
internal fn OpenCertificate.carry_over(take self) { OpenCertificate { .. } = take self }
