// A certificate, from its issue to its closing.
pub module

import ./fields { CertificateId, Line, RegisterId }
import ./ranking { Eligible }

// `names` are copied from the register in rank order, so later changes there don't alter them.
pub data Certificate {
  id: CertificateId,
  register: RegisterId,
  manager: Line,
  names: List<Eligible>,
}

pub type Outcome = returned(reason: Line) | cancelled(reason: Line)

// Code that holds one of these can't drop it. It has to `close` it, or `carry_over` at the very
// end.
pub unique type OpenCertificate { pub readonly certificate: Certificate } must finish

pub type ClosedCertificate { pub readonly certificate: Certificate, pub readonly outcome: Outcome }

internal fn OpenCertificate.new(certificate: Certificate) -> OpenCertificate {
  OpenCertificate { certificate }
}

internal fn OpenCertificate.close(take self, outcome: Outcome) -> ClosedCertificate {
  OpenCertificate { certificate } = take self
  ClosedCertificate { certificate, outcome }
}

// Leaves the certificate open as a session ends. The next replay will open it again.
internal fn OpenCertificate.carry_over(take self) { OpenCertificate { .. } = take self }
