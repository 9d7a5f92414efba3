// The certificates that have named each candidate, so that nothing has to search them all.
import ./certificate { Certificate }
import ./fields { CandidateId, CertificateId, RegisterId }

internal type Appearances { by_candidate: Map<(RegisterId, CandidateId), List<CertificateId>> }

internal fn Appearances.new() -> Appearances { Appearances { by_candidate: Map() } }

// Returns them oldest first, whether they're open or closed.
internal fn Appearances.of(self, register: RegisterId, candidate: CandidateId) -> [CertificateId] {
  @by_candidate.get((register, candidate)) else []
}

internal fn Appearances.add(edit self, certificate: Certificate) {
  claim every name in certificate.names { @of(certificate.register, name.id).has(certificate.id) }
  claim every register: RegisterId, candidate: CandidateId, id: CertificateId {
    if (old self).of(register, candidate).has(id) { @of(register, candidate).has(id) }
  }

  for name in certificate.names {
    @by_candidate.get_or_insert((certificate.register, name.id), []).push(certificate.id)
  }
}
