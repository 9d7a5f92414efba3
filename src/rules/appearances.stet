// The certificates that have named each candidate, so that nothing has to search them all.
import ./certificate { Certificate, OpenCertificate }
import ./fields { CandidateId, CertificateId, RegisterId }

internal type Appearances { by_candidate: Map<(RegisterId, CandidateId), List<CertificateId>> }

internal fn Appearances.new() -> Appearances { Appearances { by_candidate: Map() } }

// Returns them oldest first. They include all that are open, and perhaps some that have closed.
internal fn Appearances.of(self, register: RegisterId, candidate: CandidateId) -> [CertificateId] {
  @by_candidate.get((register, candidate)) else []
}

internal fn Appearances.add(edit self, certificate: Certificate) {
  claim every name in certificate.names { @of(certificate.register, name.id).has(certificate.id) }
  claim every register: RegisterId, candidate: CandidateId, id: CertificateId {
    if (old self).of(register, candidate).has(id) { @of(register, candidate).has(id) }
  }

  for name in certificate.names {
    @by_candidate.get_or_insert((certificate.register, name.id), []).push(certificate.id)
  }
}

// A chain of reissues may name a candidate very many times, so those shouldn't be searched twice.
internal fn Appearances.forget_closed(
  edit self,
  register: RegisterId,
  candidate: CandidateId,
  open: Map<CertificateId, OpenCertificate>,
) {
  claim every on: RegisterId, who: CandidateId, id: CertificateId {
    if (old self).of(on, who).has(id) and open.has(id) { @of(on, who).has(id) }
  }

  if edit @by_candidate.get((register, candidate)) is some(ids) { ids.retain(id => open.has(id)) }
}
