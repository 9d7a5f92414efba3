// Everything that the examining office knows. It changes only through `apply`, both when staff run
// a command and when the journal is replayed, so the two can't disagree.
pub module

part requirements

import ./appearances { Appearances }
import ./certificate {
  Certificate, ClosedCertificate, ObjectionStatus, OpenCertificate, Outcome, is_fair,
}
import ./changes { Change, Refusal }
import ./fields { CandidateId, CertificateId, RegisterId, SavedText }
import ./past
import ./ranking { Eligible }
import ./register { Register, same_eligibles_rank_alike }

pub type Office {
  pub readonly registers: Map<RegisterId, Register>,
  pub readonly open: Map<CertificateId, OpenCertificate>,
  pub readonly closed: Map<CertificateId, ClosedCertificate>,
  appearances: Appearances = Appearances.new(),
  pub readonly changes: ProofOnly<List<Change>> = proof_only([]),
}
  // All that the office knows follows from the changes that it has accepted.
  claim every id: RegisterId { @title(id) == past.title(@changes, id) }
  claim every id: RegisterId, candidate: CandidateId {
    @listing(id, candidate) == past.listing(@changes, id, candidate)
  }

  claim every id: CertificateId { @issued(id) == past.issued(@changes, id) }
  claim every id: CertificateId { @outcome(id) == past.outcome(@changes, id) }
  claim every id: CertificateId, candidate: CandidateId {
    @objection(id, candidate) == past.objection(@changes, id, candidate)
  }

  claim every id, outstanding in @open {
    every candidate: CandidateId {
      outstanding.declined.has(candidate) == (past.declination(@changes, id, candidate) is not none)
    }
  }

  claim every id, _ in @open { not @closed.has(id) }
  claim every _, outstanding in @open { @registers.has(outstanding.certificate.register) }

  claim every id, outstanding in @open {
    every name in outstanding.certificate.names {
      @appearances.of(outstanding.certificate.register, name.id).has(id)
    }
  }

  // An open certificate never shows details that the register contradicts.
  claim every _, outstanding in @open {
    every name in outstanding.certificate.names {
      if @listing(outstanding.certificate.register, name.id) is some(listed) { listed == name }
    }
  }

  // Nor does it show one candidate in two ways.
  claim every _, outstanding in @open {
    every a in outstanding.certificate.names {
      every b in outstanding.certificate.names { a.id != b.id or a == b }
    }
  }

  // An open certificate stays as it was issued, and stops being open only by being closed.
  claim every method {
    every id, was in old @open {
      if @open.has(id) {
        @open[id].certificate == was.certificate
      } else {
        @closed.has(id) and @closed[id].certificate == was.certificate
      }
    }
  }

  // A closed certificate never changes.
  claim every method {
    every id, was in old @closed { @closed.has(id) and identical(@closed[id], was) }
  }

// Gives `work` an empty office. This is the only place where certificates are carried over, so
// anywhere else the compiler makes code close a certificate or keep it.
pub fn session<R: Owned, E>(work: fn(edit Office) -> R fails E) -> R fails E {
  var office = Office { registers: Map(), open: Map(), closed: Map() }
  answer = work(edit office) catch e {
    office.end_session()
    fail e
  }

  office.end_session()
  answer
}

fn Office.end_session(take self) {
  Office { open, .. } = take self
  for _, outstanding in take open { outstanding.carry_over() }
}

pub fn Office.register(self, id: RegisterId) -> read Register fails Refusal {
  @registers.get(id) else fail Refusal.no_such_register(id)
}

pub fn Office.certificate(self, id: CertificateId) -> read Certificate fails Refusal {
  if @open.has(id) { return @open[id].certificate }
  (@closed.get(id) else fail Refusal.no_such_certificate(id)).certificate
}

// Drafts the issue of the register's top `count` names, for `apply` to carry out. The journal saves
// those names, so a certificate stays what it was even if a later version ranks differently.
pub fn Office.draft_issue(
  self,
  id: CertificateId,
  register: RegisterId,
  manager: SavedText,
  count: Size,
) -> Change fails Refusal {
  claim fails == not @registers.has(register)
  claim if succeeds {
    result is :issue(issued)
      and issued.register == register
      and issued.names == @registers[register].top(count)
  }

  names = @register(register).top(count)
  :issue(Certificate { id, register, manager, names, asked_for: count })
}

// Drafts the reissue of the open certificate `id` as `new_id`, for `apply` to carry out.
pub fn Office.draft_reissue(self, id: CertificateId, new_id: CertificateId, count: Size?) -> Change
    fails Refusal {
  claim fails == not @open.has(id)

  @check_open(id)
  was = @open[id].certificate
  asked_for = count else was.asked_for else was.names.size
  names = @registers[was.register].top(asked_for, left_out: @open[id].declined)
  :reissue(id, "reissued as {new_id}", Certificate { ..was, id: new_id, names, asked_for })
}

pub fn Office.apply(edit self, change: Change) fails Refusal {
  // Every fair change is accepted, and no other.
  claim succeeds == (old self).allows(change)

  claim if succeeds { @changes == old @changes + [change] }

  // A change that's refused leaves no trace.
  claim if fails { identical(self, old self) }

  // An open certificate can always be closed, whatever has happened to the names on it.
  claim if change is :close(id, :returned(_) | :cancelled(_)) { succeeds == (old @open).has(id) }
  claim if succeeds and change is :issue(issued) {
    @open.has(issued.id) and @open[issued.id].certificate == issued
  }

  claim if succeeds and change is :close(id, outcome) {
    @closed.has(id)
      and @closed[id].outcome == outcome
      and identical(@closed[id].objections, (old @open)[id].objections)
  }

  // A reissue does both of its jobs, and passes on the declinations but no objection or approval.
  claim if succeeds and change is :reissue(id, reason, replacement) {
    not @open.has(id)
      and @outcome(id) == :cancelled(reason)
      and @open.has(replacement.id)
      and @open[replacement.id].certificate == replacement
      and @open[replacement.id].declined == (old @open)[id].declined
      and @open[replacement.id].objections.is_empty()
  }

  // Whoever is selected was on the certificate and still on its register, and now leaves the
  // register.
  claim if succeeds and change is :close(id, :selected(chosen)) {
    certificate = @closed[id].certificate
    every candidate in chosen {
      certificate.names.any(name => name.id == candidate)
        and (old @registers)[certificate.register].eligibles.has(candidate)
        and not @registers[certificate.register].eligibles.has(candidate)
    }
  }

  // Nobody is selected while their declination stands.
  claim if succeeds and change is :close(id, :selected(chosen)) {
    every candidate in chosen { past.declination(old @changes, id, candidate) is none }
  }

  // A change leaves the other registers alone, and the other eligibles on its own.
  claim every id: RegisterId {
    (old self).register_changed_by(change) == id
      or identical(@registers.get(id), (old @registers).get(id))
  }

  claim every id: RegisterId, candidate: CandidateId {
    moves(change, candidate) or @listing(id, candidate) == (old self).listing(id, candidate)
  }

  // It leaves the other certificates alone too.
  claim every id: CertificateId {
    changes_certificate(change, id)
      or (identical(@open.get(id), (old @open).get(id))
        and identical(@closed.get(id), (old @closed).get(id)))
  }

  // A change of title gives the register that title. It moves nobody, and leaves every certificate
  // and its allowed selections as they were.
  claim if succeeds and change is :retitle(register, title) { @title(register) == title }
  claim if change is :retitle(_, _) {
    identical(@open, old @open)
      and identical(@closed, old @closed)
      and @registers.keys() == (old @registers).keys()
      and every id, was in old @registers { identical(@registers[id].eligibles, was.eligibles) }
  }

  claim if change is :retitle(_, _) {
    every id: CertificateId, outcome: Outcome {
      @allows(:close(id, outcome)) == (old self).allows(:close(id, outcome))
    }
  }

  // An approval only comes from a ruling on that eligible, for that certificate.
  claim every id: CertificateId, candidate: CandidateId {
    if @is_approved(id, candidate) and not (old self).is_approved(id, candidate) {
      change is :rule(ruled_on, about, ruling)
        and ruled_on == id
        and about == candidate
        and ruling.is_approved
    }
  }

  // An office has to agree with its `changes` whenever it's passed to a method. So the steps that
  // alter it are written here, and the helpers either only check or are given just a few fields.
  match change {
    :create(id, title) => {
      if @registers.has(id) { fail Refusal.register_exists(id) }
      @registers[id] = Register.new(title)
    }
    :retitle(id, title) => {
      if @register(id).title == title { fail Refusal.same_title(id) }
      @registers[id].retitle(title)
    }
    :add(id, eligible) => {
      if @register(id).eligibles.has(eligible.id) { fail Refusal.already_on_register(eligible.id) }
      @check_details(id, eligible)
      @appearances.forget_closed(id, eligible.id, @open)
      @registers[id].add(eligible)
    }
    :strike(id, candidate, _) => {
      if not @register(id).eligibles.has(candidate) { fail Refusal.not_on_register(candidate) }
      @registers[id].remove([candidate])
    }
    :issue(certificate) => {
      @check_issue(certificate)
      open_certificate(edit @open, edit @appearances, certificate, Set())
    }
    :object(id, candidate, _) => {
      @check_open(id)
      @open[id].object(candidate)
    }
    :rule(id, candidate, ruling) => {
      @check_open(id)
      @open[id].rule(candidate, ruling)
    }
    :decline(id, candidate, _) => {
      @check_open(id)
      @open[id].decline(candidate)
    }
    :reconsider(id, candidate, _) => {
      @check_open(id)
      @open[id].reconsider(candidate)
    }
    :close(id, outcome) => {
      @check_open(id)
      if outcome is :selected(chosen) {
        @check_selection(id, chosen)
        @registers[@open[id].certificate.register].remove(chosen)
      }

      _ = close_certificate(edit @open, edit @closed, id, outcome)
    }
    :reissue(id, reason, replacement) => {
      @check_open(id)
      @check_issue(replacement)
      declined = close_certificate(edit @open, edit @closed, id, :cancelled(reason))
      open_certificate(edit @open, edit @appearances, replacement, declined)
    }
  }

  @changes = proof_only(@changes + [change])
}

fn open_certificate(
  edit open: Map<CertificateId, OpenCertificate>,
  edit appearances: Appearances,
  certificate: Certificate,
  take declined: Set<CandidateId>,
) {
  appearances.add(certificate)
  opened = OpenCertificate.new(certificate, declined)
  none = open.put(certificate.id, opened) else panic("the id was free")
}

// Returns the declinations that stood on it, for a reissue to inherit.
fn close_certificate(
  edit open: Map<CertificateId, OpenCertificate>,
  edit closed: Map<CertificateId, ClosedCertificate>,
  id: CertificateId,
  outcome: Outcome,
) -> Set<CandidateId> {
  proved require open.has(id) and open[id].may_close(outcome)

  outstanding = open.swap_remove(id) else panic("it was open")
  (finished, declined) = outstanding.close(outcome)
  closed[id] = finished
  declined
}

// The details have to be those on any open certificate. Otherwise a manager would choose by a score
// or a preference that is known to be wrong.
fn Office.check_details(self, register: RegisterId, eligible: Eligible) {
  claim succeeds == every _, outstanding in @open {
    every name in outstanding.certificate.names {
      outstanding.certificate.register != register or name.id != eligible.id or name == eligible
    }
  }

  for id in @appearances.of(register, eligible.id) {
    outstanding = @open.get(id) else continue
    if outstanding.certificate.register == register
        and outstanding.names_by_id.get(eligible.id) is some(name)
        and name != eligible {
      fail Refusal.certified_differently(eligible.id, id)
    }
  }
}

fn Office.check_issue(self, certificate: Certificate) {
  claim succeeds == @allows_issue(certificate)

  id = certificate.id
  if @open.has(id) or @closed.has(id) { fail Refusal.certificate_exists(id) }
  register = @register(certificate.register)
  if certificate.names.is_empty() { fail Refusal.register_is_empty(certificate.register) }
  for name in certificate.names {
    if not register.lists(name) { fail Refusal.not_on_register(name.id) }
  }
}

fn Office.check_selection(self, id: CertificateId, chosen: [CandidateId]) {
  proved require @open.has(id)
  claim succeeds == @allows_selection(@open[id], chosen)

  outstanding = @open[id]
  register = @register(outstanding.certificate.register)
  var seen = Set<CandidateId>()
  for index, candidate in chosen {
    invariant every other: CandidateId { seen.has(other) == chosen[..index].has(other) }
    invariant every at, earlier in chosen[..index] {
      outstanding.names_by_id.has(earlier)
        and register.eligibles.has(earlier)
        and not outstanding.declined.has(earlier)
        and not chosen[..at].has(earlier)
    }

    if not register.lists(outstanding.find(candidate)) { fail Refusal.not_on_register(candidate) }
    if outstanding.declined.has(candidate) { fail Refusal.has_declined(candidate) }
    if seen.has(candidate) { fail Refusal.selected_twice(candidate) }
    seen.add(candidate)
  }

  veterans = outstanding.passed_over(chosen)
  if not veterans.is_empty() {
    fail Refusal.passes_over(veterans.map(veteran => veteran.id))
  }
}

fn Office.check_open(self, id: CertificateId) {
  if @closed.has(id) { fail Refusal.certificate_is_closed(id) }
  if not @open.has(id) { fail Refusal.no_such_certificate(id) }
}
