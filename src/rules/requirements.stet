// What the spec, README.md and NOTES.md ask of the office, in the terms that its claims use. None
// of this runs, and it mustn't be merged with the code that it judges.
part of office

spec fn Office.is_approved(self, id: CertificateId, candidate: CandidateId) -> Bool {
  (@open.has(id) and @open[id].objections.get(candidate) == :approved)
    or (@closed.has(id) and @closed[id].objections.get(candidate) == :approved)
}

pub spec fn Office.title(self, register: RegisterId) -> SavedText? {
  if @registers.has(register) { @registers[register].title } else { none }
}

pub spec fn Office.issued(self, id: CertificateId) -> Certificate? {
  if @open.has(id) { return @open[id].certificate }
  if @closed.has(id) { @closed[id].certificate } else { none }
}

pub spec fn Office.objection(self, id: CertificateId, candidate: CandidateId) -> ObjectionStatus? {
  if @open.has(id) { return @open[id].objections.get(candidate) }
  if @closed.has(id) { @closed[id].objections.get(candidate) } else { none }
}

pub spec fn Office.outcome(self, id: CertificateId) -> Outcome? {
  if @closed.has(id) { @closed[id].outcome } else { none }
}

// Returns a candidate's details, if they're on that register.
pub spec fn Office.listing(self, register: RegisterId, candidate: CandidateId) -> Eligible? {
  if @registers.has(register) { @registers[register].eligibles.get(candidate) } else { none }
}

// Returns whether a change has to be accepted. That a new certificate has the top names is a rule
// on what's saved, in main.stet.
pub spec fn Office.allows(self, change: Change) -> Bool {
  match change {
    :create(register, _) => not @registers.has(register)
    :add(register, eligible) => @registers.has(register)
      and @listing(register, eligible.id) is none
      and every _, outstanding in @open {
        every name in outstanding.certificate.names {
          outstanding.certificate.register != register or name.id != eligible.id or name == eligible
        }
      }
    :strike(register, candidate, _) => @listing(register, candidate) is not none
    :issue(issued) => @allows_issue(issued)
    :object(id, candidate, _) => @open.has(id)
      and @open[id].objections.get(candidate) is none | some(:denied)
      and any name in @open[id].certificate.names {
        name.id == candidate and name.preference is not none
      }
    :rule(id, candidate, _) => @open.has(id) and @open[id].objections.get(candidate) == :pending
    :close(id, :selected(chosen)) => @open.has(id) and @allows_selection(@open[id], chosen)
    :close(id, :returned(_) | :cancelled(_)) => @open.has(id)
    :decline(id, candidate, _) => @open.has(id)
      and @open[id].certificate.names.any(name => name.id == candidate)
      and not @open[id].declined.has(candidate)
    :reconsider(id, candidate, _) => @open.has(id) and @open[id].declined.has(candidate)
    :reissue(id, _, replacement) => @open.has(id) and @allows_issue(replacement)
    :retitle(register, title) => @title(register) is some(was) and was != title
  }
}

spec fn Office.allows_issue(self, issued: Certificate) -> Bool {
  not @open.has(issued.id)
    and not @closed.has(issued.id)
    and issued.names.size > 0
    and every name in issued.names { @listing(issued.register, name.id) == name }
}

spec fn Office.allows_selection(self, from: OpenCertificate, chosen: [CandidateId]) -> Bool {
  is_fair(from.certificate.names, from.objections, chosen) and every index, candidate in chosen {
    from.certificate.names.any(name => name.id == candidate)
      and @listing(from.certificate.register, candidate) is not none
      and not from.declined.has(candidate)
      and not chosen[..index].has(candidate)
  }
}

spec fn Office.register_changed_by(self, change: Change) -> RegisterId? {
  match change {
    :create(id, _) | :add(id, _) | :strike(id, _, _) | :retitle(id, _) => id
    :close(id, :selected(_)) if @open.has(id) => @open[id].certificate.register
    :issue(_)
      | :object(_, _, _)
      | :rule(_, _, _)
      | :close(_, _)
      | :decline(_, _, _)
      | :reconsider(_, _, _)
      | :reissue(_, _, _) => none
  }
}

spec fn changes_certificate(change: Change, certificate: CertificateId) -> Bool {
  match change {
    :issue(issued) => issued.id == certificate
    :object(id, _, _)
      | :rule(id, _, _)
      | :close(id, _)
      | :decline(id, _, _)
      | :reconsider(id, _, _) => id == certificate
    :reissue(id, _, replacement) => id == certificate or replacement.id == certificate
    :create(_, _) | :add(_, _) | :strike(_, _, _) | :retitle(_, _) => false
  }
}

// Returns whether a change puts this candidate on a register or takes them off one.
spec fn moves(change: Change, candidate: CandidateId) -> Bool {
  match change {
    :add(_, eligible) => eligible.id == candidate
    :strike(_, struck, _) => struck == candidate
    :close(_, :selected(chosen)) => chosen.has(candidate)
    :create(_, _)
      | :issue(_)
      | :object(_, _, _)
      | :rule(_, _, _)
      | :close(_, _)
      | :decline(_, _, _)
      | :reconsider(_, _, _)
      | :reissue(_, _, _)
      | :retitle(_, _) => false
  }
}

// Two offices that have accepted the same changes rank each register alike, hold each certificate
// in the same state, and would accept the same change next.
pub proof fn same_changes_give_the_same_office(a: Office, b: Office) {
  require a.changes == b.changes

  claim every id: RegisterId { a.title(id) == b.title(id) }
  claim every id, register in a.registers {
    b.registers.has(id) and register.ranked() == b.registers[id].ranked()
  }

  claim every id: CertificateId {
    a.open.has(id) == b.open.has(id)
      and a.issued(id) == b.issued(id)
      and a.outcome(id) == b.outcome(id)
  }

  claim every id: CertificateId, candidate: CandidateId {
    a.objection(id, candidate) == b.objection(id, candidate)
  }

  claim every id, outstanding in a.open { outstanding.declined == b.open[id].declined }
  claim every change: Change { a.allows(change) == b.allows(change) }

  prove every id: RegisterId, candidate: CandidateId {
    a.listing(id, candidate) == b.listing(id, candidate)
  }

  prove every id, register in a.registers {
    b.registers.has(id) and register.ranked() == b.registers[id].ranked()
  } by {
    prove a.title(id) == b.title(id)
    prove every candidate: CandidateId {
      register.eligibles.get(candidate) == b.registers[id].eligibles.get(candidate)
    } by {
      prove a.listing(id, candidate) == b.listing(id, candidate)
    }

    same_eligibles_rank_alike(register, b.registers[id])
  }
}
