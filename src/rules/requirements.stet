// What the spec and NOTES.md ask of the office, in the terms that its claims use. None of this
// runs, and it mustn't be merged with the code that it judges.
part of office

spec fn Office.is_approved(self, id: CertificateId, candidate: CandidateId) -> Bool {
  (@open.has(id) and @open[id].objections.get(candidate) == :approved)
    or (@closed.has(id) and @closed[id].objections.get(candidate) == :approved)
}

// Returns a candidate's details, if they're on that register.
pub spec fn Office.listing(self, register: RegisterId, candidate: CandidateId) -> Eligible? {
  if @registers.has(register) { @registers[register].eligibles.get(candidate) } else { none }
}

// Returns whether a change has to be accepted.
pub spec fn Office.allows(self, change: Change) -> Bool {
  match change {
    :create(register, _) => not @registers.has(register)
    :add(register, eligible) => @registers.has(register)
      and @listing(register, eligible.id) is none
      and every _, outstanding in @open {
        every name in outstanding.certificate.names {
          outstanding.certificate.register != register or name.id != eligible.id or name == eligible
        }
      }
    :strike(register, candidate, _) => @listing(register, candidate) is not none
    :issue(issued) => not @open.has(issued.id)
      and not @closed.has(issued.id)
      and issued.names.size > 0
      and every name in issued.names { @listing(issued.register, name.id) == name }
    :object(id, candidate, _) => @open.has(id)
      and @open[id].objections.get(candidate) is none | some(:denied)
      and any name in @open[id].certificate.names {
        name.id == candidate and name.preference is not none
      }
    :rule(id, candidate, _) => @open.has(id) and @open[id].objections.get(candidate) == :pending
    :close(id, :selected(chosen)) => @open.has(id) and @allows_selection(@open[id], chosen)
    :close(id, :returned(_) | :cancelled(_)) => @open.has(id)
  }
}

spec fn Office.allows_selection(self, from: OpenCertificate, chosen: [CandidateId]) -> Bool {
  is_fair(from.certificate.names, from.objections, chosen) and every index, candidate in chosen {
    from.certificate.names.any(name => name.id == candidate)
      and @listing(from.certificate.register, candidate) is not none
      and not chosen[..index].has(candidate)
  }
}

spec fn Office.register_changed_by(self, change: Change) -> RegisterId? {
  match change {
    :create(id, _) | :add(id, _) | :strike(id, _, _) => id
    :close(id, :selected(_)) if @open.has(id) => @open[id].certificate.register
    :issue(_) | :object(_, _, _) | :rule(_, _, _) | :close(_, _) => none
  }
}

spec fn certificate_changed_by(change: Change) -> CertificateId? {
  match change {
    :issue(issued) => issued.id
    :object(id, _, _) | :rule(id, _, _) | :close(id, _) => id
    :create(_, _) | :add(_, _) | :strike(_, _, _) => none
  }
}

// Returns whether a change puts this candidate on a register or takes them off one.
spec fn moves(change: Change, candidate: CandidateId) -> Bool {
  match change {
    :add(_, eligible) => eligible.id == candidate
    :strike(_, struck, _) => struck == candidate
    :close(_, :selected(chosen)) => chosen.has(candidate)
    :create(_, _) | :issue(_) | :object(_, _, _) | :rule(_, _, _) | :close(_, _) => false
  }
}
