// Everything that the examining office knows. It changes only through `apply`, both when staff run
// a command and when the journal is replayed, so the two can't disagree.
pub module

import ./changes { Change, Refusal }
import ./fields { CandidateId, Line, RegisterId }
import ./ranking { Eligible }
import ./register { Register }

pub type Office { pub readonly registers: Map<RegisterId, Register> }

pub fn Office.new() -> Office { Office { registers: Map() } }

pub fn Office.register(self, id: RegisterId) -> read Register fails Refusal {
  @registers.get(id) else fail Refusal.no_such_register(id)
}

pub fn Office.apply(edit self, change: Change) fails Refusal {
  // A change that's refused leaves no trace.
  claim if fails { identical(self, old self) }

  match change {
    :create(register, title) => @create(register, title)
    :add(register, eligible) => @add(register, eligible)
    :strike(register, candidate, _) => @strike(register, candidate)
  }
}

fn Office.create(edit self, id: RegisterId, title: Line) {
  if @registers.has(id) { fail Refusal.register_exists(id) }
  @registers[id] = Register.new(title)
}

fn Office.add(edit self, id: RegisterId, eligible: Eligible) {
  if @register(id).eligibles.has(eligible.id) { fail Refusal.already_on_register(eligible.id) }
  @registers[id].add(eligible)
}

fn Office.strike(edit self, id: RegisterId, candidate: CandidateId) {
  if not @register(id).eligibles.has(candidate) { fail Refusal.not_on_register(candidate) }
  @registers[id].remove(candidate)
}
