// One register: the candidates who passed an examination and are still available.
pub module

import ./fields { CandidateId, SavedText }
import ./ranking { Eligible }

// The eligibles are kept by id and ranked on demand, so that replaying a journal never sorts.
pub type Register {
  pub readonly title: SavedText,
  pub readonly eligibles: Map<CandidateId, Eligible>,
}
  claim every id, eligible in @eligibles { eligible.id == id }

internal fn Register.new(title: SavedText) -> Register { Register { title, eligibles: Map() } }

internal fn Register.retitle(edit self, title: SavedText) { @title = title }

internal fn Register.add(edit self, eligible: Eligible) { @eligibles[eligible.id] = eligible }

internal fn Register.remove(edit self, ids: [CandidateId]) {
  claim every id: CandidateId {
    @eligibles.get(id) == if ids.has(id) { none } else { (old @eligibles).get(id) }
  }

  for id in ids { @eligibles.swap_remove(id) }
}

// Returns whether this candidate is on the register, with exactly these details.
pub fn Register.lists(self, eligible: Eligible) -> Bool { @eligibles.get(eligible.id) == eligible }

pub spec fn is_in_rank_order(names: [Eligible]) -> Bool {
  every j in 0..names.size {
    every i in 0..j { names[i].outranks(names[j]) }
  }
}

// Returns whether `names` are the top `count` of the register, in order, with nobody skipped but
// those in `left_out`. There may only be fewer if nobody else is left.
pub spec fn Register.has_top(
  self,
  names: [Eligible],
  count: Size,
  left_out: Set<CandidateId>,
) -> Bool {
  is_in_rank_order(names)
    and names.size <= count
    and (every name in names {
      @eligibles.get(name.id) == name and not left_out.has(name.id)
    })
    and every id, eligible in @eligibles {
      names.has(eligible)
        or left_out.has(id)
        or (names.size == count and every name in names { name.outranks(eligible) })
    }
}

// Returns everyone on the register, from the highest standing to the lowest.
pub fn Register.ranked(self) -> List<Eligible> {
  claim result.size == @eligibles.size
  claim every name in result { @lists(name) }
  claim every _, eligible in @eligibles { result.has(eligible) }
  claim is_in_rank_order(result)

  var names = @eligibles.values()
  names.sort_with((a, b) => a.outranks(b))
  names
}

// The order doesn't depend on who was entered first, or on who has come and gone.
pub proof fn same_eligibles_rank_alike(a: Register, b: Register) {
  require every id: CandidateId { a.eligibles.get(id) == b.eligibles.get(id) }

  claim a.ranked() == b.ranked()

  same_members_sorted(a.ranked(), b.ranked(), (x, y) => x.outranks(y))
}

// Returns the `count` highest-standing eligibles, or all of them if there are fewer. Those in
// `left_out` don't count.
pub fn Register.top(self, count: Size, left_out: Set<CandidateId> = Set()) -> List<Eligible> {
  claim if left_out.is_empty() { result.size == min(count, @eligibles.size) }
  claim every name in result { @lists(name) }
  claim @has_top(result, count, left_out)

  var names = @ranked()
  names.retain(name => not left_out.has(name.id))
  names.truncate(count)
  names
}
