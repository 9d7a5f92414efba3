// Who an eligible is, and who stands above whom.
pub module

import time
import ./fields { CandidateId, SavedText, Score }

// The categories of veterans' preference. They all rank alike.
pub type Preference =
  | tp   // five-point preference
  | cp   // compensable disability of 10% or more
  | cps  // compensable disability of 30% or more
  | xp   // other ten-point preference
  | ssp  // sole survivorship preference

pub data Eligible {
  id: CandidateId,
  name: SavedText,
  score: Score,  // This is the final score, with any preference points already in it.
  applied: time.Date,
  preference: Preference?,
}

pub fn Eligible.has_preference(self) -> Bool { @preference is not none }

// Returns whether `self` stands above `other`. The id comes last so that two candidates never tie,
// and the order doesn't depend on who was entered first.
pub fn Eligible.outranks(self, other: Eligible) -> Bool {
  claim if @score != other.score { result == (@score > other.score) }
  claim if @score == other.score and @preference is not none and other.preference is none { result }
  claim if @score == other.score and @preference is none and other.preference is not none {
    not result
  }

  // The earlier application breaks a tie, whatever the categories of preference, and then the id.
  claim if @score == other.score and (@preference is none) == (other.preference is none) {
    result == (@applied < other.applied or (@applied == other.applied and @id < other.id))
  }

  if @score != other.score { return @score > other.score }
  if @has_preference() != other.has_preference() { return @has_preference() }
  if @applied != other.applied { return @applied < other.applied }
  @id < other.id
}

// Of two different candidates, exactly one stands above the other, and standing is never circular.
pub proof fn ranking_is_a_total_order(a: Eligible, b: Eligible, c: Eligible) {
  claim not a.outranks(a)
  claim if a.id != b.id { a.outranks(b) != b.outranks(a) }
  claim if a.outranks(b) and b.outranks(c) { a.outranks(c) }
}
