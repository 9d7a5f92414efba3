// Eligibles for the tests of this folder.
import time
import ./fields { CandidateId, Code, Score }
import ./ranking { Eligible }

pub fn day(number: Int) -> time.Date { time.Date.of(2026, 11, number) else panic("no such day") }

pub fn nonveteran(id: Code, score: Score) -> Eligible {
  Eligible { id: CandidateId(id), name: "Pat Doe", score, applied: day(15), preference: none }
}

pub fn veteran(id: Code, score: Score) -> Eligible {
  Eligible { ..nonveteran(id, score), preference: :tp }
}
