import ./samples { nonveteran, veteran }

fn register_of(eligibles: [Eligible]) -> Register {
  var register = Register.new("Clerk")
  for eligible in eligibles { register.add(eligible) }
  register
}

test "the top of a register is in rank order, and is cut between equal scores" {
  register =
    register_of([nonveteran("a", 90), veteran("b", 70), veteran("c", 90), nonveteran("d", 95)])
  expect register.top(2) == [nonveteran("d", 95), veteran("c", 90)]
  expect register.top(9).map(name => "{name.id}") == ["d", "c", "a", "b"]
}

test "an empty register has no top" { expect register_of([]).top(3).is_empty() }

test "someone who was removed isn't ranked" {
  var register = register_of([nonveteran("a", 90), veteran("b", 80), nonveteran("c", 70)])
  register.remove([CandidateId("a")])
  expect register.ranked() == [veteran("b", 80), nonveteran("c", 70)]
}

test "the order doesn't depend on who was entered first" (
  has_preference: [Bool; 6],
  is_high: [Bool; 6],
) {
  var eligibles = List<Eligible>()
  for i in 0..6 {
    score: fields.Score = if is_high[i] { 90 } else { 80 }
    eligibles.push(
      if has_preference[i] { veteran("c{i}", score) } else { nonveteran("c{i}", score) }
    )
  }

  expect register_of(eligibles).ranked() == register_of(eligibles.reversed()).ranked()
}
