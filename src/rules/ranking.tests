import ./samples { day, nonveteran, veteran }

fn expect_above(higher: Eligible, lower: Eligible) {
  expect higher.outranks(lower) and not lower.outranks(higher)
}

test "a higher score stands above a preference" {
  expect_above(nonveteran("b", 90.01), veteran("a", 90))
}

test "every preference stands above a nonveteran with an equal score who applied earlier" {
  expect_above(
    Eligible { ..veteran("b", 90), preference: each(Preference.all) },
    Eligible { ..nonveteran("a", 90), applied: day(1) },
  )
}

test "whatever their categories, the veteran who applied earlier stands higher" {
  expect_above(
    Eligible { ..veteran("b", 90), preference: each(Preference.all), applied: day(1) },
    Eligible { ..veteran("a", 90), preference: each(Preference.all) },
  )
}

test "the id breaks the last tie" { expect_above(nonveteran("a", 90), nonveteran("b", 90)) }
