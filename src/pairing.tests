fn Pairing.is_covered_by(self, goal: Size, has_met: [Bool]) -> Bool {
  @is_covered(goal, other => has_met[other])
}

test "a certain match covers a goal, in both directions" {
  basis = each(Basis.same_wording, Basis.confirmed)
  pairing = Pairing(["x", "x"], [Match { old_goal: 0, new_goal: 1, basis }])
  expect pairing.is_covered_by(1, [true, false]) and pairing.is_covered_by(0, [false, true])
  expect not pairing.is_covered_by(1, [false, false])
}

test "an uncertain match covers nothing, however alike the goals are" {
  pairing = Pairing(["x", "x"], [Match { old_goal: 0, new_goal: 1, basis: :uncertain(100) }])
  expect not pairing.is_covered_by(1, [true, false]) and not pairing.is_covered_by(0, [false, true])
  expect pairing.is_covered_by(1, [false, true])
}

test "a combined goal covers its parts, but one part doesn't cover it" {
  pairing = Pairing(["x", "y", "x and y"], [0, 1].map(old_goal => Match {
    old_goal,
    new_goal: 2,
    basis: :confirmed,
  }))

  expect pairing.is_covered_by(0, [false, false, true])
  expect pairing.is_covered_by(2, [true, true, false])
  expect not pairing.is_covered_by(2, [true, false, false])
  expect not pairing.is_covered_by(1, [true, false, false])
}
