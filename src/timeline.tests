fn precedence_of(steps: [(MomentId, MomentId)]) -> Precedence {
  var precedence = Precedence()
  for (earlier, later) in steps {
    _ = precedence.get_or_insert(earlier, [])
    precedence.get_or_insert(later, []).push(earlier)
  }

  precedence
}

test "a moment waits for those before it" {
  expect put_in_order(precedence_of([(7, 8), (9, 7)])) == Map.of_pairs([(9, 0), (7, 1), (8, 2)])
}

test "two ways to the same moment aren't a circle" {
  expect put_in_order(precedence_of([(2, 4), (3, 4), (1, 2), (1, 3)])) is not none
}

test "a circle of any length has no order" {
  length = each(1, 2, 3, 1000)
  steps = List.filled_by(length, moment => (moment, (moment + 1) % length))
  expect put_in_order(precedence_of(steps)) is none
}

test "a long chain that's listed backward is put in order" {
  steps = List.filled_by(100_000, moment => (moment + 1, moment))
  expect put_in_order(precedence_of(steps)) is some(times) and times[0] == 100_000
}
