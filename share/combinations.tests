const pets = 1
const curfew = 2
const stairs = 3

test "an attempt is resolved only when all of its obstacles are removed" {
  counted = tally([[pets], [pets, curfew], [pets, curfew], [pets, curfew, stairs]])
  expect resolved(counted, []) == 0
  expect resolved(counted, [curfew]) == 0
  expect resolved(counted, [pets]) == 1
  expect resolved(counted, [curfew, pets]) == 3
  expect resolved(counted, [pets, curfew, stairs]) == 4
}

test "an attempt that met something else is never resolved" {
  expect resolved(tally([[something_else.id, pets]]), [something_else.id, pets]) == 0
}

test "the commonest combination is first, and ties don't show which was reported first" {
  expected = [
    Combination { obstacles: [stairs], attempts: 2 },
    Combination { obstacles: [pets, curfew], attempts: 1 },
    Combination { obstacles: [curfew], attempts: 1 },
  ]
  expect tally([[curfew], [stairs], [pets, curfew], [stairs]]) == expected
  expect tally([[stairs], [pets, curfew], [stairs], [curfew]]) == expected
  expect tally([]).is_empty()
}

type SmallId = Int where 0 <= it <= 2

test "each combination is listed once, with its own count" (drawn: List<(SmallId, SmallId)>) {
  attempts: List<List<Int>> = drawn.map(((a, b)) => [Int(a), b + 3])
  counted = tally(attempts)
  expect counted.all(it => it.attempts == attempts.count(ids => ids == it.obstacles))
  expect total(counted) == attempts.size and counted == tally(attempts.reversed())
}
