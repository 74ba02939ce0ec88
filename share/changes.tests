import ./combinations { tally }

fn met(obstacles: [Int], attempts: Size) -> Combination { Combination { obstacles, attempts } }

// Obstacle 1 is the best single change, but 2 and 3 are the best pair, and 4 is the commonest.
fn example() -> List<Combination> {
  [met([0, 4], 20), met([2, 3], 7), met([1], 5), met([1, 2, 3], 3), met([1, 4], 2), met([2], 1)]
}

test "the best pair needn't include the best single change, or the commonest obstacle" {
  expect best_single(example(), [1, 2, 3, 4]) == Best { attempts: 5, options: [[1]] }
  expect best_pair(example(), [4, 3, 2, 1]) == Best { attempts: 8, options: [[2, 3]] }
}

test "options that tie are all given, and ones that resolve nothing aren't" {
  tied = [met([1], 2), met([3], 2), met([2], 1)]
  expect best_single(tied, [1, 2, 3]) == Best { attempts: 2, options: [[1], [3]] }

  nothing = Best { attempts: 0, options: [] }
  expect best_single([met([1, 2], 4)], [1, 2]) == nothing
  expect best_pair([met([1, 2, 3], 4)], [1, 2, 3]) == nothing
  expect best_pair([met([1], 4)], [1]) == nothing and best_pair([], []) == nothing
}

test "a tie of any size is given whole, and leaves out what was ahead earlier" {
  tied = [met([1], 1), met([2], 2), met([3], 2), met([4], 2), met([5], 2)]
  expect best_single(tied, [1, 2, 3, 4, 5]).options == [[2], [3], [4], [5]]
  expect best_pair(tied, [1, 2, 3, 4, 5])
    == Best { attempts: 4, options: [[2, 3], [2, 4], [2, 5], [3, 4], [3, 5], [4, 5]] }
}

test "an outcome accounts for every attempt" {
  expect outcome(example(), [2, 3])
    == Outcome { by_one_change: 1, only_together: 7, still_blocked: 3, unaffected: 27 }
}

test "the difference that a change makes depends on the others" {
  expect difference_made(example(), [], 3) == 0
  expect difference_made(example(), [2], 3) == 7
  expect difference_made(example(), [1, 2, 3], 3) == 10
}

test "partnerships are the pairs that gain from each other" {
  expect partnerships(example(), [1, 2, 3, 4]) == [
    Partnership { ids: [2, 3], apart: 1, only_together: 7 },
    Partnership { ids: [1, 4], apart: 5, only_together: 2 },
  ]
}

// Each bit of a mask says whether an attempt met one of the obstacles from 0 to 4.
type Mask = Int where 1 <= it < 32

fn ids_in(mask: Int) -> List<Int> { [0, 1, 2, 3, 4].filter(id => ((mask >> id) & 1) == 1) }

test "what a pair gains is what counting the attempts one by one gives" (masks: List<Mask>) {
  listed = partnerships(tally(masks.map(mask => ids_in(mask))), [1, 2, 3, 4])
  for pair in pairs_of([1, 2, 3, 4]) {
    (a, b) = (1 << pair[0], 1 << pair[1])
    expected = Partnership {
      ids: pair,
      apart: masks.count(mask => mask == a or mask == b),
      only_together: masks.count(mask => mask == (a | b)),
    }

    expect listed.has(expected) == (expected.only_together > 0)
  }
}

type Ticks = Int where 0 <= it < 16  // Of the obstacles from 1 to 4, since 0 can't be ticked.

test "an outcome and a difference are what counting the attempts one by one gives" (
  masks: List<Mask>,
  ticks: Ticks,
) {
  (counted, removed) = (tally(masks.map(mask => ids_in(mask))), Int(ticks) << 1)
  cleared = masks.filter(mask => (mask | removed) == removed)
  alone = cleared.count(mask => [2, 4, 8, 16].has(mask))
  untouched = masks.count(mask => (mask & removed) == 0)
  expect outcome(counted, ids_in(removed)) == Outcome {
    by_one_change: alone,
    only_together: cleared.size - alone,
    still_blocked: masks.size - cleared.size - untouched,
    unaffected: untouched,
  }

  for id in 1..=4 {
    with_it = removed | (1 << id)
    expect difference_made(counted, ids_in(removed), id)
      == masks.count(mask => (mask | with_it) == with_it and ids_in(mask).has(id))
  }
}
