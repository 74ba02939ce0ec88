// Counting attempts by their combination of obstacles, and what a set of changes would resolve. The
// server does the first, and the page does the second as a manager ticks boxes.
import ./obstacle { something_else }

// How many attempts met exactly these obstacles.
pub data Combination { obstacles: List<Int>, attempts: Size }

// The brief's rule, which the claims below hold the code to.
pub spec fn all_are_removed(obstacles: [Int], removed: [Int]) -> Bool {
  not obstacles.has(something_else.id) and every id in obstacles { removed.has(id) }
}

pub fn is_resolved(obstacles: [Int], removed: [Int]) -> Bool {
  claim result == all_are_removed(obstacles, removed)

  obstacles.all(id => id != something_else.id and removed.has(id))
}

// How many of the attempts would have been resolved if these obstacles had been removed.
pub fn resolved(combinations: [Combination], removed: [Int]) -> Int {
  claim result == resolved_among(combinations, removed)

  combinations.sum(it => if is_resolved(it.obstacles, removed) { it.attempts } else { 0 })
}

pub spec fn resolved_among(combinations: [Combination], removed: [Int]) -> Int {
  combinations.sum(it => if all_are_removed(it.obstacles, removed) { it.attempts } else { 0 })
}

pub spec fn attempts_where(combinations: [Combination], test: fn([Int]) -> Bool) -> Int {
  combinations.sum(it => if test(it.obstacles) { it.attempts } else { 0 })
}

// Whether each combination has at least one obstacle and none twice, as a saved report does.
pub spec fn are_sets(combinations: [Combination]) -> Bool {
  every it in combinations { is_set(it.obstacles) }
}

pub spec fn is_set(ids: [Int]) -> Bool {
  ids.size > 0 and every i in 1..ids.size { ids[i - 1] < ids[i] }
}

pub fn total(combinations: [Combination]) -> Int { combinations.sum(it => it.attempts) }

// Takes each attempt's obstacles, and gives the combinations with the commonest first. Ties go by
// the obstacles' ids, so the order says nothing about when a report was filed.
pub fn tally(attempts: [List<Int>]) -> List<Combination> {
  // No attempt is lost or counted twice.
  claim result.sum(it => it.attempts) == attempts.size

  // Whatever is removed, the totals give the same answer as the reports would, one by one.
  claim every removed: List<Int> {
    resolved_among(result, removed) == attempts.count(ids => all_are_removed(ids, removed))
  }

  // Each combination has all the attempts that met exactly its obstacles, and no others.
  claim every it in result {
    it.attempts == attempts.count(ids => ids == it.obstacles) > 0
  }

  // None is listed twice, so with the sum above, none is left out.
  claim result.all_distinct(it => it.obstacles)

  claim if every ids in attempts { is_set(ids) } { are_sets(result) }
  claim every i in 1..result.size { result[i - 1].attempts >= result[i].attempts }

  // Sorting puts the attempts that met the same obstacles next to each other.
  commonest_first(count_runs(attempts.sorted()))
}

fn count_runs(attempts: [List<Int>]) -> List<Combination> {
  proved require every j in 0..attempts.size {
    every i in 0..j { attempts[i] <= attempts[j] }
  }

  claim every it in result {
    it.attempts == attempts.count(ids => ids == it.obstacles) > 0
  }

  claim every it in result { attempts.has(it.obstacles) }
  claim result.all_distinct(it => it.obstacles)
  claim result.sum(it => it.attempts) == attempts.size
  claim every removed: List<Int> {
    resolved_among(result, removed) == attempts.count(ids => all_are_removed(ids, removed))
  }

  var runs = List<Combination>()
  for at, obstacles in attempts {
    invariant (runs.size == 0) == (at == 0)
    invariant if at > 0 { runs[runs.size - 1].obstacles == attempts[at - 1] }
    invariant every i in 0..runs.size - 1 { runs[i].obstacles < runs[runs.size - 1].obstacles }
    invariant every it in runs {
      it.attempts == attempts[..at].count(ids => ids == it.obstacles) > 0
    }

    last = runs.size - 1
    if last >= 0 and runs[last].obstacles == obstacles {
      runs[last].attempts += 1
    } else {
      runs.push(Combination { obstacles, attempts: 1 })
    }
  }

  runs
}

// The sort is stable, so ties stay in the order of their obstacles.
fn commonest_first(combinations: [Combination]) -> List<Combination> {
  claim is_permutation(result, combinations)
  claim every i in 1..result.size { result[i - 1].attempts >= result[i].attempts }

  combinations.sorted_by(it => -it.attempts)
}

// Removing one more obstacle never makes an attempt fail that would have been resolved.
pub proof fn removing_more_never_hurts(combinations: [Combination], removed: [Int], another: Int) {
  claim resolved_among(combinations, removed) <= resolved_among(combinations, removed + [another])
}

// The totals don't show which attempt was reported first.
pub proof fn tally_ignores_order(one: [List<Int>], other: [List<Int>]) {
  require is_permutation(one, other)

  claim tally(one) == tally(other)

  spec in_order = other.sorted()
  prove every i in 1..in_order.size {
    in_order[i - 1] < in_order[i] or in_order[i - 1] == in_order[i]
  } by {
    only_equal_lists_tie(in_order[i - 1], in_order[i])
  }

  permutation_sorted(one.sorted(), in_order, (a, b) => a < b)
}

proof fn only_equal_lists_tie(a: List<Int>, b: List<Int>) { claim a < b or b < a or a == b }
