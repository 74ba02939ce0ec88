// Which changes would help the most, and which help only if they're made together. A change is the
// removal of one obstacle, and goes by that obstacle's id.
import ./combinations {
  Combination, all_are_removed, are_sets, attempts_where, is_resolved, resolved, resolved_among,
  total,
}
import ./obstacle { Obstacle }

// The obstacles that a manager may tick. A retired one still blocks the attempts that met it, so
// it's offered while any did.
pub fn removable(listed: [Obstacle], counted: [Combination]) -> List<Obstacle> {
  claim every it in result { listed.has(it) }
  claim every it in listed { it.is_retired or result.has(it) }
  claim if listed.all_distinct(it => it.id) { result.all_distinct(it => it.id) }

  // Removing one that's left out would make no difference, so the best of these is the best of all.
  claim every it in listed {
    result.has(it) or every removed: List<Int> {
      resolved_among(counted, removed + [it.id]) == resolved_among(counted, removed)
    }
  }

  listed.filter(it => not it.is_retired or counted.any(met => met.obstacles.has(it.id)))
}

// The most attempts that any of some options resolves, and each option that resolves that many.
pub data Best { attempts: Int, options: List<List<Int>> }

pub fn best_single(counted: [Combination], ids: [Int]) -> Best {
  claim every id in ids { resolved_among(counted, [id]) <= result.attempts }
  claim every option in result.options {
    option.size == 1 and ids.has(option[0]) and resolved_among(counted, option) == result.attempts
  }

  claim result.options.is_empty() == (result.attempts == 0)

  // Every change that ties is given, and none twice, so the options' number is the size of the tie.
  claim every id in ids {
    if resolved_among(counted, [id]) == result.attempts > 0 { result.options.has([id]) }
  }

  claim if has_no_repeats(ids) { has_no_repeats(result.options) }

  best_of(counted, ids.map(id => [id]))
}

// This tries every pair, since the best one needn't include the best single change.
pub fn best_pair(counted: [Combination], ids: [Int]) -> Best {
  claim every a in ids {
    every b in ids {
      if a < b { resolved_among(counted, [a, b]) <= result.attempts }
    }
  }

  claim every option in result.options {
    is_pair_from(ids, option) and resolved_among(counted, option) == result.attempts
  }

  claim result.options.is_empty() == (result.attempts == 0)

  // Every pair that ties is given, and none twice.
  claim every a in ids {
    every b in ids {
      if a < b and resolved_among(counted, [a, b]) == result.attempts > 0 {
        result.options.has([a, b])
      }
    }
  }

  claim if has_no_repeats(ids) { has_no_repeats(result.options) }

  best_of(counted, pairs_of(ids))
}

// An option that resolves nothing is never called the best.
fn best_of(counted: [Combination], options: [List<Int>]) -> Best {
  claim every option in options { resolved_among(counted, option) <= result.attempts }
  claim every option in result.options {
    options.has(option) and resolved_among(counted, option) == result.attempts
  }

  claim result.options.is_empty() == (result.attempts == 0)
  claim every option in options {
    if resolved_among(counted, option) == result.attempts > 0 { result.options.has(option) }
  }

  claim if has_no_repeats(options) { has_no_repeats(result.options) }

  var best = Best { attempts: 0, options: [] }
  for option in options {
    attempts = resolved(counted, option)
    if attempts > best.attempts {
      best = Best { attempts, options: [option] }
    } else if attempts == best.attempts and attempts > 0 {
      best.options.push(option)
    }
  }

  best
}

spec fn has_no_repeats<T: Equal>(items: [T]) -> Bool {
  every j in 0..items.size {
    every i in 0..j { items[i] != items[j] }
  }
}

spec fn is_pair_from(ids: [Int], pair: [Int]) -> Bool {
  pair.size == 2 and pair[0] < pair[1] and ids.has(pair[0]) and ids.has(pair[1])
}

fn pairs_of(ids: [Int]) -> List<List<Int>> {
  claim every a in ids {
    every b in ids {
      if a < b { result.has([a, b]) }
    }
  }

  claim every pair in result { is_pair_from(ids, pair) }
  claim if has_no_repeats(ids) { has_no_repeats(result) }

  var pairs = List<List<Int>>()
  for i, a in ids {
    invariant if has_no_repeats(ids) { has_no_repeats(pairs) }

    for j, b in ids {
      invariant every pair in pairs {
        ids[..i].has(pair[0]) or (pair[0] == a and ids[..j].has(pair[1]))
      }

      if a < b { pairs.push([a, b]) }
    }
  }

  pairs
}

// What would have become of every attempt, if some obstacles had been removed.
pub data Outcome {
  by_one_change: Int = 0,  // Resolved, and had one obstacle.
  only_together: Int = 0,  // Resolved, and had several.
  still_blocked: Int = 0,  // Lost an obstacle, but kept another.
  unaffected: Int = 0,
}

pub fn Outcome.resolved(self) -> Int { @by_one_change + @only_together }

pub fn outcome(counted: [Combination], removed: [Int]) -> Outcome {
  claim result.resolved() == resolved_among(counted, removed)
  claim result.resolved() + result.still_blocked + result.unaffected == total(counted)

  // What one change resolves would have been resolved by one of them alone, and the rest wouldn't.
  claim if are_sets(counted) {
    result.by_one_change == attempts_where(counted, met => one_is_enough(met, removed))
      and result.only_together == attempts_where(
        counted,
        met => all_are_removed(met, removed) and not one_is_enough(met, removed),
      )
  }

  claim result.still_blocked == attempts_where(
    counted,
    met => any_is_removed(met, removed) and not all_are_removed(met, removed),
  )
  claim if are_sets(counted) {
    result.unaffected == attempts_where(counted, met => not any_is_removed(met, removed))
  }

  var sums = Outcome {}
  for at, Combination { obstacles, attempts } in counted {
    invariant sums.resolved() + sums.still_blocked + sums.unaffected
      == counted[..at].sum(it => it.attempts)

    if is_resolved(obstacles, removed) {
      if obstacles.size == 1 {
        sums.by_one_change += attempts
      } else {
        sums.only_together += attempts
      }
    } else if obstacles.any(id => removed.has(id)) {
      sums.still_blocked += attempts
    } else {
      sums.unaffected += attempts
    }
  }

  sums
}

spec fn one_is_enough(obstacles: [Int], removed: [Int]) -> Bool {
  any id in removed { all_are_removed(obstacles, [id]) }
}

spec fn any_is_removed(obstacles: [Int], removed: [Int]) -> Bool {
  any id in obstacles { removed.has(id) }
}

// How many more attempts are resolved with this change than without it, beside the other ones.
pub fn difference_made(counted: [Combination], removed: [Int], id: Int) -> Int {
  // Those are the attempts that met this obstacle, and no other that would still be there.
  claim result
    == attempts_where(counted, met => met.has(id) and all_are_removed(met, removed + [id]))

  others = removed.filter(other => other != id)
  resolved(counted, others + [id]) - resolved(counted, others)
}

// Two changes, with what they resolve if each is made alone, and what only both resolve.
pub data Partnership { ids: List<Int>, apart: Int, only_together: Int }

// The pairs that do more together than apart, with the greatest gain first.
pub fn partnerships(counted: [Combination], ids: [Int]) -> List<Partnership> {
  claim every listed in result { is_pair_from(ids, listed.ids) and listed.only_together > 0 }
  claim if are_sets(counted) {
    every listed in result {
      listed.apart == resolved_apart(counted, listed.ids[0], listed.ids[1])
        and listed.apart + listed.only_together == resolved_among(counted, listed.ids)
    }
  }

  // No pair that gains is left out, and none is listed twice.
  claim if are_sets(counted) {
    every a in ids {
      every b in ids {
        if a < b and resolved_among(counted, [a, b]) > resolved_apart(counted, a, b) {
          any listed in result { listed.ids == [a, b] }
        }
      }
    }
  }

  claim if has_no_repeats(ids) { result.all_distinct(listed => listed.ids) }
  claim every i in 1..result.size { result[i - 1].only_together >= result[i].only_together }

  pairs_of(ids)
    .map(pair => partnership_of(counted, pair))
    .filter(it => it.only_together > 0)
    .sorted_by(it => (-it.only_together, -it.apart))
}

fn partnership_of(counted: [Combination], pair: [Int]) -> Partnership {
  claim result.ids == pair
  claim result.apart + result.only_together == resolved_among(counted, pair)
  claim if are_sets(counted) and pair.size == 2 and pair[0] != pair[1] {
    result.apart == resolved_apart(counted, pair[0], pair[1])
  }

  sums = outcome(counted, pair)
  Partnership { ids: pair, apart: sums.by_one_change, only_together: sums.only_together }
}

// What two changes resolve if each is made with no other.
spec fn resolved_apart(counted: [Combination], a: Int, b: Int) -> Int {
  resolved_among(counted, [a]) + resolved_among(counted, [b])
}
