// Looks for a cheaper route than the greedy search's, guided by the estimates of estimate.stet.
import ./backward { Link, Route, Tail, UsableMoves }
import ./estimate
import ./greedy_search
import ./moves { Cost, Puzzle }
import ./reach { Reach }

const effort_per_estimated_fact = 20

// Returns a route that costs less than a greedy one, if it finds one. Given enough effort that's
// the best route, unless the best would break rule 6.
pub fn cheaper_route(greedy: Route, to_beat: Cost, puzzle: Puzzle, max_effort: Int) -> Route? {
  forced = try Reach.unavoidable(puzzle).work_for(puzzle.start, puzzle.goals)
  has_choice = forced.count_shared(puzzle.unlisted_facts()) < to_beat.other_changes
  if has_choice and best_below(to_beat, puzzle, max_effort) is some(best) {
    changes_nothing_new = greedy.changed.has_all(best.changed)
    if changes_nothing_new or greedy_search.needs_each_change(best, puzzle, max_effort) {
      return best
    }
  }

  // This is easier, since no shortcut that changes some other setting spoils the estimates.
  best_below(to_beat, puzzle.changing_only(greedy.changed.keys()), max_effort)
}

// A tail that's scored by its own cost, and the least that a whole route which ends with it could
// cost.
data Prospect { tail: Tail<Cost>, least_cost: Cost }

// An A* search, which takes first the tail whose whole route could have the fewest steps. It then
// goes on for fewer side effects, since it can use up its effort just to learn that there are none
// to be spared.
fn best_below(limit: Cost, puzzle: Puzzle, max_effort: Int) -> Route? {
  estimator = try estimate.estimator_for(puzzle)
  usable = UsableMoves(puzzle, Reach(puzzle))
  var queue = Heap<Prospect>(), expanded = List<Tail<Cost>>(), effort = 0
  var cheapest = Map<(Size?, Bool, List<u64>), Cost>(), best: Route? = none, to_beat = limit
  finish = Tail { need: backward.finish_of(puzzle), score: Cost {} }
  queue.push(Prospect { tail: finish, least_cost: Cost {} }, is_shorter)

  while effort <= max_effort and queue.pop(is_shorter) is some(prospect) {
    if prospect.least_cost >= to_beat { continue }
    tail = prospect.tail
    if backward.is_met_at_start(puzzle, tail.need) {
      best = backward.route_of(puzzle, expanded, tail)
      to_beat = tail.score
      continue
    }

    for index in usable.before(tail.need) {
      move = puzzle.moves[index]
      need = backward.need_before(move, tail.need) else continue
      effort += backward.effort_per_tail + effort_per_estimated_fact * need.facts.count()
      left = estimator.least_cost(move.from, need.facts, need.must_be_saved) else continue
      cost = tail.score.plus(move.cost())
      least_cost = cost.plus(left)
      key = (need.screen, need.must_be_saved, copy need.facts.key())
      if least_cost >= (cheapest.get(key) else to_beat) { continue }

      cheapest[key] = least_cost
      longer = Tail { need, score: cost, link: Link { move: index, rest: expanded.size } }
      queue.push(Prospect { tail: longer, least_cost }, is_shorter)
    }

    expanded.push(tail)
  }

  best
}

fn is_shorter(a: Prospect, b: Prospect) -> Bool {
  if a.rank() == b.rank() { backward.is_better(a.tail, b.tail) } else { a.rank() < b.rank() }
}

// The fewest steps that the whole route could have, and how many of those are still to be found.
fn Prospect.rank(self) -> (Int, Int) { (@least_cost.steps, @least_cost.steps - @tail.score.steps) }
