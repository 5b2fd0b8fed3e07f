// Finds a route by working backward from a task's goals.
//
// Going backward, a setting only enters the search when some step needs it, so the many switches
// that have nothing to do with the task cost nothing. It also means that the route relies on no
// starting value but those that the map assumes.
import ./estimate
import ./moves { Cost, Facts, Move, Puzzle }
import ./reach { Reach }
import ./screens { Action }

// What has to be true at some point for the rest of a route to work.
data Need {
  screen: Size?,  // This is none at the end of a route, which may finish anywhere.
  facts: Facts,
  must_be_saved: Bool,
}

// The last part of a route.
data Tail {
  need: Need,
  // An estimate of the settings that remain to be made, or in `best_below` the steps.
  work_left: Int = 0,
  penalties: Int = 0,  // Its side effects, and a greedy search's changes that left as much to do.
  step_count: Int = 0,
  link: Link? = none,  // This is none for the tail that has no steps.
}

// A tail's first move, and where the tail after that is among the expanded ones.
data Link { move: Size, rest: Size }

// Both strategies find a route whenever there's one, given enough effort.
pub type Strategy =
  | exact  // The fewest side effects, and then the fewest steps. It's slow if there are many goals.
  | greedy  // Always heads for the nearest setting that remains to be made.

pub data Route {
  steps: List<Action> = [],
  changed: Set<Text> = Set(),  // The settings that they change, and the task doesn't list.
}

pub type Answer = found(Route) | impossible | gave_up

// Effort is counted and not timed, so that every machine writes the same articles. One unit is a
// comparison of two needs, and a tail costs more since it takes memory.
const effort_per_tail = 200
const effort_per_estimated_fact = 20

// A probe only asks whether there's a route, so it spends no time on improving one.
pub fn search(
  puzzle: Puzzle,
  reachable: Reach,
  strategy: Strategy,
  max_effort: Int,
  is_probe: Bool = false,
) -> Answer {
  if strategy is :exact or puzzle.moves.all(move => move.side_effect is none) {
    return work_backward(puzzle, reachable, strategy, max_effort)
  }

  // A greedy search picks a screen before it knows what getting there will change. So it first
  // tries to do without side effects altogether, and then without each of those that its route has.
  harmless = search_changing_only([], puzzle, max_effort)
  if harmless is :found(_) { return harmless }

  match work_backward(puzzle, reachable, :greedy, max_effort) {
    :found(route) if not is_probe => :found(without_needless_changes(route, puzzle, max_effort))
    answer => answer
  }
}

// Returns a route that needs each setting that it changes, unless the search for one that changes
// only the rest gave up.
fn without_needless_changes(take route: Route, puzzle: Puzzle, max_effort: Int) -> Route {
  // Each new route changes only some of these settings, so what one needs, the later ones need too.
  for setting in route.changed.keys() {
    rest = route.changed.keys().filter(other => other != setting)

    // The caller has already tried to change none.
    if rest.is_empty() or not route.changed.has(setting) { continue }
    if search_changing_only(rest, puzzle, max_effort) is :found(better) { route = better }
  }

  route
}

// A greedy search, for a route that changes no unlisted settings but these.
fn search_changing_only(settings: [Text], puzzle: Puzzle, max_effort: Int) -> Answer {
  limited = changing_only(settings, puzzle)
  work_backward(limited, Reach(limited), :greedy, max_effort)
}

fn changing_only(settings: [Text], puzzle: Puzzle) -> Puzzle {
  allowed = puzzle.moves.filter(move => move.side_effect.map(name => settings.has(name)) else true)
  Puzzle { ..puzzle, moves: allowed }
}

// Returns a route that costs less than a greedy one, if it finds one. Given enough effort that's
// the best route, unless the best would break rule 6.
pub fn improve(greedy: Route, to_beat: Cost, puzzle: Puzzle, max_effort: Int) -> Route? {
  forced = try Reach.unavoidable(puzzle).work_for(puzzle.start, puzzle.goals)
  has_choice = forced.count_shared(puzzle.unlisted_facts()) < to_beat.other_changes
  if has_choice
      and best_below(to_beat, puzzle, max_effort) is some(best)
      and (greedy.changed.has_all(best.changed) or needs_each_change(best, puzzle, max_effort)) {
    return best
  }

  // This is easier, since no shortcut that changes some other setting spoils the estimates.
  best_below(to_beat, changing_only(greedy.changed.keys(), puzzle), max_effort)
}

// A route with the fewest side effects may not, if doing without one setting means changing another
// several times.
fn needs_each_change(route: Route, puzzle: Puzzle, max_effort: Int) -> Bool {
  route.changed.all(setting => {
    rest = route.changed.keys().filter(other => other != setting)
    search_changing_only(rest, puzzle, max_effort) is :impossible
  })
}

// An A* search, which takes first the tail whose whole route could have the fewest steps. It then
// goes on for fewer side effects, since it can use up its effort just to learn that there are none
// to be spared.
fn best_below(limit: Cost, puzzle: Puzzle, max_effort: Int) -> Route? {
  estimator = try estimate.estimator_for(puzzle)
  usable = UsableMoves(puzzle, Reach(puzzle))
  var queue = Heap<Prospect>(), expanded = List<Tail>(), effort = 0
  var cheapest = Map<(Size?, Bool, List<u64>), Cost>(), best: Route? = none, to_beat = limit
  queue.push(Prospect { tail: Tail { need: finish_of(puzzle) }, least_cost: Cost {} }, is_shorter)

  while effort <= max_effort and queue.pop(is_shorter) is some(prospect) {
    if prospect.least_cost >= to_beat { continue }
    tail = prospect.tail
    if is_met_at_start(puzzle, tail.need) {
      best = route_of(puzzle, expanded, tail)
      to_beat = Cost { other_changes: tail.penalties, steps: tail.step_count }
      continue
    }

    for index in usable.before(tail.need) {
      move = puzzle.moves[index]
      need = need_before(move, tail.need) else continue
      effort += effort_per_tail + effort_per_estimated_fact * need.facts.count()
      left = estimator.least_cost(move.from, need.facts, need.must_be_saved) else continue
      penalties = tail.penalties + if move.side_effect is none { 0 } else { 1 }
      step_count = tail.step_count + 1
      least_cost = Cost {
        other_changes: penalties + left.other_changes,
        steps: step_count + left.steps,
      }

      key = (need.screen, need.must_be_saved, copy need.facts.key())
      if least_cost >= (cheapest.get(key) else to_beat) { continue }

      cheapest[key] = least_cost
      link = Link { move: index, rest: expanded.size }
      longer = Tail { need, work_left: left.steps, penalties, step_count, link }
      queue.push(Prospect { tail: longer, least_cost }, is_shorter)
    }

    expanded.push(tail)
  }

  best
}

// A tail, and the least that a whole route which ends with it could cost.
data Prospect { tail: Tail, least_cost: Cost }

fn is_shorter(a: Prospect, b: Prospect) -> Bool {
  if a.least_cost.steps == b.least_cost.steps {
    is_better(a.tail, b.tail)
  } else {
    a.least_cost.steps < b.least_cost.steps
  }
}

// The moves that are in reach, by their numbers.
type UsableMoves { arriving: List<List<Size>>, all: List<Size> = [] }

fn UsableMoves.new(puzzle: Puzzle, reachable: Reach) -> UsableMoves {
  var usable = UsableMoves { arriving: List.filled(puzzle.screen_count, List<Size>()) }
  for index, move in puzzle.moves {
    if not reachable.allows(move) { continue }
    usable.arriving[move.to].push(index)
    usable.all.push(index)
  }

  usable
}

fn UsableMoves.before(self, need: Need) -> [Size] {
  if need.screen is some(screen) { @arriving[screen] } else { @all }
}

fn finish_of(puzzle: Puzzle) -> Need {
  Need { screen: none, facts: puzzle.goals, must_be_saved: true }
}

fn work_backward(puzzle: Puzzle, reachable: Reach, strategy: Strategy, max_effort: Int) -> Answer {
  usable = UsableMoves(puzzle, reachable)
  var queue = Heap<Tail>(), expanded = List<Tail>(), seen = Seen {}, tail_count = 0
  queue.push(Tail { need: finish_of(puzzle) }, is_better)

  while queue.pop(is_better) is some(tail) {
    if is_met_at_start(puzzle, tail.need) { return :found(route_of(puzzle, expanded, tail)) }
    if seen.comparisons + tail_count * effort_per_tail > max_effort { return :gave_up }
    if not seen.add(tail.need) { continue }

    for index in usable.before(tail.need) {
      move = puzzle.moves[index]
      need = need_before(move, tail.need) else continue
      work_left = match strategy {
        :exact => 0
        :greedy => (reachable.work_for(move.from, need.facts) else continue).count()
      }

      // Such a change will be needed again earlier in the route, so it would be made twice.
      is_repeat = strategy is :greedy and move.is_change and work_left >= tail.work_left
      longer = Tail {
        need,
        work_left,
        penalties: tail.penalties + if move.side_effect is not none or is_repeat { 1 } else { 0 },
        step_count: tail.step_count + 1,
        link: Link { move: index, rest: expanded.size },
      }

      queue.push(longer, is_better)
      tail_count += 1
    }

    expanded.push(tail)
  }

  :impossible
}

fn is_better(a: Tail, b: Tail) -> Bool { a.rank() < b.rank() }

fn Tail.rank(self) -> (Int, Int, Int, Int, Int) {
  link = @link else Link { move: 0, rest: 0 }
  (@work_left, @penalties, @step_count, link.rest, link.move)
}

fn is_met_at_start(puzzle: Puzzle, need: Need) -> Bool {
  (need.screen is none or need.screen == puzzle.start) and puzzle.assumed.has_all(need.facts)
}

// Returns what has to be true before a move for `after` to be true after it, or none if the move
// can't bring that about or does nothing toward it.
fn need_before(move: Move, after: Need) -> Need? {
  must_be_saved = try move.must_be_saved_before(after.must_be_saved)
  if move.undoes.has_any(after.facts) { return none }

  helps = (move.achieves is some(fact) and after.facts.has(fact))
    or (move.action.opens is not none and after.screen is not none)
    or (move.action.saves and after.must_be_saved)
  if not helps { return none }

  var facts = after.facts
  if move.achieves is some(fact) { facts.remove(fact) }
  facts.add_all(move.requires)
  if facts.has_any(move.excludes) { return none }

  Need { screen: move.from, facts, must_be_saved }
}

// The needs that have been expanded.
type Seen { by_place: Map<(Size?, Bool), List<Facts>> = Map(), comparisons: Int = 0 }

// Returns false if an earlier need asked for no more than this one does. In an exact search, that
// one's tail was no worse.
fn Seen.add(edit self, need: Need) -> Bool {
  edit earlier = @by_place.get_or_insert((need.screen, need.must_be_saved), [])
  easier = earlier.find_last_where(facts => need.facts.has_all(facts))
  @comparisons += earlier.size - (easier else 0)
  if easier is not none { return false }

  earlier.push(need.facts)
  true
}

fn route_of(puzzle: Puzzle, expanded: [Tail], whole: Tail) -> Route {
  var route = Route {}, holding = puzzle.assumed, next = whole.link
  while next is some(link) {
    move = puzzle.moves[link.move]
    next = expanded[link.rest].link

    // A greedy search may choose a step before it knows that an earlier one does the same.
    is_news = move.achieves is some(fact) and not holding.has(fact)
    if is_news or move.opens_or_saves() { route.steps.push(move.action) }

    if is_news and move.side_effect is some(setting) { route.changed.add(setting) }
    holding.remove_all(move.undoes)
    if move.achieves is some(fact) { holding.add(fact) }
  }

  route
}
