// Finds a route by working backward from a task's goals.
//
// Going backward, a setting only enters the search when some step needs it, so the many switches
// that have nothing to do with the task cost nothing. It also means that the route relies on no
// starting value but those that the map assumes.
import ./moves { Facts, Move, Puzzle }
import ./reach { Reach }
import ./screens { Action }

// What has to be true at some point for the rest of a route to work.
data Need {
  screen: Size?,  // This is none at the end of a route, which may finish anywhere.
  facts: Facts,
  must_be_saved: Bool,
}

// The last part of a route.
data Tail {
  need: Need,
  work_left: Int = 0,  // A greedy search's estimate of how many settings remain to be made.
  penalties: Int = 0,  // Its side effects, and a greedy search's changes that left as much to do.
  step_count: Int = 0,
  link: Link? = none,  // This is none for the tail that has no steps.
}

// A tail's first move, and where the tail after that is among the expanded ones.
data Link { move: Size, rest: Size }

// Both strategies find a route whenever there's one, given enough effort.
pub type Strategy =
  | exact  // The fewest side effects, and then the fewest steps. It's slow if there are many goals.
  | greedy  // Always heads for the nearest setting that remains to be made.

pub data Route {
  steps: List<Action> = [],
  changed: Set<Text> = Set(),  // The settings that they change, and the task doesn't list.
}

pub type Answer = found(Route) | impossible | gave_up

// Effort is counted and not timed, so that every machine writes the same articles. One unit is a
// comparison of two needs, and a tail costs more since it takes memory.
const effort_per_tail = 200

// A probe only asks whether there's a route, so it spends no time on improving one.
pub fn search(
  puzzle: Puzzle,
  reachable: Reach,
  strategy: Strategy,
  max_effort: Int,
  is_probe: Bool = false,
) -> Answer {
  if strategy is :exact or puzzle.moves.all(move => move.side_effect is none) {
    return work_backward(puzzle, reachable, strategy, max_effort)
  }

  // A greedy search picks a screen before it knows what getting there will change. So it first
  // tries to do without side effects altogether, and then without each of those that its route has.
  harmless = search_changing_only([], puzzle, max_effort)
  if harmless is :found(_) { return harmless }

  match work_backward(puzzle, reachable, :greedy, max_effort) {
    :found(route) if not is_probe => :found(without_needless_changes(route, puzzle, max_effort))
    answer => answer
  }
}

// Returns a route that needs each setting that it changes, unless the search for one that changes
// only the rest gave up.
fn without_needless_changes(take route: Route, puzzle: Puzzle, max_effort: Int) -> Route {
  // Each new route changes only some of these settings, so what one needs, the later ones need too.
  for setting in route.changed.keys() {
    rest = route.changed.keys().filter(other => other != setting)

    // The caller has already tried to change none.
    if rest.is_empty() or not route.changed.has(setting) { continue }
    if search_changing_only(rest, puzzle, max_effort) is :found(better) { route = better }
  }

  route
}

// A greedy search, for a route that changes no unlisted settings but these.
fn search_changing_only(settings: [Text], puzzle: Puzzle, max_effort: Int) -> Answer {
  allowed = puzzle.moves.filter(move => move.side_effect.map(name => settings.has(name)) else true)
  limited = Puzzle { ..puzzle, moves: allowed }
  work_backward(limited, Reach(limited), :greedy, max_effort)
}

fn work_backward(puzzle: Puzzle, reachable: Reach, strategy: Strategy, max_effort: Int) -> Answer {
  var arriving = List.filled(puzzle.screen_count, List<Size>()), every_move = List<Size>()
  for index, move in puzzle.moves {
    if not reachable.allows(move) { continue }
    arriving[move.to].push(index)
    every_move.push(index)
  }

  var queue = Heap<Tail>(), expanded = List<Tail>(), seen = Seen {}, tail_count = 0
  finish = Need { screen: none, facts: puzzle.goals, must_be_saved: true }
  queue.push(Tail { need: finish }, is_better)

  while queue.pop(is_better) is some(tail) {
    if is_met_at_start(puzzle, tail.need) { return :found(route_of(puzzle, expanded, tail)) }
    if seen.comparisons + tail_count * effort_per_tail > max_effort { return :gave_up }
    if not seen.add(tail.need) { continue }

    for index in if tail.need.screen is some(screen) { arriving[screen] } else { every_move } {
      move = puzzle.moves[index]
      need = need_before(move, tail.need) else continue
      work_left = match strategy {
        :exact => 0
        :greedy => (reachable.work_for(move.from, need.facts) else continue).count()
      }

      // Such a change will be needed again earlier in the route, so it would be made twice.
      is_repeat = strategy is :greedy and move.is_change and work_left >= tail.work_left
      longer = Tail {
        need,
        work_left,
        penalties: tail.penalties + if move.side_effect is not none or is_repeat { 1 } else { 0 },
        step_count: tail.step_count + 1,
        link: Link { move: index, rest: expanded.size },
      }

      queue.push(longer, is_better)
      tail_count += 1
    }

    expanded.push(tail)
  }

  :impossible
}

fn is_better(a: Tail, b: Tail) -> Bool { a.rank() < b.rank() }

fn Tail.rank(self) -> (Int, Int, Int, Int, Int) {
  link = @link else Link { move: 0, rest: 0 }
  (@work_left, @penalties, @step_count, link.rest, link.move)
}

fn is_met_at_start(puzzle: Puzzle, need: Need) -> Bool {
  (need.screen is none or need.screen == puzzle.start) and puzzle.assumed.has_all(need.facts)
}

// Returns what has to be true before a move for `after` to be true after it, or none if the move
// can't bring that about or does nothing toward it.
fn need_before(move: Move, after: Need) -> Need? {
  ends_saved = after.must_be_saved or not move.keeps_changes
  if move.undoes.has_any(after.facts) or (ends_saved and move.leaves_unsaved) { return none }

  helps = (move.achieves is some(fact) and after.facts.has(fact))
    or (move.action.opens is not none and after.screen is not none)
    or (move.action.saves and after.must_be_saved)
  if not helps { return none }

  var facts = after.facts
  if move.achieves is some(fact) { facts.remove(fact) }
  facts.add_all(move.requires)
  if facts.has_any(move.excludes) { return none }

  Need { screen: move.from, facts, must_be_saved: ends_saved and not move.action.saves }
}

// The needs that have been expanded.
type Seen { by_place: Map<(Size?, Bool), List<Facts>> = Map(), comparisons: Int = 0 }

// Returns false if an earlier need asked for no more than this one does. In an exact search, that
// one's tail was no worse.
fn Seen.add(edit self, need: Need) -> Bool {
  edit earlier = @by_place.get_or_insert((need.screen, need.must_be_saved), [])
  easier = earlier.find_last_where(facts => need.facts.has_all(facts))
  @comparisons += earlier.size - (easier else 0)
  if easier is not none { return false }

  earlier.push(need.facts)
  true
}

fn route_of(puzzle: Puzzle, expanded: [Tail], whole: Tail) -> Route {
  var route = Route {}, holding = puzzle.assumed, next = whole.link
  while next is some(link) {
    move = puzzle.moves[link.move]
    next = expanded[link.rest].link

    // A greedy search may choose a step before it knows that an earlier one does the same.
    is_news = move.achieves is some(fact) and not holding.has(fact)
    if is_news or move.action.saves or move.action.opens is not none {
      route.steps.push(move.action)
    }

    if is_news and move.side_effect is some(setting) { route.changed.add(setting) }
    holding.remove_all(move.undoes)
    if move.achieves is some(fact) { holding.add(fact) }
  }

  route
}
