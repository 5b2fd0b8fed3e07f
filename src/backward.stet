// What the three searches share. Each works backward from a task's goals, a step at a time.
//
// Going backward, a setting only enters the search when some step needs it, so the many switches
// that have nothing to do with the task cost nothing. It also means that the route relies on no
// starting value but those that the map assumes.
import ./moves { Facts, Move, Puzzle }
import ./reach { Reach }
import ./screens { Action }

// What has to be true at some point for the rest of a route to work.
pub data Need {
  screen: Size?,  // This is none at the end of a route, which may finish anywhere.
  facts: Facts,
  must_be_saved: Bool,
}

// The last part of a route. Each search scores it in its own way, and a lower score is better.
pub data Tail<Score> {
  need: Need,
  score: Score,
  link: Link? = none,  // This is none for the tail that has no steps.
}

// A tail's first move, and where the tail after that is among the expanded ones.
pub data Link { move: Size, rest: Size }

pub data Route {
  steps: List<Action> = [],
  changed: Set<Text> = Set(),  // The settings that they change, and the task doesn't list.
}

pub type Answer = found(Route) | impossible | gave_up

// Effort is counted and not timed, so that every machine writes the same articles. One unit is a
// comparison of two needs, and a tail costs more since it takes memory.
pub const effort_per_tail = 200

// Lengthens the tail with the best score until one is a whole route. Given enough effort, that
// finds a route whenever there's one.
//
// `score_with` gets a tail's score, a move to put before it and what's needed before that. It
// returns the longer tail's score, or none if no route can end with it.
pub fn first_route<Score: Ordered + Plain>(
  puzzle: Puzzle,
  reachable: Reach,
  max_effort: Int,
  empty_score: Score,
  score_with: fn(Score, Move, Need) -> Score?,
) -> Answer {
  usable = UsableMoves(puzzle, reachable)
  var queue = Heap<Tail<Score>>(), expanded = List<Tail<Score>>(), seen = Seen {}, tail_count = 0
  queue.push(Tail { need: finish_of(puzzle), score: empty_score }, is_better)

  while queue.pop(is_better) is some(tail) {
    if is_met_at_start(puzzle, tail.need) { return :found(route_of(puzzle, expanded, tail)) }
    if seen.comparisons + tail_count * effort_per_tail > max_effort { return :gave_up }
    if not seen.add(tail.need) { continue }

    for index in usable.before(tail.need) {
      move = puzzle.moves[index]
      need = need_before(move, tail.need) else continue
      score = score_with(tail.score, move, need) else continue
      queue.push(Tail { need, score, link: Link { move: index, rest: expanded.size } }, is_better)
      tail_count += 1
    }

    expanded.push(tail)
  }

  :impossible
}

// Of two tails with the same score, the one that was made first is better.
pub fn is_better<Score: Ordered + Plain>(a: Tail<Score>, b: Tail<Score>) -> Bool {
  a.rank() < b.rank()
}

fn Tail.rank<Score: Plain>(self) -> (Score, Size, Size) {
  link = @link else Link { move: 0, rest: 0 }
  (@score, link.rest, link.move)
}

// The moves that are in reach, by their numbers.
pub type UsableMoves { arriving: List<List<Size>>, all: List<Size> = [] }

pub fn UsableMoves.new(puzzle: Puzzle, reachable: Reach) -> UsableMoves {
  var usable = UsableMoves { arriving: List.filled(puzzle.screen_count, List<Size>()) }
  for index, move in puzzle.moves {
    if not reachable.allows(move) { continue }
    usable.arriving[move.to].push(index)
    usable.all.push(index)
  }

  usable
}

pub fn UsableMoves.before(self, need: Need) -> [Size] {
  if need.screen is some(screen) { @arriving[screen] } else { @all }
}

pub fn finish_of(puzzle: Puzzle) -> Need {
  Need { screen: none, facts: puzzle.goals, must_be_saved: true }
}

pub fn is_met_at_start(puzzle: Puzzle, need: Need) -> Bool {
  (need.screen is none or need.screen == puzzle.start) and puzzle.assumed.has_all(need.facts)
}

// Returns what has to be true before a move for `after` to be true after it, or none if the move
// can't bring that about or does nothing toward it.
pub fn need_before(move: Move, after: Need) -> Need? {
  must_be_saved = try move.must_be_saved_before(after.must_be_saved)
  if move.undoes.has_any(after.facts) { return none }

  helps = (move.achieves is some(fact) and after.facts.has(fact))
    or (move.action.opens is not none and after.screen is not none)
    or (move.action.saves and after.must_be_saved)
  if not helps { return none }

  var facts = after.facts
  if move.achieves is some(fact) { facts.remove(fact) }
  facts.add_all(move.requires)
  if facts.has_any(move.excludes) { return none }

  Need { screen: move.from, facts, must_be_saved }
}

// The needs that have been expanded.
type Seen { by_screen: Map<(Bool, Size?), List<Facts>> = Map(), comparisons: Int = 0 }

// Returns false if an earlier need asked for no more than this one does. In an exact search, that
// one's tail was no worse.
fn Seen.add(edit self, need: Need) -> Bool {
  edit earlier = @by_screen.get_or_insert((need.must_be_saved, need.screen), [])
  easier = earlier.find_last_where(facts => need.facts.has_all(facts))
  @comparisons += earlier.size - (easier else 0)
  if easier is not none { return false }

  earlier.push(need.facts)
  true
}

pub fn route_of<Score>(puzzle: Puzzle, expanded: [Tail<Score>], whole: Tail<Score>) -> Route {
  var route = Route {}, holding = puzzle.assumed, next = whole.link
  while next is some(link) {
    move = puzzle.moves[link.move]
    next = expanded[link.rest].link

    // A greedy search may choose a step before it knows that an earlier one does the same.
    is_news = move.achieves is some(fact) and not holding.has(fact)
    if is_news or move.opens_or_saves() { route.steps.push(move.action) }

    if is_news and move.side_effect is some(setting) { route.changed.add(setting) }
    holding.remove_all(move.undoes)
    if move.achieves is some(fact) { holding.add(fact) }
  }

  route
}
