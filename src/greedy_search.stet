// Finds a route for a long task, by always heading for the nearest setting that remains to be made.
// The route may not be the best.
import ./backward { Answer, Need, Route }
import ./moves { Move, Puzzle }
import ./reach { Reach }

// A greedy search picks a screen before it knows what getting there will change. So this first
// tries to do without side effects altogether.
pub fn any_route(puzzle: Puzzle, reachable: Reach, max_effort: Int) -> Answer {
  if puzzle.moves.any(move => move.side_effect is not none) {
    harmless = search_changing_only([], puzzle, max_effort)
    if harmless is :found(_) { return harmless }
  }

  search(puzzle, reachable, max_effort)
}

// Rule 6, for a route from `any_route`. Returns one that needs each setting that it changes, unless
// the search for a way to do without that setting gave up.
pub fn without_needless_changes(take route: Route, puzzle: Puzzle, max_effort: Int) -> Route {
  // Each new route changes only some of these settings, so what one needs, the later ones need too.
  for setting in route.changed.keys() {
    // `any_route` has already tried to change none.
    if route.changed.size == 1 or not route.changed.has(setting) { continue }
    if search_without(setting, route, puzzle, max_effort) is :found(better) { route = better }
  }

  route
}

// Whether a route is known to keep rule 6. Even the cheapest may not, if doing without one
// setting means changing another several times.
pub fn needs_each_change(route: Route, puzzle: Puzzle, max_effort: Int) -> Bool {
  route.changed.all(setting => search_without(setting, route, puzzle, max_effort) is :impossible)
}

// Looks for a way to do without one of the settings that a route changes, and change no new one.
fn search_without(setting: Str, route: Route, puzzle: Puzzle, max_effort: Int) -> Answer {
  search_changing_only(route.changed.keys().filter(other => other != setting), puzzle, max_effort)
}

fn search_changing_only(settings: [Text], puzzle: Puzzle, max_effort: Int) -> Answer {
  limited = puzzle.changing_only(settings)
  search(limited, Reach(limited), max_effort)
}

fn search(puzzle: Puzzle, reachable: Reach, max_effort: Int) -> Answer {
  backward.first_route(puzzle, reachable, max_effort, Progress {}, (progress, move, need) => {
    progress.with_earlier(move, need, reachable)
  })
}

// A tail's score. Tails are compared by these fields, in this order.
data Progress {
  settings_left: Int = 0,  // An estimate of those that the rest of the route has to make.
  penalties: Int = 0,      // The tail's side effects, and its changes that left as much to do.
  steps: Int = 0,
}

Progress is Ordered

// Returns none if what the move needs is out of reach.
fn Progress.with_earlier(self, move: Move, need: Need, reachable: Reach) -> Progress? {
  settings_left = (try reachable.work_for(move.from, need.facts)).count()

  // Such a change will be needed again earlier in the route, so it would be made twice.
  is_repeat = move.is_change and settings_left >= @settings_left
  Progress {
    settings_left,
    penalties: @penalties + if move.side_effect is not none or is_repeat { 1 } else { 0 },
    steps: @steps + 1,
  }
}
