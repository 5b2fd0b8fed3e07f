// Finds the route that costs the least, by always lengthening the cheapest tail. That's slow if the
// route has to make many settings.
import ./backward { Answer }
import ./moves { Cost, Puzzle }
import ./reach { Reach }

pub fn best_route(puzzle: Puzzle, reachable: Reach, max_effort: Int) -> Answer {
  backward.first_route(
    puzzle,
    reachable,
    max_effort,
    Cost {},
    (cost, move, _) => cost.plus(move.cost()),
  )
}
