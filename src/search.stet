// Runs the three searches in turn, to propose a route. None of this is proved.
import ./backward { Answer, Route }
import ./exact_search
import ./greedy_search
import ./guided_search
import ./moves { Cost, Puzzle }
import ./ordering
import ./reach { Reach }
import ./screens { Action, Fact, Version }
import ./task_list { Task }

pub type Failure =
  | may_not_start  // The first screen is for administrators, and the task isn't.
  | unreachable(goal: Fact)
  | impossible  // Each goal is in reach, but no route meets them all.
  | gave_up

// Finding a route is hard in general, so each search has to stop somewhere.
const exact_effort = 50_000_000
const greedy_effort = 1_000_000_000
const guided_effort = 10_000_000

// The exact search's route is the best there is. If that search gives up, the greedy one finds a
// route and drops its needless changes, and then the guided one looks for a cheaper route.
pub fn short_route(version: Version, task: Task) -> List<Action> {
  (puzzle, reachable) = set_up(version, task)
  exact = exact_search.best_route(puzzle, reachable, exact_effort)
  if exact is not :gave_up {
    return ordering.in_task_order(version, task, route_in(exact).steps)
  }

  first = route_in(greedy_search.any_route(puzzle, reachable, greedy_effort))
  greedy = greedy_search.without_needless_changes(first, puzzle, greedy_effort)
  steps = ordering.in_task_order(version, task, greedy.steps)

  // Each search settles ties in its own way, so a route gives way only to one that costs less.
  cost = Cost { other_changes: ordering.other_changes(version, task, steps), steps: steps.size }
  cheaper = guided_search.cheaper_route(greedy, cost, puzzle, guided_effort) else return steps
  ordering.in_task_order(version, task, cheaper.steps)
}

// Fails just where `short_route` does, but spends no time on improving the first route it finds.
pub fn any_route(version: Version, task: Task) -> List<Action> {
  (puzzle, reachable) = set_up(version, task)
  var answer = exact_search.best_route(puzzle, reachable, exact_effort)
  if answer is :gave_up {
    answer = greedy_search.any_route(puzzle, reachable, greedy_effort)
  }

  ordering.in_task_order(version, task, route_in(answer).steps)
}

// Fails if it takes no search to see that there's no route.
fn set_up(version: Version, task: Task) -> (Puzzle, Reach) {
  puzzle = moves.puzzle_for(version, task) else fail Failure.may_not_start
  reachable = Reach(puzzle)
  for number, goal in task.goals {
    if not reachable.has_fact(number) { fail Failure.unreachable(goal) }
  }

  (puzzle, reachable)
}

fn route_in(take answer: Answer) -> Route {
  match take answer {
    :found(route) => route
    :impossible => fail Failure.impossible
    :gave_up => fail Failure.gave_up
  }
}
