// Sets up the searches, for the tests that run one without the planner.
import ./backward { Answer, Route }
import ./exact_search
import ./greedy_search
import ./model { App, Job }
import ./moves { Cost, Puzzle }
import ./reach { Reach }
import ./samples

// No search of a drawn case uses up the first, and one that's stuck soon uses up the second.
pub const ample_effort = 1_000_000_000
pub const small_effort = 1_000_000

// Any route for a drawn case costs less than this.
pub const high_cost = Cost { other_changes: 100, steps: 100 }

// Returns none for a drawn case that the planner would turn down without a search.
pub fn puzzle_of(app: App, job: Job) -> Puzzle? {
  (version, task) = samples.parsed(app, job)
  if task.entries.any((setting, _) => not version.has_box_for(setting)) { return none }
  moves.puzzle_for(version, task)
}

pub fn solvable_puzzle(app: App, job: Job) -> Puzzle {
  puzzle_of(app, job) else panic("the job has a route")
}

pub fn written_puzzle(screens: Str, goals: Str) -> Puzzle {
  moves.puzzle_for(samples.version_of(screens), samples.task_of(goals))
    else panic("the first screen is for staff")
}

pub fn exact_answer(puzzle: Puzzle, max_effort: Int = ample_effort) -> Answer {
  exact_search.best_route(puzzle, Reach(puzzle), max_effort)
}

// The greedy search's answer, without the changes that it can do without.
pub fn greedy_answer(puzzle: Puzzle, max_effort: Int = ample_effort) -> Answer {
  match greedy_search.any_route(puzzle, Reach(puzzle), max_effort) {
    :found(route) => :found(greedy_search.without_needless_changes(route, puzzle, max_effort))
    answer => answer
  }
}

pub fn route_in(answer: Answer) -> Route {
  :found(route) = answer else panic("the search found no route")
  route
}

// The cost of a route that has to do the job, according to the model.
pub fn cost_of(route: Route, app: App, job: Job) -> Cost {
  cost_from(
    app.follow(job, samples.words_of(route.steps)) else panic("the route doesn't do the job")
  )
}

// The model has a cost of its own, so that it shares nothing with the program.
pub fn cost_from(counts: model.Cost) -> Cost { Cost { other_changes: counts.0, steps: counts.1 } }
