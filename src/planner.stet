// Decides how a task is done in one version.
import ./moves
import ./route { Settings }
import ./screens { Action, Version }
import ./search
import ./task_list { Task }

// The search isn't proved, so each route that it proposes has to pass the check that is.
pub fn find_route(version: Version, task: Task) -> List<Action>? {
  claim every before: Settings {
    if result is some(steps) and route.fits_assumptions(version, before) {
      route.does_task(version, task, before, steps)
    }
  }

  steps = try search.best_route(try moves.puzzle_for(version, task))
  if not route.is_valid(version, task, steps) { panic("the search proposed an invalid route") }
  steps
}
