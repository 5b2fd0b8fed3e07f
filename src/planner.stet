// Finds a task's route in one version, and checks it.
import ./no_route { NoRoute }
import ./route { Settings }
import ./screens { Action, Fact, Version }
import ./search
import ./task_list { Task }

spec fn lacks_control(version: Version, goal: Fact) -> Bool {
  every _, screen in version.screens {
    (every action in screen.actions { action.sets != goal }) and every box in screen.boxes {
      box.setting != goal.setting or (goal.value != "filled" and goal.value != "empty")
    }
  }
}

spec fn lacks_box(version: Version, setting: Text) -> Bool {
  every _, screen in version.screens {
    every box in screen.boxes { box.setting != setting }
  }
}

// The search isn't proved, so each route that it proposes has to pass the check that is.
pub fn find_route(version: Version, task: Task) -> List<Action> {
  claim every before: Settings {
    if succeeds and route.fits_assumptions(version, before) {
      route.does_task(version, task, before, result)
    }
  }

  // The author is told that a control is missing only if the task needs it, and it is.
  claim if fails :no_control(goal) { task.goals.has(goal) and lacks_control(version, goal) }
  claim if fails :no_box(setting) { task.entries.has(setting) and lacks_box(version, setting) }

  for setting, _ in task.entries {
    if not version.has_box_for(setting) { fail NoRoute.no_box(setting) }
  }

  steps = search.short_route(version, task) catch failure {
    fail no_route.explain(version, task, failure)
  }

  if not route.is_valid(version, task, steps) { panic("the search proposed an invalid route") }
  steps
}
