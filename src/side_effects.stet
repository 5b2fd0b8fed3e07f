// What a route changes besides its task's settings, which the author gets notes about.
import ./route { Settings }
import ./screens { Action, Fact, Version }
import ./task_list { Task }

// Whether the steps leave this reader with a new value for a setting that the task doesn't list.
pub spec fn is_side_effect(task: Task, before: Settings, steps: [Action], change: Fact) -> Bool {
  route.holds_after(before, steps, change)
    and before.get(change.setting) != change.value
    and every goal in task.goals { goal.setting != change.setting }
}

// The changes that a route leaves behind in settings that its task doesn't list.
pub fn left_by(version: Version, task: Task, steps: [Action]) -> List<Fact> {
  // No reader's settings change in a way that the author doesn't hear of.
  claim every before: Settings {
    every change: Fact {
      if route.fits_assumptions(version, before) and is_side_effect(task, before, steps, change) {
        result.has(change)
      }
    }
  }

  // And there's no false alarm.
  claim every change in result { is_side_effect(task, version.assumed, steps, change) }

  var last_values = Map<Text, Text>()
  for done, step in steps {
    invariant every before: Settings {
      every fact: Fact {
        route.holds_after(before, steps[..done], fact)
          == ((last_values.get(fact.setting) else before.get(fact.setting)) == fact.value)
      }
    }

    if step.sets is some(change) { last_values[change.setting] = change.value }
  }

  last_values.map((setting, value) => Fact { setting, value }).filter(change => {
    not task.lists(change.setting) and version.assumed.get(change.setting) != change.value
  })
}
