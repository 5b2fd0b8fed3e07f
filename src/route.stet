// What it means for a list of steps to do a task, and the check that every route has to pass.
//
// The spec functions follow a real reader, whose settings start as `before`. The check knows only
// what the map assumes, and is proved right for every reader who fits those assumptions.
import ./screens { Action, Entry, Fact, Screen, TextBox, Version }
import ./task_list { Task }

// The value of every setting, for one reader.
pub type Settings = Map<Text, Text>

pub spec fn fits_assumptions(version: Version, before: Settings) -> Bool {
  every setting, value in version.assumed { before.get(setting) == value }
}

spec fn screen_after(version: Version, steps: [Action]) -> Text {
  last = steps.last() else return version.start
  last.opens else screen_after(version, steps[..steps.size - 1])
}

pub spec fn holds_after(before: Settings, steps: [Action], fact: Fact) -> Bool {
  last = steps.last() else return before.get(fact.setting) == fact.value
  if last.sets is some(change) and change.setting == fact.setting {
    change.value == fact.value
  } else {
    holds_after(before, steps[..steps.size - 1], fact)
  }
}

// What the steps leave typed in a setting's box. Whatever was there before them doesn't count.
spec fn typed_after(steps: [Action], setting: Text) -> Entry? {
  last = steps.last() else return none
  if last.sets is some(change) and change.setting == setting {
    if last.gesture is :type_in(entry) { entry } else { none }
  } else {
    typed_after(steps[..steps.size - 1], setting)
  }
}

spec fn dialog_after(version: Version, steps: [Action]) -> Text? {
  try version.screens.get(screen_after(version, steps))?.dialog
}

// Whether a change has been made on a screen that needs saving, and not saved since.
spec fn is_unsaved_after(version: Version, steps: [Action]) -> Bool {
  last = steps.last() else return false
  earlier = steps[..steps.size - 1]
  needs_saving = dialog_after(version, earlier) is not none
    or (version.screens.get(screen_after(version, earlier))?.can_save else false)
  not last.saves
    and (is_unsaved_after(version, earlier) or (needs_saving and last.sets is not none))
}

// The step is on this box, and does nothing but fill it or empty it.
spec fn is_on_box(step: Action, box: TextBox) -> Bool {
  step.label == box.label
    and step.location == box.location
    and step.conditions == box.conditions
    and step.opens is none
    and not step.saves
    and not step.discards
    and step.sets is some(change)
    and change.setting == box.setting
    and match step.gesture {
      :type_in(_) => change.value == "filled"
      :delete_text => change.value == "empty"
      else => false
    }
}

// The step's control is on the screen that the earlier steps lead to, and is showing.
spec fn is_visible(version: Version, before: Settings, earlier: [Action], step: Action) -> Bool {
  version.screens.get(screen_after(version, earlier)) is some(screen)
    and (screen.actions.has(step) or any box in screen.boxes { is_on_box(step, box) })
    and every fact in step.conditions { holds_after(before, earlier, fact) }
}

spec fn ends_on_ordinary_screen(version: Version, steps: [Action]) -> Bool {
  version.screens.get(screen_after(version, steps)) is some(screen) and not screen.is_for_admins
}

// Rule 1.
pub spec fn every_step_is_visible(version: Version, before: Settings, steps: [Action]) -> Bool {
  every done in 0..steps.size { is_visible(version, before, steps[..done], steps[done]) }
}

// Rule 2. This includes the screens that the reader starts and ends on.
pub spec fn avoids_admin_screens(version: Version, steps: [Action]) -> Bool {
  every done in 0..=steps.size { ends_on_ordinary_screen(version, steps[..done]) }
}

// Rule 3, in three parts.
pub spec fn leaves_settings(before: Settings, steps: [Action], goals: [Fact]) -> Bool {
  every goal in goals { holds_after(before, steps, goal) }
}

pub spec fn leaves_entries(steps: [Action], task: Task) -> Bool {
  every setting, entry in task.entries { typed_after(steps, setting) == entry }
}

pub spec fn loses_no_change(version: Version, steps: [Action]) -> Bool {
  not is_unsaved_after(version, steps) and every done in 0..steps.size {
    if drops_changes(version, steps[..done + 1]) {
      not is_unsaved_after(version, steps[..done + 1])
    }
  }
}

// Whether the last step discards, or opens a screen other than from one screen of a dialog to
// another.
spec fn drops_changes(version: Version, steps: [Action]) -> Bool {
  last = steps.last() else return false
  dialog = dialog_after(version, steps[..steps.size - 1])
  last.discards
    or (last.opens is not none and (dialog is none or dialog_after(version, steps) != dialog))
}

// Whether step `at` or a later one saves, and all the way there the reader is in the dialog and
// discards nothing.
spec fn is_saved_in(dialog: Text, version: Version, steps: [Action], at: Size) -> Bool {
  any saved in at..steps.size {
    steps[saved].saves
      and (every done in at..=saved { dialog_after(version, steps[..done]) == dialog })
      and every done in at..saved { not steps[done].discards }
  }
}

// What rule 3 comes to in a wizard or a set of tabs: after a change, the steps don't stop short of
// Finish, don't go by way of Cancel, and don't count on a button that belongs to something else.
pub proof fn dialog_is_saved(dialog: Text, version: Version, steps: [Action], at: Size) {
  require loses_no_change(version, steps) and at < steps.size
  require dialog_after(version, steps[..at]) == dialog
  require steps[at].sets is not none or is_unsaved_after(version, steps[..at])
  claim is_saved_in(dialog, version, steps, at)
  decreases steps.size - at

  if not steps[at].saves { dialog_is_saved(dialog, version, steps, at + 1) }
}

// Rule 8.
pub spec fn uses_boxes_as_told(version: Version, task: Task, steps: [Action]) -> Bool {
  every done in 0..steps.size { is_called_for(version, task, steps[..done], steps[done]) }
}

// A step that types has the task's words for its box, or the map's if the task doesn't list it. One
// that empties a box is asked for by the task.
spec fn is_called_for(version: Version, task: Task, earlier: [Action], step: Action) -> Bool {
  if step.gesture is not :type_in(_) | :delete_text { return true }

  screen = version.screens.get(screen_after(version, earlier)) else return false
  any box in screen.boxes {
    is_on_box(step, box)
      and if step.gesture is not :type_in(entry) {
        task.goals.has(Fact { setting: box.setting, value: "empty" })
      } else if any goal in task.goals { goal.setting == box.setting } {
        task.entries.get(box.setting) == entry
      } else {
        entry is :described(words) and box.asks == words
      }
  }
}

pub spec fn does_task(version: Version, task: Task, before: Settings, steps: [Action]) -> Bool {
  every_step_is_visible(version, before, steps)
    and (task.audience is :admins or avoids_admin_screens(version, steps))
    and leaves_settings(before, steps, task.goals)
    and leaves_entries(steps, task)
    and loses_no_change(version, steps)
    and uses_boxes_as_told(version, task, steps)
}

// Walks through the steps, relying only on the settings that are certain at each point.
pub fn is_valid(version: Version, task: Task, steps: [Action]) -> Bool {
  claim every before: Settings {
    if result and fits_assumptions(version, before) { does_task(version, task, before, steps) }
  }

  var at = version.start, certain = version.assumed, is_unsaved = false
  var typed = Map<Text, Entry>()
  for done, step in steps {
    invariant at == screen_after(version, steps[..done])
    invariant is_unsaved == is_unsaved_after(version, steps[..done])
    invariant every setting: Text { typed.get(setting) == typed_after(steps[..done], setting) }
    invariant every before: Settings {
      if fits_assumptions(version, before) {
        every fact: Fact {
          if certain.get(fact.setting) == fact.value { holds_after(before, steps[..done], fact) }
        }
      }
    }

    invariant every before: Settings {
      if fits_assumptions(version, before) {
        every i in 0..done { is_visible(version, before, steps[..i], steps[i]) }
      }
    }

    invariant every i in 0..done {
      task.audience is :admins or ends_on_ordinary_screen(version, steps[..i])
    }

    invariant every i in 0..done {
      if drops_changes(version, steps[..i + 1]) { not is_unsaved_after(version, steps[..i + 1]) }
    }

    invariant every i in 0..done { is_called_for(version, task, steps[..i], steps[i]) }

    screen = version.screens.get(at) else return false
    if not may_enter(task, screen) or not offers(task, screen, step) { return false }
    if not all_hold(certain, step.conditions) { return false }

    if step.sets is some(change) {
      certain[change.setting] = change.value
      if screen.needs_saving() { is_unsaved = true }
      if step.gesture is :type_in(entry) {
        typed[change.setting] = entry
      } else {
        _ = typed.swap_remove(change.setting)
      }
    }

    if step.saves { is_unsaved = false }
    if is_unsaved and not version.keeps_changes(screen, step) { return false }
    if step.opens is some(next) { at = next }
  }

  last_screen = version.screens.get(at) else return false
  may_enter(task, last_screen)
    and all_hold(certain, task.goals)
    and task.entries.all((setting, entry) => typed.get(setting) == entry)
    and not is_unsaved
}

pub fn may_enter(task: Task, screen: Screen) -> Bool {
  task.audience is :admins or not screen.is_for_admins
}

fn offers(task: Task, screen: Screen, step: Action) -> Bool {
  if step.is_in_box() {
    screen.boxes.any(box => task.step_for(box) == step)
  } else {
    screen.actions.has(step)
  }
}

fn all_hold(certain: Settings, facts: [Fact]) -> Bool {
  facts.all(fact => certain.get(fact.setting) == fact.value)
}
