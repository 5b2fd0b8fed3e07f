// Tells a task's author why a version has no route for it.
import ./screens { Action, Fact, Version, empty, filled }
import ./search { Failure }
import ./task_list { Task }

pub type NoRoute =
  | no_control(Fact)
  | no_box(setting: Text)
  | no_entry(setting: Text)
  | unlisted_box(needed: Fact)
  | out_of_reach(Fact)
  | admins_only
  | no_order
  | too_tangled

pub fn NoRoute.reason(self) -> Text {
  match self {
    :no_control(goal) => "no control sets `{goal.setting}` to `{goal.value}`"
    :no_box(setting) => "there's no box to type `{setting}` in"
    :no_entry(setting) => "the task doesn't say what to type for `{setting}`"
    :unlisted_box(needed) if needed.value == empty =>
      "the box for `{needed.setting}` has to be emptied, but the task doesn't list it"
    :unlisted_box(needed) => "the box for `{needed.setting}` has to be filled, but it has no `asks` and the task doesn't list it"
    :out_of_reach(goal) => "no control that sets `{goal.setting}` to `{goal.value}` can be reached"
    :admins_only => "every route passes through an administrator's screen"
    :no_order => "no order of steps makes and saves all of its settings (is a way back missing?)"
    :too_tangled => "the search gave up, though there may be a route; try splitting the task"
  }
}

// The most useful reason to give for a search that failed. Finding it can take more searches.
pub fn explain(version: Version, task: Task, failure: Failure) -> NoRoute {
  reason = reason_for(version, task, failure)
  if task.audience is :admins or reason is :too_tangled | :unlisted_box(_) { return reason }

  // What stops even an administrator is the more useful thing to report, if it can be found.
  as_admin = Task { ..task, audience: :admins }
  _ = search.any_route(version, as_admin) catch for_admins {
    return if for_admins is :gave_up { reason } else { reason_for(version, as_admin, for_admins) }
  }

  :admins_only
}

// What stops the task's own readers. A box that's in the way comes before any other reason.
fn reason_for(version: Version, task: Task, failure: Failure) -> NoRoute {
  if failure is not :gave_up and box_in_the_way(version, task) is some(needed) {
    return :unlisted_box(needed)
  }

  match failure {
    :may_not_start => :admins_only
    :unreachable(goal) => why_unmet(version, task, goal)
    :impossible => :no_order
    :gave_up => :too_tangled
  }
}

fn why_unmet(version: Version, task: Task, goal: Fact) -> NoRoute {
  has_box = (goal.value == filled or goal.value == empty) and version.has_box_for(goal.setting)
  if has_box and goal.value == filled and not task.entries.has(goal.setting) {
    return :no_entry(goal.setting)
  }

  has_control =
    has_box or version.screens.any((_, screen) => screen.actions.any(action => action.sets == goal))
  if has_control { :out_of_reach(goal) } else { :no_control(goal) }
}

// For a task with no route, finds a forbidden change to a box that a route can't do without.
fn box_in_the_way(version: Version, task: Task) -> Fact? {
  var used = try used_by_a_route(forbidden_changes(version, task), version, task)

  // That route may use a box that it could go round. So take its changes away one at a time, until
  // there's no route.
  loop {
    change = used.keys().first() else panic("the task has no route without these")
    _ = used.swap_remove(change)
    used = used_by_a_route(used, version, task) else return change
  }
}

// What rule 8 keeps a route from doing to the boxes that its task doesn't list.
fn forbidden_changes(version: Version, task: Task) -> Set<Fact> {
  var changes = Set<Fact>()
  for _, screen in version.screens {
    for box in screen.boxes {
      if task.lists(box.setting) { continue }
      changes.add(Fact { setting: box.setting, value: empty })
      if box.asks is none { changes.add(Fact { setting: box.setting, value: filled }) }
    }
  }

  changes
}

// Searches again with some forbidden changes allowed, and returns those that the route makes.
// Returns none if there's still no route, or the search gives up.
fn used_by_a_route(allowed: Set<Fact>, version: Version, task: Task) -> Set<Fact>? {
  if allowed.is_empty() { return none }

  steps = search.any_route(with_buttons_for(allowed, copy version), task) catch _ { return none }
  clicked = steps.filter(step => not step.is_in_box()).filter_map(step => step.sets)
  Set.of(clicked).intersection(allowed)
}

// The searches keep rule 8 for every box, but may click any button. So each of these changes gets a
// made-up button, which is on its box's screen and is visible whenever the box is.
fn with_buttons_for(changes: Set<Fact>, take version: Version) -> Version {
  for _, edit screen in version.screens {
    for box in screen.boxes {
      for value in [filled, empty] {
        sets = Fact { setting: box.setting, value }
        if changes.has(sets) {
          screen.actions.push(Action { ..box.emptying(), gesture: :click, sets })
        }
      }
    }
  }

  version
}
