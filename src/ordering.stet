// Puts the settings that a route makes on each screen in the order that its task lists them.
//
// The search prefers that order, but it picks one step at a time, so a step that only reveals a
// control can bring a later setting forward with it.
import ./route
import ./screens { Action, Fact, Screen, Version }
import ./task_list { Task }

// A step as the search proposed it. Moving it changes none of this.
data Step {
  action: Action,
  screen: Text,
  goal: Size?,  // The position in the task of the goal that it's the last to make.
}

// The steps in some order, and the actions that a reader would then be given.
type Sequence { steps: List<Frozen<Step>>, actions: List<Action> }

table Direction | offset: Int {
  earlier       | -1
  later         | 1
}

pub fn in_task_order(version: Version, task: Task, take actions: List<Action>) -> List<Action> {
  var sequence = Sequence { steps: steps_of(version, task, actions), actions }, has_moved = true

  // Each move leaves fewer pairs of goals out of order, so this ends.
  while has_moved {
    has_moved = false
    for from in 0..sequence.steps.size {
      if sequence.try_move(version, task, from, :earlier)
          or sequence.try_move(version, task, from, :later) {
        has_moved = true
      }
    }
  }

  sequence.actions
}

fn steps_of(version: Version, task: Task, actions: [Action]) -> List<Frozen<Step>> {
  var steps = List<Step>(), made_at = Map<Fact, Size>()
  var screen = version.start, certain = version.assumed
  for at, action in actions {
    steps.push(Step { action, screen, goal: none })
    if action.opens is some(next) { screen = next }
    change = action.sets else continue
    if certain.put(change.setting, change.value) != change.value or action.types() {
      made_at[change] = at
    }
  }

  for number, goal in task.goals {
    if made_at.get(goal) is some(at) { steps[at].goal = number }
  }

  var frozen = List<Frozen<Step>>()
  for step in take steps { frozen.push(Frozen.of(step)) }
  frozen
}

// Moves a step to the nearest of its landings where the route is still as good. Returns false if
// there's none.
fn Sequence.try_move(
  edit self,
  version: Version,
  task: Task,
  from: Int,
  direction: Direction,
) -> Bool {
  for to in @landings(version, from, direction) {
    moved = @with_moved(version, @moving_with(version, from, to, direction), to, direction)
    if route.is_valid(version, task, moved.actions)
        and other_changes(version, task, moved.actions) <= other_changes(version, task, @actions) {
      self = moved
      return true
    }
  }

  false
}

// The steps that this one could be put just beyond, nearest first. Each is on its screen or opens
// it, and takes it past a goal that it's out of order with and none that it's in order with.
fn Sequence.landings(self, version: Version, from: Int, direction: Direction) -> List<Int> {
  step = @steps[from]
  goal = step.goal else return []
  var landings = List<Int>(), to = from, is_improvement = false
  while @steps.get(to + direction.offset) is some(passed) {
    to += direction.offset

    // Looking further would be in vain, and is slow on a long route.
    if affects(version, step.action, passed.action) { break }

    is_beside = passed.screen == step.screen
    if is_beside and passed.goal is some(other) {
      is_in_order = match direction {
        :earlier => other < goal
        :later => other > goal
      }

      if is_in_order { break }
      is_improvement = true
    }

    if is_improvement and (is_beside or passed.action.opens == step.screen) { landings.push(to) }
  }

  landings
}

// A step, and those on its way that have to come along because they reveal one that's moving or
// depend on one. A step that makes a goal or opens a screen never does.
fn Sequence.moving_with(
  self,
  version: Version,
  from: Int,
  to: Int,
  direction: Direction,
) -> List<Int> {
  var moving: List<Int> = [from]
  for distance in 1..(to - from).abs() {
    at = from + distance * direction.offset
    passed = @steps[at]
    if passed.screen == @steps[from].screen
        and passed.goal is none
        and passed.action.opens is none
        and moving.any(other => are_tied(version, @steps[other].action, passed.action)) {
      moving.push(at)
    }
  }

  moving
}

// Puts some steps just beyond the one at `to`, and otherwise keeps the order.
fn Sequence.with_moved(
  self,
  version: Version,
  moving: [Int],
  to: Int,
  direction: Direction,
) -> Sequence {
  var order = List.filled_by(@steps.size, at => at)
  order.sort_by_int(at => if moving.has(at) { 2 * to + direction.offset } else { 2 * at })
  steps = order.map(at => @steps[at])
  Sequence { actions: actions_of(version, steps), steps }
}

// In a new order, a step may fall on another screen that has the same control. It's given that
// screen's `where` text, so that those texts don't decide whether the order is valid (rule 9).
fn actions_of(version: Version, steps: [Frozen<Step>]) -> List<Action> {
  var actions = List<Action>(), name = version.start
  for step in steps {
    var action = step.action
    if name != step.screen {
      screen = version.screens.get(name) else panic("a map has each screen that it opens")
      action.location = location_on(screen, action)
    }

    if action.opens is some(next) { name = next }
    actions.push(action)
  }

  actions
}

// The `where` text that a screen gives the control for an action, if it has both.
fn location_on(screen: Screen, action: Action) -> Text? {
  if action.is_in_box() {
    return try screen.boxes.first_where(box => box.label == action.label)?.location
  }

  try screen.actions.first_where(own => {
    own.label == action.label and own.gesture == action.gesture and own.sets == action.sets
  })?.location
}

// How many of the steps change a setting that the task doesn't list, for some reader.
pub fn other_changes(version: Version, task: Task, steps: [Action]) -> Int {
  var certain = version.assumed, count = 0
  for step in steps {
    change = step.sets else continue
    if task.lists(change.setting) { continue }
    if certain.put(change.setting, change.value) != change.value { count += 1 }
  }

  count
}

fn are_tied(version: Version, a: Action, b: Action) -> Bool {
  affects(version, a, b) or affects(version, b, a)
}

// Typing in a box that's assumed to be filled shows and hides nothing.
fn affects(version: Version, step: Action, other: Action) -> Bool {
  step.sets is some(change)
    and other.conditions.any(fact => fact.setting == change.setting)
    and not (step.types() and version.assumed.get(change.setting) == change.value)
}
