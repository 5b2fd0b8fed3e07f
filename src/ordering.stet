// Puts the settings that a route makes on each screen in the order that its task lists them.
//
// The search prefers that order, but it picks one step at a time, so a step that only reveals a
// control can bring a later setting forward with it.
import ./route
import ./screens { Action, Fact, Version }
import ./task_list { Task }

// Where a step is taken, and the position in the task of the goal that it's the last to make.
data Place {
  screen: Text,
  goal: Size? = none,
  has_strayed: Bool = false,  // A move has put it on some other screen.
}

type Sequence { steps: List<Action>, places: List<Place> }

pub fn in_task_order(version: Version, task: Task, take steps: List<Action>) -> List<Action> {
  var sequence = Sequence { places: places_of(version, task, steps), steps }, has_moved = true

  // Each move leaves fewer pairs of goals out of order, so this ends.
  while has_moved {
    has_moved = false
    for from in 0..sequence.steps.size {
      if sequence.try_move(version, task, from, -1) or sequence.try_move(version, task, from, 1) {
        has_moved = true
      }
    }
  }

  sequence.steps
}

fn places_of(version: Version, task: Task, steps: [Action]) -> List<Place> {
  var places = List<Place>(), made_at = Map<Fact, Size>()
  var screen = version.start, certain = version.assumed
  for at, step in steps {
    places.push(Place { screen })
    if step.opens is some(next) { screen = next }
    change = step.sets else continue
    if certain.put(change.setting, change.value) != change.value or step.types() {
      made_at[change] = at
    }
  }

  for number, goal in task.goals {
    if made_at.get(goal) is some(at) { places[at].goal = number }
  }

  places
}

// Moves a step earlier (-1) or later (1), past a goal that it's out of order with and none that
// it's in order with. Returns false if there's no such place where the route is still as good.
fn Sequence.try_move(edit self, version: Version, task: Task, from: Int, direction: Int) -> Bool {
  place = @places[from]
  goal = place.goal else return false
  var moving: List<Int> = [from], to = from, is_improvement = false
  while @places.get(to + direction) is some(passed) {
    to += direction
    step = @steps[to]

    // Looking further would be in vain, and is slow on a long route.
    if affects(version, @steps[from], step) { return false }
    if passed.screen != place.screen and step.opens != place.screen { continue }

    passed_goal = if passed.screen == place.screen { passed.goal } else { none }
    if passed_goal is some(other) {
      if (other - goal).sign() == direction { return false }
      is_improvement = true
    }

    if is_improvement {
      var moved = @with_moved(moving, to, direction)
      moved.relocate(version)
      if route.is_valid(version, task, moved.steps)
          and other_changes(version, task, moved.steps) <= other_changes(version, task, @steps) {
        self = moved
        return true
      }
    }

    // A step that reveals one of those that are moving, or depends on one, has to come along.
    if passed_goal is none
        and step.opens is none
        and moving.any(at => are_tied(version, @steps[at], step)) {
      moving.push(to)
    }
  }

  false
}

// How many of the steps change a setting that the task doesn't list, for some reader.
pub fn other_changes(version: Version, task: Task, steps: [Action]) -> Int {
  var certain = version.assumed, count = 0
  for step in steps {
    change = step.sets else continue
    if task.lists(change.setting) { continue }
    if certain.put(change.setting, change.value) != change.value { count += 1 }
  }

  count
}

// Puts some steps just beyond the one at `to`, and otherwise keeps the order.
fn Sequence.with_moved(self, moving: [Int], to: Int, direction: Int) -> Sequence {
  var order = List.filled_by(@steps.size, at => at)
  order.sort_by_int(at => if moving.has(at) { 2 * to + direction } else { 2 * at })
  Sequence { steps: order.map(at => @steps[at]), places: order.map(at => @places[at]) }
}

// Moving a step can put it, or those that it passes, on another screen that has the same control.
// Each takes that control's `where` text, so that those texts don't decide whether the move is
// valid.
fn Sequence.relocate(edit self, version: Version) {
  var name = version.start
  for at, edit step in @steps {
    if name != @places[at].screen { @places[at].has_strayed = true }
    if @places[at].has_strayed {
      screen = version.screens.get(name) else panic("a map has each screen that it opens")
      step.location = screen.location_of(step)
    }

    if step.opens is some(next) { name = next }
  }
}

fn are_tied(version: Version, a: Action, b: Action) -> Bool {
  affects(version, a, b) or affects(version, b, a)
}

// Typing in a box that's assumed to be filled shows and hides nothing.
fn affects(version: Version, step: Action, other: Action) -> Bool {
  step.sets is some(change)
    and other.conditions.any(fact => fact.setting == change.setting)
    and not (step.types() and version.assumed.get(change.setting) == change.value)
}
