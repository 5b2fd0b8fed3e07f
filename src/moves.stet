// A version's actions as one task may use them, with screens and facts numbered for the search.
import bitset { BitSet }
import ./route
import ./screens { Action, Fact, Screen, Version }
import ./task_list { Task }
import ./wording

// A set of facts, by their numbers.
pub type Facts = BitSet

pub data Move {
  action: Action,
  from: Size,
  to: Size,
  requires: Facts,
  excludes: Facts,  // The facts that can't hold together with those it requires.
  achieves: Size?,
  undoes: Facts,  // The facts that are false after it.
  leaves_unsaved: Bool,
  keeps_changes: Bool,  // Those that are unsaved can still be saved after it.
  is_change: Bool,      // It may give a setting a new value.
  side_effect: Text?,   // That setting, if the task doesn't list it.
}

pub fn Move.opens_or_saves(self) -> Bool { @action.opens is not none or @action.saves }

// Whether all changes have to be saved before this move, given whether they have to be after it.
// Returns none if its own change would be lost or left unsaved.
pub fn Move.must_be_saved_before(self, after: Bool) -> Bool? {
  ends_saved = after or not @keeps_changes
  if ends_saved and @leaves_unsaved { none } else { ends_saved and not @action.saves }
}

// What a route asks of its reader. Costs are compared by these fields, in this order.
pub data Cost {
  other_changes: Int = 0,  // The steps that change a setting that the task doesn't list.
  steps: Int = 0,
}

pub Cost is Ordered

pub fn Cost.plus(self, other: Cost) -> Cost {
  Cost { other_changes: @other_changes + other.other_changes, steps: @steps + other.steps }
}

pub fn Move.cost(self) -> Cost {
  Cost { other_changes: if @side_effect is none { 0 } else { 1 }, steps: 1 }
}

pub data Puzzle {
  // The search ranks equally good routes by this order, starting with their last steps.
  moves: List<Move>,
  screen_count: Size,
  start: Size,
  assumed: Facts,
  goals: Facts,  // A goal's number is its position in the task.
}

// The facts that can't be made without changing a setting that the task doesn't list.
pub fn Puzzle.unlisted_facts(self) -> Facts { @made_by(move => move.side_effect is not none) }

// The same puzzle, for a route that may change no unlisted settings but these.
pub fn Puzzle.changing_only(self, settings: [Text]) -> Puzzle {
  allowed = @moves.filter(move => move.side_effect.map(name => settings.has(name)) else true)
  Puzzle { ..self, moves: allowed }
}

pub fn Puzzle.made_by(self, is_wanted: fn(Move) -> Bool) -> Facts {
  BitSet.of(@moves.filter_map(move => if is_wanted(move) { move.achieves } else { none }))
}

// Numbers the facts that a route could need, which are the goals and what the moves require.
type Numbering { numbers: Map<Fact, Size> = Map(), by_setting: Map<Text, Facts> = Map() }

fn Numbering.add(edit self, facts: [Fact]) {
  for fact in facts {
    number = @numbers.get_or_insert(fact, @numbers.size)
    @by_setting.get_or_insert(fact.setting, BitSet.new()).add(number)
  }
}

// Leaves out any fact that nothing needs.
fn Numbering.set_of(self, facts: [Fact]) -> Facts {
  BitSet.of(facts.filter_map(fact => @numbers.get(fact)))
}

// The facts that give one of these settings a different value.
fn Numbering.rivals_of(self, facts: [Fact]) -> Facts {
  var rivals = BitSet.new()
  for fact in facts {
    var others = @by_setting.get(fact.setting) else continue
    if @numbers.get(fact) is some(number) { others.remove(number) }
    rivals.add_all(others)
  }

  rivals
}

// Returns none if the task's readers may not even use the screen that they start on.
pub fn puzzle_for(version: Version, task: Task) -> Puzzle? {
  var numbering = Numbering {}, screen_numbers = Map<Text, Size>()
  numbering.add(task.goals)
  for name, screen in version.screens {
    if not route.may_enter(task, screen) { continue }
    screen_numbers.put(name, screen_numbers.size)
    each_action(task, screen, action => {
      numbering.add(action.conditions)
      if incidental_change(task, action) is some(change) { numbering.add([change]) }
    })
  }

  start = try screen_numbers.get(version.start)
  var ranked = List<(Rank, Move)>()
  for name, screen in version.screens {
    from = screen_numbers.get(name) else continue
    each_action(task, screen, action => {
      to = screen_numbers.get(action.opens else name) else return
      move = numbering.move_for(version, task, screen, action, from, to) else return
      rank = rank_of(task, name, action)
      ranked.push((rank, move))
      if incidental_change(task, action) is some(change) {
        ranked.push((rank, numbering.when_already_so(move, change)))
      }
    })
  }

  ranked.sort_with((a, b) => a.0 < b.0)
  var puzzle = Puzzle {
    moves: ranked.map(((_, move)) => move),
    screen_count: screen_numbers.size,
    start,
    assumed: numbering.set_of(version.assumed.map((setting, value) => Fact { setting, value })),
    goals: numbering.set_of(task.goals),
  }

  puzzle.require_typing(numbering.set_of(task.goals.filter(goal => task.entries.has(goal.setting))))
  puzzle
}

// No assumption meets these goals. But if one of their boxes is assumed to be filled, it stays so,
// and no control has to wait for it.
fn Puzzle.require_typing(edit self, goals: Facts) {
  for goal in goals.iter() {
    if not @assumed.has(goal) { continue }
    @assumed.remove(goal)
    for edit move in @moves { move.requires.remove(goal) }
  }
}

fn each_action(task: Task, screen: Screen, visit: fn(Action)) {
  for action in screen.actions { visit(action) }
  for box in screen.boxes {
    if task.step_for(box) is some(action) { visit(action) }
  }
}

// Returns none for an action that can't help with the task.
fn Numbering.move_for(
  self,
  version: Version,
  task: Task,
  screen: Screen,
  action: Action,
  from: Size,
  to: Size,
) -> Move? {
  achieves = if action.sets is some(change) { @numbers.get(change) } else { none }
  if achieves is none and action.opens is none and not action.saves { return none }

  Move {
    action,
    from,
    to,
    requires: @set_of(action.conditions),
    excludes: @rivals_of(action.conditions),
    achieves,
    undoes: if action.sets is some(change) { @rivals_of([change]) } else { BitSet.new() },
    leaves_unsaved: screen.needs_saving() and action.sets is not none and not action.saves,
    keeps_changes: version.keeps_changes(screen, action),
    is_change: action.sets is not none,
    side_effect: if action.sets is some(change) and not task.lists(change.setting) {
      change.setting
    } else {
      none
    },
  }
}

// A setting that the task doesn't list, made by a control that also saves or opens a screen.
fn incidental_change(task: Task, action: Action) -> Fact? {
  change = try action.sets
  if task.lists(change.setting) or (action.opens is none and not action.saves) { return none }
  change
}

// The same step, taken when every reader has its setting already, so that it changes nothing.
fn Numbering.when_already_so(self, move: Move, change: Fact) -> Move {
  needed = move.action.conditions + [change]
  Move {
    ..move,
    requires: @set_of(needed),
    excludes: @rivals_of(needed),
    achieves: none,
    is_change: false,
    side_effect: none,
  }
}

// Settings are made in the order that the task lists them, and other ties go by wording. Neither
// `where` lines nor the order of a map's lines play a part, so versions that offer the same choices
// get the same route.
type Rank = (Int, Text, Text)

fn rank_of(task: Task, screen_name: Str, action: Action) -> Rank {
  position = task.goals.find_where(goal => action.sets == goal)
  later_goals_first = if position is some(at) { -at } else { 1 }
  (later_goals_first, wording.instruction(action), screen_name)
}
