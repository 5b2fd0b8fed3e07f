// Draws applications that are laid out as real ones are. The screens form a tree with a way back
// from each, every setting has one control, and a control may be revealed by the one before it.
import random { Rng }
import ./model { App, Control, Cost, Effect, Job, Kind, ListOption, Page, Position, Value }

pub fn random_app(edit rng: Rng, page_count: Int, setting_count: Int) -> App {
  var app = App { pages: List.filled_by(page_count, at => Page { name: "P{at}" }), values: [] }
  for _ in 0..setting_count { add_setting(edit rng, edit app) }

  for at in 1..page_count {
    parent = rng.below(at)
    way_in = Effect { opens: at }
    kind = [Kind.button(way_in), :menu(way_in), :tab(way_in)][rng.below(3)]
    app.pages[parent].controls.push(Control { label: "To {at}", kind })
    app.pages[at].controls.push(Control { label: "Back", kind: :button(Effect { opens: parent }) })
    if rng.below(3) == 0 {
      app.pages[at].controls.push(Control { label: "Save", kind: :button(Effect { saves: true }) })
    }
  }

  app
}

fn add_setting(edit rng: Rng, edit app: App) {
  setting = app.values.size
  is_list = rng.below(4) == 0
  app.values.push(if is_list { [:on, :off, :auto] } else { [:on, :off] })
  kind: Kind = if is_list {
    :list(app.values[setting].map(value => ListOption { sets: Position { setting, value } }))
  } else if rng.below(2) == 0 {
    :switch(Position { setting, value: :on })
  } else {
    :checkbox(random_position(edit rng, app, setting))
  }

  at = rng.below(app.pages.size)
  var control = Control { label: "C{setting}", kind }
  if app.pages[at].controls.last()?.kind is some(:switch(master)) {
    control.shown_when.push(master)
  }

  app.pages[at].controls.push(control)
}

pub fn random_job(edit rng: Rng, app: App, goal_count: Size) -> Job {
  var goals = List<Position>()
  for setting in rng.sample(List.filled_by(app.values.size, setting => setting), goal_count) {
    goals.push(random_position(edit rng, app, setting))
  }

  Job { goals }
}

// Adds switches on any screens, each at the end of a chain of others beside it that reveal it.
// Returns the job of turning them on.
pub fn add_hidden_goals(edit rng: Rng, edit app: App, goal_count: Size, depth: Size) -> Job {
  var job = Job { goals: [] }
  for _ in 0..goal_count {
    edit controls = app.pages[rng.below(app.pages.size)].controls
    var shown_when = List<Position>()
    for _ in 0..=depth {
      on = Position { setting: app.values.size, value: :on }
      app.values.push([:on, :off])
      controls.push(Control { label: "C{on.setting}", kind: :switch(on), shown_when })
      shown_when = [on]
    }

    job.goals.extend(shown_when)
  }

  job
}

fn random_position(edit rng: Rng, app: App, setting: Int) -> Position {
  Position { setting, value: app.values[setting][rng.below(app.values[setting].size)] }
}

// A near copy, with one of the changes that a vendor makes. It needn't be a tree any more.
pub fn next_version(edit rng: Rng, app: App) -> App {
  var next = app
  page = rng.below(app.pages.size)
  if app.pages[page].controls.is_empty() { return next }

  at = rng.below(app.pages[page].controls.size)
  match rng.below(12) {
    0..=4 => next.pages[page].controls[at].label = "Renamed {rng.next()}"
    5..=8 => {
      moved = next.pages[page].controls.remove(at)
      edit controls = next.pages[rng.below(app.pages.size)].controls
      if controls.all(other => other.label != moved.label) { controls.push(moved) }
    }
    9 => next.pages[0].name.add(" 2")
    10 => next.pages[page].is_for_admins = true
    else => next.assumed = random_job(edit rng, app, 1).goals
  }

  next
}

// The least cost of a job in a tree, worked out with no search, so that the tree can be large.
pub fn least_cost(app: App, job: Job) -> Cost {
  var changes = Set.of(job.goals), visited = Set<Int>(), save_count = 0, deepest = 0
  for at, page in app.pages {
    var is_needed = false
    for control in reverse page.controls {
      if changes.any(change => control.can_set(change)) {
        changes.extend(control.shown_when)
        is_needed = true
      }
    }

    if not is_needed { continue }
    if page.needs_saving() { save_count += 1 }
    visited.extend(way_to(app, at))
    deepest = max(deepest, way_to(app, at).size)
  }

  // A route enters and leaves each screen once, except that it can end on the deepest.
  move_count = 2 * visited.size - deepest
  (changes.count(change => not job.lists(change.setting)), move_count + changes.size + save_count)
}

// The screens that are opened on the way from the first to this one.
fn way_to(app: App, at: Int) -> List<Int> {
  back = app.pages[at].controls.first_where(control => control.label == "Back") else return []
  :button(Effect { opens: some(parent), .. }) = back.kind else panic("Back opens a screen")
  way_to(app, parent) + [at]
}

// Adds buttons that jump between screens, but change a setting that no job for `app` lists.
pub fn with_costly_shortcuts(edit rng: Rng, app: App) -> App {
  var tempting = app
  tempting.values.push([:on, :off])
  sets = Position { setting: app.values.size, value: :off }
  for edit page in tempting.pages {
    jump = Effect { sets, saves: page.needs_saving(), opens: rng.below(app.pages.size) }
    page.controls.push(Control { label: "Jump", kind: :button(jump) })
  }

  tempting
}

// Gives each screen a twin with the same controls, behind a button that changes a setting that no
// job for `app` lists.
pub fn with_costly_twins(edit rng: Rng, app: App) -> App {
  var tempting = app
  tempting.values.push([:on, :off])
  sets = Position { setting: app.values.size, value: :off }
  for at, page in app.pages {
    edit neighbor = tempting.pages[rng.below(app.pages.size)]
    way_in = Effect { sets, saves: neighbor.needs_saving(), opens: app.pages.size + at }
    neighbor.controls.push(Control { label: "Twin of {page.name}", kind: :button(way_in) })
    tempting.pages.push(Page { ..page, name: "Other {page.name}" })
  }

  tempting
}

// Gives each screen a twin with the same controls, and has most of the buttons that open a screen
// change one of three new settings. Some of those may be unavoidable, and others a matter of
// choice.
pub fn with_tolls(edit rng: Rng, app: App) -> App {
  var tolled = App { ..app, pages: app.pages + app.pages }
  for _ in 0..3 { tolled.values.push([:on, :off]) }
  if rng.below(2) == 0 {
    tolled.assumed.push(Position { setting: app.values.size, value: :on })
  }

  for at in app.pages.size..tolled.pages.size {
    tolled.pages[at].name = "P{at}"
    way_in = Control { label: "To {at}", kind: :button(Effect { opens: at }) }
    tolled.pages[rng.below(at)].controls.push(way_in)
  }

  for edit page in tolled.pages {
    saves = page.needs_saving()
    for edit control in page.controls {
      if control.kind is :button(effect) | :menu(effect) | :tab(effect) and rng.below(4) > 0 {
        value: Value = if rng.below(2) == 0 { :on } else { :off }
        sets = Position { setting: app.values.size + rng.below(3), value }
        control.kind = :button(Effect { ..effect, sets, saves })
      }
    }
  }

  tolled
}

// A small tree with such tolls, and a job for it.
pub fn random_case_with_tolls(edit rng: Rng) -> (App, Job) {
  tree = random_app(edit rng, 4, 3)
  job = random_job(edit rng, tree, 3)
  (with_tolls(edit rng, tree), job)
}

// Makes all but the first screen into dialogs, one inside another. Each has a second way back,
// which saves only if it's the outermost.
pub fn with_nested_dialogs(app: App) -> App {
  var nested = app
  for at in 1..app.pages.size {
    way = [0] + way_to(app, at)
    ok = Effect { saves: way.size == 2, opens: way[way.size - 2] }
    nested.pages[at].dialog = way[1]
    nested.pages[at].controls.retain(control => control.label != "Save")
    nested.pages[at].controls.push(Control { label: "OK", kind: :button(ok) })
  }

  nested
}

// Turns most switches into boxes, which reveal the same controls once they're filled.
pub fn make_boxes(edit rng: Rng, edit app: App, edit job: Job) {
  var boxes = Set<Int>()
  for edit page in app.pages {
    for edit control in page.controls {
      for edit condition in control.shown_when {
        if boxes.has(condition.setting) { condition.value = :filled }
      }

      if control.kind is :switch(on) and rng.below(4) > 0 {
        boxes.add(on.setting)
        control.kind = :box(on.setting, true)
      }
    }
  }

  for setting in boxes {
    app.values[setting] = [:filled, :empty]
    if rng.below(2) == 0 { app.assumed.push(Position { setting, value: :filled }) }
  }

  for edit goal in job.goals {
    if not boxes.has(goal.setting) { continue }
    goal.value = if goal.value is :on { :filled } else { :empty }
    if goal.value is :filled { job.typed[goal.setting] = :exact }
  }
}
