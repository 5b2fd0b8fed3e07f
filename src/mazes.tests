// Draws small applications with no design, in which any control may do or depend on anything.
import random { Rng }
import ./model { App, Control, Effect, Job, Kind, ListOption, Page, Position, Value }

// Only the last setting has a third value, so switches and checkboxes are for the others.
const values: List<List<Value>> = [
  [:on, :off],
  [:on, :off],
  [:on, :off],
  [:on, :off],
  [:on, :off, :auto],
]

// Half of these have dialogs, each with a control that saves on at least one of its screens.
pub fn random_app(edit rng: Rng) -> App {
  var app = random_app_without_dialogs(edit rng)
  if rng.below(2) == 0 { return app }

  for edit page in app.pages {
    if rng.below(5) > 0 {
      page.dialog = if rng.below(4) == 0 { 1 } else { 0 }
    }
  }

  for dialog in 0..2 {
    members = List.filled_by(app.pages.size, at => at).filter(at => app.pages[at].dialog == dialog)
    if members.any(at => app.pages[at].can_save()) { continue }
    at = rng.choice(members) else continue
    finish = Effect { ..random_effect(edit rng, app.pages.size - 1), saves: true }
    app.pages[at].controls.push(Control { label: "Finish", kind: :button(finish) })
  }

  with_discards(edit rng, app)
}

// Has some controls say that they discard, and labels some of every kind "Cancel".
pub fn with_discards(edit rng: Rng, take app: App) -> App {
  for edit page in app.pages {
    for edit control in page.controls {
      if edit control.kind is :button(effect) | :menu(effect) | :tab(effect)
          and effect.sets is none
          and not effect.saves {
        effect.discards = rng.below(4) == 0
      }
    }

    if rng.below(2) == 0 and not page.controls.is_empty() {
      page.controls[rng.below(page.controls.size)].label = "Cancel"
    }
  }

  app
}

pub fn random_app_without_dialogs(edit rng: Rng) -> App {
  var app = App { pages: [], values, assumed: random_positions(edit rng, 0, 3) }
  page_count = rng.between(1, 5)
  for number in 0..page_count {
    var page = Page { name: "P{number}", is_for_admins: rng.below(7) == 0 }
    for label in 0..rng.between(2, 7) {
      kind = random_kind(edit rng, page_count)
      page.controls.push(Control {
        label: "C{label}",
        kind,
        shown_when: random_conditions(edit rng),
      })
    }

    app.pages.push(page)
  }

  // A map may only test a value that something sets. Nothing leads to this screen.
  var unreachable = Page { name: "Unreachable" }
  for number, sets in app.conditions() {
    unreachable.controls.push(Control { label: "U{number}", kind: :button(Effect { sets }) })
  }

  app.pages.push(unreachable)
  app
}

pub fn random_job(edit rng: Rng) -> Job {
  Job { goals: random_positions(edit rng, 1, 4), is_for_admins: rng.below(3) == 0 }
}

// An application and a job. With boxes, both are drawn as usual and then given some.
pub fn random_case(edit rng: Rng, has_boxes: Bool) -> (App, Job) {
  app = random_app(edit rng)
  job = random_job(edit rng)
  if not has_boxes { return (app, job) }

  // A shorter job is likelier to be possible, once boxes can get in its way.
  shorter = Job { ..job, goals: copy job.goals[..rng.between(1, job.goals.size)] }
  (with_boxes(edit rng, app), with_box_goals(edit rng, shorter, values.size))
}

// Every second one of these has boxes.
pub fn random_cases(edit rng: Rng, count: Size) -> List<(App, Job)> {
  List.filled_by(count, at => random_case(edit rng, has_boxes: at % 2 == 1))
}

const box_count = 2
const box_values: List<Value> = [:filled, :empty]

// Adds settings that are filled or empty, and has some controls wait for them. Each has a box or
// two, or now and then a list.
pub fn with_boxes(edit rng: Rng, take app: App) -> App {
  first = app.values.size
  page_count = app.pages.count(page => page.name != "Unreachable")
  for setting in first..first + box_count {
    app.values.push(box_values)
    if rng.below(3) == 0 { app.assumed.push(random_box_position(edit rng, setting)) }

    is_list = rng.below(8) == 0
    for number in 0..rng.between(1, 2) {
      kind: Kind = if is_list {
        :list(box_values.map(value => ListOption { sets: Position { setting, value } }))
      } else {
        :box(setting, rng.below(2) == 0)
      }

      at = if rng.below(2) == 0 { 0 } else { rng.below(page_count) }
      app.pages[at].controls.push(Control { label: "B{setting}-{number}", kind })
    }
  }

  for edit page in app.pages {
    for edit control in page.controls {
      if rng.below(4) > 0 { continue }
      setting = first + rng.below(box_count)
      control.shown_when.push(random_box_position(edit rng, setting))
    }
  }

  app
}

// Lists some of the settings that `with_boxes` adds, anywhere among the other goals.
pub fn with_box_goals(edit rng: Rng, take job: Job, first: Int) -> Job {
  for setting in first..first + box_count {
    if rng.below(2) == 0 { continue }

    goal = random_box_position(edit rng, setting)
    job.goals.insert(rng.below(job.goals.size + 1), goal)
    if goal.value is :filled and rng.below(8) > 0 {
      job.typed[setting] = if rng.below(2) == 0 { :exact } else { :asked }
    }
  }

  job
}

// An application whose screens each have most of the same controls, and a job that needs them all.
// Some of them open a screen as well as making a setting.
pub fn random_case_with_toolbar(edit rng: Rng) -> (App, Job) {
  page_count = rng.between(2, 3)
  var app = App { pages: List.filled_by(page_count, at => Page { name: "P{at}" }), values: [] }
  var job = Job { goals: [] }
  for setting in 0..4 {
    is_box = rng.below(5) == 0
    sets = Position { setting, value: if is_box { :filled } else { :on } }
    app.values.push(if is_box { box_values } else { [:on, :off] })
    job.goals.push(sets)
    if is_box { job.typed[setting] = :exact }

    kind: Kind = match rng.below(4) {
      _ if is_box => :box(setting, false)
      0 => :switch(sets)
      1 => :list([ListOption { sets }])
      else => :button(Effect { sets, opens: rng.below(page_count) })
    }

    for edit page in app.pages {
      if rng.below(3) > 0 { page.controls.push(Control { label: "C{setting}", kind }) }
    }
  }

  for at, edit page in app.pages {
    page.controls.push(Control {
      label: "Next",
      kind: :button(Effect { opens: (at + 1) % page_count }),
    })
  }

  (app, job)
}

// These sort before, among and after the words that steps begin with.
const hints: List<Text> = ["Above", "On the **left**", "Under `Ctrl`", "[Here](a.md)"]

// Gives about half of the controls a `where` line.
pub fn with_hints(edit rng: Rng, take app: App) -> App {
  for edit page in app.pages {
    for edit control in page.controls {
      if rng.below(2) == 0 { control.hint = hints[rng.below(hints.size)] }
    }
  }

  app
}

fn random_box_position(edit rng: Rng, setting: Int) -> Position {
  Position { setting, value: if rng.below(4) == 0 { :empty } else { :filled } }
}

fn random_kind(edit rng: Rng, page_count: Int) -> Kind {
  match rng.below(10) {
    0..=2 => :button(random_effect(edit rng, page_count))
    3 => :menu(random_effect(edit rng, page_count))
    4 => :tab(random_effect(edit rng, page_count))
    5 | 6 => :switch(random_position(edit rng, values.size - 1))
    7 | 8 => :checkbox(random_position(edit rng, values.size - 1))
    else => :list(random_options(edit rng))
  }
}

fn random_effect(edit rng: Rng, page_count: Int) -> Effect {
  Effect {
    sets: if rng.below(4) == 0 { random_position(edit rng) } else { none },
    saves: rng.below(5) == 0,
    opens: if rng.below(5) > 0 { rng.below(page_count) } else { none },
  }
}

// A list may lack one of its setting's values.
fn random_options(edit rng: Rng) -> List<ListOption> {
  setting = if rng.below(4) == 0 { rng.below(values.size) } else { values.size - 1 }
  count = values[setting].size - if rng.below(4) == 0 { 1 } else { 0 }
  var options = List<ListOption>()
  for value in rng.sample(values[setting], count) {
    shown_when = random_conditions(edit rng)
    options.push(ListOption { sets: Position { setting, value }, shown_when })
  }

  options
}

// These may repeat or contradict each other.
fn random_conditions(edit rng: Rng) -> List<Position> {
  var conditions = List<Position>()
  while rng.below(3) == 0 { conditions.push(random_position(edit rng)) }
  conditions
}

// Each of these is for a different setting.
fn random_positions(edit rng: Rng, at_least: Int, at_most: Int) -> List<Position> {
  var positions = List<Position>()
  for _ in 0..rng.between(at_least, at_most) {
    position = random_position(edit rng)
    if positions.all(other => other.setting != position.setting) { positions.push(position) }
  }

  positions
}

// Leans toward `on`, so that conditions and goals often agree.
fn random_position(edit rng: Rng, setting_count: Int = values.size) -> Position {
  setting = rng.below(setting_count)
  choices = values[setting]
  Position {
    setting,
    value: if rng.below(3) == 0 { :on } else { choices[rng.below(choices.size)] },
  }
}
