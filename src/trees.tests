// Draws applications that are laid out as real ones are. The screens form a tree with a way back
// from each, every setting has one control, and a control may be revealed by the one before it.
import random { Rng }
import ./model { App, Control, Effect, Job, Kind, ListOption, Page, Position }

pub fn random_app(edit rng: Rng, page_count: Int, setting_count: Int) -> App {
  var app = App { pages: List.filled_by(page_count, at => Page { name: "P{at}" }), values: [] }
  for _ in 0..setting_count { add_setting(edit rng, edit app) }

  for at in 1..page_count {
    parent = rng.below(at)
    way_in = Effect { opens: at }
    kind = [Kind.button(way_in), :menu(way_in), :tab(way_in)][rng.below(3)]
    app.pages[parent].controls.push(Control { label: "To {at}", kind })
    app.pages[at].controls.push(Control { label: "Back", kind: :button(Effect { opens: parent }) })
    if rng.below(3) == 0 {
      app.pages[at].controls.push(Control { label: "Save", kind: :button(Effect { saves: true }) })
    }
  }

  app
}

fn add_setting(edit rng: Rng, edit app: App) {
  setting = app.values.size
  is_list = rng.below(4) == 0
  app.values.push(if is_list { [:on, :off, :auto] } else { [:on, :off] })
  kind: Kind = if is_list {
    :list(app.values[setting].map(value => ListOption { sets: Position { setting, value } }))
  } else if rng.below(2) == 0 {
    :switch(Position { setting, value: :on })
  } else {
    :checkbox(random_position(edit rng, app, setting))
  }

  at = rng.below(app.pages.size)
  var control = Control { label: "C{setting}", kind }
  if app.pages[at].controls.last()?.kind is some(:switch(master)) {
    control.shown_when.push(master)
  }

  app.pages[at].controls.push(control)
}

pub fn random_job(edit rng: Rng, app: App, goal_count: Size) -> Job {
  var goals = List<Position>()
  for setting in rng.sample(List.filled_by(app.values.size, setting => setting), goal_count) {
    goals.push(random_position(edit rng, app, setting))
  }

  Job { goals }
}

fn random_position(edit rng: Rng, app: App, setting: Int) -> Position {
  Position { setting, value: app.values[setting][rng.below(app.values[setting].size)] }
}

// A near copy, with one of the changes that a vendor makes. It needn't be a tree any more.
pub fn next_version(edit rng: Rng, app: App) -> App {
  var next = app
  page = rng.below(app.pages.size)
  if app.pages[page].controls.is_empty() { return next }

  at = rng.below(app.pages[page].controls.size)
  match rng.below(12) {
    0..=4 => next.pages[page].controls[at].label = "Renamed {rng.next()}"
    5..=8 => {
      moved = next.pages[page].controls.remove(at)
      edit controls = next.pages[rng.below(app.pages.size)].controls
      if controls.all(other => other.label != moved.label) { controls.push(moved) }
    }
    9 => next.pages[0].name.add(" 2")
    10 => next.pages[page].is_for_admins = true
    else => next.assumed = random_job(edit rng, app, 1).goals
  }

  next
}
