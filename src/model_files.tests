// Writes the model's applications and jobs as the files that staff would write for them.
import ./model { App, Control, Effect, Job, Position }

pub fn map_text(app: App, version: Str) -> Text {
  var lines: List<Text> = ["version \"{version}\""]
  for position in app.assumed { lines.push("assume {fact(position, "is")}") }
  for page in app.pages {
    // A dialog's name may also be a screen's.
    dialog = if page.dialog is some(number) { " in \"P{number}\"" } else { "" }
    lines.push("screen \"{page.name}\"{audience(page.is_for_admins)}{dialog}")
    lines.extend(page.controls.map(control => control_text(app, control)))
  }

  lines.join("\n")
}

pub fn task_text(job: Job) -> Text {
  goals = job.goals.map(goal => "{goal_line(job, goal)}\n").join("")
  "task job \"Job\"{audience(job.is_for_admins)}\n{goals}"
}

fn goal_line(job: Job, goal: Position) -> Text {
  match job.typed.get(goal.setting) {
    none => "leave {fact(goal, "")}"
    some(:exact) => "leave s{goal.setting} \"text_{goal.setting}\""
    some(_) => "ask s{goal.setting} \"your_{goal.setting}\""
  }
}

fn control_text(app: App, control: Control) -> Text {
  label = "\"{control.label}\""
  ending = when_clause(control.shown_when) + where_line(control.hint)
  match control.kind {
    :button(effect) => "button {label}{effect_clauses(app, effect)}{ending}"
    :menu(effect) => "menu {label}{effect_clauses(app, effect)}{ending}"
    :tab(effect) => "tab {label}{effect_clauses(app, effect)}{ending}"
    :switch(on) => "switch {label} sets {two_positions(on)}{ending}"
    :checkbox(on) => "checkbox {label} sets {two_positions(on)}{ending}"
    :box(setting, false) => "box {label} sets s{setting}{ending}"
    :box(setting, true) => "box {label} sets s{setting} asks \"any_{control.label}\"{ending}"
    :list(options) => {
      var text = "list {label} sets s{options[0].sets.setting}{ending}"
      for option in options {
        value = option.sets.value.name
        text.add("\noption \"Mode {value}\" means {value}{when_clause(option.shown_when)}")
      }

      text
    }
  }
}

fn effect_clauses(app: App, effect: Effect) -> Text {
  var text = ""
  if effect.sets is some(change) { text.add(" sets {fact(change, "to")}") }
  if effect.saves { text.add(" saves") }
  if effect.discards { text.add(" discards") }
  if effect.opens is some(page) { text.add(" opens \"{app.pages[page].name}\"") }
  text
}

fn two_positions(on: Position) -> Text {
  if on.value is :on { "s{on.setting}" } else { "s{on.setting} to off otherwise on" }
}

fn when_clause(conditions: [Position]) -> Text {
  if conditions.is_empty() { return "" }
  " when {conditions.map(condition => fact(condition, "is")).join(" and ")}"
}

fn where_line(hint: Text?) -> Text {
  if hint is some(text) { "\nwhere \"{text}\"" } else { "" }
}

fn fact(position: Position, joiner: Str) -> Text {
  "s{position.setting} {joiner} {position.value.name}"
}

fn audience(is_for_admins: Bool) -> Str {
  if is_for_admins { " for admins" } else { "" }
}
