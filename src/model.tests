// A slow and obvious model of an application and its readers, which shares no code with the
// program. It follows every possible reader at once, going forward from the first screen.
import random

const setting_count = 4

pub data Position { setting: Int, is_on: Bool }

pub data Control {
  words: Text,  // The step that an article would give for it.
  shown_when: List<Position>,
  sets: Position? = none,
  saves: Bool = false,
  opens: Int? = none,
}

pub data Page { is_for_admins: Bool, controls: List<Control> }

pub data App { pages: List<Page>, assumed: List<Position>, map_text: Text }

// Everyone who follows the same steps is on the same page, but their settings may differ.
pub data Readers { page: Int, settings: List<List<Bool>>, have_unsaved: Bool }

pub data Job { goals: List<Position>, is_for_admins: Bool }

pub fn Position.text(self, joiner: Str) -> Text {
  "s{@setting} {joiner} {if @is_on { "on" } else { "off" }}"
}

fn random_position(edit rng: random.Rng) -> Position {
  Position { setting: rng.below(setting_count), is_on: rng.below(3) > 0 }
}

pub fn random_job(edit rng: random.Rng) -> Job {
  var goals = List<Position>()
  for _ in 0..=rng.below(3) {
    goal = random_position(edit rng)
    if goals.all(other => other.setting != goal.setting) { goals.push(goal) }
  }

  Job { goals, is_for_admins: rng.below(3) == 0 }
}

pub fn random_app(edit rng: random.Rng, name: Str) -> App {
  var app = App { pages: [], assumed: [], map_text: "version \"{name}\"\n" }
  if rng.below(2) == 0 {
    assumption = random_position(edit rng)
    app.assumed.push(assumption)
    app.map_text.add("assume {assumption.text("is")}\n")
  }

  page_count = 1 + rng.below(5)
  for number in 0..page_count {
    var page = Page { is_for_admins: rng.below(7) == 0, controls: [] }
    app.map_text.add("screen \"P{number}\"{if page.is_for_admins { " for admins" } else { "" }}\n")
    for label in 0..2 + rng.below(5) {
      app.map_text.add(add_random_control(edit rng, edit page, "C{label}", page_count))
    }

    app.pages.push(page)
  }

  // A map may only test a setting that something sets. Nothing leads to this screen.
  app.map_text.add("screen \"Unreachable\"\n")
  for setting in 0..setting_count { app.map_text.add("switch \"U{setting}\" sets s{setting}\n") }
  app
}

// Returns the control's line in the map.
fn add_random_control(edit rng: random.Rng, edit page: Page, label: Str, page_count: Int) -> Text {
  var shown_when = List<Position>(), conditions = ""
  while rng.below(3) == 0 {
    condition = random_position(edit rng)
    conditions.add(" {if shown_when.is_empty() { "when" } else { "and" }} {condition.text("is")}")
    shown_when.push(condition)
  }

  if rng.below(2) == 0 {
    setting = rng.below(setting_count)
    for is_on in [true, false] {
      words = "Turn {if is_on { "on" } else { "off" }} **{label}**."
      page.controls.push(Control { words, shown_when, sets: Position { setting, is_on } })
    }

    return "switch \"{label}\" sets s{setting}{conditions}\n"
  }

  var button = Control { words: "Click **{label}**.", shown_when }, line = "button \"{label}\""
  if rng.below(4) == 0 {
    change = random_position(edit rng)
    button.sets = change
    line.add(" sets {change.text("to")}")
  }

  if rng.below(5) == 0 {
    button.saves = true
    line.add(" saves")
  }

  if rng.below(5) > 0 {
    target = rng.below(page_count)
    button.opens = target
    line.add(" opens \"P{target}\"")
  }

  page.controls.push(button)
  "{line}{conditions}\n"
}

fn all_have(settings: [List<Bool>], positions: [Position]) -> Bool {
  settings.all(mine => positions.all(position => mine[position.setting] == position.is_on))
}

fn App.start(self, job: Job) -> Readers? {
  if @pages[0].is_for_admins and not job.is_for_admins { return none }

  everyone = List.filled_by(1 << setting_count, bits => {
    List.filled_by(setting_count, setting => ((bits >> setting) & 1) == 1)
  })

  settings = everyone.filter(mine => all_have([mine], @assumed))
  Readers { page: 0, settings, have_unsaved: false }
}

// Returns none if any reader can't see the control, would lose a change, or may not go on.
fn App.press(self, job: Job, before: Readers, control: Control) -> Readers? {
  if not all_have(before.settings, control.shown_when) { return none }

  var after = before
  if control.sets is some(change) {
    for edit mine in after.settings { mine[change.setting] = change.is_on }
    after.settings.sort()
    after.settings.dedup()
    if @pages[before.page].controls.any(other => other.saves) { after.have_unsaved = true }
  }

  if control.saves { after.have_unsaved = false }
  if control.opens is some(page) {
    if after.have_unsaved or (@pages[page].is_for_admins and not job.is_for_admins) { return none }
    after.page = page
  }

  after
}

fn Job.is_done(self, readers: Readers) -> Bool {
  all_have(readers.settings, @goals) and not readers.have_unsaved
}

// How many changes a route makes to other settings, and how many steps it has.
pub type Cost = (Int, Int)

fn Job.cost_with(self, cost: Cost, control: Control) -> Cost {
  is_other = control.sets is some(change) and @goals.all(goal => goal.setting != change.setting)
  (cost.0 + if is_other { 1 } else { 0 }, cost.1 + 1)
}

// Follows the words of some steps. Returns none unless they do the job for every reader.
pub fn App.follow(self, job: Job, steps: [Text]) -> Cost? {
  var readers = try @start(job), cost: Cost = (0, 0)
  for step in steps {
    control = try @pages[readers.page].controls.first_where(control => control.words == step)
    readers = try @press(job, readers, control)
    cost = job.cost_with(cost, control)
  }

  if job.is_done(readers) { cost } else { none }
}

// Tries everything, and returns the least cost of doing the job.
pub fn App.least_cost(self, job: Job) -> Cost? {
  var costs = Map<Readers, Cost>(), waiting = Deque<(Readers, Cost)>()
  waiting.push_back((try @start(job), (0, 0)))
  while waiting.pop_front() is some((readers, cost)) {
    if costs.get(readers) is some(known) and known <= cost { continue }
    costs[readers] = cost
    for control in @pages[readers.page].controls {
      next = @press(job, readers, control) else continue
      waiting.push_back((next, job.cost_with(cost, control)))
    }
  }

  costs.filter_map((readers, cost) => if job.is_done(readers) { cost } else { none }).min()
}

// The job as an entry in a task list.
pub fn Job.text(self) -> Text {
  goals = @goals.map(goal => "leave {goal.text("")}\n").join("")
  "task job \"Job\"{if @is_for_admins { " for admins" } else { "" }}\n{goals}"
}
