import random
import ./mazes
import ./model { App, Job }
import ./samples { checklist, task_of, version_of, words_of }
import ./trees

// The route's labels, with + or - after a switch that's turned on or off.
pub fn route_for(screens: Str, goals: Str, audience: task_list.Audience = :staff) -> Text {
  steps = find_route(version_of(screens), task_of(goals, audience)) catch NoRoute(e) {
    return e.reason()
  }

  steps
    .map(step => match step.gesture {
      :turn_on => "{step.label}+"
      :turn_off => "{step.label}-"
      else => step.label
    })
    .join(" ")
}

test "a hidden control is revealed first, even from another screen" {
  screens = """
    screen "Home"
      button "Labs" opens "Labs"
      switch "Trace" sets trace when developer is on
    screen "Labs"
      switch "Developer" sets developer
      button "Back" opens "Home"
    """

  expect route_for(screens, "trace on") == "Labs Developer+ Back Trace+"
  expect route_for(screens, "developer off, trace on")
    == "Labs Developer+ Back Trace+ Labs Developer-"
  expect route_for("assume developer is on\n{screens}", "trace on") == "Trace+"
  expect route_for("assume trace is on\n{screens}", "trace on") == ""
}

test "staff go the long way round an administrator's screen" {
  screens = """
    screen "Home"
      button "Console" opens "Console"
      button "File" opens "File"
    screen "Console" for admins
      switch "Sync" sets sync
      switch "Audit" sets audit
    screen "File"
      button "Options" opens "Options"
    screen "Options"
      switch "Sync" sets sync
    """

  expect route_for(screens, "sync on") == "File Options Sync+"
  expect route_for(screens, "sync on", :admins) == "Console Sync+"
  expect route_for(screens, "audit on") == NoRoute.admins_only.reason()
}

test "staff have no route if the first screen is an administrator's" {
  expect route_for("screen \"Home\" for admins\nswitch \"A\" sets a", "a on")
    == NoRoute.admins_only.reason()
}

test "changes are saved once, before leaving their screen" {
  screens = """
    screen "Dialog"
      switch "A" sets a
      switch "B" sets b
      button "Cancel" opens "Home"
      button "OK" saves opens "Home"
    screen "Home"
      switch "C" sets c
    """

  expect route_for(screens, "a on, b off") == "A+ B- OK"
  expect route_for(screens, "c on, a on") == "A+ OK C+"
}

test "a wizard whose Finish is out of reach has no route, however long the task" {
  (switches, goals) = checklist(each(1, 30))
  screens = """
    screen "Home"
      {switches}
      button "Set up" opens "First"
    screen "First" in "Wizard"
      switch "A" sets a
      button "Cancel" opens "Home"
    screen "Last" in "Wizard"
      button "Finish" saves opens "Home"
    """

  expect route_for(screens, "{goals}, a on") == NoRoute.no_order.reason()
}

test "a shortcut isn't worth changing a setting that the task doesn't list" {
  screens = """
    screen "Home"
      switch "Protection" sets protection
      switch "Macros" sets macros when protection is off
      button "File" opens "File"
    screen "File"
      button "Options" opens "Options"
    screen "Options"
      switch "Macros" sets macros
    """

  expect route_for(screens, "macros on") == "File Options Macros+"
}

test "a long checklist is no reason to change a setting that the task doesn't list" {
  (switches, goals) = checklist(14)
  screens = """
    screen "Home"
      {switches}
      button "Options" opens "Options"
      button "Unprotect" sets protection to off opens "Unprotected"
    screen "Options"
      switch "Macros" sets macros
      switch "Scripts" sets scripts
    screen "Unprotected"
      switch "Allow macros" sets macros
      switch "Allow scripts" sets scripts
    """

  expect route_for(screens, "{goals}, macros on, scripts on").ends_with("Options Macros+ Scripts+")
}

test "a click that leaves a setting as it is doesn't count as changing it" {
  screens = """
    assume view is list
    screen "Home"
      switch "Protection" sets protection
      switch "Macros" sets macros when protection is off
      button "File" sets view to list opens "File"
    screen "File"
      button "Options" sets view to list opens "Options"
    screen "Options"
      switch "Macros" sets macros
    """

  expect route_for(screens, "macros on") == "File Options Macros+"
}

test "settings are made in the task's order, whatever the map's" {
  switches =
    each("switch \"A\" sets a\nswitch \"B\" sets b", "switch \"B\" sets b\nswitch \"A\" sets a")
  expect route_for("screen \"Home\"\n{switches}", "a on, b on") == "A+ B+"
  expect route_for("screen \"Home\"\n{switches}", "b on, a on") == "B+ A+"
}

// Three switches, each of which shows only when the one before is on.
fn chain(n: Int) -> Text {
  """
    switch "A{n}" sets a{n}
    switch "B{n}" sets b{n} when a{n} is on
    switch "C{n}" sets c{n} when b{n} is on
    """
}

test "a task of seven settings that other switches reveal gets no detour" {
  screens = """
    screen "Home"
      button "Settings" opens "Settings"
      {List.filled_by(6, at => chain(at + 2)).join("\n")}
    screen "Settings"
      button "Back" opens "Home"
      button "Advanced" opens "Advanced"
    screen "Advanced"
      button "Back" opens "Settings"
      {chain(1)}
    """

  steps = route_for(screens, List.filled_by(7, at => "c{at + 1} on").join(","))
  expect steps.words().count() == 23 and steps.ends_with(" Settings Advanced A1+ B1+ C1+")
  expect steps.words().filter(step => step.starts_with("C")).join(" ")
    == "C2+ C3+ C4+ C5+ C6+ C7+ C1+"
}

test "two switches that hide each other can't both be turned on" {
  screens = "screen \"Home\"\nswitch \"A\" sets a when b is off\nswitch \"B\" sets b when a is off"
  expect route_for("assume a is off\n{screens}", "a on, b off") == "B- A+"
  expect route_for("assume a is off\n{screens}", "a on, b on") == NoRoute.no_order.reason()
}

pub const sign_in = """
  screen "Home"
    box "Name" sets name
    switch "Remember" sets remember when name is filled
    switch "Guest" sets guest when name is empty
    button "Save" saves
  """

test "typing fills a box, and is saved like any other change" {
  expect route_for(sign_in, "remember on, name?") == "Name Remember+ Save"
  expect route_for("assume name is empty\n{sign_in}", "name?, guest on") == "Guest+ Name Save"
}

test "a box that's assumed to be filled is still typed in, but nothing waits for that" {
  screens = "assume name is filled\n{sign_in}"
  expect route_for(screens, "name?") == "Name Save"
  expect route_for(screens, "name?, remember on") == "Name Remember+ Save"
  expect route_for(screens, "remember on, name?") == "Remember+ Name Save"
  expect route_for(screens, "name filled") == ""
}

test "a listed box gets only what the task says" {
  expect route_for(sign_in, "name?, guest on")
    == "no control that sets `guest` to `on` can be reached"
  expect route_for(sign_in, "name empty, remember on")
    == "no control that sets `remember` to `on` can be reached"
  expect route_for(sign_in, "name filled") == "the task doesn't say what to type for `name`"
  expect route_for(sign_in, "name on") == "no control sets `name` to `on`"
}

test "a listed box isn't given the words that the map asks for" {
  screens = sign_in.replace("sets name", "sets name asks \"any name\"")
  expect route_for(screens, "remember on") == "Name Remember+ Save"
  expect route_for(screens, "name empty, remember on")
    == "no control that sets `remember` to `on` can be reached"
  expect route_for(screens, "name filled") == "the task doesn't say what to type for `name`"
}

test "a shortcut isn't worth typing in an unlisted box, however long the task" {
  (switches, goals) = checklist(each(1, 30))
  screens = """
    screen "Home"
      {switches}
      box "Password" sets password asks "your password"
      button "Quick" opens "Options" when password is filled
      button "File" opens "File"
    screen "File"
      button "More" opens "More"
    screen "More"
      button "Options" opens "Options"
    screen "Options"
      switch "Macros" sets macros
    """

  expect route_for(screens, "{goals}, macros on").ends_with("+ File More Options Macros+")
}

test "a route works for every reader, is found if there's one, and can't be bettered" (seed: u64) {
  var rng = random.new(seed)
  for (app, job) in mazes.random_cases(edit rng, 100) {
    (version, task) = samples.parsed(app, job)

    found: List<Action>? = find_route(version, task) catch _ { none }
    if found is some(steps) {
      cost = app.follow(job, words_of(steps))
      expect cost is not none and cost == app.least_cost(job)
    } else {
      expect app.least_cost(job) is none
    }
  }
}

fn cost_of_route(app: App, job: Job) -> model.Cost? {
  (version, task) = samples.parsed(app, job)
  app.follow(job, words_of(find_route(version, task)))
}

test "in a tree, a dozen settings get the best route, whatever reveals them" (seed: u64) {
  var rng = random.new(seed)
  page_count = [3, 6, 12, 25, 25][rng.below(5)]
  var app = trees.random_app(edit rng, page_count, 0)
  (goal_count, depth) = (rng.between(5, 12), rng.below(4))
  job = trees.add_hidden_goals(edit rng, edit app, goal_count, depth)
  expect cost_of_route(app, job) == trees.least_cost(app, job)
}

test "the longest tasks that README.md promises the best route for get it" {
  var rng = random.new(each(1, 2, 3))
  (page_count, goal_count) = each((25, 12), (100, 12), (300, 10))
  var app = trees.random_app(edit rng, page_count, 0)
  job = trees.add_hidden_goals(edit rng, edit app, goal_count, 3)
  expect cost_of_route(app, job) == trees.least_cost(app, job)
}

test "seven settings get the best route when one has a second control, behind another switch" {
  var rng = random.new(1)
  for _ in 0..10 {
    var app = trees.random_app(edit rng, 25, 0)
    var job = trees.add_hidden_goals(edit rng, edit app, 6, 1)
    sets = model.Position { setting: app.values.size, value: :on }
    app.values.push([:on, :off])
    job.goals.push(sets)

    // A route uses just one of them, so the best is the better of those in two simpler trees.
    var costs = List<model.Cost>(), with_both = copy app
    for at in rng.sample(List.filled_by(25, at => at), 2) {
      reveals = model.Position { setting: with_both.values.size, value: :on }
      controls: List<model.Control> = [
        model.Control { label: "Reveal", kind: :switch(reveals) },
        model.Control { label: "Either", kind: :switch(sets), shown_when: [reveals] },
      ]

      with_both.values.push([:on, :off])
      with_both.pages[at].controls.extend(controls)
      var with_one = copy app
      with_one.pages[at].controls.extend(controls)
      costs.push(trees.least_cost(with_one, job))
    }

    expect cost_of_route(with_both, job) == costs.min()
  }
}

test "in 50 trees of 25 screens, seven settings behind a switch each get the best route" {
  var rng = random.new(1), too_long = 0
  for _ in 0..50 {
    var app = trees.random_app(edit rng, 25, 0)
    for edit page in app.pages { page.controls.retain(control => control.label != "Save") }
    job = trees.add_hidden_goals(edit rng, edit app, 7, 1)
    if cost_of_route(app, job) != trees.least_cost(app, job) { too_long += 1 }
  }

  expect too_long == 0
}

fn expect_same_with_hints(edit rng: random.Rng, app: App, job: Job) {
  hinted = mazes.with_hints(edit rng, app)
  (plain_version, task) = samples.parsed(app, job)
  (version, _) = samples.parsed(hinted, job)
  plain_steps = find_route(plain_version, task) catch reason {
    _ = find_route(version, task) catch hinted_reason {
      expect hinted_reason == reason
      return
    }

    panic("`where` lines gave the task a route")
  }

  steps = find_route(version, task)
  expect steps.map(step => Action { ..step, location: none }) == plain_steps
  expect hinted.follow(job, words_of(steps)) is not none
}

test "`where` lines change neither a route nor the reason for having none" (seed: u64) {
  var rng = random.new(seed)
  for (app, job) in mazes.random_cases(edit rng, 100) { expect_same_with_hints(edit rng, app, job) }
}

test "`where` lines change no route or reason where several screens have the same controls" (
  seed: u64,
) {
  var rng = random.new(seed)
  for _ in 0..100 {
    (app, job) = mazes.random_case_with_toolbar(edit rng)
    expect_same_with_hints(edit rng, app, job)
  }
}

test "the drawn cases have every kind of step in a box, and every way for a box to stop a route" {
  var rng = random.new(1), outcomes = List<Text>()
  for _ in 0..2000 {
    (app, job) = mazes.random_case(edit rng, has_boxes: true)
    (version, task) = samples.parsed(app, job)
    steps = find_route(version, task) catch reason {
      outcomes.push(reason.reason())
      continue
    }

    outcomes.extend(words_of(steps))
  }

  kind = each(
    "type `",
    "type your",
    "type any",
    "Delete",
    "be filled",
    "be emptied",
    "no box",
    "what to type",
  )
  expect outcomes.count(text => text.contains(kind)) >= 10
}
