import random
import ./mazes
import ./model { App, Cost, Job }
import ./samples { task_of, version_of }
import ./screens { Version }
import ./task_list { Task }
import ./trees
import ./wording

// The planner doesn't search a version that lacks a box to type in.
fn puzzle_of(version: Version, task: Task) -> Puzzle? {
  if task.entries.any((setting, _) => not version.has_box_for(setting)) { return none }
  moves.puzzle_for(version, task)
}

test "the greedy search finds a working route whenever there's one" (seed: u64) {
  var rng = random.new(seed)
  for round in 0..100 {
    (app, job) = mazes.random_case(edit rng, has_boxes: round % 2 == 1)
    (version, task) = samples.parsed(app, job)

    puzzle = puzzle_of(version, task) else continue
    answer = search(puzzle, Reach(puzzle), :greedy, 1_000_000_000)
    if answer is :found(route) {
      expect app.walk(job, route.steps.map(step => wording.step(step)))?.idle_steps == 0
    } else {
      expect answer is :impossible and app.least_cost(job) is none
    }
  }
}

test "the greedy search doesn't make a setting that an earlier step has made" {
  version = version_of("""
    screen "Setup"
      switch "Terms" sets terms
      button "Finish" sets tips to off saves
      button "Next" opens "Options" when terms is on
    screen "Options"
      switch "Tips" sets tips
      switch "Labs" sets labs when tips is off
      switch "Trace" sets trace when labs is on
    """)

  puzzle = moves.puzzle_for(version, task_of("trace on, tips off")) else panic("it's for staff")
  :found(route) = search(puzzle, Reach(puzzle), :greedy, 1_000_000) else panic("no route")
  expect route.steps.map(step => step.label) == ["Terms", "Finish", "Next", "Labs", "Trace"]
}

// The words of the route that a search finds, if it finds one.
fn route_by(strategy: Strategy, app: App, job: Job) -> List<Text>? {
  (version, task) = samples.parsed(app, job)
  puzzle = try puzzle_of(version, task)
  :found(route) = search(puzzle, Reach(puzzle), strategy, 1_000_000_000) else return none
  route.steps.map(step => wording.step(step))
}

fn cost_by(strategy: Strategy, app: App, job: Job) -> Cost? {
  app.follow(job, try route_by(strategy, app, job)) else panic("the route doesn't do the job")
}

test "in a large tree, the exact search finds the best route" (seed: u64) {
  var rng = random.new(seed)
  app = trees.random_app(edit rng, 25, 75)
  job = trees.random_job(edit rng, app, 4)
  expect cost_by(:exact, app, job) == trees.least_cost(app, job)
}

test "in a large tree, the greedy search changes only the other settings that it has to" (
  seed: u64,
) {
  var rng = random.new(seed)
  app = trees.random_app(edit rng, 25, 75)
  job = trees.random_job(edit rng, app, 12)
  cost = cost_by(:greedy, app, job)
  expect cost is some((changes, _)) and changes == trees.least_cost(app, job).0
  expect cost_by(:greedy, trees.with_costly_shortcuts(edit rng, app), job) == cost
}

test "the greedy search changes no other setting if the job can be done without" (seed: u64) {
  var rng = random.new(seed)
  app = trees.random_app(edit rng, 6, 16)
  job = trees.random_job(edit rng, app, 16)  // It lists all the settings that reveal a control.
  tempting = trees.with_costly_twins(edit rng, trees.with_costly_shortcuts(edit rng, app))
  expect cost_by(:greedy, tempting, job) is some((0, _))
}

test "in any map, a greedy route needs each other setting that it changes" (seed: u64) {
  var rng = random.new(seed)
  for round in 0..100 {
    (app, job) = mazes.random_case(edit rng, has_boxes: round % 2 == 1)
    if route_by(:greedy, app, job) is some(route) { expect app.needless_changes(job, route) == [] }
  }
}

test "where most buttons change a setting, a greedy route needs each that it changes" (seed: u64) {
  var rng = random.new(seed)
  for _ in 0..5 {
    tree = trees.random_app(edit rng, 4, 3)
    job = trees.random_job(edit rng, tree, 3)
    app = trees.with_tolls(edit rng, tree)
    route = route_by(:greedy, app, job) else panic("a tree has a route for any job")
    expect app.needless_changes(job, route) == []
  }
}

// Whatever it has to beat, the guided search finds the best route if that costs less, and else
// none.
fn expect_best_below(app: App, job: Job) {
  (version, task) = samples.parsed(app, job)
  puzzle = puzzle_of(version, task) else return
  least = app.least_cost(job) else {
    expect best_below((100, 100), puzzle, 1_000_000_000) is none
    return
  }

  expect best_below(least, puzzle, 1_000_000_000) is none
  for to_beat in [(least.0, least.1 + 1), (least.0 + 1, 0), (100, 100)] {
    best = best_below(to_beat, puzzle, 1_000_000_000) else panic("the model found a route")
    expect app.follow(job, best.steps.map(step => wording.step(step))) == least
  }
}

test "in any map, the guided search's estimates never hide the best route" (seed: u64) {
  var rng = random.new(seed)
  for round in 0..100 {
    (app, job) = mazes.random_case(edit rng, has_boxes: round % 2 == 1)
    expect_best_below(app, job)
  }
}

test "nor do they with dialogs inside others, shared controls or buttons that change settings" (
  seed: u64,
) {
  var rng = random.new(seed)
  for _ in 0..3 {
    tree = trees.random_app(edit rng, 4, 3)
    job = trees.random_job(edit rng, tree, 3)
    expect_best_below(mazes.with_discards(edit rng, trees.with_nested_dialogs(tree)), job)
    expect_best_below(trees.with_tolls(edit rng, tree), job)
    (app, toolbar_job) = mazes.random_case_with_toolbar(edit rng)
    expect_best_below(app, toolbar_job)
  }
}

test "an improved route costs less, and still needs each other setting that it changes" (
  seed: u64,
) {
  var rng = random.new(seed)
  for _ in 0..5 {
    tree = trees.random_app(edit rng, 4, 3)
    job = trees.random_job(edit rng, tree, 3)
    app = trees.with_tolls(edit rng, tree)
    (version, task) = samples.parsed(app, job)
    puzzle = puzzle_of(version, task) else panic("it's for staff")
    :found(greedy) = search(puzzle, Reach(puzzle), :greedy, 1_000_000_000) else panic("no route")
    cost = app.follow(job, greedy.steps.map(step => wording.step(step))) else panic("it works")
    better = improve(greedy, cost, puzzle, 1_000_000_000) else continue
    words = better.steps.map(step => wording.step(step))
    expect app.follow(job, words) is some(less) and less < cost
    expect app.needless_changes(job, words) == []
  }
}

test "a greedy route isn't traded for one with fewer changes that changes a second setting" {
  version = version_of("""
    screen "Home"
      button "Short" sets tips to off opens "Skipped"
      button "Long" sets view to list opens "List"
    screen "Skipped"
      button "Done" sets view to list opens "Options"
    screen "List"
      button "Next" sets view to grid opens "Grid"
    screen "Grid"
      button "Finish" sets view to list opens "Options"
    screen "Options"
      switch "Macros" sets macros
    """)

  puzzle = moves.puzzle_for(version, task_of("macros on")) else panic("it's for staff")
  :found(greedy) = search(puzzle, Reach(puzzle), :greedy, 1_000_000) else panic("no route")
  expect greedy.steps.map(step => step.label) == ["Long", "Next", "Finish", "Macros"]
  expect best_below((3, 4), puzzle, 1_000_000)?.steps.size == 3
  expect improve(greedy, (3, 4), puzzle, 1_000_000) is none
}

// How some greedy routes compare with the best ones.
data Shortfall { percent_in_all: Int, percent_at_worst: Int, avoidable_changes: Int }

fn shortfall(costs: [(Cost, Cost)]) -> Shortfall {
  percents = costs.map(((greedy, best)) => (100 * greedy.1).ceil_div(best.1))
  Shortfall {
    percent_in_all: (100 * costs.sum(((greedy, _)) => greedy.1)).ceil_div(
      costs.sum(((_, best)) => best.1)
    ),
    percent_at_worst: percents.max() else panic("there are no routes"),
    avoidable_changes: costs.sum(((greedy, best)) => greedy.0 - best.0),
  }
}

// A greedy route has no tight limit that holds for every map. So these two tests draw the same maps
// each time, and hold the search to the figures that README.md gives for them.
test "in large trees, greedy routes are little longer than the best" {
  var rng = random.new(1), costs = List<(Cost, Cost)>()
  for _ in 0..500 {
    app = trees.random_app(edit rng, 25, 75)
    job = trees.random_job(edit rng, app, 12)
    greedy = cost_by(:greedy, app, job) else panic("a tree has a route for any job")
    costs.push((greedy, trees.least_cost(app, job)))
  }

  found = shortfall(costs)
  expect found.percent_in_all <= 109 and found.percent_at_worst <= 128
}

test "in small tangled maps, greedy routes are seldom worse than the best" {
  var rng = random.new(1), costs = List<(Cost, Cost)>()
  while costs.size < 1000 {
    app = mazes.random_app_without_dialogs(edit rng)
    job = mazes.random_job(edit rng)
    if app.least_cost(job) is some(best) and best.1 > 1 {
      costs.push((cost_by(:greedy, app, job) else panic("the model found a route"), best))
    }
  }

  found = shortfall(costs)
  expect found.percent_in_all <= 103 and found.percent_at_worst <= 234
  expect found.avoidable_changes <= 4
}

// Thirty switches that a master switch reveals, and two that hide each other.
fn checklist(more_goals: Str) -> Puzzle {
  var screens = """
    screen "Home"
      switch "Master" sets master
      switch "A" sets a when b is off
      switch "B" sets b when a is off
      button "No A" sets a to off
    """

  for n in 0..30 { screens.add("\nswitch \"S{n}\" sets s{n} when master is on") }
  goals = List.filled_by(30, n => "s{n} on").join(",")
  moves.puzzle_for(version_of(screens), task_of(goals + more_goals)) else panic("Home is for staff")
}

test "a long checklist is too much for the exact search, but easy for the greedy one" {
  puzzle = checklist("")
  expect search(puzzle, Reach(puzzle), :exact, 1_000_000) is :gave_up
  :found(route) = search(puzzle, Reach(puzzle), :greedy, 1_000_000) else panic("no route")
  expect route.steps.map(step => step.label) == ["Master"] + List.filled_by(30, n => "S{n}")
}

test "the greedy search soon sees that a long checklist has a conflict" {
  puzzle = checklist(", a on, b on")
  expect search(puzzle, Reach(puzzle), :greedy, 1_000_000) is :impossible
}

test "a change stays if the search for a way round it gives up, and later ones still go" {
  // Without Unlock, the way in takes millions of steps: each ring shows only while the one before
  // it is on, and all earlier ones are off.
  var screens = "screen \"Rings\"\nswitch \"R0\" sets r0\n", goals = "macros on, scripts on"
  for n in 1..24 {
    earlier = List.filled_by(n - 1, at => " and r{at} is off").join("")
    screens.add("switch \"R{n}\" sets r{n} when r{n - 1} is on{earlier}\n")
  }

  for n in 0..24 {
    screens.add("assume r{n} is off\n")
    goals.add(", r{n} off")
  }

  screens.add("""
    button "Unlock" sets lock to off opens "Setup"
    button "Solved" sets r23 to off opens "Setup" when r23 is on
    screen "Setup"
      button "Options" opens "Options"
      button "Unprotect" sets protection to off opens "Unprotected"
    screen "Options"
      switch "Macros" sets macros
      switch "Scripts" sets scripts
    screen "Unprotected"
      switch "Allow macros" sets macros
      switch "Allow scripts" sets scripts
    """)

  puzzle = moves.puzzle_for(version_of(screens), task_of(goals)) else panic("it's for staff")
  :found(first) = work_backward(puzzle, Reach(puzzle), :greedy, 1_000_000) else panic("no route")
  expect first.changed.keys() == ["lock", "protection"]
  expect search_changing_only(["protection"], puzzle, 1_000_000) is :gave_up

  :found(route) = search(puzzle, Reach(puzzle), :greedy, 1_000_000) else panic("no route")
  expect route.steps.map(step => step.label) == ["Unlock", "Options", "Macros", "Scripts"]
}
