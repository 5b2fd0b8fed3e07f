import random
import ./mazes
import ./model { App, Job }
import ./moves { Cost }
import ./puzzles {
  cost_from, cost_of, exact_answer, greedy_answer, puzzle_of, route_in, small_effort,
  solvable_puzzle, written_puzzle,
}
import ./samples { checklist, labels_of, words_of }
import ./trees

test "the greedy search finds a working route whenever there's one" (seed: u64) {
  var rng = random.new(seed)
  for (app, job) in mazes.random_cases(edit rng, 100) {
    puzzle = puzzle_of(app, job) else continue
    answer = greedy_answer(puzzle)
    if answer is :found(route) {
      expect app.walk(job, words_of(route.steps))?.idle_steps == 0
    } else {
      expect answer is :impossible and app.least_cost(job) is none
    }
  }
}

test "the greedy search doesn't make a setting that an earlier step has made" {
  screens = """
    screen "Setup"
      switch "Terms" sets terms
      button "Finish" sets tips to off saves
      button "Next" opens "Options" when terms is on
    screen "Options"
      switch "Tips" sets tips
      switch "Labs" sets labs when tips is off
      switch "Trace" sets trace when labs is on
    """

  puzzle = written_puzzle(screens, "trace on, tips off")
  route = route_in(greedy_answer(puzzle, small_effort))
  expect labels_of(route.steps) == "Terms Finish Next Labs Trace"
}

fn greedy_cost(app: App, job: Job) -> Cost {
  cost_of(route_in(greedy_answer(solvable_puzzle(app, job))), app, job)
}

test "in a large tree, the greedy search changes only the other settings that it has to" (
  seed: u64,
) {
  var rng = random.new(seed)
  app = trees.random_app(edit rng, 25, 75)
  job = trees.random_job(edit rng, app, 12)
  cost = greedy_cost(app, job)
  expect cost.other_changes == cost_from(trees.least_cost(app, job)).other_changes
  expect greedy_cost(trees.with_costly_shortcuts(edit rng, app), job) == cost
}

test "the greedy search changes no other setting if the job can be done without" (seed: u64) {
  var rng = random.new(seed)
  app = trees.random_app(edit rng, 6, 16)
  job = trees.random_job(edit rng, app, 16)  // It lists all the settings that reveal a control.
  tempting = trees.with_costly_twins(edit rng, trees.with_costly_shortcuts(edit rng, app))
  expect greedy_cost(tempting, job).other_changes == 0
}

test "in any map, a greedy route needs each other setting that it changes" (seed: u64) {
  var rng = random.new(seed)
  for (app, job) in mazes.random_cases(edit rng, 100) {
    puzzle = puzzle_of(app, job) else continue
    :found(route) = greedy_answer(puzzle) else continue
    expect app.needless_changes(job, words_of(route.steps)) == []
  }
}

test "where most buttons change a setting, a greedy route needs each that it changes" (seed: u64) {
  var rng = random.new(seed)
  for _ in 0..5 {
    (app, job) = trees.random_case_with_tolls(edit rng)
    route = route_in(greedy_answer(solvable_puzzle(app, job)))
    expect app.needless_changes(job, words_of(route.steps)) == []
  }
}

// How some greedy routes compare with the best ones.
data Shortfall { percent_in_all: Int, percent_at_worst: Int, avoidable_changes: Int }

fn shortfall(costs: [(Cost, Cost)]) -> Shortfall {
  percents = costs.map(((greedy, best)) => (100 * greedy.steps).ceil_div(best.steps))
  Shortfall {
    percent_in_all: (100 * costs.sum(((greedy, _)) => greedy.steps)).ceil_div(
      costs.sum(((_, best)) => best.steps)
    ),
    percent_at_worst: percents.max() else panic("there are no routes"),
    avoidable_changes: costs.sum(((greedy, best)) => greedy.other_changes - best.other_changes),
  }
}

// A greedy route has no tight limit that holds for every map. So these two tests draw the same maps
// each time, and hold the search to the figures that README.md gives for them.
test "in large trees, greedy routes are little longer than the best" {
  var rng = random.new(1), costs = List<(Cost, Cost)>()
  for _ in 0..500 {
    app = trees.random_app(edit rng, 25, 75)
    job = trees.random_job(edit rng, app, 12)
    costs.push((greedy_cost(app, job), cost_from(trees.least_cost(app, job))))
  }

  found = shortfall(costs)
  expect found.percent_in_all <= 109 and found.percent_at_worst <= 128
}

test "in small tangled maps, greedy routes are seldom worse than the best" {
  var rng = random.new(1), costs = List<(Cost, Cost)>()
  while costs.size < 1000 {
    app = mazes.random_app_without_dialogs(edit rng)
    job = mazes.random_job(edit rng)
    if app.least_cost(job).map(cost_from) is some(best) and best.steps > 1 {
      costs.push((greedy_cost(app, job), best))
    }
  }

  found = shortfall(costs)
  expect found.percent_in_all <= 103 and found.percent_at_worst <= 234
  expect found.avoidable_changes <= 4
}

// Thirty switches that a master switch reveals, and two that hide each other.
fn long_checklist(more_goals: Str) -> Puzzle {
  (switches, goals) = checklist(30, "when master is on")
  screens = """
    screen "Home"
      switch "Master" sets master
      switch "A" sets a when b is off
      switch "B" sets b when a is off
      button "No A" sets a to off
      {switches}
    """

  written_puzzle(screens, goals + more_goals)
}

test "a long checklist is too much for the exact search, but easy for the greedy one" {
  puzzle = long_checklist("")
  expect exact_answer(puzzle, small_effort) is :gave_up
  route = route_in(greedy_answer(puzzle, small_effort))
  expect labels_of(route.steps) == "Master {List.filled_by(30, n => "S{n}").join(" ")}"
}

test "the greedy search soon sees that a long checklist has a conflict" {
  puzzle = long_checklist(", a on, b on")
  expect greedy_answer(puzzle, small_effort) is :impossible
}

test "a change stays if the search for a way round it gives up, and later ones still go" {
  // Without Unlock, the way in takes millions of steps: each ring shows only while the one before
  // it is on, and all earlier ones are off.
  var screens = "screen \"Rings\"\nswitch \"R0\" sets r0\n", goals = "macros on, scripts on"
  for n in 1..24 {
    earlier = List.filled_by(n - 1, at => " and r{at} is off").join("")
    screens.add("switch \"R{n}\" sets r{n} when r{n - 1} is on{earlier}\n")
  }

  for n in 0..24 {
    screens.add("assume r{n} is off\n")
    goals.add(", r{n} off")
  }

  screens.add("""
    button "Unlock" sets lock to off opens "Setup"
    button "Solved" sets r23 to off opens "Setup" when r23 is on
    screen "Setup"
      button "Options" opens "Options"
      button "Unprotect" sets protection to off opens "Unprotected"
    screen "Options"
      switch "Macros" sets macros
      switch "Scripts" sets scripts
    screen "Unprotected"
      switch "Allow macros" sets macros
      switch "Allow scripts" sets scripts
    """)

  puzzle = written_puzzle(screens, goals)
  first = route_in(search(puzzle, Reach(puzzle), small_effort))
  expect first.changed.keys() == ["lock", "protection"]
  expect search_changing_only(["protection"], puzzle, small_effort) is :gave_up

  route = route_in(greedy_answer(puzzle, small_effort))
  expect labels_of(route.steps) == "Unlock Options Macros Scripts"
}
