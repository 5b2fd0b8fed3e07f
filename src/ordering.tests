import random
import ./guided_search
import ./mazes
import ./model { App, Change, Job, Position, Walk }
import ./planner
import ./puzzles { ample_effort, greedy_answer, high_cost, route_in, solvable_puzzle }
import ./samples { labels_of, task_of, version_of, words_of }
import ./trees

const options = """
  screen "Home"
    switch "Sounds" sets sounds
    switch "Volume" sets volume when sounds is on
    switch "Sync" sets sync
    switch "Advanced" sets advanced when sync is on
    switch "Photos" sets photos when advanced is on
  """

fn labels_for(goals: Str) -> Text {
  labels_of(planner.find_route(version_of(options), task_of(goals)))
}

test labels_for {
  "sounds on, sync on, photos on" => "Sounds Sync Advanced Photos"
  "volume on, sync on, photos on" => "Sounds Volume Sync Advanced Photos"
  "photos on, sync on, sounds on" => "Sync Advanced Photos Sounds"
}

test "a step that's moved brings along the one that reveals it" {
  version = version_of(options)
  actions = version.screens.values().flat_map(screen => screen.actions)
  steps = "Sync Advanced Sounds Volume Photos".words().filter_map(label => {
    actions.first_where(action => action.label == label and action.gesture is :turn_on)
  })

  ordered = in_task_order(version, task_of("volume on, sync on, photos on"), steps)
  expect labels_of(ordered) == "Sounds Volume Sync Advanced Photos"
}

test "a step isn't moved to where it would take one more change to another setting" {
  version = version_of("""
    assume lock is on
    screen "Home"
      switch "Lock" sets lock
      switch "A" sets a when lock is off
      switch "B" sets b
      button "More" sets lock to on opens "More" when b is on
    screen "More"
      switch "C" sets c
      button "Back" opens "Home"
    """)

  steps = planner.find_route(version, task_of("a on, b on, c on"))
  expect labels_of(steps) == "B More C Back Lock A"
}

// The change that leaves a goal met, unless it's met all along.
fn making(walk: Walk, goal: Position) -> Change? {
  walk.changes.last_where(change => change.position == goal)
}

// The pairs of goals that are made on one screen, but not in the job's order.
fn misordered(job: Job, walk: Walk) -> Set<(Position, Position)> {
  made = job.goals.filter_map(goal => making(walk, goal))
  var pairs = Set<(Position, Position)>()
  for number, second in made {
    for first in made[..number] {
      if first.page == second.page and first.step > second.step {
        pairs.add((first.position, second.position))
      }
    }
  }

  pairs
}

fn steps_for_goals(job: Job, walk: Walk) -> List<(Int, Text)?> {
  job.goals.map(goal => making(walk, goal).map(change => walk.steps[change.step]))
}

// Whether one of these other routes puts some goals in order, takes none out of it, and costs no
// more.
fn is_bettered(app: App, job: Job, steps: [Text], others: [List<Text>]) -> Bool {
  walk = app.walk(job, steps) else panic("the route doesn't do the job")
  pairs = misordered(job, walk)
  not pairs.is_empty() and others.filter_map(other => app.walk(job, other)).any(other => {
    left = misordered(job, other)
    left.size < pairs.size
      and pairs.has_all(left)
      and other.cost <= walk.cost
      and other.steps.sorted() == walk.steps.sorted()  // Two screens may have the same label.
      and steps_for_goals(job, other) == steps_for_goals(job, walk)
  })
}

// Every way to move one of the steps that make the goals.
fn with_one_goal_moved(app: App, job: Job, steps: [Text]) -> List<List<Text>> {
  walk = app.walk(job, steps) else panic("the route doesn't do the job")
  var routes = List<List<Text>>()
  for from in job.goals.filter_map(goal => making(walk, goal)?.step) {
    rest = steps[..from] + steps[from + 1..]
    for to in 0..steps.size { routes.push(rest[..to] + [steps[from]] + rest[to..]) }
  }

  routes
}

// The planner's route, and those that it could give if the exact search gave up.
fn routes_for(app: App, job: Job) -> List<List<Text>> {
  (version, task) = samples.parsed(app, job)
  best = planner.find_route(version, task) catch _ { return [] }
  puzzle = solvable_puzzle(app, job)
  greedy = route_in(greedy_answer(puzzle))
  improved = guided_search.cheaper_route(greedy, high_cost, puzzle, ample_effort)
    else panic("there's a route")
  others = [greedy, improved].map(found => in_task_order(version, task, found.steps))
  ([best] + others).map(steps => words_of(steps))
}

fn expect_no_nearer_order(app: App, job: Job) {
  for steps in routes_for(app, job) {
    expect not is_bettered(app, job, steps, app.orders_of(job, steps))
  }
}

fn expect_no_nearer_move(app: App, job: Job) {
  for steps in routes_for(app, job) {
    expect not is_bettered(app, job, steps, with_one_goal_moved(app, job, steps))
  }
}

test "in a tree of screens, no order of a route's steps is nearer to the task's" (seed: u64) {
  var rng = random.new(seed)
  for _ in 0..10 {
    app = trees.random_app(edit rng, 3, 7)
    job = trees.random_job(edit rng, app, 4)
    expect_no_nearer_order(app, job)
  }
}

test "in a tree with boxes, no order of a route's steps is nearer to the task's" (seed: u64) {
  var rng = random.new(seed)
  for _ in 0..10 {
    var app = trees.random_app(edit rng, 3, 7)
    var job = trees.random_job(edit rng, app, 4)
    trees.make_boxes(edit rng, edit app, edit job)
    expect_no_nearer_order(app, job)
  }
}

// This tries only single moves. Where a control waits for a setting on another screen, it may take
// several at once to get nearer, which README.md gives as a limit.
test "where boxes reveal controls on any screen, moving a goal's step gets no nearer" (seed: u64) {
  var rng = random.new(seed)
  for _ in 0..10 {
    tree = trees.random_app(edit rng, 2, 4)
    plain_job = trees.random_job(edit rng, tree, 3)
    app = mazes.with_boxes(edit rng, tree)
    job = mazes.with_box_goals(edit rng, plain_job, tree.values.size)

    // A list in place of a box may be set several times, which is README.md's other limit on order.
    if not app.has_box_for(tree.values.size) or not app.has_box_for(tree.values.size + 1) {
      continue
    }

    expect_no_nearer_move(app, job)
  }
}

test "in any map, moving a goal's step brings a route no nearer to the task's order" (seed: u64) {
  var rng = random.new(seed)
  for (app, job) in mazes.random_cases(edit rng, 200) { expect_no_nearer_move(app, job) }
}
