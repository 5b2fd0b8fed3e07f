import random
import ./mazes
import ./samples { task_of, version_of }
import ./wording

test "the greedy search finds a working route whenever there's one" (seed: u64) {
  var rng = random.new(seed)
  for _ in 0..50 {
    app = mazes.random_app(edit rng)
    job = mazes.random_job(edit rng)
    (version, task) = samples.parsed(app, job)

    puzzle = moves.puzzle_for(version, task) else continue
    answer = search(puzzle, Reach(puzzle), :greedy, 1_000_000_000)
    if answer is :found(steps) {
      expect app.follow(job, steps.map(step => wording.step(step))) is not none
    } else {
      expect answer is :impossible and app.least_cost(job) is none
    }
  }
}

// Thirty switches that a master switch reveals, and two that hide each other.
fn checklist(more_goals: Str) -> Puzzle {
  var screens = """
    screen "Home"
      switch "Master" sets master
      switch "A" sets a when b is off
      switch "B" sets b when a is off
      button "No A" sets a to off
    """

  for n in 0..30 { screens.add("\nswitch \"S{n}\" sets s{n} when master is on") }
  goals = List.filled_by(30, n => "s{n} on").join(",")
  moves.puzzle_for(version_of(screens), task_of(goals + more_goals)) else panic("Home is for staff")
}

test "a long checklist is too much for the exact search, but easy for the greedy one" {
  puzzle = checklist("")
  expect search(puzzle, Reach(puzzle), :exact, 1_000_000) is :gave_up
  :found(steps) = search(puzzle, Reach(puzzle), :greedy, 1_000_000) else panic("no route")
  expect steps.map(step => step.label) == ["Master"] + List.filled_by(30, n => "S{n}")
}

test "the greedy search soon sees that a long checklist has a conflict" {
  puzzle = checklist(", a on, b on")
  expect search(puzzle, Reach(puzzle), :greedy, 1_000_000) is :impossible
}
