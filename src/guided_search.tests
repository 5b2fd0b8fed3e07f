import random
import ./mazes
import ./model { App, Job }
import ./puzzles {
  ample_effort, cost_from, cost_of, greedy_answer, high_cost, puzzle_of, route_in, small_effort,
  solvable_puzzle, written_puzzle,
}
import ./samples { labels_of, words_of }
import ./trees

// Whatever it has to beat, the guided search finds the best route if that costs less, and else
// none.
fn expect_best_below(app: App, job: Job) {
  puzzle = puzzle_of(app, job) else return
  least = app.least_cost(job).map(cost_from) else {
    expect best_below(high_cost, puzzle, ample_effort) is none
    return
  }

  expect best_below(least, puzzle, ample_effort) is none
  one_more_step = Cost { ..least, steps: least.steps + 1 }
  one_more_change = Cost { other_changes: least.other_changes + 1, steps: 0 }
  for to_beat in [one_more_step, one_more_change, high_cost] {
    best = best_below(to_beat, puzzle, ample_effort) else panic("the model found a route")
    expect cost_of(best, app, job) == least
  }
}

test "in any map, the guided search's estimates never hide the best route" (seed: u64) {
  var rng = random.new(seed)
  for (app, job) in mazes.random_cases(edit rng, 100) { expect_best_below(app, job) }
}

test "the guided search finds the best route despite nested dialogs, shared controls or tolls" (
  seed: u64,
) {
  var rng = random.new(seed)
  for _ in 0..3 {
    tree = trees.random_app(edit rng, 4, 3)
    job = trees.random_job(edit rng, tree, 3)
    expect_best_below(mazes.with_discards(edit rng, trees.with_nested_dialogs(tree)), job)
    expect_best_below(trees.with_tolls(edit rng, tree), job)
    (app, toolbar_job) = mazes.random_case_with_toolbar(edit rng)
    expect_best_below(app, toolbar_job)
  }
}

test "an improved route costs less, and still needs each other setting that it changes" (
  seed: u64,
) {
  var rng = random.new(seed)
  for _ in 0..5 {
    (app, job) = trees.random_case_with_tolls(edit rng)
    puzzle = solvable_puzzle(app, job)
    greedy = route_in(greedy_answer(puzzle))
    cost = cost_of(greedy, app, job)
    better = cheaper_route(greedy, cost, puzzle, ample_effort) else continue
    expect cost_of(better, app, job) < cost
    expect app.needless_changes(job, words_of(better.steps)) == []
  }
}

test "a greedy route isn't traded for one with fewer changes that changes a second setting" {
  screens = """
    screen "Home"
      button "Short" sets tips to off opens "Skipped"
      button "Long" sets view to list opens "List"
    screen "Skipped"
      button "Done" sets view to list opens "Options"
    screen "List"
      button "Next" sets view to grid opens "Grid"
    screen "Grid"
      button "Finish" sets view to list opens "Options"
    screen "Options"
      switch "Macros" sets macros
    """

  puzzle = written_puzzle(screens, "macros on")
  greedy = route_in(greedy_answer(puzzle, small_effort))
  expect labels_of(greedy.steps) == "Long Next Finish Macros"
  cost = Cost { other_changes: 3, steps: 4 }
  expect best_below(cost, puzzle, small_effort)?.steps.size == 3
  expect cheaper_route(greedy, cost, puzzle, small_effort) is none
}
