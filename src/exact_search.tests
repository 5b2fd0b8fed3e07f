import random
import ./puzzles { cost_from, cost_of, exact_answer, route_in, solvable_puzzle }
import ./trees

test "in a large tree, the exact search finds the best route" (seed: u64) {
  var rng = random.new(seed)
  app = trees.random_app(edit rng, 25, 75)
  job = trees.random_job(edit rng, app, 4)
  route = route_in(exact_answer(solvable_puzzle(app, job)))
  expect cost_of(route, app, job) == cost_from(trees.least_cost(app, job))
}
