import random

// Merges routes whose steps are single words, and shows a branch as (versions: steps | …).
fn outline(routes: [Str]) -> Text {
  parts = merge(routes.map(route => route.words().map(word => Text(word))))
  parts
    .map(part => {
      if part.passages is [only] { return only.steps.join(" ") }
      branches = part.passages.map(passage => "{passage.versions} {passage.steps.join(" ")}")
      "({branches.join(" | ")})"
    })
    .join(", ")
}

test outline {
  []                              => ""
  ["", ""]                        => ""
  ["a b", "a b", "a b"]           => "a b"
  ["a b c d", "x c d", "a b c d"] => "([0, 2] a b | [1] x), c d"
  ["a b c", "a c"]                => "a, ([0] b | [1] ), c"
  ["a b", "a c"]                  => "a, ([0] b | [1] c)"
  ["a ok b ok", "x ok"]           => "([0] a ok b | [1] x), ok"
  ["a m b", "x m y"]              => "([0] a m b | [1] x m y)"
  ["a m n b", "x m n y"]          => "([0] a | [1] x), m n, ([0] b | [1] y)"
  ["Save", "save"]                => "([0] Save | [1] save)"
}

test "two versions with the same route share every passage, even if it repeats steps" {
  route = "ok next ok next ok"
  shown = outline(["next ok back", route, route])
  expect shown.count("[1, 2]") == shown.count("(")
}

type Step = open | back | save

fn expect_no_needless_branch(routes: [List<Step>]) {
  parts = merge(routes.map(route => route.map(step => Text(step.name))))
  for at, part in parts {
    expect part.passages.any(passage => not passage.steps.is_empty())
    if at > 0 {
      expect part.passages.size > 1 or parts[at - 1].passages.size > 1
    }

    for passage in part.passages {
      expect part.passages.count(other => other.steps == passage.steps) == 1
      for version, route in routes {
        if route == routes[passage.versions[0]] { expect passage.versions.has(version) }
      }
    }
  }
}

test "versions with the same route are never apart, and no branch is needless" (
  routes: List<List<Step>>,
) {
  expect_no_needless_branch(routes)
}

test "versions with the same long route are never apart, among others that differ" (seed: u64) {
  var rng = random.new(seed)
  for _ in 0..20 {
    var distinct = List<List<Step>>()
    for _ in 0..3 {
      distinct.push(List.filled_by(rng.between(3, 12), _ => Step.all[rng.below(Step.all.size)]))
    }

    expect_no_needless_branch(List.filled_by(6, _ => distinct[rng.below(distinct.size)]))
  }
}
