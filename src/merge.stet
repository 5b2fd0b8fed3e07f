// Lays the versions' routes side by side, so that the steps on which they agree are given once.
// Here a version is its position in the list of routes, and a step is its words.
import diff

pub data Passage { versions: List<Size>, steps: List<Text> }

// One stretch of an article. All versions share it if it has one passage, and otherwise it
// branches.
pub data Part { passages: List<Passage> }

// The steps that someone with this version reads in a part.
pub spec fn steps_in(part: Part, version: Size) -> [Text] {
  at = part.passages.find_where(passage => passage.versions.has(version)) else return []
  part.passages[at].steps
}

pub spec fn reading(parts: [Part], version: Size) -> [Text] {
  last = parts.last() else return []
  reading(parts[..parts.size - 1], version) + steps_in(last, version)
}

pub spec fn names_once(part: Part, version: Size) -> Bool {
  (any passage in part.passages { passage.versions.has(version) })
    and every i, passage in part.passages {
      every j in 0..i {
        not (passage.versions.has(version) and part.passages[j].versions.has(version))
      }
    }
}

pub spec fn has_only_steps_of(part: Part, routes: [List<Text>]) -> Bool {
  every passage in part.passages {
    every step in passage.steps {
      any route in routes { route.has(step) }
    }
  }
}

pub fn merge(routes: [List<Text>]) -> List<Part> {
  // Rule 4. Everyone reads their own route, word for word, with nothing added, lost or moved.
  claim every version, route in routes { reading(result, version) == route }

  // Nobody is left without a passage to follow, or has two to choose from.
  claim every part in result {
    every version in 0..routes.size { names_once(part, version) }
  }

  claim every part in result { has_only_steps_of(part, routes) }

  var parts = List<Part>(), start: Cut = List.filled(routes.size, 0)
  for end in cuts_around_shared_steps(routes) {
    // The parts so far spell out each route as far as the last cut.
    invariant is_merged_up_to(parts, routes, start)

    add_part(edit parts, routes, start, end)
    start = end
  }

  add_part(edit parts, routes, start, routes.map(route => route.size))
  parts
}

spec fn is_merged_up_to(parts: [Part], routes: [List<Text>], cut: [Size]) -> Bool {
  cut.size == routes.size
    and (every part in parts { has_only_steps_of(part, routes) })
    and every version, route in routes {
      cut[version] <= route.size
        and reading(parts, version) == route[..cut[version]]
        and every part in parts { names_once(part, version) }
    }
}

fn add_part(edit parts: List<Part>, routes: [List<Text>], start: Cut, end: Cut) {
  require end.size == routes.size
  proved require is_merged_up_to(parts, routes, start)
  claim is_merged_up_to(parts, routes, end)

  if start == end { return }
  var stretches = List<List<Text>>()
  for version, route in routes {
    invariant stretches.size == version
    invariant every v in 0..version {
      start[v] <= end[v] <= routes[v].size and stretches[v] == routes[v][start[v]..end[v]]
    }

    stretches.push(copy route[start[version]..end[version]])
  }

  parts.push(group(stretches))
}

// A position in each route.
type Cut = List<Size>

// Makes one passage for each different list of steps.
fn group(stretches: [List<Text>]) -> Part {
  claim every version, steps in stretches {
    steps_in(result, version) == steps and names_once(result, version)
  }

  claim every passage in result.passages { stretches.has(passage.steps) }

  var passages = List<Passage>()
  for version, steps in stretches {
    invariant every passage in passages {
      every v in passage.versions { v < version and stretches[v] == passage.steps }
    }

    invariant every v in 0..version {
      any passage in passages { passage.versions.has(v) }
    }

    invariant every i in 0..passages.size {
      every j in 0..i { passages[i].steps != passages[j].steps }
    }

    if passages.find_where(passage => passage.steps == steps) is some(at) {
      passages[at].versions.push(version)
    } else {
      passages.push(Passage { versions: [version], steps })
    }
  }

  Part { passages }
}

// Where each run of shared steps begins and ends. A poor choice here would share less, but couldn't
// change what anyone reads.
fn cuts_around_shared_steps(routes: [List<Text>]) -> List<Cut> {
  var runs = List<Run>()
  for shared in shared_steps(routes) {
    after: Cut = shared.positions.map(position => position + 1)
    if edit runs.last() is some(run) and run.end == shared.positions {
      run.end = after
    } else {
      runs.push(Run { start: shared.positions, end: after })
    }
  }

  runs.filter(run => run.is_worth_sharing(routes)).flat_map(run => [run.start, run.end])
}

// Steps that come one after another in every route.
data Run { start: Cut, end: Cut }

// One step between two branches would save a line, and make readers find their version again.
fn Run.is_worth_sharing(self, routes: [List<Text>]) -> Bool {
  @end[0] - @start[0] > 1
    or @start.all(position => position == 0)
    or @end == routes.map(route => route.size)
}

data SharedStep { words: Text, positions: Cut }

// Finds steps that all the routes have in the same order, by comparing one more route at a time.
fn shared_steps(routes: [List<Text>]) -> List<SharedStep> {
  first = routes.first() else return []
  var shared = first.map(words => SharedStep { words, positions: [] })
  for version, route in routes {
    // Comparing the same route again could pick other copies of a step that it repeats.
    if routes[..version].find(route) is some(twin) {
      for edit step in shared { step.positions.push(step.positions[twin]) }
      continue
    }

    shared = matches(shared.map(step => step.words), route).map(((kept, position)) => {
      SharedStep { ..shared[kept], positions: shared[kept].positions + [position] }
    })
  }

  shared
}

// Pairs up the positions of equal steps. A common beginning and ending are paired first, since the
// diff may take a repeated step from the middle instead, which would make one branch into two.
fn matches(left: [Text], right: [Text]) -> List<(Size, Size)> {
  shorter = min(left.size, right.size)
  var head = 0, tail = 0, pairs = List<(Size, Size)>()
  while head < shorter and left[head] == right[head] { head += 1 }
  while head + tail < shorter and left[left.size - 1 - tail] == right[right.size - 1 - tail] {
    tail += 1
  }

  for at in 0..head { pairs.push((at, at)) }
  for change in diff.items(left[head..left.size - tail], right[head..right.size - tail]) {
    if change is :same(in_left, in_right) { pairs.push((head + in_left, head + in_right)) }
  }

  for back in reverse 1..=tail { pairs.push((left.size - back, right.size - back)) }
  pairs
}
