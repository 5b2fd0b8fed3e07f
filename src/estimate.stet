// The least that the first part of a route could cost, given where it has to get to and what it has
// to bring about. It's never too high, and in a tree of screens it's usually exact.
import bitset { BitSet }
import ./moves { Cost, Facts, Move, Puzzle }
import ./reach { Reach }

pub type Estimator {
  unavoidable: Reach,
  unlisted_facts: Facts,  // Making one of these changes a setting that the task doesn't list.
  own_steps: Facts,       // No step that opens a screen or saves makes one of these.
  stops: List<Stop>,
  // For each set of stops, as bits, and each node: the fewest steps that open a screen or save on
  // a way there from the start that calls at those stops, if no control were ever hidden.
  trips: List<List<Int?>>,
}

// Some facts that every route has to make, and the nodes where they can be made.
data Stop { facts: Facts, nodes: List<Size> }

// A trip goes from node to node. Each is a screen, together with whether a reader's changes have to
// be saved at that point.
fn node_of(screen: Size, must_be_saved: Bool) -> Size {
  2 * screen + if must_be_saved { 1 } else { 0 }
}

// The work of finding the trips doubles with each stop. This is enough for 14 among 25 screens.
const max_trip_work = 4_000_000

// Returns none if a route has too many stops to make.
pub fn estimator_for(puzzle: Puzzle) -> Estimator? {
  unavoidable = Reach.unavoidable(puzzle)
  usable = puzzle.moves.filter(move => unavoidable.allows(move))
  stops = stops_for(try unavoidable.work_for(puzzle.start, puzzle.goals), usable)
  exits = exits_of(puzzle.screen_count, usable)
  work = try Int(2).checked_pow(stops.size)
  if work > max_trip_work / exits.sum(nodes => 1 + nodes.size) { return none }

  var own_steps = puzzle.made_by(_ => true)
  own_steps.remove_all(puzzle.made_by(move => move.opens_or_saves()))
  Estimator {
    unavoidable,
    unlisted_facts: puzzle.unlisted_facts(),
    own_steps,
    trips: trips_from(puzzle.start, stops, exits),
    stops,
  }
}

// Returns none if no route could get there.
pub fn Estimator.least_cost(self, screen: Size, facts: Facts, must_be_saved: Bool) -> Cost? {
  work = try @unavoidable.work_for(screen, facts)
  var calls = 0
  for number, stop in @stops {
    if stop.facts.has_any(work) { calls |= 1 << number }
  }

  trip = try @trips[calls][node_of(screen, must_be_saved)]
  Cost {
    other_changes: work.count_shared(@unlisted_facts),
    steps: work.count_shared(@own_steps) + trip,
  }
}

// Facts that are made at just the same nodes share a stop.
fn stops_for(work: Facts, usable: [Move]) -> List<Stop> {
  var nodes_by_fact = Map<Size, BitSet>()
  for move in usable {
    if move.achieves is some(fact) and work.has(fact) {
      edit nodes = nodes_by_fact.get_or_insert(fact, BitSet.new())
      nodes.add(node_of(move.from, false))
      if not move.leaves_unsaved { nodes.add(node_of(move.from, true)) }
    }
  }

  var facts_by_nodes = Map<List<Size>, Facts>()
  for fact, nodes in nodes_by_fact {
    facts_by_nodes.get_or_insert(nodes.list(), BitSet.new()).add(fact)
  }

  facts_by_nodes.map((nodes, facts) => Stop { facts, nodes })
}

// For each node, those that one step can lead to by opening a screen or saving.
fn exits_of(screen_count: Size, usable: [Move]) -> List<List<Size>> {
  var exits = List.filled(2 * screen_count, List<Size>())
  for move in usable {
    if not move.opens_or_saves() { continue }
    for after in [false, true] {
      before = move.must_be_saved_before(after) else continue
      exits[node_of(move.from, before)].push_unique(node_of(move.to, after))
    }
  }

  exits
}

fn trips_from(start: Size, stops: [Stop], exits: [List<Size>]) -> List<List<Int?>> {
  var trips = List<List<Int?>>()
  for calls in 0..1 << stops.size {
    var waiting = Deque<(Size, Int)>()
    if calls == 0 {
      for must_be_saved in [false, true] { waiting.push_back((node_of(start, must_be_saved), 0)) }
    }

    // One of the stops is the last, and the trips for the rest are known.
    for number, stop in stops {
      if (calls >> number) & 1 == 0 { continue }
      for node in stop.nodes {
        if trips[calls - (1 << number)][node] is some(length) { waiting.push_back((node, length)) }
      }
    }

    var lengths = List<Int?>.filled(exits.size, none)
    while waiting.pop_front() is some((node, length)) {
      if lengths[node] is some(known) and known <= length { continue }
      lengths[node] = length
      for next in exits[node] { waiting.push_back((next, length + 1)) }
    }

    trips.push(lengths)
  }

  trips
}
