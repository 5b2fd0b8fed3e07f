// What a reader could get to if no step ever undid another. That's quick to work out, and whatever
// is out of reach even then is out of reach for every route.
import bitset { BitSet }
import ./moves { Facts, Move, Puzzle }

// For each screen and fact in reach, the facts that one way of getting there has to bring about.
pub type Reach { screens: Map<Size, Facts>, facts: Map<Size, Facts> }

pub fn Reach.new(puzzle: Puzzle) -> Reach { spread(puzzle, keep_smaller) }

// The same, but with just the facts that every way of getting there has to bring about.
pub fn Reach.unavoidable(puzzle: Puzzle) -> Reach { spread(puzzle, keep_shared) }

// `keep` weighs a new way to a screen or a fact against what's known, and says if that changed.
fn spread(puzzle: Puzzle, keep: fn(edit Map<Size, Facts>, Size, Facts) -> Bool) -> Reach {
  var reach = Reach { screens: Map(), facts: Map() }, has_improved = true
  reach.screens[puzzle.start] = BitSet.new()
  for fact in puzzle.assumed.list() { reach.facts[fact] = BitSet.new() }

  while has_improved {
    has_improved = false
    for move in puzzle.moves {
      var work = reach.work_for(move.from, move.requires) else continue
      if keep(edit reach.screens, move.to, work) { has_improved = true }
      if move.achieves is some(fact) {
        work.add(fact)
        if keep(edit reach.facts, fact, work) { has_improved = true }
      }
    }
  }

  reach
}

fn keep_smaller(edit known: Map<Size, Facts>, key: Size, work: Facts) -> Bool {
  if known.get(key) is some(best) and best.count() <= work.count() { return false }
  known[key] = work
  true
}

fn keep_shared(edit known: Map<Size, Facts>, key: Size, work: Facts) -> Bool {
  edit shared = known.get(key) else return keep_smaller(edit known, key, work)
  if work.has_all(shared) { return false }
  shared.retain_all(work)
  true
}

// The facts to bring about in order to be on a screen with these facts true, or none if that's out
// of reach.
pub fn Reach.work_for(self, screen: Size, wanted: Facts) -> Facts? {
  var work = try @screens.get(screen)
  for fact in wanted.iter() { work.add_all(try @facts.get(fact)) }
  work
}

pub fn Reach.has_fact(self, fact: Size) -> Bool { @facts.has(fact) }

pub fn Reach.allows(self, move: Move) -> Bool { @work_for(move.from, move.requires) is not none }
