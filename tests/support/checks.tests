// Asks the package about a world, and compares all of its answer with the model's.

import ruleorder { Answer, Contradiction, Direction, Ordering, PrecedenceError, Way, reorder }
import ./model { Search, World }

pub type Ending = unchanged | moved | hopeless_example | clash | circular | unknown_rule

pub fn answer_for(world: World, way: Way) -> Answer<Size, Int> {
  reorder(
    world.rules,
    world.examples,
    world.precedences,
    (rule, input) => input.has(rule),
    world.fallback,
    way,
    world.past,
  )
}

// Returns the kind of answer that it checked.
pub fn check(world: World, search: Search) -> ignorable Ending {
  answer = answer_for(world, :lower) catch e {
    for way in Way.all { expect answer_for(world, way) fails e }
    return check_refusal(world, e, search)
  }

  match answer {
    :ordered(_) => {
      lowered = check_ordering(world, :lowered, search)

      // The plain way to raise is slow, so larger worlds have tests of their own.
      if world.rules.size <= 6 {
        check_gentler(world, lowered, check_ordering(world, :raised, search))
      }

      if lowered.moves.is_empty() { :unchanged } else { :moved }
    }
    :contradiction(found) => {
      for way in Way.all { expect answer_for(world, way) == answer }
      check_contradiction(world, found, search)
      hopeless = world.first_hopeless(search) else return :clash
      expect found == Contradiction { examples: [hopeless], precedences: [] }
      :hopeless_example
    }
  }
}

fn check_refusal(world: World, error: PrecedenceError, search: Search) -> Ending {
  first_unknown = world.precedences.find_where(precedence => not world.names_its_rules(precedence))
  match error {
    :unknown_rule(id) => {
      expect first_unknown == id
      :unknown_rule
    }
    :circular(ids) => {
      expect first_unknown is none
      check_blamed_precedences(World { ..world, examples: [] }, ids, search)
      :circular
    }
  }
}

// The current order is the best of all in either direction, so this also says that it's kept if it
// works.
pub fn check_ordering(
  world: World,
  direction: Direction,
  search: Search,
) -> ignorable Ordering<Size, Int> {
  way: Way = if direction == :lowered { :lower } else { :raise }
  :ordered(found) = answer_for(world, way) else panic("expected an order")
  best = world.best_order(direction, search) else panic("no order works")
  expect found.way == direction and found.order == best
  expect found.rules == best.map(rule => world.rules[rule])
  expect found.moves == world.moves_in(best, direction)
  expect found.moves.all(move => move.examples.size + move.precedences.size > 0)
  expect (found.changes, found.orphans) == world.changes_in(best)
  found
}

fn check_gentler(world: World, lowered: Ordering<Size, Int>, raised: Ordering<Size, Int>) {
  :ordered(found) = answer_for(world, :gentler) else panic("expected an order")
  by_raising = raised.changes.size + raised.orphans.size
  by_lowering = lowered.changes.size + lowered.orphans.size
  if by_raising != by_lowering {
    expect found == if by_raising < by_lowering { raised } else { lowered }
  } else {
    expect found == if raised.moves.size < lowered.moves.size { raised } else { lowered }
  }
}

pub fn check_contradiction(world: World, found: Contradiction, search: Search) {
  group = World { ..world, examples: found.examples.map(id => world.examples[id]) }
  expect not found.examples.is_empty() and found.examples.is_sorted()
  expect not group.is_solvable(search)
  for at in 0..group.examples.size {
    var rest = copy group
    _ = rest.examples.remove(at)
    expect rest.is_solvable(search)
  }

  check_blamed_precedences(group, found.precedences, search)
}

// These precedences are enough to rule out every order, and each of them is needed for that.
fn check_blamed_precedences(world: World, ids: [Size], search: Search) {
  blamed = World { ..world, precedences: ids.map(id => world.precedences[id]) }
  expect ids.is_sorted() and not blamed.is_solvable(search)
  for at in 0..ids.size {
    var rest = copy blamed
    _ = rest.precedences.remove(at)
    expect rest.is_solvable(search)
  }
}
