// Keeps the unsettled rules in a working order, and finds out whether they can do without one.
//
// A rule is tried by taking it back, with all that come after it, and placing the others again. A
// placer would have to count their holds afresh each time, and where examples match many rules,
// that's most of the problem. So a lineup has no counts. It knows each constraint's first leader,
// and only looks for one constraint that holds each rule back.

part proofs/lineup

import ./constraint { Constraint, has_no_repeat, is_solution }
import ./earliest { is_earlier }
import ./index { index_by, is_index_by }

pub type Lineup {
  pub readonly constraints: [Constraint],
  // For each rule, the constraints that it's a leader of, and those that it's a follower of.
  led_by: List<List<Size>>,
  followed_by: List<List<Size>>,
  pub readonly order: List<Size>,
  pub readonly is_settled: List<Bool>,
  is_placed: List<Bool>,
  // A constraint is met while this rule is placed. It may be out of date once all of the
  // constraint's followers are settled.
  first_leaders: List<Size?>,
  // For each rule, the constraint that was last found to hold it back.
  held_by: List<Size>,
}

pub fn Lineup.new(order: [Size], constraints: [Constraint]) -> Lineup {
  proved require every constraint in constraints { constraint.fits(order.size) }
  proved require is_solution(order, order.size, constraints)
  claim result.is_valid() and identical(result.constraints, constraints)
  claim result.is_settled.size == order.size
    and every is_settled in result.is_settled { not is_settled }

  var lineup = Lineup {
    constraints,
    led_by: index_by(:leader, order.size, constraints),
    followed_by: index_by(:follower, order.size, constraints),
    order: [],
    is_settled: List.filled(order.size, false),
    is_placed: List.filled(order.size, false),
    first_leaders: List<Size?>.filled(constraints.size, none),
    held_by: List.filled(order.size, Size(0)),
  }

  proof has_no_repeat(order, order.size)
  for at, rule in order {
    invariant lineup.is_sound() and lineup.order == order[..at]

    _ = lineup.place(rule)
  }

  lineup
}

// Settles the rule below all of the other unsettled ones, or else returns some that need it.
pub fn Lineup.try_to_settle(edit self, rule: Size) -> List<Size> {
  proved require @is_valid() and is_unsettled(rule, @is_settled)
  claim @is_valid() and identical(@constraints, old @constraints)
  claim @is_settled
    == if result.size == 0 { (old @is_settled).with_item_at(rule, true) } else { old @is_settled }
  claim every dependent in result {
    is_unsettled(dependent, @is_settled)
      and must_precede(rule, dependent, @constraints, @is_settled)
  }

  duties = @duties_of(rule)

  // A rule that's needed is usually the only leader left, which is much quicker to see.
  var stranded = @stranded_without(rule, duties)
  proof stranded_are_dependents(@order, rule, stranded, @constraints, @is_settled)
  if not stranded.is_empty() { return stranded }

  taken = @take_back_from(rule)
  @place_without(rule, taken, duties)
  stranded = @stranded_without(rule, duties)
  if stranded.is_empty() {
    prove every id in duties { @has_met(id) }
    @is_settled[rule] = true
  } else {
    prove is_unsettled(stranded[0], @is_settled) and any id in duties { not @has_met(id) }
    proof stranded_are_dependents(@order, rule, stranded, @constraints, @is_settled)
  }

  @put_back(taken)
  stranded
}

// The constraints that this rule is the first to meet, and that still have a follower to lead.
fn Lineup.duties_of(self, rule: Size) -> List<Size> {
  proved require @is_well_formed() and rule < @is_settled.size
  claim every id: Size {
    result.has(id) == (@is_live(id) and @first_leaders[id] == rule)
  }

  @led_by[rule].filter(id => {
    @first_leaders[id] == rule and @constraints[id].followers.any(other => not @is_settled[other])
  })
}

// The unsettled followers of those duties that have no other leader in the order.
fn Lineup.stranded_without(self, rule: Size, duties: [Size]) -> List<Size> {
  proved require @is_sound() and every id in duties { id < @constraints.size }
  claim every each in result {
    is_unsettled(each, @is_settled) and any id in duties {
      @constraints[id].followers.has(each) and relies_on(@constraints[id], rule, @order)
    }
  }

  claim if result.size == 0 {
    every id in duties {
      not (@is_live(id) and relies_on(@constraints[id], rule, @order))
    }
  }

  var found = List<Size>()
  for id in duties {
    if @constraints[id].leaders.any(other => other != rule and @is_placed[other]) { continue }
    found.append(@constraints[id].followers.filter(follower => not @is_settled[follower]))
  }

  found
}

// Takes this rule and all that come after it out of the order, and returns them.
fn Lineup.take_back_from(edit self, rule: Size) -> List<Size> {
  proved require @is_valid() and @order.has(rule)
  claim @is_sound() and @can_put_back(result)
  claim old @order == @order + result and not @order.has(rule)

  position = @order.find_last_where(placed => placed == rule) else never
  taken = @order.split_off(position)
  for each in taken { @is_placed[each] = false }

  proof splitting_is_sound(old self, self, taken)
  taken
}

// Places the others that were taken back, until they meet all of the rule's duties or are stuck.
fn Lineup.place_without(edit self, rule: Size, taken: [Size], duties: [Size]) {
  proved require @is_sound() and @has_or_took_all(taken) and not @order.has(rule)
  proved require rule < @is_settled.size and every id in duties { id < @constraints.size }
  claim @is_sound() and @has_gone_on_from(old self) and not @order.has(rule)
  claim (every id in duties { @has_met(id) })
    or is_stuck_without(rule, @order, @constraints, @is_settled)

  // Placing the earliest first leaves the latest near the end, where they're cheapest to try.
  var candidates = Heap.of(copy taken, is_earlier)
  for duty in duties {
    invariant @knows_holds_except(rule, candidates.items())

    for position in @order.size..@is_settled.size {
      invariant @is_sound() and @has_gone_on_from(old self) and not @order.has(rule)
      invariant @knows_holds_except(rule, candidates.items()) and @order.size == position

      if @is_met(duty) { break }
      next = @pop_free_rule(rule, edit candidates) else return
      newly_met = @place(next)
      @add_those_held_by(newly_met, edit candidates)
    }

    // The order can't have filled up, since the rule isn't in it.
    proof pigeonhole_in_range(@order + [rule], placed => Int(placed), 0, @is_settled.size)
  }
}

// Takes candidates, earliest first, until it finds one that can be placed.
fn Lineup.pop_free_rule(edit self, except: Size, edit candidates: Heap<Size>) -> Size? {
  proved require @is_sound() and @knows_holds_except(except, candidates.items())
  claim @is_sound()
  claim if result is some(rule) {
    rule != except and @can_place(rule) and @knows_holds_except(except, candidates.items() + [rule])
  } else {
    is_stuck_without(except, @order, @constraints, @is_settled)
  }

  while not candidates.is_empty() {
    invariant @is_sound() and @knows_holds_except(except, candidates.items())
    decreases candidates.size

    rule = candidates.pop(is_earlier) else never
    if rule != except and @is_waiting(rule) and not @find_hold_on(rule) { return rule }
  }

  none
}

// Makes a candidate of each rule that these constraints were known to hold back.
fn Lineup.add_those_held_by(self, ids: [Size], edit rules: Heap<Size>) {
  proved require @is_well_formed() and every id in ids { id < @constraints.size }
  claim every rule: Size {
    rules.items().has(rule) == ((old rules).items().has(rule) or @was_held_by_any(rule, ids))
  }

  for id in ids {
    spec before = rules.items()
    for at, follower in @constraints[id].followers {
      invariant every rule: Size {
        rules.items().has(rule)
          == (before.has(rule)
            or (@constraints[id].followers[..at].has(rule) and @held_by[rule] == id))
      }

      if @held_by[follower] == id { rules.push(follower, is_earlier) }
    }
  }
}

// Returns whether any constraint holds the rule back, and notes one in `held_by`.
fn Lineup.find_hold_on(edit self, rule: Size) -> Bool {
  proved require @is_sound() and rule < @is_settled.size
  claim @held_by.size == old @held_by.size
  claim every other, id in @held_by { other == rule or id == (old @held_by)[other] }
  claim if result { @is_still_held(rule) } else { is_free(rule, @order, @constraints) }

  // It goes on from the last one found, so as not to pass over the same ones each time.
  ids = @followed_by[rule]
  from = ids.partition_point(id => id < @held_by[rule])
  found = ids[from..].first_where(id => not @is_met(id))
    else ids[..from].first_where(id => not @is_met(id))
    else return false

  @held_by[rule] = found
  true
}

// The rest can go back as they were, since all that they had above them is there again.
fn Lineup.put_back(edit self, taken: [Size]) {
  proved require @is_sound() and @has_or_took_all(taken) and @can_put_back(taken)
  claim @is_valid()

  for done, rule in taken {
    invariant @is_sound() and @has_or_took_all(taken) and @can_put_back(taken)
    invariant every earlier in 0..done { @is_settled[taken[earlier]] or @order.has(taken[earlier]) }

    if @is_waiting(rule) { @push(rule) }
  }
}

// Returns the constraints that the rule is the first to meet.
fn Lineup.place(edit self, rule: Size) -> List<Size> {
  proved require @is_sound() and @can_place(rule)
  claim @is_sound() and @has_gone_on_from(old self) and @order == old @order + [rule]
  claim every id in result { id < @constraints.size }
  claim every id in 0..@constraints.size {
    if @has_met(id) { (old self).has_met(id) or result.has(id) }
  }

  newly_met = @unmet_led_by(rule)
  for done, id in newly_met {
    invariant @first_leaders.size == @constraints.size and every other, first in @first_leaders {
      first == if newly_met[..done].has(other) { some(rule) } else { (old @first_leaders)[other] }
    }

    @first_leaders[id] = rule
  }

  @push(rule)
  newly_met
}

fn Lineup.unmet_led_by(self, rule: Size) -> List<Size> {
  proved require @is_sound() and rule < @is_settled.size
  claim every id: Size {
    result.has(id)
      == (id < @constraints.size and @constraints[id].leaders.has(rule) and not @has_met(id))
  }

  var unmet = List<Size>()
  for done, id in @led_by[rule] {
    invariant every other: Size {
      unmet.has(other) == (@led_by[rule][..done].has(other) and not @has_met(other))
    }

    if not @is_met(id) { unmet.push(id) }
  }

  unmet
}

fn Lineup.push(edit self, rule: Size) {
  proved require @is_sound() and @can_place(rule)
  proved require every id in 0..@constraints.size {
    if @is_live(id) and @constraints[id].leaders.has(rule) {
      @has_met(id) or @first_leaders[id] == rule
    }
  }

  claim @is_sound() and @order == old @order + [rule]

  @order.push(rule)
  @is_placed[rule] = true
}

fn Lineup.is_met(self, id: Size) -> Bool {
  proved require @is_sound() and id < @constraints.size
  claim result == @has_met(id)

  @first_leaders[id] is some(leader) and @is_placed[leader]
}

fn Lineup.is_waiting(self, rule: Size) -> Bool {
  proved require @is_sound() and rule < @is_settled.size

  not @is_placed[rule] and not @is_settled[rule]
}
