// Finds one or two examples that conflict, given the precedences, if there are any such.
//
// Until it's met, an example *holds* its followers, and every rule that the precedences keep below
// those. It can only be met by a *free* leader, which is one that it doesn't hold. So it conflicts
// by itself if it has none, and two conflict just when each holds all of the other's.
//
// Comparing every two would be slow. So each example is filed under one of its free leaders, and
// two are only compared if each holds the leader that the other is filed under.

import bitset { BitSet }
import ./constraint { Constraint }
import ./index { index_by }
import ./placer { Placer }

// An example, with its position among the distinct ones.
data Suspect { id: Size, at: Size, free_leaders: List<Size> }

// The suspects that are filed under one leader.
data Bucket { leader: Size, suspects: List<Suspect> }

// Returns positions in the examples. Each precedence has one leader, and they can all be honored.
pub fn find_pair(rule_count: Size, examples: [Constraint], precedences: [Constraint]) -> BitSet? {
  proved require every example in examples { example.fits(rule_count) }
  proved require every precedence in precedences { precedence.fits(rule_count) }

  ids = distinct_demands(examples)
  holders = find_holders(ids.map(id => [id].list()), rule_count, examples, precedences)
  holder_counts = holders.map(each => each.count())
  var buckets = List.filled_by(rule_count, leader => Bucket { leader, suspects: [] })
  for at, id in ids {
    invariant buckets.size == rule_count
      and every bucket in buckets { bucket.fits(rule_count, examples.size) }

    free_leaders = examples[id].leaders.filter(rule => not holders[rule].has(at))

    // The fewer hold that leader, the fewer it has to be compared with.
    leader = free_leaders.min_by(rule => holder_counts[rule]) else return BitSet.of([id])
    buckets[leader].suspects.push(Suspect { id, at, free_leaders })
  }

  buckets.retain(bucket => not bucket.suspects.is_empty())
  bucket_ids = buckets.map(bucket => bucket.suspects.map(suspect => suspect.id))
  bucket_holders = find_holders(bucket_ids, rule_count, examples, precedences)
  for at, bucket in buckets {
    for other_at in 0..at {
      other = buckets[other_at]
      if bucket_holders[bucket.leader].has(other_at)
          and bucket_holders[other.leader].has(at)
          and find_pair_between(bucket, other, holders) is some(pair) {
        return pair
      }
    }
  }

  none
}

// The examples that hold any rule, apart from those that repeat an earlier one.
fn distinct_demands(examples: [Constraint]) -> List<Size> {
  claim every id in result { id < examples.size }

  var seen = Set<([Size], [Size])>(), ids = List<Size>()
  for id, example in examples {
    if example.followers.is_empty() { continue }
    if seen.add((example.leaders, example.followers)) { ids.push(id) }
  }

  ids
}

// For each rule, the positions of the groups in which some example holds it.
fn find_holders(
  groups: [List<Size>],
  rule_count: Size,
  examples: [Constraint],
  precedences: [Constraint],
) -> List<BitSet> {
  proved require every example in examples { example.fits(rule_count) }
  proved require every precedence in precedences { precedence.fits(rule_count) }
  proved require every group in groups {
    every id in group { id < examples.size }
  }

  claim result.size == rule_count

  var holders = List.filled(rule_count, BitSet.new())
  for at, group in groups {
    for id in group {
      for rule in examples[id].followers { holders[rule].add(at) }
    }
  }

  // In this order, a rule has all of its holders by the time that it passes them on.
  led_by = index_by(:leader, rule_count, precedences)
  for rule in Placer.new(rule_count, precedences).order {
    passed_on = copy holders[rule]
    for id in led_by[rule] {
      for later in precedences[id].followers { holders[later].add_all(passed_on) }
    }
  }

  holders
}

fn find_pair_between(bucket: Bucket, other: Bucket, holders: [BitSet]) -> BitSet? {
  proved require bucket.names_rules_below(holders.size) and other.names_rules_below(holders.size)

  rivals = other.suspects.filter(rival => holders[bucket.leader].has(rival.at))
  for suspect in bucket.suspects {
    if not holders[other.leader].has(suspect.at) { continue }
    for rival in rivals {
      if suspect.waits_for(rival, holders) and rival.waits_for(suspect, holders) {
        return BitSet.of([suspect.id, rival.id])
      }
    }
  }

  none
}

fn Suspect.waits_for(self, other: Suspect, holders: [BitSet]) -> Bool {
  proved require every rule in @free_leaders { rule < holders.size }

  @free_leaders.all(rule => holders[rule].has(other.at))
}

spec fn Bucket.names_rules_below(self, rule_count: Int) -> Bool {
  @leader < rule_count and every suspect in @suspects {
    every rule in suspect.free_leaders { rule < rule_count }
  }
}

spec fn Bucket.fits(self, rule_count: Int, example_count: Int) -> Bool {
  @names_rules_below(rule_count) and every suspect in @suspects { suspect.id < example_count }
}
