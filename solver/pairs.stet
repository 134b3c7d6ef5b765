// Finds one or two examples that conflict, given the precedences, if there are any such.
//
// Until it's met, an example *blocks* its followers, and every rule that the precedences keep below
// those. It can only be met by a *usable* leader, which is one that it doesn't block. So it
// conflicts by itself if it has none, and two conflict just when each blocks all of the other's.
//
// Comparing every two would be slow. So each example is filed under one of its usable leaders, and
// two are only compared if each blocks the leader that the other is filed under.

import bitset { BitSet }
import ./constraint { Constraint }
import ./index { index_by }
import ./placer { Placer }

// An example, with its position among the distinct ones.
data Entry { id: Size, at: Size, usable_leaders: List<Size> }

// The examples that are filed under one leader.
data Bucket { leader: Size, entries: List<Entry> }

// Returns positions in the examples. Each precedence has one leader, and they can all be honored.
pub fn find_pair(rule_count: Size, examples: [Constraint], precedences: [Constraint]) -> BitSet? {
  proved require every example in examples { example.fits(rule_count) }
  proved require every precedence in precedences { precedence.fits(rule_count) }

  ids = distinct_examples(examples)
  blockers = find_blockers(ids.map(id => [id].list()), rule_count, examples, precedences)
  blocker_counts = blockers.map(each => each.count())
  var buckets = List.filled_by(rule_count, leader => Bucket { leader, entries: [] })
  for at, id in ids {
    invariant buckets.size == rule_count
      and every bucket in buckets { bucket.fits(rule_count, examples.size) }

    usable_leaders = examples[id].leaders.filter(rule => not blockers[rule].has(at))

    // The fewer block that leader, the fewer it has to be compared with.
    leader = usable_leaders.min_by(rule => blocker_counts[rule]) else return BitSet.of([id])
    buckets[leader].entries.push(Entry { id, at, usable_leaders })
  }

  buckets.retain(bucket => not bucket.entries.is_empty())
  bucket_ids = buckets.map(bucket => bucket.entries.map(entry => entry.id))
  bucket_blockers = find_blockers(bucket_ids, rule_count, examples, precedences)
  for at, bucket in buckets {
    for other_at in 0..at {
      other = buckets[other_at]
      if bucket_blockers[bucket.leader].has(other_at)
          and bucket_blockers[other.leader].has(at)
          and find_pair_between(bucket, other, blockers) is some(pair) {
        return pair
      }
    }
  }

  none
}

// The examples that block any rule, apart from those that repeat an earlier one.
fn distinct_examples(examples: [Constraint]) -> List<Size> {
  claim every id in result { id < examples.size }

  var seen = Set<([Size], [Size])>(), ids = List<Size>()
  for id, example in examples {
    if example.followers.is_empty() { continue }
    if seen.add((example.leaders, example.followers)) { ids.push(id) }
  }

  ids
}

// For each rule, the positions of the groups in which some example blocks it.
fn find_blockers(
  groups: [List<Size>],
  rule_count: Size,
  examples: [Constraint],
  precedences: [Constraint],
) -> List<BitSet> {
  proved require every example in examples { example.fits(rule_count) }
  proved require every precedence in precedences { precedence.fits(rule_count) }
  proved require every group in groups {
    every id in group { id < examples.size }
  }

  claim result.size == rule_count

  var blockers = List.filled(rule_count, BitSet.new())
  for at, group in groups {
    for id in group {
      for rule in examples[id].followers { blockers[rule].add(at) }
    }
  }

  // In this order, a rule has all of its blockers by the time that it passes them on.
  led_by = index_by(:leader, rule_count, precedences)
  for rule in Placer.new(rule_count, precedences).order {
    passed_on = copy blockers[rule]
    for id in led_by[rule] {
      for later in precedences[id].followers { blockers[later].add_all(passed_on) }
    }
  }

  blockers
}

fn find_pair_between(bucket: Bucket, other: Bucket, blockers: [BitSet]) -> BitSet? {
  proved require bucket.names_rules_below(blockers.size) and other.names_rules_below(blockers.size)

  rivals = other.entries.filter(rival => blockers[bucket.leader].has(rival.at))
  for entry in bucket.entries {
    if not blockers[other.leader].has(entry.at) { continue }
    for rival in rivals {
      if entry.is_blocked_by(rival, blockers) and rival.is_blocked_by(entry, blockers) {
        return BitSet.of([entry.id, rival.id])
      }
    }
  }

  none
}

fn Entry.is_blocked_by(self, other: Entry, blockers: [BitSet]) -> Bool {
  proved require every rule in @usable_leaders { rule < blockers.size }

  @usable_leaders.all(rule => blockers[rule].has(other.at))
}

spec fn Bucket.names_rules_below(self, rule_count: Int) -> Bool {
  @leader < rule_count and every entry in @entries {
    every rule in entry.usable_leaders { rule < rule_count }
  }
}

spec fn Bucket.fits(self, rule_count: Int, example_count: Int) -> Bool {
  @names_rules_below(rule_count) and every entry in @entries { entry.id < example_count }
}
