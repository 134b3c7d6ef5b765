# Reviews

## 2027-01-09, at 6052299
Two bugs: one of speed, and one in the size of a contradiction. I saw no wrong order, move, change or orphan, and no panic.

**What I tried,** from a project that added the package with `stet add`:
- 20,000 random problems of up to five rules, in all three ways, with ties, precedences, fallbacks, past inputs and none to all of the rules retired. Every answer agreed with a search of all orders that I wrote separately.
- Both of the README's programs, optional and NaN outcomes, a failing `matches`, and a returned list passed in again.
- About 50 shapes of up to 2,000 rules and 20,000 examples, built from a known order, some with one mistake, and with no past inputs. With up to five matches for each example, the slowest took 3 s, and it was built to be hard to raise.

### Bug 1: raising a list of thresholds takes minutes
**Input.** The rules are "amount is at least 0", "at least 1" and so on, listed lowest first, so each hides all that follow it. There are two outcomes.
```stet
rules = List.filled_by(n, i => Rule<Int, Int> { condition: i, outcome: i % 2 })
examples = List.filled_by(m, j => Example<Int, Int> { input: j % n, approved: j % n % 2 })
reorder(rules, examples, [], (least, amount) => amount >= least, way: :raise)
```
**The right answer** is the list reversed, within seconds. That's the only order that works, so raising has the same order to find as lowering. Listing thresholds the wrong way round is an ordinary mistake, and this list is half the size of the one that README.md gives times for, though each example matches far more rules. The README warns of many right rules, but the worst times that it gives are 10 to 20 s, for lists 10 to 100 times as long.

**What it did.** It gave the right order, in these times (`stet build`):

| Rules, n | Examples, m | `:lower` | `:raise` | `:gentler` |
|-|-|-|-|-|
| 250 | 250 | under 1 ms | 0.06 s | 0.06 s |
| 500 | 500 | 1 ms | 0.9 s | 0.9 s |
| 1,000 | 1,000 | 6 ms | 13 s | 13 s |
| 1,000 | 10,000 | 0.1 s | 229 s | 225 s |

Doubling both lists takes 15 times as long. With three outcomes given out at random, and random amounts, the last size took 68 s.

### Bug 2: a mistake that clashes with one example, through a precedence, is reported in a larger group
**Input.** A rule matches an input that contains its letter. The rules are 0 a → a, 1 b → b, 2 c → c and 3 d → d, and one precedence keeps rule 3 before rule 2. The examples are 0 "ad" → a, 1 "ab" → a, 2 "bc" → b and 3 "ac" → c. Example 3 is the one mistake: without it, the order 0, 1, 3, 2 works.

**The right answer** is examples 0 and 3, with precedence 0. Given just those two, the package itself calls them a contradiction. README.md says, with no exception for precedences: "If you've made one mistake, and it clashes with just one other example … the group has at most two."

**What it did.** It reported examples 1, 2 and 3, and no precedence.

The gap grows with the input. Take 400 rules, each with its own outcome, and precedences that chain rules 201, 202, …, 399, 200. The first example needs rule 0 before 201, the next 200 need 0 before 1, …, 199 before 200, and the last needs 200 before 0. The first and the last are a contradiction, but it reported 201 examples.

### For the owner to decide
These are deliberate or documented. I saw each one, and each could hurt a user.
1. **Passing a returned list in again can hide a real change.** The rules are 0 a → x (retired), 1 b → y and 2 c → x, and the past input is "abc". The first call says that it goes from x to y. Run that list, and later pass it in with the example "bc" → x. Now "abc" goes from y back to x, but `changes` is empty, since rule 0 counts as in force in the old list again. There's no mark for "was already off", so the only cure is to delete the rule.
2. **An empty `changes` doesn't mean that nothing changed.** With just rule 0 above, the past input "a" loses its outcome, and is only in `orphans`. A caller written before retiring existed never looks there. This is the open question in NOTES.md.
3. **A long contradiction is slow.** With 10,000 rules, 100,000 examples that chain each rule to the next, and one more that needs the last before the first, it took 43 s to report 10,000 examples. At 2,000 rules and 20,000 examples it took 2 s.
4. **A failure of `matches` can wait for a later call.** Examples after the first that no rule gets right aren't tried, so you get that contradiction, and not their failure. A claim says so, but NOTES.md says that every rule is tried on each example.

## 2027-01-09, second review, at 6faf50f
Two bugs, both of speed. The first may be the same fault as bug 1 above, and the second is slight. I saw no wrong answer and no panic. The code hasn't changed since the review above, so its bugs are still open.

**What I tried,** where that review didn't look, mostly from projects that added the package with `stet add`:
- Callers' own types: glob patterns, recursive conditions, records holding sets and floats as outcomes, and borrowed text. Also a `matches` that waits or that calls `reorder` itself, and three calls at once. All gave the right answers.
- Callers' releases, with claims of their own and under three `must` lines.
- 48 problems with 1 to 2,000 mistakes and 4 to 200 matches for each example, at up to 2,000 rules and 20,000 examples. Each took under a second. I checked only their times and the sizes of their groups.
- Long contradictions, up to two million precedences, and dense lists with just a few rules out of place.
- The ticket's "no slower", against d2fb2c2, in every way, with numbers and with text. Any difference was lost in this machine's noise.

### Bug 1: one catch-all rule at the top makes raising take three minutes
**Input.** The thresholds are in the right order, highest first, except that the catch-all "at least 0" is at the top. There are two outcomes.
```stet
rules = List.filled_by(n, i => {
  least = (n - i) % n
  Rule<Int, Int> { condition: least, outcome: least % 2 }
})
examples = List.filled_by(m, j => Example<Int, Int> { input: j % n, approved: j % n % 2 })
reorder(rules, examples, [], (least, amount) => amount >= least, way: :gentler)
```
**The right answer** is 1, 2, …, n - 1, 0, within seconds. It's the only order that works, and just one rule is out of place. Bug 1 above needed the whole list reversed, so try a cure for it on this too.

**What it did.** It gave that order, in these times (`stet build`):

| Rules, n | Examples, m | `:lower` | `:raise` | `:gentler` |
|-|-|-|-|-|
| 500 | 5,000 | 0.02 s | 3.5 s | 3.5 s |
| 1,000 | 10,000 | 0.1 s | 25 s | 24 s |
| 2,000 | 20,000 | 0.5 s | 176 s | 190 s |

At 1,000 rules, raising took 0.5 s when the list was already right, and 14 s when just rules 100 and 900 were swapped. A catch-all above 2,000 rules that match at random, up to 40 for each example, took under a second.

### Bug 2: a long contradiction misses the five seconds in NOTES.md
**Input.** There are 2,000 rules and 20,000 examples, each matching at most three. The first 2,000 examples go round all the rules in a circle, and each of the rest repeats a step of it with a second right rule.
```stet
var rng = random.new(1), ring = List.filled_by(2000, i => Int(i))
rng.shuffle(edit ring)
rules = List.filled_by(2000, i => Rule<Int, Int> { condition: ring[i], outcome: ring[i] % 2 })
examples = List.filled_by(20_000, j => {
  a = if j < 2000 { j } else { rng.below(1999) }
  other = if j < 2000 { a } else { 2 * rng.below(1000) + a % 2 }
  Example<[Int; 3], Int> { input: [a, (a + 1) % 2000, other], approved: a % 2 }
})
reorder(rules, examples, [], (r, x) => r == x[0] or r == x[1] or r == x[2])
```
**The right answer** is a contradiction of 2,000 examples in under five seconds. NOTES.md promises that time for this size, "each matching a few rules", and makes no exception for a contradiction.

**What it did.** It reported 2,000 examples in 4.6 to 8 s, and 10 of 12 runs took over five. Those were in all three ways, with the examples as above or shuffled. This machine's speed varies, and a faster one could pass. Few users would have so long a circle.

### For the owner to decide
1. **A program that says `must not panic` can't release if it calls `reorder`.** With one rule, one example, whole numbers and `(a, b) => a == b`, `stet release` fails: "`reorder` may panic … It reaches an unproved guard at solver/delays.stet:35, and 50 other places". Text and floats fail too, and so did the package at d29ce76. README.md says that the package never panics, `stet add` warns of nothing, and I saw no panic, so this may be a limit of the toolchain. `must only panic explicitly` and `must terminate` do release.
2. **A second mistake can bury a plain one.** With 1,000 rules, two outcomes and 10,000 examples of twelve matches, I gave example 1 the input of example 0 and the other outcome. That pair was reported. With five more mistakes elsewhere, I got 220 to 224 examples instead, in four tries out of four. README.md only promises a pair for one mistake, but a user could mend the pair at a glance, and can hardly use 220 examples.
3. **A circle of precedences can go the long way round.** With 0 before 3, 0 before 1, 1 before 2, 2 before 3 and 3 before 0, the error names four, though the first and the last are enough. With every pair of 2,000 rules fixed, widest first, and one pair then added backwards, it named 2,000 and took 11 s. Nothing promises a short circle.

**Seen once.** With F64 outcomes, a caller's `stet prove` under `must not panic` also failed on the package's claim at proofs/outcomes.stet:26, because NaN doesn't equal itself. Later runs of the same program didn't, and nor did any caller without that line.
