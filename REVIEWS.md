# Reviews

## 2027-01-09, at 6052299
Two bugs: one of speed, and one in the size of a contradiction. I saw no wrong order, move, change or orphan, and no panic.

**What I tried,** from a project that added the package with `stet add`:
- 20,000 random problems of up to five rules, in all three ways, with ties, precedences, fallbacks, past inputs and none to all of the rules retired. Every answer agreed with a search of all orders that I wrote separately.
- Both of the README's programs, optional and NaN outcomes, a failing `matches`, and a returned list passed in again.
- About 50 shapes of up to 2,000 rules and 20,000 examples, built from a known order, some with one mistake, and with no past inputs. With up to five matches for each example, the slowest took 3 s, and it was built to be hard to raise.

### Bug 1: raising a list of thresholds takes minutes
**Input.** The rules are "amount is at least 0", "at least 1" and so on, listed lowest first, so each hides all that follow it. There are two outcomes.
```stet
rules = List.filled_by(n, i => Rule<Int, Int> { condition: i, outcome: i % 2 })
examples = List.filled_by(m, j => Example<Int, Int> { input: j % n, approved: j % n % 2 })
reorder(rules, examples, [], (least, amount) => amount >= least, way: :raise)
```
**The right answer** is the list reversed, within seconds. That's the only order that works, so raising has the same order to find as lowering. Listing thresholds the wrong way round is an ordinary mistake, and this list is half the size of the one that README.md gives times for, though each example matches far more rules. The README warns of many right rules, but the worst times that it gives are 10 to 20 s, for lists 10 to 100 times as long.

**What it did.** It gave the right order, in these times (`stet build`):

| Rules, n | Examples, m | `:lower` | `:raise` | `:gentler` |
|-|-|-|-|-|
| 250 | 250 | under 1 ms | 0.06 s | 0.06 s |
| 500 | 500 | 1 ms | 0.9 s | 0.9 s |
| 1,000 | 1,000 | 6 ms | 13 s | 13 s |
| 1,000 | 10,000 | 0.1 s | 229 s | 225 s |

Doubling both lists takes 15 times as long. With three outcomes given out at random, and random amounts, the last size took 68 s.

### Bug 2: a mistake that clashes with one example, through a precedence, is reported in a larger group
**Input.** A rule matches an input that contains its letter. The rules are 0 a → a, 1 b → b, 2 c → c and 3 d → d, and one precedence keeps rule 3 before rule 2. The examples are 0 "ad" → a, 1 "ab" → a, 2 "bc" → b and 3 "ac" → c. Example 3 is the one mistake: without it, the order 0, 1, 3, 2 works.

**The right answer** is examples 0 and 3, with precedence 0. Given just those two, the package itself calls them a contradiction. README.md says, with no exception for precedences: "If you've made one mistake, and it clashes with just one other example … the group has at most two."

**What it did.** It reported examples 1, 2 and 3, and no precedence.

The gap grows with the input. Take 400 rules, each with its own outcome, and precedences that chain rules 201, 202, …, 399, 200. The first example needs rule 0 before 201, the next 200 need 0 before 1, …, 199 before 200, and the last needs 200 before 0. The first and the last are a contradiction, but it reported 201 examples.

### For the owner to decide
These are deliberate or documented. I saw each one, and each could hurt a user.
1. **Passing a returned list in again can hide a real change.** The rules are 0 a → x (retired), 1 b → y and 2 c → x, and the past input is "abc". The first call says that it goes from x to y. Run that list, and later pass it in with the example "bc" → x. Now "abc" goes from y back to x, but `changes` is empty, since rule 0 counts as in force in the old list again. There's no mark for "was already off", so the only cure is to delete the rule.
2. **An empty `changes` doesn't mean that nothing changed.** With just rule 0 above, the past input "a" loses its outcome, and is only in `orphans`. A caller written before retiring existed never looks there. This is the open question in NOTES.md.
3. **A long contradiction is slow.** With 10,000 rules, 100,000 examples that chain each rule to the next, and one more that needs the last before the first, it took 43 s to report 10,000 examples. At 2,000 rules and 20,000 examples it took 2 s.
4. **A failure of `matches` can wait for a later call.** Examples after the first that no rule gets right aren't tried, so you get that contradiction, and not their failure. A claim says so, but NOTES.md says that every rule is tried on each example.
