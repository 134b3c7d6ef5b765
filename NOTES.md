# Notes

## Open questions
None.

## What must always hold
1. Whichever way I ask for, an order that I get back gives every example its approved outcome.
2. It honors every precedence that I fixed.
3. It has each of my rules exactly once.
4. If my order already works, it's left unchanged, whichever way I ask for.
5. I'm only told of a contradiction if no order at all can satisfy its examples.
6. If I remove any one example from a contradiction, some order satisfies the rest of it.
7. Every move comes with the examples or precedences that called for it.
8. No working order is closer to mine, from the top down, than a lowered one.
9. The precedences that I'm told to look at are enough to cause the trouble, and each is needed for it.
10. No input makes the package panic or run forever.
11. No working order is closer to mine, from the bottom up, than a raised one.
12. A past input is listed exactly when its outcome changes, with the rules that really decide it.
13. A retired rule decides nothing in the new list, whichever way I ask for.
14. If one or two of my examples are a contradiction by themselves, given my precedences, the group that I get has at most two.

## Settled
SPEC.md leaves these open, and the owner has settled them.
- **An example that no rule matches** gets the list's fallback outcome, if the caller gives one. If there's none, or it isn't the approved outcome, that example is a contradiction by itself.
- **A failure of `matches`** fails the call, even on a rule that's retired or that the example or past input never reaches, and even if the current order works. Every rule is tried on each of them, at most once in any way. But the examples after the first that no rule gets right aren't tried, so a failure on one of those waits for a later call.
- **Precedences that contradict each other** fail the call, which names one circle of them. It needn't be the shortest. No example is to blame.
- **A "small group"** has no example to spare. An example that no rule gets right comes first, by itself. Otherwise, if several groups have at most two, any of them will do. A group of three or more needn't be the smallest, which is NP-hard to find. Where each input matches a dozen of 1,000 rules with two outcomes, it can still have 200 examples. Only one group is reported at a time.
- **The way** is to lower, unless the caller asks to raise or for the gentler of the two. An order says which of the two made it.
- **"Preferring the current order"**: in lowering, from the top down, each position goes to the earliest rule that any working order could have there. In raising, from the bottom up, each goes to the latest. The moves needn't be the fewest.
- **A "move"** in a lowered order is a rule that now comes after a rule that it used to come before. In a raised order, it's one that now comes before a rule that it used to come after, and it names what would go wrong if it were put back just behind the last rule that it passed. That means the last in the new order.
- **A retired rule** matches nothing in the new list. Whether an order works, the current one included, is judged that way, and so is a contradiction. It stays in the list with its mark, is placed like any rule that matches no example, and is still bound by precedences. In the old list every rule was in force, even in a list that's passed in again. So a past input can change though no rule moves, and the gentler way counts that too.
- **Past inputs** put no demand on the order. One changes if a different rule now decides it, and that rule's outcome differs from the old one's. One that no rule matches, retired or not, never changes, and one that's given twice counts twice.
- **An orphan** is a past input that only retired rules match. It's listed in `orphans` with its old rule, unless the fallback is the outcome that it had, so a change always names a new rule. Both ways have the same orphans, so they never sway the gentler way.
- **The gentler way** gives the whole answer of the way that changes fewer past inputs. On a tie it's the one with fewer moves, and on a further tie it's lowering.
- **A contradiction or a refusal of the precedences** is the same in every way, and past inputs are then not tried.
- **Speed**: with a trivial `matches`, 2,000 rules, 20,000 examples and 100,000 past inputs, each matching a few rules, take under five seconds in any way, and so does a contradiction at that size. So do 1,000 thresholds ("the amount is at least N") and 10,000 examples, whatever the rules' order and outcomes. Much larger contradictions may be slow.
- **A program that says `must not panic`** can be released if it calls the package, even with floats as outcomes.
