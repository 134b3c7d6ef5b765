# Notes

## Open questions
SPEC.md leaves these open. Each says what the package does today.
- **What does an example get when no rule matches it?** The list's fallback outcome, if the caller gives one. If there's none, or it isn't the approved outcome, that example is a contradiction by itself.
- **What if `matches` fails for a rule that an example never reaches?** The call fails, even if the current order works, or a precedence keeps that rule below one that matches. Every rule is tried on every example.
- **What if the fixed precedences contradict each other?** No example is to blame, so the call fails and names one circle of precedences.
- **How small is a "small group"?** None of its examples can be spared, and a quick search found no smaller one. It needn't be the smallest, which is NP-hard to find. Where each input matches a dozen of 1,000 rules with two outcomes, it can still have 200 examples. Only one group is reported at a time.
- **What does "preferring the current order" mean, once a rule has to move?** From the top down, each position goes to the earliest rule that any working order could have there. That may not be the fewest moves.
- **What is a "move"?** A rule that now comes after a rule that it used to come before. So when two rules trade places, the one that went down is the one that moved.

## What must always hold
1. An order that I get back gives every example its approved outcome.
2. It honors every precedence that I fixed.
3. It has each of my rules exactly once.
4. If my order already works, it's left unchanged.
5. I'm only told of a contradiction if no order at all can satisfy its examples.
6. If I remove any one example from a contradiction, some order satisfies the rest of it.
7. Every move comes with the examples or precedences that called for it.
8. No working order is closer to mine, from the top down, than the one that I get back.
9. The precedences that I'm told to look at are enough to cause the trouble, and each is needed for it.
10. No input makes the package panic or run forever.
