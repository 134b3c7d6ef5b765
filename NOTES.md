# Notes

## Open questions
None.

## What must always hold
These hold whichever way I ask for.
1. An order that I get back has each of my rules exactly once, gives every example its approved outcome, and honors every precedence that I fixed.
2. No working order is closer to mine than the one that I get, judged from the top down if it's lowered, and from the bottom up if it's raised. So if my order already works, it's left unchanged.
3. Every move comes with the examples or precedences that called for it.
4. A retired rule decides nothing in the new list.
5. A past input is listed exactly when its outcome changes, with the rules that really decide it.
6. I'm only told of a contradiction if no order at all can satisfy its examples. If I remove any one of them, some order satisfies the rest.
7. If one or two of my examples are a contradiction by themselves, given my precedences, the group that I get has at most two.
8. The precedences that I'm told to look at are enough to cause the trouble, and each is needed for it.
9. No input makes the package panic or run forever.

## Other rules
The owner has settled these, and neither SPEC.md nor README.md gives them.
- If several groups have at most two examples, any of them will do, unless some example has no right rule.
- The circle of precedences that an error names needn't be the shortest.
- With a trivial `matches`, a call has to take under five seconds in any way for 2,000 rules, 20,000 examples and 100,000 past inputs that each match a few rules, even if it ends in a contradiction. Much larger contradictions may be slow.
- The same limit holds for 1,000 thresholds ("the amount is at least N") and 10,000 examples, whatever the rules' order and outcomes.
