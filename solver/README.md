# The solver
The solver knows nothing of conditions, inputs or outcomes. A rule is just its number in the current order, and each example or precedence is a *constraint*: each of its *followers* has to come after at least one of its *leaders*.

Start with `solve`, in solver.stet. It runs the placer, which either finishes with the lowered order or gets stuck. If it's stuck, `solve` finds a *conflict*, which is a set of constraints that no order meets. Otherwise the caller may go on to `raise`, and has `find_delays` or `find_rises` explain the order that it wants.

| Serves | File | What it does |
|-|-|-|
| Every job | constraint.stet | Defines a constraint, and what it is for an order to meet one. |
| Every job | solver.stet | Runs the placer, and if that's stuck, narrows the constraints down to a conflict with nothing to spare. |
| Lowering | placer.stet | Builds an order from the top. Raising starts from its order, and the search for a conflict uses it to ask whether any order exists. |
| Lowering | delays.stet | Finds the rules that were passed, and the constraints that held each back. |
| Raising | raiser.stet | Builds an order from the bottom, settling one rule at a time. |
| Raising | lineup.stet | Tells the raiser whether the unsettled rules can do without one. |
| Raising | rises.stet | Finds the rules that passed others, and the constraints that needed each higher. |
| Contradictions | pairs.stet | Looks for one or two examples that conflict, if the first conflict has more. |
| Contradictions | shortcut.stet | If there's no such pair, looks for a shorter way round than the first conflict took. |
| Helpers | shift.stet | Defines a *shift*, which is a moved rule with its reasons. A *delay* is a lowered order's shift, and a *rise* is a raised order's. |
| Helpers | index.stet | Looks up a rule's constraints, or its position. |
| Helpers | earliest.stet | Orders a heap of rules, earliest first. |

The two searches for a smaller conflict only propose one, which solver.stet then checks with the placer. So a slip in either could make a conflict larger, but never false.

A file's lemmas and invariants are in the file of the same name in proofs/.
