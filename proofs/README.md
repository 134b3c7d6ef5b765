# The proofs
What's promised is in the claims on `reorder`, in ruleorder.stet, and their terms are in definitions.stet. The solver proves its own claims about constraints (solver/README.md). The lemmas here carry those over to the caller's examples, precedences and past inputs. Each file is a part of the module `ruleorder`, and none is compiled.

| File | What it shows | Start at |
|-|-|-|
| translation.stet | An order meets a constraint just when it satisfies the example or precedence behind it. | `is_translation` |
| ordering.stet | An ordering is right, whichever way made it. It joins the next three. | `ordering_carries_over` |
| lowering.stet | A lowered order is the closest from the top, and its moves are explained. | `lowering_carries_over` and `delays_carry_over` |
| raising.stet | A raised order is the closest from the bottom, and its moves are explained. | `raising_carries_over` and `rises_carry_over` |
| past.stet | The changes and the orphans are the real ones. | `changes_carry_over` and `orphans_carry_over` |
| outcomes.stet | A caller who runs the new list sees what the answer says. This uses the second set of terms in definitions.stet. | `outcomes_carry_over` |
| contradictions.stet | A contradiction is real, and has no example or precedence to spare. | `contradiction_carries_over` |

`reorder` is generic, so its claims are proved for the types and match functions that proved.stet gives it. `stet prove` saves its slowest searches in found/.
