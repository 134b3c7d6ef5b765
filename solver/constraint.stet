// The one kind of demand that the solver knows. Rules are numbered from 0, in their current order.

// Each of the followers has to come after at least one of the leaders.
//
// For an example, the leaders are the rules that get it right, and the followers are those that
// misjudge it. A fixed precedence has one of each.
pub data Constraint { leaders: List<Size>, followers: List<Size> }
