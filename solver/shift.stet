// How the solver explains an order, whichever way it was made.

// A rule that's out of its current order, the position where it ended up, and the constraints that
// called for that, in ascending order.
pub data Shift { rule: Size, position: Size, reasons: List<Size> }
