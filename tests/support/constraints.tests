// A shorthand for the solver's tests.

import /solver/constraint { Constraint }

pub fn before(leader: Size, follower: Size) -> Constraint {
  Constraint { leaders: [leader], followers: [follower] }
}
