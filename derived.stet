// A graph of values that come from slow outside requests. It keeps showing the last consistent set
// until everything needed for the next is ready.

pub module

import ./plan

pub type Plan<Name: Key + Copy + Owned> = plan.Plan<Name>
pub type Problem<Name: Owned> = plan.Problem<Name>
