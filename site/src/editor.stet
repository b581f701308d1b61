// The plan that's open, and all that follows from it.
import ./examples { Example }

pub live plan = Example.delay_line.plan()
pub live branches = @plan.branches()
