// What's promised of the places where beams leave the table during a search.
import ../exits { Exit, exit_of }
import ../plan { Plan }

// The reading is within the travel, and a beam leaves the table at this place there.
pub spec fn leaves_by(plan: Plan, reading: Int, exit: Exit) -> Bool {
  plan.branches_at(reading) is some(there) and any branch in there { exit_of(branch) == exit }
}

// No beam leaves the table anywhere else, at any of these readings that's within the travel.
pub spec fn has_every_exit(plan: Plan, from: Int, to: Int, exits: Set<Exit>) -> Bool {
  every reading in from..=to {
    if plan.branches_at(reading) is some(there) {
      every branch in there {
        if exit_of(branch) is some(exit) { exits.has(exit) }
      }
    }
  }
}
