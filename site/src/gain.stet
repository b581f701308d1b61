// What moving a part adds to a route. The solver moves the stage's load, and the budget each part.
import ./beam { Visit }
import ./grid { Heading }

// How many micrometres the route gains for each that the part moves that way.
pub fn gain(route: [Visit], part: Str, toward: Heading) -> Int {
  route.sum(visit => gain_at(visit, part, toward))
}

// The beam has further to come by as much as the part moves the way that it arrives, and less far
// to go by as much as the part moves the way that it leaves.
pub fn gain_at(visit: Visit, part: Str, toward: Heading) -> Int {
  if visit.part == part { visit.arriving.cosine(toward) - visit.leaving.cosine(toward) } else { 0 }
}

// The same sum as `gain`, for proofs, where it can't overflow.
pub spec fn exact_gain(route: [Visit], part: Text, toward: Heading) -> Int {
  route.sum(visit => gain_at(visit, part, toward))
}

test "a mirror that backs away adds twice its move, and a fold adds one for each leg" {
  head_on = Visit { part: "MR1", arriving: :east, leaving: :west, is_mirror: true }
  fold = Visit { ..head_on, part: "MR2", leaving: :north }
  expect Heading.all.map(toward => gain([head_on, fold], "MR1", toward)) == [2, 0, -2, 0]
  expect Heading.all.map(toward => gain([head_on, fold], "MR2", toward)) == [1, 1, -1, -1]
}
