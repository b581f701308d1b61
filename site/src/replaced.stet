// The plans that an example or a file has taken the place of, newest first.
import ./examples { Example }
import ./plan { Plan }

const most_kept = 20

// An example that hasn't been changed can be had again anyway.
pub fn set_aside(edit replaced: List<Plan>, plan: Plan) {
  if Example.all.any(example => example.plan() == plan) { return }
  replaced.retain(other => other != plan)
  replaced.insert(0, plan)
  replaced.truncate(most_kept)
}

test "the latest twenty are kept, and each of them once" {
  var replaced = List<Plan>()
  for number in List.filled_by(25, i => i) + [10] {
    set_aside(edit replaced, Plan { ..Example.blank.plan(), title: "{number}" })
  }

  expect replaced.map(plan => plan.title).join(" ")
    == "10 24 23 22 21 20 19 18 17 16 15 14 13 12 11 9 8 7 6 5"
}
