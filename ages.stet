// Compares the ages of two plans' inputs, need for need. The weights play no part in that.

import ./needs { Need }
import ./plans { Plan }
import ./rules

// Returns the position of the first need for which `other` has a newer input.
pub fn first_older_pick(plan: Plan, other: Plan) -> Size? {
  proved require rules.have_same_needs(plan, other)

  claim (result is none) == rules.is_as_new(plan, other)
  claim if result is some(index) {
    index < plan.picks.size and rules.is_older(plan.picks[index].input, other.picks[index].input)
  }

  for index, pick in plan.picks {
    theirs = other.picks[index].input else continue
    ours = pick.input else return index
    if ours.as_of < theirs.as_of { return index }
  }

  none
}

// If the plan is strictly older than `edition`, returns the first need in which it's behind,
// narrowed to inputs that are as new as the edition's.
pub fn shortfall(plan: Plan, edition: Plan) -> Need? {
  proved require rules.have_same_needs(plan, edition)

  claim (result is not none) == rules.is_strictly_older(plan, edition)

  if first_older_pick(edition, plan) is not none { return none }
  pick = edition.picks[try first_older_pick(plan, edition)]
  as_of = try pick.input?.as_of
  Need { ..pick.need, oldest_as_of: max(as_of, pick.need.oldest_as_of else as_of) }
}
