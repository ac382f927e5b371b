// The lemmas that compare two plans' costs, need by need.

part of costs

pub proof fn older_plan_is_no_less_stale(scale: Scale, plan: Plan, other: Plan) {
  claim if rules.is_strictly_older(plan, other) { scale.staleness(plan) >= scale.staleness(other) }

  // It holds need by need.
  if rules.is_strictly_older(plan, other) {
    older_picks_cost_no_less(scale, plan.picks, other.picks)
  }
}

// A need's cost never falls as its input gets older, so neither does the sum of them.
pub proof fn older_picks_cost_no_less(scale: Scale, picks: [Pick], others: [Pick]) {
  require picks.size == others.size
  require every i in 0..picks.size {
    picks[i].need == others[i].need and not rules.is_older(others[i].input, picks[i].input)
  }

  claim picks.sum(pick => scale.cost(pick)) >= others.sum(pick => scale.cost(pick))

  if picks.size > 0 {
    last = picks.size - 1
    older_picks_cost_no_less(scale, picks[..last], others[..last])
  }
}

pub proof fn same_costs(scale: Scale, picks: [Pick], others: [Pick]) {
  require picks.size == others.size
  require every i in 0..picks.size { scale.cost(picks[i]) == scale.cost(others[i]) }

  claim picks.sum(pick => scale.cost(pick)) == others.sum(pick => scale.cost(pick))

  if picks.size > 0 {
    last = picks.size - 1
    same_costs(scale, picks[..last], others[..last])
  }
}
