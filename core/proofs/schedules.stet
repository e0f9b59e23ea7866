// Lemmas that tie the numbered stages to the prunings at their prices.

part of schedules

proof fn is_split_until_end(
  schedule: Schedule,
  collapse_prices: [Price?],
  price: Price,
  stage: Int,
  id: Int,
) {
  require schedule.matches(collapse_prices),
    schedule.is_in_stage(price, stage),
    0 <= id < collapse_prices.size
  claim is_under(price, collapse_prices[id]) == (stage < schedule.ends[id])

  if collapse_prices[id] is some(limit) {
    spec start = schedule.starts[schedule.ends[id]]
    prove is_under(price, limit) == is_under(price, start)
  }
}

pub proof fn splits_in_stage(
  schedule: Schedule,
  collapse_prices: [Price?],
  price: Price,
  stage: Int,
) {
  require schedule.matches(collapse_prices), schedule.is_in_stage(price, stage)
  claim every id, limit in collapse_prices {
    is_under(price, limit) == (stage < schedule.ends[id])
  } by {
    is_split_until_end(schedule, collapse_prices, price, stage, id)
  }
}

pub proof fn total_in_stage(
  schedule: Schedule,
  tree: Tree,
  losses: [Int],
  collapse_prices: [Price?],
  values: [Int],
  stage: Int,
) {
  require are_collapse_prices(collapse_prices, tree, losses), schedule.matches(collapse_prices)
  require values.size == losses.size, 0 <= stage < schedule.starts.size

  spec roles = roles_at(tree.parents, collapse_prices, schedule.starts[stage])
  claim leaf_total(roles, values)
    == values[tree.top_down[0]] - schedule.gain_in_stage(tree, values, stage)

  roles_follow(tree, losses, collapse_prices, schedule.starts[stage])
  splits_in_stage(schedule, collapse_prices, schedule.starts[stage], stage)
  leaf_total_telescopes(tree, roles, values)
}
