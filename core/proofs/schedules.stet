// Lemmas that tie the numbered stages to the prunings at their prices.

part of schedules

pub proof fn splits_in_stage(
  schedule: Schedule,
  collapse_prices: [Price?],
  price: Price,
  stage: Int,
) {
  require schedule.agrees_with(collapse_prices), schedule.is_in_stage(price, stage)
  claim every id, collapse_price in collapse_prices {
    is_under(price, collapse_price) == (stage < schedule.ends[id])
  }
}

pub proof fn total_in_stage(
  schedule: Schedule,
  tree: Tree,
  losses: [Int],
  collapse_prices: [Price?],
  values: [Int],
  stage: Int,
) {
  require are_collapse_prices(collapse_prices, tree, losses), schedule.agrees_with(collapse_prices)
  require values.size == losses.size, 0 <= stage < schedule.starts.size

  spec roles = roles_at(tree.parents, collapse_prices, schedule.starts[stage])
  claim leaf_total(roles, values)
    == values[tree.top_down[0]] - schedule.gain_in_stage(tree, values, stage)

  roles_follow(tree, losses, collapse_prices, schedule.starts[stage])
  splits_in_stage(schedule, collapse_prices, schedule.starts[stage], stage)
  leaf_total_telescopes(tree, roles, values)
}

// Each stage's loss and number of leaves are the root's, less what its splits gain.
pub proof fn stages_add_up(
  schedule: Schedule,
  tree: Tree,
  losses: [Int],
  collapse_prices: [Price?],
) {
  require are_collapse_prices(collapse_prices, tree, losses), schedule.agrees_with(collapse_prices)

  spec ones = List.filled(tree.size(), 1)
  claim every stage in 0..schedule.starts.size {
    0 <= 1 - schedule.gain_in_stage(tree, ones, stage) <= tree.size()
  } by {
    total_in_stage(schedule, tree, losses, collapse_prices, ones, stage)
  }

  claim every stage, start in schedule.starts {
    spec roles = roles_at(tree.parents, collapse_prices, start)
    leaf_total(roles, losses)
        == losses[tree.top_down[0]] - schedule.gain_in_stage(tree, losses, stage)
      and leaves_of(roles).size == 1 - schedule.gain_in_stage(tree, ones, stage)
  } by {
    total_in_stage(schedule, tree, losses, collapse_prices, losses, stage)
    total_in_stage(schedule, tree, losses, collapse_prices, ones, stage)
    prunings.ones_count_leaves(roles_at(tree.parents, collapse_prices, start), ones)
  }
}

proof fn ending_gain_fits(schedule: Schedule, tree: Tree, values: [Int], count: Int, stage: Int) {
  require values.size == tree.parents.size,
    schedule.ends.size == values.size,
    0 <= count <= values.size <= 1 << 48
  require every value in values { -(1 << 63) <= value <= 1 << 63 }
  claim -(1 << 112)
    <= range_list(0, count)
      .sum(id => if schedule.ends[id] == stage { tree.exact_gain(values, id) } else { 0 })
    <= 1 << 112

  gains_fit(tree, values, count, schedule.ends, stage, stage)
}

proof fn stage_gain_fits(schedule: Schedule, tree: Tree, values: [Int], stage: Int) {
  require values.size == tree.parents.size,
    schedule.ends.size == values.size,
    values.size <= 1 << 48
  require every value in values { -(1 << 63) <= value <= 1 << 63 }
  claim -(1 << 112) <= schedule.gain_in_stage(tree, values, stage) <= 1 << 112

  gains_fit(tree, values, values.size, schedule.ends, stage + 1, schedule.starts.size)
}
