// Lemmas that tie the numbered stages to the prunings at their prices.

part of schedules

pub proof fn splits_in_stage(
  schedule: Schedule,
  collapse_prices: [Price?],
  price: Price,
  stage: Int,
) {
  require schedule.agrees_with(collapse_prices), schedule.is_in_stage(price, stage)
  claim every id, collapse_price in collapse_prices {
    is_under(price, collapse_price) == (stage < schedule.ends[id])
  }
}

pub proof fn total_in_stage(
  schedule: Schedule,
  tree: Tree,
  losses: [Int],
  collapse_prices: [Price?],
  values: [Int],
  stage: Int,
) {
  require are_collapse_prices(collapse_prices, tree, losses), schedule.agrees_with(collapse_prices)
  require values.size == losses.size, 0 <= stage < schedule.starts.size

  spec roles = roles_at(tree.parents, collapse_prices, schedule.starts[stage])
  claim leaf_total(roles, values)
    == values[tree.top_down[0]] - schedule.gain_in_stage(tree, values, stage)

  roles_follow(tree, losses, collapse_prices, schedule.starts[stage])
  splits_in_stage(schedule, collapse_prices, schedule.starts[stage], stage)
  leaf_total_telescopes(tree, roles, values)
}

pub proof fn new_leaf_collapses(
  schedule: Schedule,
  tree: Tree,
  losses: [Int],
  collapse_prices: [Price?],
  stage: Int,
  id: Int,
) {
  require are_collapse_prices(collapse_prices, tree, losses), schedule.agrees_with(collapse_prices)
  require 0 <= stage < schedule.starts.size, 0 <= id < losses.size

  spec role = roles_at(tree.parents, collapse_prices, schedule.starts[stage])[id]
  claim schedule.collapses_in(tree, stage, id)
    == (role is :leaf
      and if stage == 0 {
        any parent in tree.parents { parent == id }
      } else {
        roles_at(tree.parents, collapse_prices, schedule.starts[stage - 1])[id] is :split
      })

  splits_in_stage(schedule, collapse_prices, schedule.starts[stage], stage)
  prove (tree.children[id].size > 0) == any parent in tree.parents { parent == id }
  if stage > 0 {
    splits_in_stage(schedule, collapse_prices, schedule.starts[stage - 1], stage - 1)
    roles_follow(tree, losses, collapse_prices, schedule.starts[stage - 1])
  }
}

pub proof fn some_node_collapses(
  schedule: Schedule,
  tree: Tree,
  losses: [Int],
  collapse_prices: [Price?],
  stage: Int,
) {
  require are_collapse_prices(collapse_prices, tree, losses), schedule.agrees_with(collapse_prices)
  require 0 < stage < schedule.starts.size
  claim schedule.collapsed_in(tree, stage).size > 0

  if schedule.ends.find_where(end => end == stage) is some(id) {
    top_collapses(schedule, tree, losses, collapse_prices, id)
  }
}

// If a node's split ends in some stage, then it collapses there, or one of its ancestors does.
proof fn top_collapses(
  schedule: Schedule,
  tree: Tree,
  losses: [Int],
  collapse_prices: [Price?],
  id: Int,
) {
  require are_collapse_prices(collapse_prices, tree, losses), schedule.agrees_with(collapse_prices)
  require 0 <= id < losses.size, 0 < schedule.ends[id] < schedule.starts.size
  decreases tree.ranks[id]

  spec stage = schedule.ends[id]
  claim schedule.collapsed_in(tree, stage).size > 0

  splits_in_stage(schedule, collapse_prices, schedule.starts[stage - 1], stage - 1)
  prove tree.children[id].size > 0
  if tree.parents[id] is some(parent) and schedule.ends[parent] <= stage {
    top_collapses(schedule, tree, losses, collapse_prices, parent)
  }
}

pub proof fn leaf_counts_fit(
  schedule: Schedule,
  tree: Tree,
  losses: [Int],
  collapse_prices: [Price?],
) {
  require are_collapse_prices(collapse_prices, tree, losses), schedule.agrees_with(collapse_prices)

  spec ones = List.filled(tree.size(), 1)
  claim every stage in 0..schedule.starts.size {
    0 <= 1 - schedule.gain_in_stage(tree, ones, stage) <= tree.size()
  } by {
    total_in_stage(schedule, tree, losses, collapse_prices, ones, stage)
  }
}

proof fn ending_gain_fits(schedule: Schedule, tree: Tree, values: [Int], count: Int, stage: Int) {
  require values.size == tree.parents.size,
    schedule.ends.size == values.size,
    0 <= count <= values.size <= 1 << 48
  require every value in values { -(1 << 63) <= value <= 1 << 63 }
  claim -(1 << 112)
    <= range_list(0, count)
      .sum(id => if schedule.ends[id] == stage { tree.exact_gain(values, id) } else { 0 })
    <= 1 << 112

  gains_fit(tree, values, count, schedule.ends, stage, stage)
}

proof fn stage_gain_fits(schedule: Schedule, tree: Tree, values: [Int], stage: Int) {
  require values.size == tree.parents.size,
    schedule.ends.size == values.size,
    values.size <= 1 << 48
  require every value in values { -(1 << 63) <= value <= 1 << 63 }
  claim -(1 << 112) <= schedule.gain_in_stage(tree, values, stage) <= 1 << 112

  gains_fit(tree, values, values.size, schedule.ends, stage + 1, schedule.starts.size)
}
