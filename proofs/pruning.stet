// Lemmas about a whole sequence. Those in core/ take its parts one by one, so the package's other
// proofs call these instead.

part of pruning

proof fn best_at_price(sequence: Sequence, price: Price) {
  spec best = sequence.roles_at(price)
  spec losses = sequence.losses
  claim is_pruning(best, sequence.parents())
  claim is_smallest_of_cheapest(best, sequence.parents(), roles => cost(roles, losses, price))

  prunings.roles_follow(sequence.tree, losses, sequence.collapse_prices, price)
  prove every rival: List<Role> {
    if is_pruning(rival, sequence.parents()) {
      is_preferred(best, rival, cost(rival, losses, price) - cost(best, losses, price))
    }
  } by {
    prunings.following_is_preferred(
      sequence.tree, losses, sequence.collapse_prices, price, best, rival,
    )
  }
}

proof fn roles_shrink(sequence: Sequence, low: Price, high: Price) {
  require not prices.is_under(high, low)
  claim is_within(sequence.roles_at(high), sequence.roles_at(low))
}

// At any price in a stage, just the nodes that end in a later stage are split.
proof fn roles_in_stage(sequence: Sequence, at: Int, price: Price) {
  require sequence.schedule.is_in_stage(price, at)
  claim prunings.follows(
    sequence.roles_at(price),
    sequence.parents(),
    sequence.collapse_prices,
    price,
  )
  claim every id, collapse_price in sequence.collapse_prices {
    prices.is_under(price, collapse_price) == (at < sequence.schedule.ends[id])
  }

  prunings.roles_follow(sequence.tree, sequence.losses, sequence.collapse_prices, price)
  schedules.splits_in_stage(sequence.schedule, sequence.collapse_prices, price, at)
}

proof fn stage_total_telescopes(sequence: Sequence, at: Int, node_losses: [Int]) {
  require 0 <= at < sequence.stages.size, node_losses.size == sequence.losses.size

  spec tree = sequence.tree
  claim sequence.stage_total(at, node_losses)
    == node_losses[tree.top_down[0]] - sequence.schedule.gain_in_stage(tree, node_losses, at)

  schedules.total_in_stage(
    sequence.schedule, tree, sequence.losses, sequence.collapse_prices, node_losses, at,
  )
}

proof fn new_leaf_collapses(sequence: Sequence, at: Int, id: Int) {
  require 0 <= at < sequence.stages.size, 0 <= id < sequence.losses.size

  spec role = sequence.roles_at(sequence.stages[at].price)[id]
  claim sequence.schedule.collapses_in(sequence.tree, at, id)
    == (role is :leaf and sequence.is_split_before(at, id))

  roles_in_stage(sequence, at, sequence.stages[at].price)
  prove (sequence.tree.children[id].size > 0) == any parent in sequence.parents() { parent == id }
  if at > 0 {
    roles_in_stage(sequence, at - 1, sequence.stages[at - 1].price)
  }
}

proof fn some_node_collapses(sequence: Sequence, at: Int) {
  require 0 < at < sequence.stages.size
  claim sequence.schedule.collapsed_in(sequence.tree, at).size > 0

  prove sequence.schedule.ends.has(at)

  if sequence.schedule.ends.find(at) is some(id) { top_collapses(sequence, id) }
}

// If a node's split ends in some stage, then it collapses there, or one of its ancestors does.
proof fn top_collapses(sequence: Sequence, id: Int) {
  require 0 <= id < sequence.losses.size, 0 < sequence.schedule.ends[id] < sequence.stages.size
  decreases sequence.tree.ranks[id]

  spec at = sequence.schedule.ends[id]
  claim sequence.schedule.collapsed_in(sequence.tree, at).size > 0

  // It's split in the stage before, so it has children.
  spec before = sequence.stages[at - 1].price
  roles_in_stage(sequence, at - 1, before)
  prove sequence.roles_at(before)[id] is :split
  prove sequence.tree.children[id].size > 0

  if sequence.parents()[id] is some(parent) and sequence.schedule.ends[parent] <= at {
    top_collapses(sequence, parent)
  }
}
