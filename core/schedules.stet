// Numbers the stages of the sequence, and adds up a value over the leaves of each.

part proofs/schedules

import ./prices { Price, is_same, is_under }
import ./prunings { leaf_total, leaf_total_telescopes, leaves_of, roles_at, roles_follow }
import ./savings { are_collapse_prices }
import ./trees { Tree, gain_is_bounded, gains_fit, max_total }

pub type Schedule {
  // The price at which each stage starts. The first is 0, and each is above the one before.
  pub readonly starts: List<Price>,

  // For each node, the first stage in which it isn't split, or `starts.size` if there's none.
  pub readonly ends: List<Size>,
}
  claim are_rising(@starts)
  claim every end in @ends { end <= @starts.size }

pub spec fn are_rising(starts: [Price]) -> Bool {
  starts.size > 0 and starts[0].numerator == 0 and every j in 0..starts.size {
    every i in 0..j { is_under(starts[i], starts[j]) }
  }
}

// Whether a price is at or above a stage's start, and below the next one's.
pub spec fn Schedule.is_in_stage(self, price: Price, stage: Int) -> Bool {
  0 <= stage < @starts.size
    and not is_under(price, @starts[stage])
    and is_under(price, @starts.get(stage + 1))
}

// Each node ends in the stage that starts at its collapse price, and some node ends in each stage
// after the first.
pub spec fn Schedule.agrees_with(self, collapse_prices: [Price?]) -> Bool {
  (every stage in 1..@starts.size { @ends.has(stage) })
    and @ends.size == collapse_prices.size
    and every id, end in @ends {
      match collapse_prices[id] {
        some(price) => end < @starts.size and is_same(@starts[end], price)
        none => end == @starts.size
      }
    }
}

pub fn Schedule.new(collapse_prices: [Price?]) -> Schedule {
  claim result.agrees_with(collapse_prices)

  starts = distinct_prices(collapse_prices)
  ends: List<Size> = collapse_prices.map(collapse_price => match collapse_price {
    some(price) => stage_starting_at(starts, price)
    none => starts.size
  })

  Schedule { starts, ends }
}

fn stage_starting_at(starts: [Price], price: Price) -> Size {
  claim if are_rising(starts) and (any start in starts { is_same(start, price) }) {
    result < starts.size and is_same(starts[result], price)
  }

  starts.partition_point(start => start.is_below(price))
}

fn distinct_prices(collapse_prices: [Price?]) -> List<Price> {
  claim are_rising(result)
  claim every at in 1..result.size { collapse_prices.has(result[at]) }
  claim every collapse_price in collapse_prices {
    if collapse_price is some(price) {
      any start in result { is_same(start, price) }
    }
  }

  var above_zero = List<Price>()
  for at, collapse_price in collapse_prices {
    invariant every price in above_zero { collapse_prices.has(price) }
    invariant every done in collapse_prices[..at] {
      if done is some(price) { price.numerator == 0 or above_zero.has(price) }
    }

    if collapse_price is some(price) and price.numerator > 0 { above_zero.push(price) }
  }

  above_zero.sort_with((a, b) => a.is_below(b))
  var starts: List<Price> = [Price.zero()]
  for at, price in above_zero {
    invariant every later in above_zero[at..] { not is_under(later, starts[starts.size - 1]) }
    invariant every done in above_zero[..at] {
      any start in starts { is_same(start, done) }
    }

    if starts[starts.size - 1].is_below(price) { starts.push(price) }
  }

  starts
}

// Returns, for each stage, the sum of `values` over its leaves. That's the root's value, less what
// each of the stage's splits gains, so one pass over the nodes serves every stage.
pub fn Schedule.leaf_totals(self, tree: Tree, values: [Int]) -> List<i128> {
  require values.size == tree.size(), @ends.size == tree.size()
  claim result.size == @starts.size
  claim every stage, total in result {
    total == values[tree.top_down[0]] - @gain_in_stage(tree, values, stage)
  }

  claim every stage, total in result { -max_total <= total <= max_total } by {
    stage_gain_fits(self, tree, values, stage)
  }

  var gain_ending = List.filled(@starts.size + 1, i128(0))
  for id, end in @ends {
    invariant every stage in 1..gain_ending.size {
      gain_ending[stage] == range_list(0, id)
        .sum(node => if @ends[node] == stage { tree.exact_gain(values, node) } else { 0 })
    }

    proof ending_gain_fits(self, tree, values, id, end)
    proof gain_is_bounded(tree, values, id)
    if end > 0 { gain_ending[end] += tree.split_gain(values, id) }
  }

  var totals = List.filled(@starts.size, i128(0)), total = i128(values[tree.root()])
  for stage in reverse 0..@starts.size {
    invariant totals.size == @starts.size
    invariant total == values[tree.top_down[0]] - @gain_in_stage(tree, values, stage)
    invariant every done in stage..totals.size {
      totals[done] == values[tree.top_down[0]] - @gain_in_stage(tree, values, done)
    }

    proof stage_gain_fits(self, tree, values, stage)
    prove total - gain_ending[stage + 1]
      == values[tree.top_down[0]] - @gain_in_stage(tree, values, stage)
    prove -max_total <= total - gain_ending[stage + 1] <= max_total
    total -= gain_ending[stage + 1]
    totals[stage] = total
  }

  totals
}

// What the splits of a stage gain between them.
pub spec fn Schedule.gain_in_stage(self, tree: Tree, values: [Int], stage: Int) -> Int {
  require values.size == tree.parents.size, @ends.size == values.size

  range_list(0, values.size)
    .sum(id => if stage < @ends[id] { tree.exact_gain(values, id) } else { 0 })
}

// Returns, for each stage, the nodes that have children and become leaves in it.
pub fn Schedule.collapsed_nodes(self, tree: Tree) -> List<List<Size>> {
  require @ends.size == tree.size()
  claim result.size == @starts.size
  claim every stage, nodes in result { nodes == @collapsed_in(tree, stage) }

  var collapsed = List.filled(@starts.size, List<Size>())
  for id, end in @ends {
    invariant every stage, nodes in collapsed {
      nodes == range_list(0, id).filter(node => @collapses_in(tree, stage, node))
    }

    removed_in = if tree.parents[id] is some(parent) { @ends[parent] } else { @starts.size }
    if end < removed_in and not tree.children[id].is_empty() { collapsed[end].push(id) }
  }

  collapsed
}

pub spec fn Schedule.collapsed_in(self, tree: Tree, stage: Int) -> [Int] {
  require @ends.size == tree.parents.size

  range_list(0, @ends.size).filter(id => @collapses_in(tree, stage, id))
}

// A node collapses in the stage where it ends, unless its parent's split goes too.
pub spec fn Schedule.collapses_in(self, tree: Tree, stage: Int, id: Int) -> Bool {
  require @ends.size == tree.parents.size, 0 <= id < @ends.size

  @ends[id] == stage
    and tree.children[id].size > 0
    and if tree.parents[id] is some(parent) { stage < @ends[parent] } else { true }
}
