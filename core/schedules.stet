// Numbers the stages of the sequence, and adds up a value over the leaves of each.

import ./prices { Price }
import ./trees { Tree }

pub type Schedule {
  // The price at which each stage starts. The first is 0, and each is above the one before.
  pub readonly starts: List<Price>,

  // For each node, the first stage in which it isn't split, or `starts.size` if there's none.
  ends: List<Size>,
}

pub fn Schedule.new(collapse_prices: [Price?]) -> Schedule {
  starts = distinct_prices(collapse_prices)
  ends: List<Size> = collapse_prices.map(found => match found {
    some(price) => starts.partition_point(start => start.is_below(price))
    none => starts.size
  })

  Schedule { starts, ends }
}

fn distinct_prices(collapse_prices: [Price?]) -> List<Price> {
  var found = List<Price>()
  for collapse_price in collapse_prices {
    if collapse_price is some(price) and price.numerator > 0 { found.push(price) }
  }

  found.sort_with((a, b) => a.is_below(b))
  var starts: List<Price> = [Price.zero()]
  for price in found {
    if starts[starts.size - 1].is_below(price) { starts.push(price) }
  }

  starts
}

// Returns, for each stage, the sum of `values` over its leaves. That's the root's value, less what
// each of the stage's splits gains, so one pass over the nodes serves every stage.
pub fn Schedule.leaf_totals(self, tree: Tree, values: [Int]) -> List<i128> {
  require values.size == tree.size(), @ends.size == tree.size()

  var gain_ending = List.filled(@starts.size + 1, i128(0))
  for id, end in @ends {
    if end > 0 { gain_ending[end] += tree.split_gain(values, id) }
  }

  var totals = List.filled(@starts.size, i128(0)), total = i128(values[tree.root()])
  for stage in reverse 0..@starts.size {
    total -= gain_ending[stage + 1]
    totals[stage] = total
  }

  totals
}

// Returns, for each stage, the nodes that have children and become leaves in it.
pub fn Schedule.collapsed_nodes(self, tree: Tree) -> List<List<Size>> {
  require @ends.size == tree.size()

  var collapsed = List.filled(@starts.size, List<Size>())
  for id, end in @ends {
    removed_in = if tree.parents[id] is some(parent) { @ends[parent] } else { @starts.size }
    if end < removed_in and not tree.children[id].is_empty() { collapsed[end].push(id) }
  }

  collapsed
}
