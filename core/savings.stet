// What the proofs measure: how much a branch can save, at some price, over stopping at its top.
// Every amount is multiplied by the price's denominator, so that it's a whole number.

import ./prices { Price, is_under }
import ./trees { Tree }

// What it saves to gain some loss by adding some leaves. It may be negative.
pub spec fn net_gain(gain: Int, extra_leaves: Int, price: Price) -> Int {
  gain * price.denominator - price.numerator * extra_leaves
}

// The most that the branch at `id` can save. It saves nothing by stopping at its top. If it splits
// there, it saves that split's net gain, and the most that each child's branch can.
pub spec fn best_saving(tree: Tree, losses: [Int], price: Price, id: Int) -> Int {
  require losses.size == tree.parents.size, 0 <= id < tree.parents.size
  decreases (tree.top_down.size - tree.ranks[id], tree.children[id].size + 1)
  claim result >= 0

  count = tree.children[id].size
  if count == 0 { return 0 }
  split = net_gain(tree.exact_gain(losses, id), count - 1, price)
  max(0, split + children_saving(tree, losses, price, id, count))
}

// The most that the branches at a node's first `count` children can save.
spec fn children_saving(tree: Tree, losses: [Int], price: Price, id: Int, count: Int) -> Int {
  require losses.size == tree.parents.size, 0 <= id < tree.parents.size
  require 0 <= count <= tree.children[id].size
  decreases (tree.top_down.size - tree.ranks[id], count)

  if count == 0 { return 0 }
  last = tree.children[id][count - 1]
  children_saving(tree, losses, price, id, count - 1) + best_saving(tree, losses, price, last)
}

pub proof fn saving_of_split(tree: Tree, losses: [Int], price: Price, id: Int) {
  require losses.size == tree.parents.size, 0 <= id < tree.parents.size

  spec children = tree.children[id]
  spec split = net_gain(tree.exact_gain(losses, id), children.size - 1, price)
  claim best_saving(tree, losses, price, id)
    == if children.is_empty() {
      0
    } else {
      max(0, split + children.sum(child => best_saving(tree, losses, price, child)))
    }

  children_saving_is_a_sum(tree, losses, price, id, children.size)
}

proof fn children_saving_is_a_sum(tree: Tree, losses: [Int], price: Price, id: Int, count: Int) {
  require losses.size == tree.parents.size, 0 <= id < tree.parents.size
  require 0 <= count <= tree.children[id].size
  decreases count
  claim children_saving(tree, losses, price, id, count)
    == tree.children[id][..count].sum(child => best_saving(tree, losses, price, child))

  if count > 0 { children_saving_is_a_sum(tree, losses, price, id, count - 1) }
}

// A node is split at just those prices at which its parent is split and its own branch saves
// something.
pub spec fn are_collapse_prices(collapse_prices: [Price?], tree: Tree, losses: [Int]) -> Bool {
  collapse_prices.size == tree.parents.size
    and losses.size == tree.parents.size
    and every id in 0..collapse_prices.size {
      every price: Price {
        is_under(price, collapse_prices[id])
          == (best_saving(tree, losses, price, id) > 0
            and if tree.parents[id] is some(parent) {
              is_under(price, collapse_prices[parent])
            } else {
              true
            })
      }
    }
}
