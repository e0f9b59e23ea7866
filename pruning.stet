// Computes the best pruning of a tree at every price of a leaf, and picks among those prunings by
// their validation losses.

pub module

import ./core/links
import ./core/prices
import ./core/prunings
import ./core/trees { Tree }

pub type Price = prices.Price
pub type PriceError = prices.PriceError
pub type Pruning = prunings.Pruning
pub type Role = prunings.Role
pub type TreeError = trees.TreeError

// A node is known by its position in the list of nodes, which may be in any order.
pub data Node {
  parent: Int?,  // This is none for the root.
  loss: Int,     // The total loss that would result from stopping here.
}

// The best prunings of one tree, at every price.
pub type Sequence { tree: Tree, losses: List<Int>, collapse_prices: List<Price?> }

pub fn Sequence.new(nodes: [Node]) -> Sequence fails TreeError {
  tree = Tree(nodes.map(node => node.parent))
  losses = nodes.map(node => node.loss)
  collapse_prices = links.collapse_prices(tree, losses)
  Sequence { tree, losses, collapse_prices }
}

// Returns the pruning whose loss plus `price` for each leaf is least. If several tie, it's the
// smallest of them.
pub fn Sequence.at(self, price: Price) -> Pruning {
  prunings.at_price(@tree, @losses, @collapse_prices, price)
}

// Returns the lowest price at which a node isn't split, because it has collapsed or an ancestor
// has. That's 0 for a node with no children. It's none if the node is split at every price, which
// can only happen in a line of only children that starts at the root.
pub fn Sequence.collapse_price(self, node: Int) -> Price? {
  require 0 <= node < @collapse_prices.size

  @collapse_prices[node]
}
