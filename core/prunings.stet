// A pruning of a tree, and how to read the one for a price from the nodes' collapse prices.

import ./prices { Price }
import ./trees { Tree }

// What a pruning does with a node. A node that's split keeps all of its children.
pub type Role = split | leaf | removed

pub data Pruning {
  roles: List<Role>,   // One for each node of the whole tree.
  leaves: List<Size>,  // The nodes whose role is :leaf, in increasing order.
  loss: i128,          // The sum of the leaves' losses.
}

pub fn at_price(tree: Tree, losses: [Int], collapse_prices: [Price?], price: Price) -> Pruning {
  require losses.size == tree.size(), collapse_prices.size == tree.size()

  roles = List.filled_by(tree.size(), id => role_at(tree, collapse_prices, price, id))
  var leaves = List<Size>(), loss: i128 = 0
  for id, role in roles {
    if role is :leaf {
      leaves.push(id)
      loss += losses[id]
    }
  }

  Pruning { roles, leaves, loss }
}

fn role_at(tree: Tree, collapse_prices: [Price?], price: Price, id: Size) -> Role {
  if tree.parents[id] is some(parent) and not survives(collapse_prices[parent], price) {
    return :removed
  }

  if survives(collapse_prices[id], price) { :split } else { :leaf }
}

// At exactly its collapse price a split has gone, since a tie goes to the smaller tree.
fn survives(collapse_price: Price?, price: Price) -> Bool {
  limit = collapse_price else return true
  price.is_below(limit)
}
