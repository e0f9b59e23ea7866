// A pruning of a tree, and how to read the one for a price from the nodes' collapse prices.

part proofs/prunings

import ./prices { Price, is_under }
import ./savings { are_collapse_prices, best_saving, net_gain, saving_of_split }
import ./trees { Tree }

// What a pruning does with a node. A node that's split keeps all of its children.
pub type Role = split | leaf | removed

pub data Pruning {
  roles: List<Role>,   // One for each node of the whole tree.
  leaves: List<Size>,  // The nodes whose role is :leaf, in increasing order.
  loss: i128,          // The sum of the leaves' losses.
}

// A pruning keeps the root, and just those other nodes whose parent it splits. It can only split a
// node that has a child.
pub spec fn is_pruning(roles: [Role], parents: [Int?]) -> Bool {
  roles.size == parents.size and every id, role in roles {
    (role is :removed) == (parents[id] is some(parent) and roles.get(parent) != Role.split)
      and (role is not :split or any parent in parents { parent == id })
  }
}

pub spec fn leaves_of(roles: [Role]) -> [Int] {
  range_list(0, roles.size).filter(id => roles[id] is :leaf)
}

pub spec fn leaf_total(roles: [Role], values: [Int]) -> Int {
  require roles.size == values.size

  range_list(0, roles.size).sum(id => if roles[id] is :leaf { values[id] } else { 0 })
}

// The leaves' loss plus the price of each leaf, all multiplied by the price's denominator.
pub spec fn cost(roles: [Role], losses: [Int], price: Price) -> Int {
  require roles.size == losses.size

  leaf_total(roles, losses) * price.denominator + leaves_of(roles).size * price.numerator
}

// Whether `larger` keeps every node that `smaller` does.
pub spec fn is_within(smaller: [Role], larger: [Role]) -> Bool {
  smaller.size == larger.size
    and every id, role in smaller { role is :removed or larger[id] is not :removed }
}

// The package's main promise: no pruning is cheaper than this one, and one that's as cheap has all
// of this one's nodes.
pub spec fn is_smallest_of_cheapest(
  roles: [Role],
  parents: [Int?],
  cost_of: fn([Role]) -> Int,
) -> Bool {
  every rival: List<Role> {
    if is_pruning(rival, parents) { is_preferred(roles, rival, cost_of(rival) - cost_of(roles)) }
  }
}

// That promise for one rival, which costs `extra` more.
pub spec fn is_preferred(roles: [Role], rival: [Role], extra: Int) -> Bool {
  extra > 0 or (extra == 0 and is_within(roles, rival))
}

// Whether the roles split each node just if the price is under its collapse price.
pub spec fn follows(
  roles: [Role],
  parents: [Int?],
  collapse_prices: [Price?],
  price: Price,
) -> Bool {
  is_pruning(roles, parents)
    and collapse_prices.size == roles.size
    and every id, role in roles { (role is :split) == is_under(price, collapse_prices[id]) }
}

pub spec fn roles_at(parents: [Int?], collapse_prices: [Price?], price: Price) -> [Role] {
  require collapse_prices.size == parents.size

  range_list(0, parents.size).map(id => {
    if parents[id] is some(parent)
        and 0 <= parent < parents.size
        and not is_under(price, collapse_prices[parent]) {
      Role.removed
    } else if is_under(price, collapse_prices[id]) {
      Role.split
    } else {
      Role.leaf
    }
  })
}

pub fn at_price(tree: Tree, losses: [Int], collapse_prices: [Price?], price: Price) -> Pruning {
  proved require are_collapse_prices(collapse_prices, tree, losses)
  claim result.roles == roles_at(tree.parents, collapse_prices, price)
  claim follows(result.roles, tree.parents, collapse_prices, price)
  claim result.leaves == leaves_of(result.roles) and result.loss == leaf_total(result.roles, losses)

  roles = List.filled_by(tree.size(), id => role_at(tree, collapse_prices, price, id))
  var leaves = List<Size>(), loss: i128 = 0
  for id, role in roles {
    invariant leaves == range_list(0, id).filter(done => roles[done] is :leaf)
    invariant loss
      == range_list(0, id).sum(done => if roles[done] is :leaf { losses[done] } else { 0 })

    if role is :leaf {
      leaves.push(id)
      loss += losses[id]
    }
  }

  Pruning { roles, leaves, loss }
}

fn role_at(tree: Tree, collapse_prices: [Price?], price: Price, id: Size) -> Role {
  require collapse_prices.size == tree.size(), id < tree.size()

  if tree.parents[id] is some(parent) and not survives(collapse_prices[parent], price) {
    return :removed
  }

  if survives(collapse_prices[id], price) { :split } else { :leaf }
}

// At exactly its collapse price a split has gone, since a tie goes to the smaller tree.
fn survives(collapse_price: Price?, price: Price) -> Bool {
  claim result == is_under(price, collapse_price)

  finite = collapse_price else return true
  price.is_below(finite)
}
