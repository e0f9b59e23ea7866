// Why the pruning that follows the collapse prices is the cheapest, and the smallest of those.
//
// Any pruning costs the least that the root's branch can, plus what it wastes at each node. No
// waste is negative, and the pruning that follows the collapse prices wastes nothing.

part of prunings

pub proof fn following_is_preferred(
  tree: Tree,
  losses: [Int],
  collapse_prices: [Price?],
  price: Price,
  roles: [Role],
  rival: [Role],
) {
  require are_collapse_prices(collapse_prices, tree, losses)
  require follows(roles, tree.parents, collapse_prices, price), is_pruning(rival, tree.parents)
  claim is_preferred(roles, rival, cost(rival, losses, price) - cost(roles, losses, price))

  spec ids = range_list(0, roles.size)
  cost_is_least_plus_waste(tree, losses, price, roles)
  cost_is_least_plus_waste(tree, losses, price, rival)  // So the two differ only in their waste.
  prove every id in 0..roles.size {
    waste(tree, losses, price, id, roles[id]) == 0
      and waste(tree, losses, price, id, rival[id]) >= 0
  } by {
    gain_in_least_costs(tree, losses, price, id)
  }

  sum_bounds(ids, id => waste(tree, losses, price, id, roles[id]), 0, 0)

  if cost(roles, losses, price) == cost(rival, losses, price) {
    prove every id in 0..roles.size { waste(tree, losses, price, id, rival[id]) == 0 }

    // Stopping where `roles` splits would waste what that branch saves.
    prove every id in 0..roles.size { roles[id] is not :split or rival[id] is not :leaf }
    prove every id in 0..roles.size { roles[id] is :removed or rival[id] is not :removed } by {
      keeps_node(tree, roles, rival, id)
    }
  }
}

pub proof fn roles_follow(tree: Tree, losses: [Int], collapse_prices: [Price?], price: Price) {
  require are_collapse_prices(collapse_prices, tree, losses)
  claim follows(
    roles_at(tree.parents, collapse_prices, price),
    tree.parents,
    collapse_prices,
    price,
  )
}

// A pruning that never stops where another one splits has all of the other's nodes.
proof fn keeps_node(tree: Tree, roles: [Role], rival: [Role], id: Int) {
  require is_pruning(roles, tree.parents), is_pruning(rival, tree.parents), 0 <= id < roles.size
  require every node in 0..roles.size { roles[node] is not :split or rival[node] is not :leaf }
  decreases tree.ranks[id]
  claim roles[id] is :removed or rival[id] is not :removed

  if tree.parents[id] is some(parent) { keeps_node(tree, roles, rival, parent) }
}

// The least that each node's branch can cost.
spec fn least_costs(tree: Tree, losses: [Int], price: Price) -> [Int] {
  opaque

  require losses.size == tree.parents.size
  claim result.size == losses.size
  claim every id in 0..losses.size {
    result[id]
      == losses[id] * price.denominator + price.numerator - best_saving(tree, losses, price, id)
  }

  range_list(0, losses.size).map(
    id => losses[id] * price.denominator + price.numerator - best_saving(tree, losses, price, id)
  )
}

spec fn waste(tree: Tree, losses: [Int], price: Price, id: Int, role: Role) -> Int {
  require losses.size == tree.parents.size, 0 <= id < losses.size

  match role {
    :split => -tree.exact_gain(least_costs(tree, losses, price), id)
    :leaf => best_saving(tree, losses, price, id)
    :removed => 0
  }
}

proof fn gain_in_least_costs(tree: Tree, losses: [Int], price: Price, id: Int) {
  require losses.size == tree.parents.size, 0 <= id < losses.size

  spec gain = tree.exact_gain(least_costs(tree, losses, price), id)
  claim if any parent in tree.parents { parent == id } { gain <= 0 }
  claim if best_saving(tree, losses, price, id) > 0 { gain == 0 }

  saving_of_split(tree, losses, price, id)
}

proof fn cost_is_least_plus_waste(tree: Tree, losses: [Int], price: Price, roles: [Role]) {
  require losses.size == tree.parents.size, is_pruning(roles, tree.parents)
  claim cost(roles, losses, price)
    == least_costs(tree, losses, price)[tree.top_down[0]]
      + range_list(0, roles.size).sum(id => waste(tree, losses, price, id, roles[id]))

  leaf_total_telescopes(tree, roles, least_costs(tree, losses, price))
  cost_of_first_nodes(tree, losses, price, roles, roles.size)
}

proof fn cost_of_first_nodes(tree: Tree, losses: [Int], price: Price, roles: [Role], count: Int) {
  require losses.size == tree.parents.size, roles.size == losses.size, 0 <= count <= roles.size
  decreases count

  spec ids = range_list(0, count)
  spec least = least_costs(tree, losses, price)
  claim ids.sum(id => if roles[id] is :leaf { losses[id] } else { 0 }) * price.denominator
      + ids.filter(id => roles[id] is :leaf).size * price.numerator
    == ids.sum(id => if roles[id] is :leaf { least[id] } else { 0 })
      + ids.sum(id => if roles[id] is :split { tree.exact_gain(least, id) } else { 0 })
      + ids.sum(id => waste(tree, losses, price, id, roles[id]))

  if count > 0 { cost_of_first_nodes(tree, losses, price, roles, count - 1) }
}

// The total over a pruning's leaves is the root's value, less what each split gains.
pub proof fn leaf_total_telescopes(tree: Tree, roles: [Role], values: [Int]) {
  require is_pruning(roles, tree.parents), values.size == roles.size

  spec ids = range_list(0, roles.size)
  claim leaf_total(roles, values)
    == values[tree.top_down[0]]
      - ids.sum(id => if roles[id] is :split { tree.exact_gain(values, id) } else { 0 })

  spec root = tree.top_down[0]
  prove every id in ids {
    below(tree, roles, values, id)
      == if roles[id] is :split { tree.children[id].sum(child => values[child]) } else { 0 }
  } by {
    filter_sum(ids, child => tree.parents[child] == id, child => values[child])
  }

  prove every child in ids {
    kept(tree, roles, values, child)
      == if roles[child] is :removed or child == root { 0 } else { values[child] }
  } by {
    sum_differs_at(
      ids,
      tree.parents[child] else 0,
      id => edge(tree, roles, values, id, child),
      _ => 0,
    )
  }

  sum_by_rows_or_columns(
    ids,
    ids,
    (id, child) => edge(tree, roles, values, id, child),
    id => below(tree, roles, values, id),
    child => kept(tree, roles, values, child),
  )
  prove every count in 0..=roles.size {
    range_list(0, count).sum(id => kept(tree, roles, values, id))
        + (if root < count { values[root] } else { 0 })
      == range_list(0, count).sum(id => if roles[id] is :leaf { values[id] } else { 0 })
        + range_list(0, count).sum(id => below(tree, roles, values, id))
        + range_list(0, count)
          .sum(id => if roles[id] is :split { tree.exact_gain(values, id) } else { 0 })
  }
}

// Each kept node but the root can be counted from its parent, or by itself.
spec fn edge(tree: Tree, roles: [Role], values: [Int], id: Int, child: Int) -> Int {
  if roles.get(id) == Role.split and tree.parents.get(child) is some(parent) and parent == id {
    values.get(child) else 0
  } else {
    0
  }
}

spec fn below(tree: Tree, roles: [Role], values: [Int], id: Int) -> Int {
  range_list(0, roles.size).sum(child => edge(tree, roles, values, id, child))
}

spec fn kept(tree: Tree, roles: [Role], values: [Int], child: Int) -> Int {
  range_list(0, roles.size).sum(id => edge(tree, roles, values, id, child))
}

pub proof fn ones_count_leaves(roles: [Role], ones: [Int]) {
  require ones.size == roles.size, every one in ones { one == 1 }
  claim leaf_total(roles, ones) == leaves_of(roles).size
}

// A pruning that keeps every node of another has at least as many leaves.
pub proof fn within_has_fewer_leaves(tree: Tree, smaller: [Role], larger: [Role]) {
  require is_pruning(smaller, tree.parents), is_pruning(larger, tree.parents)
  require is_within(smaller, larger)
  claim leaves_of(smaller).size <= leaves_of(larger).size

  spec ones = range_list(0, smaller.size).map(_ => 1)
  ones_count_leaves(smaller, ones)
  ones_count_leaves(larger, ones)
  leaf_total_telescopes(tree, smaller, ones)
  leaf_total_telescopes(tree, larger, ones)
  prove every id in 0..smaller.size { smaller[id] is not :split or larger[id] is :split }
  prove every id in 0..smaller.size { larger[id] is not :split or tree.children[id].size > 0 }
  prove every id in 0..smaller.size { tree.exact_gain(ones, id) == 1 - tree.children[id].size }
  sum_le(
    range_list(0, smaller.size),
    id => if larger[id] is :split { tree.exact_gain(ones, id) } else { 0 },
    id => if smaller[id] is :split { tree.exact_gain(ones, id) } else { 0 },
  )
}
