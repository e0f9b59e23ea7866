// Why the search down from the root reaches just those nodes whose parents lead up to it, and why
// a sum of gains can't overflow.

part of trees

// If each unreached node has an unreached parent, then none of them leads to a root.
proof fn stays_outside(parents: [Int?], ranks: [Int], id: Int, limit: Int) {
  require ranks.size == parents.size, 0 <= id < ranks.size, ranks[id] == unreached
  require every node, rank in ranks {
    if rank == unreached {
      parents[node] is some(parent) and ranks.get(parent) == unreached
    }
  }

  decreases max(limit, 0)
  claim not reaches_root(parents, id, limit)

  if limit > 0 and parents[id] is some(parent) { stays_outside(parents, ranks, parent, limit - 1) }
}

proof fn has_tree_parents(tree: Tree) {
  claim is_tree(tree.parents)

  pigeonhole_in_range(tree.top_down, id => id, 0, tree.parents.size)
  prove every id in 0..tree.parents.size { reaches_root(tree.parents, id, tree.parents.size) } by {
    climbs_to_root(tree, id, tree.parents.size)
  }
}

proof fn climbs_to_root(tree: Tree, id: Int, limit: Int) {
  require 0 <= id < tree.parents.size, tree.ranks[id] < limit
  decreases tree.ranks[id]
  claim reaches_root(tree.parents, id, limit)

  if tree.parents[id] is some(parent) { climbs_to_root(tree, parent, limit - 1) }
}

// No node is the child of two others, so they can't have more children than there are nodes.
pub proof fn children_are_few(tree: Tree) {
  spec ids = range_list(0, tree.parents.size)
  claim ids.sum(id => tree.children[id].size) <= ids.size

  children_of_first_nodes(tree, ids.size)
}

proof fn children_of_first_nodes(tree: Tree, count: Int) {
  require 0 <= count <= tree.parents.size
  decreases count
  claim range_list(0, count).sum(id => tree.children[id].size)
    == range_list(0, tree.parents.size)
      .count(id => tree.parents[id] is some(parent) and parent < count)

  if count > 0 {
    children_of_first_nodes(tree, count - 1)
    prove every n in 0..=tree.parents.size {
      range_list(0, n).count(id => tree.parents[id] is some(parent) and parent < count)
        == range_list(0, n).count(id => tree.parents[id] is some(parent) and parent < count - 1)
          + range_list(0, n).filter(id => tree.parents[id] == count - 1).size
    }
  }
}

pub proof fn gain_is_bounded(tree: Tree, values: [Int], id: Int) {
  require values.size == tree.parents.size, 0 <= id < values.size
  require every value in values { -(1 << 63) <= value <= 1 << 63 }

  spec most = (1 + tree.children[id].size) * (1 << 63)
  claim -most <= tree.exact_gain(values, id) <= most

  sum_bounds(tree.children[id], child => values[child], -(1 << 63), 1 << 63)
}

// Of the first `count` nodes, those whose label is in some range have gains whose sum fits.
pub proof fn gains_fit(tree: Tree, values: [Int], count: Int, labels: [Size], from: Int, to: Int) {
  require values.size == tree.parents.size,
    labels.size == values.size,
    0 <= count <= values.size <= 1 << 48
  require every value in values { -(1 << 63) <= value <= 1 << 63 }

  claim -(1 << 112)
    <= range_list(0, count)
      .sum(id => if from <= labels[id] <= to { tree.exact_gain(values, id) } else { 0 })
    <= 1 << 112

  prove every id in 0..count {
    spec most = (1 + tree.children[id].size) * (1 << 63)
    -most <= tree.exact_gain(values, id) <= most
  } by {
    gain_is_bounded(tree, values, id)
  }

  prove every n in 0..=count {
    spec most = (n + range_list(0, n).sum(id => tree.children[id].size)) * (1 << 63)
    -most
      <= range_list(0, n)
        .sum(id => if from <= labels[id] <= to { tree.exact_gain(values, id) } else { 0 })
      <= most
  }

  children_of_first_nodes(tree, count)
}
