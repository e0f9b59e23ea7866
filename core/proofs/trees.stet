// Why the search down from the root reaches just those nodes whose parents lead up to it.

part of trees

// If each unreached node has an unreached parent, then none of them leads to a root.
proof fn stays_outside(parents: [Int?], ranks: [Int], id: Int, limit: Int) {
  require ranks.size == parents.size, 0 <= id < ranks.size, ranks[id] == unreached
  require every node, rank in ranks {
    if rank == unreached {
      parents[node] is some(parent) and ranks.get(parent) == unreached
    }
  }

  decreases max(limit, 0)
  claim not reaches_root(parents, id, limit)

  if limit > 0 and parents[id] is some(parent) { stays_outside(parents, ranks, parent, limit - 1) }
}

proof fn has_tree_parents(tree: Tree) {
  claim is_tree(tree.parents)

  pigeonhole_in_range(tree.top_down, id => id, 0, tree.parents.size)
  prove every id in 0..tree.parents.size { reaches_root(tree.parents, id, tree.parents.size) } by {
    climbs_to_root(tree, id, tree.parents.size)
  }
}

proof fn climbs_to_root(tree: Tree, id: Int, limit: Int) {
  require 0 <= id < tree.parents.size, tree.ranks[id] < limit
  decreases tree.ranks[id]
  claim reaches_root(tree.parents, id, limit)

  if tree.parents[id] is some(parent) { climbs_to_root(tree, parent, limit - 1) }
}
