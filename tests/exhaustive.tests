// Lists all the prunings of a small tree, so that a test can find the best by trying each.

import pruning { Node, Pruning, Role }

pub fn every_pruning(nodes: [Node]) -> List<Pruning> {
  root = nodes.find_where(node => node.parent is none) else panic("a tree has a root")
  all_prunings(nodes, root).map(leaves => with_leaves(nodes, leaves))
}

// Of two prunings that cost the same, the one that keeps fewer nodes is the better.
pub fn kept_nodes(pruning: Pruning) -> Int { pruning.roles.count(role => role is not :removed) }

// Lists every pruning of the branch at `id`, each as its leaves.
fn all_prunings(nodes: [Node], id: Int) -> List<List<Int>> {
  var splits: List<List<Int>> = [[]]
  for child, node in nodes {
    if node.parent != id { continue }
    below = all_prunings(nodes, child)
    splits = splits.flat_map(left => below.map(right => left + right))
  }

  splits.filter(leaves => not leaves.is_empty()) + [[id]]
}

fn with_leaves(nodes: [Node], leaves: [Int]) -> Pruning {
  var roles = List.filled(nodes.size, Role.removed)
  for leaf in leaves {
    roles[leaf] = :leaf
    var above = nodes[leaf].parent
    while above is some(id) {
      roles[id] = :split
      above = nodes[id].parent
    }
  }

  loss = leaves.sum(id => i128(nodes[id].loss))
  Pruning { roles, leaves: leaves.sorted().map(id => Size(id)), loss }
}
