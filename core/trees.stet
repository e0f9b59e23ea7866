// The shape of a tree, checked once so that the rest of the package can walk it without recursion.

part proofs/trees

pub type TreeError = empty | unknown_parent(Size) | second_root(Size) | cycle_above(Size)

pub TreeError is Shown {
  fn text(self) -> Text {
    match self {
      :empty => "a tree needs at least one node"
      :unknown_parent(node) => "the parent of node {node} isn't in the list"
      :second_root(node) => "node {node} is a second root"
      :cycle_above(node) => "the ancestors of node {node} form a cycle"
    }
  }
}

// A tree has just one node with no parent, and following the parents from any node leads to it.
pub spec fn is_tree(parents: [Int?]) -> Bool {
  parents.size > 0
    and (every id in 0..parents.size { not is_second_root(parents, id) })
    and every id in 0..parents.size { reaches_root(parents, id, parents.size) }
}

spec fn is_second_root(parents: [Int?], id: Int) -> Bool {
  0 <= id < parents.size and parents[id] is none and any first in 0..id { parents[first] is none }
}

// Whether following the parents from `id` ends at a root, having visited at most `limit` nodes. A
// path with more nodes than the list has must have gone round a cycle.
spec fn reaches_root(parents: [Int?], id: Int, limit: Int) -> Bool {
  decreases max(limit, 0)

  if limit <= 0 or not (0 <= id < parents.size) { return false }
  parent = parents[id] else return true
  reaches_root(parents, parent, limit - 1)
}

spec fn has_unknown_parent(parents: [Int?], id: Int) -> Bool {
  0 <= id < parents.size and parents[id] is some(parent) and not (0 <= parent < parents.size)
}

// Whether what the error says is so.
pub spec fn TreeError.is_true_of(self, parents: [Int?]) -> Bool {
  match self {
    :empty => parents.size == 0
    :unknown_parent(id) => has_unknown_parent(parents, id)
    :second_root(id) => is_second_root(parents, id)
    :cycle_above(id) => id < parents.size
      and not reaches_root(parents, id, parents.size)
      and every node in 0..parents.size { not has_unknown_parent(parents, node) }
  }
}

// A node is known by its position in `parents`, where the root has none.
pub type Tree {
  pub readonly parents: List<Int?>,
  pub readonly children: List<List<Size>>,
  pub readonly top_down: List<Size>,         // Every node once, and each after its parent.
  pub readonly ranks: ProofOnly<List<Int>>,  // Each node's position in `top_down`.
}
  claim @parents.size > 0 and @ranks.size == @parents.size and @top_down.size > 0
  claim are_children(@children, @parents)
  claim every at, id in @top_down { id < @ranks.size and @ranks[id] == at }
  claim every id, rank in @ranks { 0 <= rank < @top_down.size and @top_down[rank] == id }
  claim every id, rank in @ranks {
    match @parents[id] {
      some(parent) => 0 <= parent < @ranks.size and @ranks[parent] < rank
      none => rank == 0
    }
  }

const unreached = -1

// No total over a tree's leaves is further from 0 than this, since a list has at most 2^48 items.
pub const max_total: i128 = 1 << 114

pub fn Tree.new(parents: [Int?]) -> Tree fails TreeError {
  claim succeeds == is_tree(parents)
  claim if succeeds { result.parents == parents }
  claim if fails error { error.is_true_of(parents) }

  if parents.is_empty() { fail :empty }

  children = list_children(parents)
  root = parents.find_where(parent => parent is none) else {
    proof stays_outside(parents, List.filled(parents.size, unreached), 0, parents.size)
    fail :cycle_above(0)
  }

  for id in root + 1..parents.size {
    if parents[id] is none { fail :second_root(id) }
  }

  var top_down: List<Size> = [root], ranks = List.filled(parents.size, unreached)
  for next in 0..parents.size {
    invariant top_down.size > 0 and top_down[0] == root

    // The nodes before `next` have their ranks, and the rest of `top_down` is the queue.
    invariant every at, id in top_down {
      id < ranks.size and ranks[id] == if at < next { at } else { unreached }
    }

    invariant every id, rank in ranks {
      rank == unreached or (0 <= rank < next and top_down[rank] == id)
    }

    invariant every at in 1..top_down.size {
      parents[top_down[at]] is some(parent) and 0 <= parent < ranks.size and 0 <= ranks[parent] < at
    }

    // No node is queued twice, so the loop has enough passes for them all.
    invariant every j in 0..top_down.size {
      every i in 0..j { top_down[i] != top_down[j] }
    }

    invariant every id, found in parents {
      if found is some(parent) and ranks[parent] != unreached { top_down.has(id) }
    }

    invariant next <= top_down.size <= parents.size

    id = top_down.get(next) else break
    ranks[id] = next
    top_down.extend(children[id])
    proof pigeonhole_in_range(top_down, node => node, 0, parents.size)
  }

  if ranks.find(unreached) is some(id) {
    proof stays_outside(parents, ranks, id, parents.size)
    fail :cycle_above(id)
  }

  tree = Tree { parents, children, top_down, ranks: proof_only(ranks) }
  proof has_tree_parents(tree)
  tree
}

fn list_children(parents: [Int?]) -> List<List<Size>> fails TreeError {
  claim if succeeds { are_children(result, parents) }
  claim succeeds == every id in 0..parents.size { not has_unknown_parent(parents, id) }
  claim if fails error {
    error is :unknown_parent(id) and has_unknown_parent(parents, id)
  }

  var children = List.filled(parents.size, List<Size>())
  for id in 0..parents.size {
    invariant children.size == parents.size
    invariant every node, list in children {
      list == range_list(0, id).filter(child => parents[child] == node)
    }

    invariant every node, list in children {
      every child in list { child < id and parents[child] == node }
    }

    invariant every list in children {
      every j in 0..list.size {
        every i in 0..j { list[i] < list[j] }
      }
    }

    parent = parents[id] else continue
    if not (0 <= parent < parents.size) { fail :unknown_parent(id) }
    children[parent].push(id)
  }

  children
}

// Each node's list has just the nodes whose parent it is. The last two parts follow from that, but
// they're how most proofs use it.
pub spec fn are_children(children: [List<Size>], parents: [Int?]) -> Bool {
  children.size == parents.size
    and (every id, list in children {
      list == range_list(0, parents.size).filter(child => parents[child] == id)
    })
    and (every id, list in children {
      every child in list { child < parents.size and parents[child] == id }
    })
    and every list in children {
      every j in 0..list.size {
        every i in 0..j { list[i] < list[j] }
      }
    }
}

pub fn Tree.size(self) -> Size { @parents.size }

pub fn Tree.root(self) -> Size { @top_down[0] }

// How much less the children of a node lose, between them, than the node does.
pub fn Tree.split_gain(self, losses: [Int], id: Size) -> i128 {
  require losses.size == @parents.size, id < @parents.size
  claim result == @exact_gain(losses, id)

  losses[id] - @children[id].sum(child => i128(losses[child]))
}

pub spec fn Tree.exact_gain(self, values: [Int], id: Int) -> Int {
  require values.size == @parents.size, 0 <= id < @parents.size

  values[id] - @children[id].sum(child => values[child])
}
