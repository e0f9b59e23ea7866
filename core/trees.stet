// The shape of a tree, checked once so that the rest of the package can walk it without recursion.

pub type TreeError = empty | unknown_parent(Size) | second_root(Size) | cycle_above(Size)

pub TreeError is Shown {
  fn text(self) -> Text {
    match self {
      :empty => "a tree needs at least one node"
      :unknown_parent(node) => "the parent of node {node} isn't in the list"
      :second_root(node) => "node {node} is a second root"
      :cycle_above(node) => "the ancestors of node {node} form a cycle"
    }
  }
}

// A node is known by its position in `parents`, where the root has none.
pub type Tree {
  pub readonly parents: List<Int?>,
  pub readonly children: List<List<Size>>,
  pub readonly top_down: List<Size>,  // Every node once, and each after its parent.
}

pub fn Tree.new(parents: [Int?]) -> Tree fails TreeError {
  if parents.is_empty() { fail :empty }

  children = list_children(parents)
  root = parents.find_where(parent => parent is none) else fail :cycle_above(0)
  for id in root + 1..parents.size {
    if parents[id] is none { fail :second_root(id) }
  }

  var top_down: List<Size> = [root], is_reached = List.filled(parents.size, false), next = 0
  while next < top_down.size {
    id = top_down[next]
    is_reached[id] = true
    top_down.extend(children[id])
    next += 1
  }

  if is_reached.find(false) is some(id) { fail :cycle_above(id) }
  Tree { parents, children, top_down }
}

fn list_children(parents: [Int?]) -> List<List<Size>> fails TreeError {
  var children = List.filled(parents.size, List<Size>())
  for id in 0..parents.size {
    parent = parents[id] else continue
    if not (0 <= parent < parents.size) { fail :unknown_parent(id) }
    children[parent].push(id)
  }

  children
}

pub fn Tree.size(self) -> Size { @parents.size }

pub fn Tree.root(self) -> Size { @top_down[0] }

// How much less the children of a node lose, between them, than the node does.
pub fn Tree.split_gain(self, losses: [Int], id: Size) -> i128 {
  losses[id] - @children[id].sum(child => i128(losses[child]))
}
