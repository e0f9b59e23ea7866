// A slow model, written from the spec's words: collapse the weakest link, and repeat.

import pruning { Node, Price, Stage }

// A stage, and all of its leaves.
pub data Step { stage: Stage, leaves: List<Size> }

// What a branch gains over stopping at its top, and the extra leaves that it takes to do so.
data Branch { top: Size, gain: i128, extra_leaves: Int }

pub fn collapse_one_by_one(nodes: [Node]) -> List<Step> {
  root = Size(nodes.find_where(node => node.parent is none) else panic("a tree has a root"))
  var children = List.filled(nodes.size, List<Size>())
  for id, node in nodes {
    if node.parent is some(parent) { children[parent].push(id) }
  }

  var steps = List<Step>(), gain: i128 = 0, extra_leaves = 1
  loop {
    before = copy children
    collapse_up_to(nodes, edit children, root, gain, extra_leaves)
    leaves = leaves_under(children, root).sorted()
    stage = Stage {
      price: Price(gain, extra_leaves),
      loss: leaves.sum(id => i128(nodes[id].loss)),
      leaf_count: leaves.size,
      collapsed: leaves.filter(id => not before[id].is_empty()),
    }

    steps.push(Step { stage, leaves })

    var rest = branches_under(nodes, children, root).filter(branch => branch.extra_leaves > 0)
    rest.sort_with((a, b) => a.gain * b.extra_leaves < b.gain * a.extra_leaves)
    weakest = rest.first() else return steps
    (gain, extra_leaves) = (weakest.gain, weakest.extra_leaves)
  }
}

// Collapses every branch that gains at most gain / extra_leaves for each extra leaf. The lowest go
// first, since at price 0 a branch may be worth keeping once the harmful splits in it have gone.
fn collapse_up_to(
  nodes: [Node],
  edit children: [List<Size>],
  root: Size,
  gain: i128,
  extra_leaves: Int,
) {
  loop {
    weak = branches_under(nodes, children, root)
      .filter(branch => branch.gain * extra_leaves <= gain * branch.extra_leaves)
    lowest = weak.first() else return
    children[lowest.top].clear()
  }
}

// Each branch comes after those inside it.
fn branches_under(nodes: [Node], children: [List<Size>], top: Size) -> List<Branch> {
  if children[top].is_empty() { return [] }
  leaves = leaves_under(children, top)
  gain = nodes[top].loss - leaves.sum(id => i128(nodes[id].loss))
  children[top].flat_map(child => branches_under(nodes, children, child))
    + [Branch { top, gain, extra_leaves: leaves.size - 1 }]
}

fn leaves_under(children: [List<Size>], top: Size) -> List<Size> {
  if children[top].is_empty() { return [top] }
  children[top].flat_map(child => leaves_under(children, child))
}
