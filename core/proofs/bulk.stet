// Why a link's gain and extra leaves can't overflow.
//
// Bulk is one number that bounds both. Moving or joining links doesn't add to their total bulk, and
// a split adds only so much for each of its children.

part of links

spec fn bulk(gain: Int, extra_leaves: Int) -> Int { gain + extra_leaves * (1 << 64) }

const bulk_per_child: i128 = 1 << 65

spec fn total_bulk(links: [Link]) -> Int {
  claim result >= 0

  links.sum(link => bulk(link.gain, link.extra_leaves))
}

spec fn stored_bulk(links_in: [Heap<Link>]) -> Int {
  claim result >= 0

  links_in.sum(links => total_bulk(links.items()))
}

// How many children the nodes have, from position `at` in the top-down order on.
spec fn children_from(tree: Tree, at: Int) -> Int {
  range_list(0, tree.parents.size)
    .sum(id => if tree.ranks[id] >= at { tree.children[id].size } else { 0 })
}

proof fn children_from_steps(tree: Tree, at: Int) {
  require 0 <= at < tree.top_down.size
  claim children_from(tree, at)
    == children_from(tree, at + 1) + tree.children[tree.top_down[at]].size
  claim children_from(tree, at) <= tree.parents.size

  trees.children_are_few(tree)
  sum_differs_at(
    range_list(0, tree.parents.size),
    tree.top_down[at],
    id => if tree.ranks[id] >= at { tree.children[id].size } else { 0 },
    id => if tree.ranks[id] >= at + 1 { tree.children[id].size } else { 0 },
  )
}
