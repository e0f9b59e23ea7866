// Finds the price at which each branch collapses.
//
// The textbook way is to collapse the weakest link, work out its ancestors' strengths again, and
// repeat, which takes quadratic time on a deep tree. This finds the same prices in one pass from
// the leaves up. Each branch keeps a heap of the collapses that happen inside it as the price
// rises. A node takes over those that wouldn't come before its own, since they'll go along with it.

import ./prices { Price }
import ./trees { Tree }

// Some splits that collapse together, at the price gain / extra_leaves. Splits into an only child
// add no leaves, so if a link has only those, no price collapses it.
type Link { gain: i128, extra_leaves: Size } where gain > 0

// Returns the lowest price at which each node isn't split, whether it collapses itself or goes with
// an ancestor. That's none if it's split at every price.
pub fn collapse_prices(tree: Tree, losses: [Int]) -> List<Price?> {
  require losses.size == tree.size()

  var found = branch_prices(tree, losses)
  for id in tree.top_down {
    if tree.parents[id] is some(parent) { found[id] = lower_of(found[id], found[parent]) }
  }

  found
}

// Returns the price at which each node would collapse if it were the root.
fn branch_prices(tree: Tree, losses: [Int]) -> List<Price?> {
  require losses.size == tree.size()

  var found = List.filled(tree.size(), some(Price.zero()))
  var links_in = List.filled(tree.size(), Heap<Link>())
  for id in reverse tree.top_down {
    children = tree.children[id]
    if children.is_empty() { continue }

    var links = Heap<Link>()
    for child in children { merge(edit links, replace(edit links_in[child], Heap())) }
    found[id] = add_split(edit links, tree.split_gain(losses, id), children.size - 1)
    links_in[id] = links
  }

  found
}

// Puts a split above the branches whose links are given, and returns the price at which it
// collapses.
fn add_split(edit links: Heap<Link>, split_gain: i128, split_leaves: Size) -> Price? {
  var gain = split_gain, extra_leaves = split_leaves
  while links.peek() is some(strongest) {
    if gain > 0 and outlasts(Link { gain, extra_leaves }, strongest) { break }
    gain += strongest.gain
    extra_leaves += strongest.extra_leaves
    links.pop(outlasts)
  }

  if gain <= 0 { return Price.zero() }
  links.push(Link { gain, extra_leaves }, outlasts)
  if extra_leaves == 0 { none } else { prices.in_lowest_terms(gain, extra_leaves) }
}

// The smaller heap moves into the larger, or a deep tree would take quadratic time.
fn merge(edit links: Heap<Link>, take others: Heap<Link>) {
  var smaller = others
  if smaller.size > links.size { swap(edit links, edit smaller) }
  for link in smaller.unordered() { links.push(link, outlasts) }
}

// Whether a collapses at a higher price than b does.
fn outlasts(a: Link, b: Link) -> Bool {
  if b.extra_leaves == 0 { return false }
  a.extra_leaves == 0 or prices.is_less(b.gain, b.extra_leaves, a.gain, a.extra_leaves)
}

// Here none is above every price.
fn lower_of(a: Price?, b: Price?) -> Price? {
  first = a else return b
  second = b else return a
  if second.is_below(first) { b } else { a }
}
