// Finds the price at which each branch collapses.
//
// The textbook way is to collapse the weakest link, work out its ancestors' strengths again, and
// repeat, which takes quadratic time on a deep tree. This finds the same prices in one pass from
// the leaves up. Each branch keeps a heap of the collapses that happen inside it as the price
// rises. A node takes over those that wouldn't come before its own, since they'll go along with it.

part proofs/links, proofs/bulk

import ./fractions
import ./prices { Price, is_under }
import ./savings { are_collapse_prices, best_saving, net_gain, saving_of_split }
import ./trees { Tree }

// Some splits that collapse together, at the price gain / extra_leaves. Splits into an only child
// add no leaves, so if a link has only those, no price collapses it.
type Link { gain: i128, extra_leaves: Size } where gain > 0

// Returns the lowest price at which each node isn't split, whether it collapses itself or goes with
// an ancestor. That's none if it's split at every price.
pub fn find_collapse_prices(tree: Tree, losses: [Int]) -> List<Price?> {
  require losses.size == tree.size()
  claim are_collapse_prices(result, tree, losses)

  var collapse_prices = find_branch_prices(tree, losses)
  for at, id in tree.top_down {
    invariant every node in 0..collapse_prices.size {
      every price: Price {
        is_under(price, collapse_prices[node])
          == (best_saving(tree, losses, price, node) > 0
            and if tree.ranks[node] < at and tree.parents[node] is some(parent) {
              is_under(price, collapse_prices[parent])
            } else {
              true
            })
      }
    }

    if tree.parents[id] is some(parent) {
      collapse_prices[id] = lower_of(collapse_prices[id], collapse_prices[parent])
    }
  }

  collapse_prices
}

// Returns each node's branch price, at which it would collapse if it were the root.
fn find_branch_prices(tree: Tree, losses: [Int]) -> List<Price?> {
  require losses.size == tree.size()
  claim result.size == tree.size()
  claim every id, branch_price in result {
    every price: Price {
      is_under(price, branch_price) == (best_saving(tree, losses, price, id) > 0)
    }
  }

  var branch_prices = List.filled(tree.size(), some(Price.zero()))
  var links_in = List.filled(tree.size(), Heap<Link>())
  for at, id in reverse tree.top_down {
    invariant branch_prices.size == tree.size() and links_in.size == tree.size()
    invariant every links in links_in { is_heap(links.items(), outlasts) }
    invariant every node in 0..branch_prices.size {
      if tree.ranks[node] < at {
        branch_prices[node] == Price.zero() and links_in[node].size == 0
      }
    }

    invariant every node in 0..branch_prices.size {
      every price: Price {
        if tree.ranks[node] >= at {
          is_under(price, branch_prices[node]) == (best_saving(tree, losses, price, node) > 0)
        }
      }
    }

    invariant every node in 0..branch_prices.size {
      every price: Price {
        if tree.ranks[node] >= at
            and tree.parents[node] is some(parent)
            and tree.ranks[parent] < at {
          total_saving(links_in[node].items(), price) == best_saving(tree, losses, price, node)
        }
      }
    }

    invariant stored_bulk(links_in) <= bulk_per_child * children_from(tree, at)

    proof children_from_steps(tree, at)
    proof trees.gain_is_bounded(tree, losses, id)
    children = tree.children[id]
    if children.is_empty() { continue }

    var links = take_links(edit links_in, children)
    branch_prices[id] = add_split(edit links, tree.split_gain(losses, id), children.size - 1)
    prove every price: Price {
      total_saving(links.items(), price) == best_saving(tree, losses, price, id)
    } by {
      saving_of_split(tree, losses, price, id)
    }

    links_in[id] = links
  }

  branch_prices
}

// Moves the links of some branches into one heap.
fn take_links(edit links_in: [Heap<Link>], branches: [Size]) -> Heap<Link> {
  proved require every id in branches { id < links_in.size }
  proved require every j in 0..branches.size {
    every i in 0..j { branches[i] < branches[j] }
  }

  proved require every links in links_in { is_heap(links.items(), outlasts) }
  claim is_heap(result.items(), outlasts)
  claim every links in links_in { is_heap(links.items(), outlasts) }
  claim total_bulk(result.items()) + stored_bulk(links_in) == stored_bulk(old links_in)
  claim every id in 0..links_in.size {
    branches.has(id) or identical(links_in[id], (old links_in)[id])
  }

  claim every price: Price {
    total_saving(result.items(), price)
      == branches.sum(id => total_saving((old links_in)[id].items(), price))
  }

  var links = Heap<Link>()
  for at, branch in branches {
    invariant every id in 0..links_in.size {
      branches[..at].has(id) or identical(links_in[id], (old links_in)[id])
    }

    invariant every price: Price {
      total_saving(links.items(), price)
        == branches[..at].sum(id => total_saving((old links_in)[id].items(), price))
    }

    merge(edit links, replace(edit links_in[branch], Heap()))
  }

  links
}

// Puts a split above the branches whose links are given, and returns the price at which it
// collapses.
fn add_split(edit links: Heap<Link>, split_gain: i128, split_leaves: Size) -> Price? {
  spec most_bulk = total_bulk((old links).items()) + bulk(max(split_gain, 0), split_leaves)
  proved require is_heap(links.items(), outlasts), most_bulk <= bulk_per_child << 48
  claim is_heap(links.items(), outlasts) and total_bulk(links.items()) <= most_bulk
  claim every price: Price {
    total_saving(links.items(), price)
      == saving_with(split_gain, split_leaves, (old links).items(), price)
  }

  claim every price: Price {
    is_under(price, result) == (total_saving(links.items(), price) > 0)
  }

  var gain = split_gain, extra_leaves = split_leaves
  while links.peek() is some(strongest) {
    invariant every price: Price {
      saving_with(gain, extra_leaves, links.items(), price)
        == saving_with(split_gain, split_leaves, (old links).items(), price)
    }

    invariant total_bulk(links.items()) + bulk(max(gain, 0), extra_leaves) <= most_bulk
    decreases links.size

    proof first_is_strongest(links.items())
    if gain > 0 and outlasts(Link { gain, extra_leaves }, strongest) { break }

    proof go_together(gain, extra_leaves, strongest, links.items())
    spec before = links.items()
    spec popped = strongest
    prove bulk(popped.gain, popped.extra_leaves) <= total_bulk(before)
    prove gain + popped.gain <= most_bulk
    gain += strongest.gain
    extra_leaves += strongest.extra_leaves
    links.pop(outlasts)
    prove every price: Price {
      total_saving(links.items(), price) == total_saving(before, price) - popped.saving(price)
    }
  }

  if gain <= 0 { return Price.zero() }
  link = Link { gain, extra_leaves }

  prove every price: Price {
    link.saving(price) > 0 or total_saving(links.items(), price) == 0
  } by {
    weaker_save_nothing(link, links.items(), price)
  }

  push(edit links, link)
  if extra_leaves == 0 { none } else { prices.price_from_terms(gain, extra_leaves) }
}

// The smaller heap moves into the larger, or a deep tree would take quadratic time.
fn merge(edit links: Heap<Link>, take others: Heap<Link>) {
  proved require is_heap(links.items(), outlasts), is_heap(others.items(), outlasts)
  claim push.calls.size == min(old links.size, old others.size)
  claim is_heap(links.items(), outlasts)
  claim total_bulk(links.items())
    == total_bulk((old links).items()) + total_bulk((old others).items())
  claim every price: Price {
    total_saving(links.items(), price)
      == total_saving((old links).items(), price) + total_saving((old others).items(), price)
  }

  var smaller = others
  if smaller.size > links.size { swap(edit links, edit smaller) }
  spec larger = links.items()
  for at, link in smaller.unordered() {
    invariant every price: Price {
      total_saving(links.items(), price)
        == total_saving(larger, price) + total_saving(smaller.items()[..at], price)
    }

    push(edit links, link)
  }
}

fn push(edit links: Heap<Link>, link: Link) {
  proved require is_heap(links.items(), outlasts)
  claim is_heap(links.items(), outlasts)
  claim total_bulk(links.items())
    == total_bulk((old links).items()) + bulk(link.gain, link.extra_leaves)
  claim every price: Price {
    total_saving(links.items(), price)
      == total_saving((old links).items(), price) + link.saving(price)
  }

  links.push(link, outlasts)
}

// Whether a collapses at a higher price than b does.
fn outlasts(a: Link, b: Link) -> Bool {
  claim result == lasts_longer(a, b)
  claim never panics

  if b.extra_leaves == 0 { return false }
  a.extra_leaves == 0 or fractions.is_less(b.gain, b.extra_leaves, a.gain, a.extra_leaves)
}

// Here none is above every price.
fn lower_of(a: Price?, b: Price?) -> Price? {
  claim every price: Price {
    is_under(price, result) == (is_under(price, a) and is_under(price, b))
  }

  first = a else return b
  second = b else return a
  if second.is_below(first) { b } else { a }
}

// A link saves its net gain until it collapses. At every price, a branch's links save between them
// the most that the branch can, and that's the fact that each step above has to keep.
spec fn Link.saving(self, price: Price) -> Int { max(0, net_gain(@gain, @extra_leaves, price)) }

spec fn total_saving(links: [Link], price: Price) -> Int {
  claim result >= 0

  links.sum(link => link.saving(price))
}

// The most that can be saved by some splits together with the links below them.
spec fn saving_with(gain: Int, extra_leaves: Int, links: [Link], price: Price) -> Int {
  max(0, net_gain(gain, extra_leaves, price) + total_saving(links, price))
}

spec fn lasts_longer(a: Link, b: Link) -> Bool { b.gain * a.extra_leaves < a.gain * b.extra_leaves }
