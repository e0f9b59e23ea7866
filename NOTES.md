# Notes

## Open questions
- **Can a price be negative?** The spec doesn't say. It can't: that would pay a tree to keep splits that make its loss worse. So the sequence starts at price 0, where the splits that gain nothing have already gone, and validation never picks a tree that has them.
- **What is the margin measured in?** It's an amount of validation loss, and not a percentage or a number of standard errors, since the package sees only one validation loss for each node.
- **What is "smaller" when a node has an only child?** Collapsing it saves a node but no leaf. Smaller is taken to mean fewer nodes, so such a link goes if it gains nothing, and otherwise no price removes it. The sequence then ends with one leaf that isn't the root.
- **Does the package have to serve programs that say `must not panic`?** Stet 55 rejects them, because the proofs that its indexes and sums fit need its claims, and an importer's `must` line doesn't use those. They can write `claim never panics` instead. To serve them, the sums of gains would probably need wrapping or clamping arithmetic, which would turn a later bug from a panic into a wrong price.
- **Should `collapse_price` fail for a node that doesn't exist?** It panics, as a list's index does, and a caller can test the node against `node_count()` first. If it failed instead, every caller would have an error to handle.

## Rules that must always hold
1. At any price, no pruning of my tree costs less than the one that I get, where cost is the leaves' loss plus the price for each leaf.
2. If several prunings cost the same, I get the smallest.
3. Raising the price never brings a node back.
4. Prices are exact. Branches that tie go together, and branches that differ by a hair don't, however large the losses are.
5. The sequence has every best pruning once, with the price at which it starts and its true loss, its number of leaves and the nodes that collapse there.
6. Validation gives me the smallest pruning of the sequence that's within my margin of the best validation loss.
7. Every tree is accepted, whatever its shape, depth or numbering, and anything that isn't a tree is refused, for a true reason.
8. No tree, loss, price or margin makes a call panic or run forever, and no shape of tree makes it take quadratic time.
9. If a call requires something of me, I can test it first, and prove it from my own program.

## Other rules
- A loss may be negative, as a log-likelihood can be.
- A validation loss that's exactly the margin above the best is within the margin.
