# Notes

## Rules that must always hold
1. At any price, no pruning of my tree costs less than the one that I get, where cost is the leaves' loss plus the price for each leaf.
2. If several prunings cost the same, I get the smallest.
3. Raising the price never brings a node back.
4. Prices are exact. Branches that tie go together, and branches that differ by a hair don't, however large the losses are.
5. The sequence has every best pruning once, with the price at which it starts and its true loss, its number of leaves and the nodes that collapse there.
6. Validation gives me the smallest pruning of the sequence that's within my margin of the best validation loss.
7. Every tree is accepted, whatever its shape, depth or numbering, and anything that isn't a tree is refused, for a true reason.
8. No tree, loss, price, share or margin makes a call panic or run forever, and no shape of tree makes it take quadratic time.
9. If a call requires something of me, I can test it first, and prove it from my own program.
10. In cross-validation, rounding never decides a match or a choice, however large the losses, rows or prices are.
11. Cross-validation gives me the smallest stage within my allowance, and reordering the folds never changes which.
12. No input makes cross-validation panic or run forever.
13. The pruning that I get for a share is the best one at that share of the root's loss.
14. Giving back a stage's share gets me that stage's pruning.
15. One share is below another just if it's the smaller fraction, however large their terms are.
16. If my price, share or allowance is refused, the reason is true of the fraction that I gave.

## Other rules
- A loss may be negative, as a log-likelihood can be.
- A validation loss that's exactly the margin above the best is within the margin.
- A price can't be negative. So the sequence starts at price 0, where the splits that gain nothing have already gone. Validation and cross-validation compare only the stages, so they never pick a tree that has those splits.
- A single validation's margin is an amount of loss.
- Smaller means fewer nodes. So if the root's only child loses less than it does, the sequence ends with one leaf that isn't the root.
- A main stage matches the fold's stage that's best at its typical price, times the fold's training rows over the main tree's. Exactly on a boundary, that's the smaller tree. The main tree's last stage matches each fold's last, even if it's also the first.
- A total's standard error comes from how far each fold's loss is from its share of the total, by held-out rows.
- The best stage is the smallest of those with the least total. The allowance is counted in that stage's standard errors, and is 1 unless I say. A total that's exactly that far above is within it, and stages between the best and the choice may be outside it.
- Cross-validation refuses fewer than two folds, a row count below 1, a fold without one held-out loss for each node, and an allowance that's negative or has a denominator below 1. The folds' row counts needn't add up.
- If cross-validation has several reasons to refuse, it gives the first, in the order of its arguments.
- The root's loss is the one that I gave for the root node, even if the sequence ends below the root.
- A share is a fraction that's 0 or more, and may be above 1. It prints as a price does, in lowest terms. Exactly on a boundary, it gets the smaller tree.
- A share's price is always the share times the root's loss, even if that loss is 0 or less. Whatever would need a negative price, a negative share or a division by 0 is refused. An only stage still has share 0.
