# Notes

## Rules that must always hold
1. At any price, whether I give it directly or as a share of the root's loss, no pruning of my tree costs less than the one that I get. If several cost the same, I get the smallest.
2. Raising the price never brings a node back.
3. Rounding never decides anything, however large the losses, rows or fractions are. Branches that tie go together, and branches that differ by a hair don't. The order of two prices or two shares is exact too, and so is each match and choice of cross-validation.
4. The sequence has every best pruning once, with the price at which it starts, its true loss, its number of leaves and the nodes that collapse there. Giving back a stage's price or its share gets me that stage's pruning.
5. Validation and cross-validation give me the smallest stage that's within my margin or my allowance of the best. Reordering the folds never changes which.
6. Every tree is accepted, whatever its shape, depth or numbering, and anything that isn't a tree is refused.
7. If my tree, price, share or allowance is refused, the reason is true of what I gave.
8. No input makes a call panic or run forever, and no shape of tree makes it take quadratic time.
9. If a call requires something of me, I can test it first, and prove it from my own program.

## Other rules
- If the root's only child loses less than it does, the sequence ends with one leaf that isn't the root.
- If the main tree has only one stage, it counts as the last, and so matches each fold's last.
- Stages between cross-validation's best and its choice may be outside the allowance.
- If cross-validation has several reasons to refuse, it gives the first, in the order of its arguments. A tree is refused for an unknown parent before a second root, and for that before a cycle. A single validation is refused for its margin before its number of losses.
