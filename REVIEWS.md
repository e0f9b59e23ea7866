# Reviews

## 2027-01-07, at 406e293: no bug found
I called the package from a separate program that had added it by `stet add`.

- **Answers.** 16,300 random trees of up to 45 nodes matched an independent model that uses exact fractions: stages, collapse prices, `at`, both calls for shares, `choose` and `cross_validate`, whose standard errors agreed to 14 digits. They had shuffled numbering, only children, many ties, negative losses, and losses, rows and allowances at an Int's limits. Prices and shares were on each side of a boundary and exactly on it, up to an i128's limit.
- **Refusals.** Empty lists, cycles, second roots, unknown parents, and bad prices, shares, margins and folds were refused. A caller can't forge a price or a share, or change a sequence's stages.
- **Size.** A million nodes, in eight shapes with five patterns of loss each, took at most 0.9 s to build and about 0.1 s for any later call. The four shapes that I measured took at most 228 MB. Cross-validation with huge numbers took at most 1.2 s, from 2 folds of a million nodes to 100,000 folds of 7.

### For the owner to decide
These do what NOTES.md says, but could hurt a user.

1. **A root's loss of 0 or less** (the open question in NOTES.md). With parents -,0,0 and losses 0,-5,-5, even a share of 1000 gets the whole tree, with no warning, though a price of 10 prunes it. With losses -10,-20,-20, as log-likelihoods can be, every share above 0 is refused. `stage_shares` fails for both.
2. **Validation never sees a split that gains nothing in training.** With parents -,0,0, losses 10,5,5 and validation losses 100,0,0, `choose` returns the root, with a validation loss of 100, where the whole tree's is 0. This follows from the settled rule that prices aren't negative, but such splits are common where a loss counts wrong labels.

### Smaller things
- `Price(-1, -2)` is refused with "a price can't be negative", while `Share(-1, -2)` is refused for its denominator.
- An importer can't put a `Stage`, a `Pruning` or a `CrossValidation` in a string, only their fields.
