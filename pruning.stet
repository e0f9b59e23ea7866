// Computes the best pruning of a tree at every price of a leaf, and picks among those prunings by
// their validation losses.

pub module
