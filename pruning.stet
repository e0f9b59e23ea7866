// Computes the best pruning of a tree at every price of a leaf, and picks among those prunings by
// their validation losses.

pub module

import ./core/prices
import ./core/trees

pub type TreeError = trees.TreeError
pub type Price = prices.Price
pub type PriceError = prices.PriceError
