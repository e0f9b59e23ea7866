# pruning

Computes the whole sequence of best prunings of any tree as the price of a leaf rises, and picks among them using separate validation losses.
