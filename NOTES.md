# Notes

## Open questions about the spec
- **What if an essential item is related to an optional one?** Two rules meet here. Relations win:
  if both have changed, they go in one write, which counts as essential. So a large optional item
  shouldn't be related to an essential one.
- **Is importance a rank, or a score to add up?** It's taken as a rank. Several lesser items never
  push out a more important one that fits.
- **How long does the power last?** A signal can't say, so the operator does. A warning that follows
  a return of power is given the whole time again, though a real capacitor may not have recharged.

## Rules that must always hold
1. My odometer never comes back lower than the last value that was confirmed as saved.
2. Related items come back from the same moment, wherever the power was cut.
3. Essential items are attempted before optional ones, however little time there is.
4. An item that hasn't changed isn't written.
5. An item that's reported as current has the last value that the saver acknowledged, or a later one.
6. An optional item is left out only if recent write times say that it won't fit.
7. If the power returns midway, nothing is lost, and the next warning works like the first.
