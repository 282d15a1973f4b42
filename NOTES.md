# Notes

## Open questions about the spec
- **Does merging count as moving?** The spec says that a resting drop moves only when it outweighs
  its grip. Two drops that touch are taken to make a new drop, centered on their water, even if both
  were resting. Mist that lands on a drop doesn't shift it.
- **Is mist that blows past the surface "water"?** It's taken not to be. Water is counted from the
  moment that the surface, or a drop on it, catches it.

## Rules that must always hold
1. Every unit of water that was caught is on the surface, evaporated, collected or lost over an edge.
2. A merged drop holds exactly the sum of its parts.
3. A resting drop moves only when it outweighs the grip beneath it.
4. Drops that touch have merged by the time that I see them.
5. Water is only counted as collected if it ran into the gutter.
6. The comparison is fair: a surface's yield depends on its design, the weather and the seed, and
   not on the other surfaces or on how it's filmed.
