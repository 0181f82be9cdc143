# Notes

## Open questions
- **Is the tolerance measured on the sky or at the axes?** SPEC.md doesn't say. The error is
  `hypot(azimuth error, elevation error)`, with no `cos(elevation)` factor. That's the safer reading:
  with the factor, a telescope near the zenith would be "ready" while it still turned and spun the image.
- **Should a direction be chosen with later pointings in mind?** Each move takes the shortest way that
  the cables allow, even if that forces a long unwinding later.
- **May the two axes use different kinds of shaper?** SPEC.md asks for "the best shaper" of a move, so
  both use the same kind, each tuned to its own modes.

## Rules that must always hold
1. The cables are never wound past their limit, at any tick, even when the other way is shorter.
2. A move takes the shortest way that the cables allow, and is refused only if there's none.
3. Every command ends exactly on the target's encoder count.
4. Shaper delays are whole controller ticks, and a shaper's copies add up to exactly one move.
5. No move asks an axis for more than its speed or acceleration limit, apart from rounding each
   position to a whole count.
6. From the ready time on, the image stays within tolerance for the rest of the simulation, at every
   wrong frequency that's tried.
7. No shaper that was tried is ready sooner than the one that's reported.
