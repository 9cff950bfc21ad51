# Notes

## Open questions
- **How exact is "the box still closes"?** The spec gives no tolerance. A side counts as covered by
  panels that are at most three board thicknesses clear of the contents, which allows four layers
  of flaps. So a box that's much too large for its inside dimensions is held too.
- **May a panel stand inside the box?** The inside dimensions are taken as solid contents, so a
  divider is held as blocking them.
- **May designers change the inside dimensions?** Here they may. Sales staff may change only those.

## What must always hold
1. An accepted pattern is one connected piece.
2. No two of its panels overlap when it's flat.
3. Folded, it covers all six sides of the contents, and no panel goes through another.
4. Every glue flap meets its assigned panel when folded.
5. A hole keeps its exact distance from its chosen edge, however its panel is resized.
6. A merge never loses anybody's change. An edit is merged whole, or it's held whole.
7. Only the people on a carton can see or change it.
