# Notes

## Open questions about the spec
- **Should the packages be of similar sizes?** The spec asks only for few exposed names, so size
  plays no part. A package with one pin may get little else. More pins are the way to steer it.
- **Does the old package live on?** Only if something is pinned to its name. The remainder is shared
  among the pinned packages, so the pins have to name at least two.

## Rules that must always hold
1. Every declaration lands in exactly one package.
2. A method stays with its type.
3. The proposed packages never import each other in a circle.
4. Every pin is honored, or there's no plan.
5. Pins are refused only if no division could honor them, and I'm shown the references that stop it.
6. The names to make public are just those that the division needs: none is missing, and none is extra.
