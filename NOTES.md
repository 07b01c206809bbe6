# Notes

## Open questions about the spec
- **Is an edge a pair of indexes?** Taken as yes. A cap or a square corner needs two normals at one position, so normals have indexes of their own, and no position is doubled for them.
- **Is it a pinch when two distant parts of a path pass through each other?** Taken as no. Only neighboring points are compared.

## Rules that must always hold
1. A capped or looped tube has no holes: every edge belongs to exactly two triangles.
2. A straight stretch or a repeated point never flips the frame, and the frame only spins about the path to follow my twist or to close a loop.
3. A loop has no seam: its leftover twist is spread over its whole length.
4. Any bend that's too tight for the profile is reported, by its index in the path that I passed.
5. The tube keeps its thickness through a bend, unless that bend is reported.
6. Where nothing is reported, the triangles and their normals face outward.
7. I get a mesh of finite numbers and valid indexes, or a failure that says what's wrong with my input.
