# Notes
README.md explains the words that are used here. "I" is the caller.

## Rules that must always hold
1. A capped or looped tube has no holes: every edge belongs to exactly two triangles.
2. A repeated point never flips the frame, and nor does a straight stretch, whatever its pitch. The frame only spins about the path to follow my twist, to close a loop or, if I ask, to keep level.
3. A loop has no seam: its leftover twist is spread over its whole length.
4. Any bend that's too tight for the profile is reported, by its index in the path that I passed.
5. The tube keeps its thickness through a bend, unless that bend is reported.
6. Where nothing is reported, the mesh faces outward, and no normal is behind its triangle.
7. I get a mesh of finite numbers and valid indexes, or a failure that says what's wrong with my input.
8. Points that repeat within my repeat distance give the same mesh as exact repeats would.
9. Every corner gets the radius that I asked for, to within a millionth of it, or is reported by its index in my path.
10. Rounding corners never moves a tube's ends, or takes what's left of a segment off its line.
11. With `keep_level` on and no twist of my own, a rail on a stair or a ramp is level and right way up at every ring.
12. Leveling only spins rings. It never changes the frames' origins and tangents, the bend radii, or the numbers of positions and triangles.
13. Leveling never leaves a flight or a landing upside down without telling me.
14. An angle that's exactly at a limit gets the same answer, whatever the float error in its numbers.

## Other rules

### Profiles, repeats and scales
- A profile may go either way around, have points along a side, and leave out (0, 0). A dent of up to 1e-6 radians is accepted. A faulty outline is refused for its first corner that doubles back, or turns against the way that its area goes around.
- Points of a path, corners of a profile and scales count as the same if they differ by at most 1e-12 of the largest coordinate or scale in their list, and a scale that's that near to 0 counts as 0. The repeat distance only applies to the path. In a loop, points at the end that are near enough to repeat the first point do so, even if they're as near to the point before them, and take their own repeats with them. Repeats share the first one's frame and pinch index. They're found before corners are rounded, so the bends and frames of arcs can be nearer together than the repeat distance.
- Positions come ring by ring in the path's order, from the first frame on, and then the centers of the two caps. At a scale of 0, a ring's positions coincide but stay separate.

### Frames and loops
- If a path starts along `up`, the first frame is some frame at right angles to it.
- A path that goes straight back, to within 1e-6 radians, turns about the y axis that the profile has with no twist or leveling, and is past any miter limit.
- A loop closes only on a whole turn, and not on a symmetry of its profile, since the frames would jump at the seam. So there are no Möbius strips. It closes in two steps:
  1. If it doesn't repeat its first point, its last segment twists toward the first angle, or back toward no twist if that's a half turn away. It goes no faster than the fastest other segment. Nor does it turn more than the greater of the largest turn of any other segment, and its length × the sum of the sizes of their turns ÷ the sum of their lengths.
  2. The leftover is spread by length. One that's within 1e-6 radians of a half turn is a tie, and takes the closing total that's nearer to no twist. If my total, with that last segment, is within 1e-6 of 0, it takes the positive one, and so does its mirror image.

### Pinches
- A bend is too tight if a ring reaches its neighbor's plane, or an edge between them doesn't run forward. Just touching counts, to within 1e-6 of the segment's length. So a sharp corner needs its neighboring points to be beyond its miter, even on straight legs. Beside a step, each segment is judged by the ring that it's joined to. Where two bends share the blame, both are reported, unless one has at most 1e-6 of it and would fit by itself.
- A bend may pass the miter limit's angle by 1e-6 radians before it's reported, so long as that takes at most a millionth of the tube's thickness.
- A segment's twist includes its share of a loop's leftover, and may pass a quarter turn by 1e-6 of that before it's reported.
- A tube of one segment with a scale of 0 at both ends is reported as having no width at point 0.
- A profile that misses (0, 0) by at most 1e-12 of its farthest corner's distance doesn't count as leaving it out. A step at an open end is a flange with one side, and isn't a fold.
- Crossing faces are judged from ring to ring, and aren't reported between rings that are over-twisted, or where either bend is too tight or too sharp.

### Rounded corners
- A corner is a point that turns by more than 1e-6 radians, and doesn't go straight back. A loop's first point can be one.
- An arc touches both of its segments, and the middle of each straight piece between its bends. The number of bends is the least odd one for which none turns more than the arc step, to within a millionth of it. The rules for bends apply to each.
- A slight corner, whose arc is a single bend, has no pieces, and keeps its radius however small that is.
- The largest coordinate that an arc's pieces are compared with leaves out repeats, for rule 8. For rule 7, a corner is also left sharp if its pieces would be under 2.2e-308, where floats lose their precision.
- Length from one frame to the next is measured along the rounded path, and a loop's rules for twist take that stretch for a segment.

### Leveling
- **Steep parts.** A segment is steep if its pitch is over 70° by more than 1e-6 radians, and so are the halves of the arcs beside it. A ring between a steep segment and one that isn't goes by the segment after it. A stair or a ramp is a path with no steep segment.
- **Vertical rings.** A ring whose tangent is within 1e-9 radians of vertical is level at any angle. Where the path is steep that's 0.02, and 1e-6 more for float error. The next three rules pass over such rings.
- **The first flight.** The first ring that isn't steep is right way up, and the rings before it follow it without flipping. So a tube that starts on a post that leans back over it has its first y axis a little below horizontal.
- **Over the top.** A flip is a turn of over 160°, by more than 1e-6 radians. Where the path is steep, the tube goes over the top if staying right way up would take a flip from the ring before. At the end of a steep part, it has to take one from the part's start too, unless the path runs straight on there. The tube is then level but upside down, until the first ring where righting it takes no flip.
- **Coming back.** A loop that would come back upside down doesn't go over that last time, and takes its half turn there.
- **Turning.** Leveling turns the shorter way from ring to ring, and a half turn, to within 1e-6 radians, goes the positive way. So a ramp that doubles back with no landing is kept right way up, and may be reported as over-twisted. The turn between the rings on either side of vertical ones is shared equally by the segments between them. Crossing faces are judged on these turns and my own twist together.
