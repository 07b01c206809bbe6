# Notes

## Open questions about the spec
- **How should a flight be reported if it's upside down, but the frames at its ends aren't?** The middle flight of the level zigzag (0,0,0), (3,1,0), (0,3,0), (3,4,0) is one. The owner's rule for `:upside_down` goes by frames and so leaves it out, but rule 14 says that I'm told. Taken as: `:upside_down` is just as the owner wrote it, and such a flight gets a reason of its own, `:rolled_over`. The alternative is one reason for both.

## Rules that must always hold
1. A capped or looped tube has no holes: every edge belongs to exactly two triangles.
2. A repeated point never flips the frame, and nor does a straight stretch, whatever its pitch. The frame only spins about the path to follow my twist, to close a loop or, if I ask, to keep level.
3. A loop has no seam: its leftover twist is spread over its whole length.
4. Any bend that's too tight for the profile is reported, by its index in the path that I passed.
5. The tube keeps its thickness through a bend, unless that bend is reported.
6. Where nothing is reported, the mesh faces outward, and no normal is behind its triangle.
7. I get a mesh of finite numbers and valid indexes, or a failure that says what's wrong with my input.
8. Points that repeat within my repeat distance give the same mesh as exact repeats would. Rules 1, 3 and 4 hold whatever that distance is.
9. Every corner gets the radius that I asked for, to within a millionth of it, or is reported by its index in my path.
10. Rounding never moves a tube's ends, or takes what's left of a segment off its line.
11. Rules 1, 3 and 4 hold with any bend radii.
12. With `keep_level` on and no twist of my own, a rail on a stair or a ramp is level and right way up at every ring.
13. With `keep_level` off, leveling changes nothing. With it on, the frames' origins and tangents, the bend radii, and the numbers of positions and triangles are the same as with it off.
14. Leveling never leaves a flight or a landing upside down without telling me.
15. An angle that's exactly at a limit gets the same answer, however its numbers round.

## Other rules
- A point repeats the last one that wasn't a repeat if they differ by at most 1e-12 of the path's largest coordinate, or are at most the repeat distance apart in a straight line. In a loop, points at the end that are that near the first point repeat it, even if they're as near to the point before them, and take their own repeats with them.
- A profile's corners and a path's scales are compared by that 1e-12 alone, and a scale that's at most 1e-12 of the largest counts as 0.
- Repeats share the first one's frame, twist, bend radius and pinch index. The exception is the twist of a point that closes a loop, which says how far the last segment turns.
- If a loop doesn't repeat its first point, its last segment twists toward the first angle, but no faster than its fastest other segment. Nor, before the leftover is spread, does it turn more than the greater of the largest turn of any other segment, and its length × the sum of the sizes of their turns ÷ the sum of their lengths. If the first angle is a half turn away, it twists back toward no twist.
- If a loop's leftover twist is within 1e-6 radians of a half turn, it takes the closing total that's nearer to no twist. If the caller's total, with that last segment, is within 1e-6 of 0, it takes the positive one, and so does its mirror image.
- A loop closes only on a whole turn, and not on a symmetry of its profile, since the frames would jump at the seam. So there are no Möbius strips.
- A path needs 2 points apart from repeats, and a loop needs 3.
- A path that goes straight back, to within 1e-6 radians, turns about the y axis that the profile has with no twist or leveling, and is past any miter limit. If a path starts along `up`, the first frame is some frame at right angles to it.
- A bend may pass the miter limit's angle by 1e-6 radians before it's reported, so long as that takes at most a millionth of the tube's thickness.
- A bend is too tight if a ring reaches its neighbor's plane, or an edge between them doesn't run forward. Just touching counts, to within 1e-6 of the segment's length. So a sharp corner needs its neighboring points to be beyond its miter, even on straight legs.
- Beside a step, each segment is judged by the ring that it's joined to.
- Every step of a profile that leaves out (0, 0) is reported, unless it misses (0, 0) by at most 1e-12 of its farthest corner's distance. A step at an open end is a flange with one side, and isn't a fold.
- A segment's twist includes its share of a loop's leftover, and may pass a quarter turn by 1e-6 of that before it's reported.
- A tube of one segment with a scale of 0 at both ends is reported as having no width at point 0.
- Crossing faces aren't reported for a segment that's over-twisted, or has a bend that's too tight or too sharp.
- Where two bends share the blame for a fold, both are reported, unless one has at most 1e-6 of the blame and would fit by itself. A point can have several reasons, each at most once, and pinches come in the path's order.
- A profile may go either way around, have points along a side, and leave out (0, 0). A dent of up to 1e-6 radians is accepted. A faulty outline is refused for its first corner that doubles back, or turns against the way that its area goes around.
- Coordinates, scales, twists, bend radii, the miter limit and the repeat distance are at most 1e100 in size, so that no vertex overflows. Rings × sides is at most about 429 million, so that indexes fit in 32 bits. That counts the rings of arcs, and is checked before they're made.
- Positions come ring by ring in the path's order, from the first frame on, and then the centers of the two caps. At a scale of 0, a ring's positions coincide but stay separate.
- Repeats are found before corners are rounded, so an arc's bends can be nearer together than the repeat distance, and so can two rounded corners' frames.
- A corner is a point that turns by more than 1e-6 radians, and doesn't go straight back. A loop's first point can be one.
- A corner's arc touches both of its segments, and needs radius × tan(turn / 2) of each. It may use half of a segment or, if it's more, all that the other end doesn't ask for. If it needs more, it takes the largest radius that fits both.
- An arc is made of equal mitered bends, joined by straight pieces whose middles touch it. Their number is the least odd one for which none turns more than the arc step, to within a millionth of it. The rules for bends apply to each.
- A slight corner, whose arc is a single bend, has no pieces, and keeps its radius however small that is.
- An arc takes a radius of 0 if its pieces would be shorter than 1e-10 of the path's largest coordinate. That leaves out repeats, for rule 8. For rule 7, so does one whose pieces would be under 2.2e-308, where floats lose their precision.
- A rounded corner's frame, scale, twist and any step are at its middle bend. From one frame to the next, scale and twist change evenly with length along the rounded path, and a loop's rules for twist take that stretch for a segment.
- Over-twisting and crossing faces are judged from ring to ring, and have the index of the frame before. Any other pinch in an arc has its corner's index.

### Leveling
- Before my own twist, the profile's x axis is at right angles to `up` at every ring, including each bend of an arc. My twists are measured from there, and a loop closes them as if it were flat.
- Leveling turns the shorter way from ring to ring, and a half turn, to within 1e-6 radians, goes the positive way. Over-twisting and crossing faces are judged on that and my own twist together. So a ramp that doubles back with no landing is kept right way up, and may be reported.
- A segment is steep if its pitch is over 70° by more than 1e-6 radians, and so are the halves of the arcs beside it. A stair or a ramp is a path with no steep segment.
- A ring whose tangent is within 1e-9 radians of vertical is level at any angle. Where the path is steep that's 0.02, and 1e-6 more for rounding. A ring between a steep segment and one that isn't goes by the segment after it. The turn between the rings on either side of vertical ones is shared equally by the segments between them. A post at an end of the tube doesn't turn.
- Where the path is steep, the tube goes over the top if staying right way up would take a turn of over 160° from the ring before, by more than 1e-6 radians. At the end of a steep part, it has to take that from the part's start too, unless the path runs straight on there. The tube is then level but upside down, until the first ring where righting it takes no such turn. A loop that would come back upside down doesn't go over that last time, and takes its half turn there.
- The first ring that isn't steep is right way up. So a tube that starts on a post that leans back over it has its first y axis a little below level.
