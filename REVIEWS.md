# Reviews

## 2027-01-07, at 656afef
I called `sweep` from a program of my own, and measured its answers outside the package. These turned up nothing:
- 36,000 random tubes with repeats, steps, tips, arcs, twist and leveling. I looked for faces that cross unreported, meshes that are inside out, backward normals and frames that aren't level.
- 90,000 calls with numbers from 5e-324 to 1e100, for panics and numbers that aren't finite.
- 20,000 random stairs with plumb posts, for frames that are upside down, and 20,000 level tubes that I turned, moved and scaled along with `up`.
- Times, for a million points and for thin profiles of up to 64,000 sides beside tight bends. They grew in step with the size.

Below, the profile is a 0.06 × 0.04 rectangle, `keep_level` is on, and the other options are the defaults, unless a case says otherwise.

### Bugs
Both need an angle that's exactly at a limit. The first question for the owner, further down, will hurt more users than either.

**1. At a pitch of exactly 70°, a level tube can turn upside down, or flip in the middle of a straight stretch.** Let c = cos 70° and s = sin 70°.
- **Input:** (0,0,0), (1,0,0), (1 + Lc, Ls, 0), (Lc - 1, Ls, 0), which is a 70° ramp of length L, with a landing that runs back over it.
  - **Right answer:** a last y axis of (0,1,0), for any L. NOTES.md says that only a pitch of *over* 70° is steep, so this is a ramp, and rule 12 applies.
  - **It gave** that for L = 1, 2 and 4, with `:over_twisted` at 1. For L = 3 and 5 it gave (0,-1,0), and no pinch.
- **Input:** (0,0,-3), (0,0,0), (0,1,0), (0.25,2,0), and then (0.25 - ic, 2 + is, 0) for i = 1, 2, 3. Points 3 to 6 are in a straight line.
  - **Right answer:** frames 4, 5 and 6 have the same x axis, as they do at 69.99° and at 70.01°. SPEC.md says that a straight stretch never flips the frame.
  - **It gave** (0,0,-1) for frame 4 and (0,0,1) for frame 5, with `:over_twisted` at 4.

**2. Equal bends that are just at the crease angle are shaded unequally.** This only affects looks.
- **Input:** the loop (cos a, 0, sin a) for a = 0°, 30°, … 330°, with `Profile.circle(0.05)`, a `crease_angle` of 30°, and `keep_level` off.
  - **Right answer:** all 12 bends are smooth, with 192 normals, since README.md says that only sharper ones are shaded as edges. At the least, all 12 should look alike.
  - **It gave** 320 normals: bends 3, 4, 6 and 10 are smooth, and the other eight are edges. A regular 12-sided `Profile.polygon` does the same at that crease angle, with 6 of its corners shaded as edges.

### For the owner to decide
README.md or NOTES.md names each of these, so I haven't counted them as bugs.

**1. Should ordinary handrails come out upside down, with nothing reported?** NOTES.md's first question takes a path that goes over the top to be "no stair or ramp". These three are rails on stairs, which the ticket says stay right way up however they wind. None has a pinch.
- **A narrow winder.** The ticket's own, with its flights 0.08 apart: (0,0,0), (3,2,0), (3,2.7,0.08), (0,4.7,0.08), (-1,4.7,0.08). The upper flight and the landing are upside down, which is what the ticket complained of. They're right way up if the flights are 0.09 apart, or with a bend radius of 0.2.
- **A switchback with a post.** In (0,0,0), (3,2,0), (3,2.5,0), (0,4.5,0), the upper flight is upside down, with sharp corners or with a bend radius of 0.1.
- **A rail that starts with a return,** which is the D-shaped end at the foot of many stairs: (0.3,-0.2,0), (0,-0.2,0), (0,0,0), (0.3,0,0), (3.3,2,0), (3.6,2,0). The short return is right way up, and the whole flight is upside down. With the points in the opposite order, it's the other way around.

A rectangle looks the same upside down, but a molded or off-center profile doesn't.

**2. Should README.md advise a half turn of my own to right such a rail?** It only works as far as the next sharp winder, where the package rights the rail too. Take (0,0,0), (3,0,0), (3,2,0), (1,2,0), (0,2,0), (-3,4,0), (-3,5,1), (0,7,1), with twists 0, 0, π/2, and π from there on. Frames 3 and 4 are right way up, and frames 5 to 7 are upside down again. The only pinch is `:over_twisted` at 4.

**3. Should a post that's a millimeter out of plumb spin?** A post only counts as vertical to within 1e-4 radians, which a measured one won't be. In (-1,0,0), (0,0,0), (0,0.25,0), (0,0.5,0.001), (0,0.75,0), (0,1,0), (1,1,0), the post turns a quarter turn and back again, with no pinch. With `keep_level` off it doesn't turn, and its x axes are within 0.002 of level.

## 2027-01-07, a second review, at 562d494
**I found no new bug.** The code is the same as for the review above, so its bugs and questions still stand. I looked where it didn't, from a project that adds the package as README.md says. These turned up nothing:
- **Profiles.** All 66,339 outlines of 3 to 5 points on a 3 × 3 grid were accepted or refused as an exact test says, and so were turned and moved copies. Only at 30,000 times their size from (0, 0) did rounding let some straight lines pass as slivers.
- **Ties and symmetry.** 12,000 paths on a grid kept their frames and pinches when moved out to map coordinates. Without leveling, they also kept their shape when I reversed them, started a loop elsewhere or added a point along a segment.
- **Known answers.** The volumes of mitered and rounded bars, the volumes and normals of a sphere and a torus, and arcs just under, at and just over a cable's radius, for turns from 11° to 179°.
- **Exports.** For 4,000 random calls, I read back each OBJ file and set of vertex buffers, and they matched the mesh exactly. A circle of a million sides took about a second, with both.
- **Options together.** 5,000 paths with near repeats, steps, arcs, twist and leveling gave the same tubes as exact repeats. 12,000 irregular profiles, many of them thin or off-center, had no unreported crossing when twisted and tapered between mild bends.
- **With `keep_level` off,** 5,000 calls gave the very same output as at ad3f198, before the ticket, and 200,000 points took about as long.

### More for the owner to decide
These follow the written rules, or are choices that an owner could fairly want. The profile is a 0.06 × 0.04 rectangle and the options are the defaults, unless a case says otherwise.

**4. Should a level rail roll onto its side at a switchback, with nothing reported?** With `keep_level`, the two flights (0,0,0), (3,2,0), (0,4,0) each roll a quarter turn, so the rail is on its side as it reaches the corner. Frame 1's y axis is (0,0,1), with a sharp corner or a bend radius of 0.2, and there's no pinch. If the last point is (0,4,0.5), the first flight rolls 83°. Even at the square corner in (0,0,0), (3,2,0), (3,4,3), it rolls 29°. Each ring's x axis is level, as the ticket asks, but the ticket expects that to keep the rail right way up.

**5. Should twisting a flat strip make it several times as thick?** Take a 0.05 × 0.001 strip along (0, 0, i / 9) for i = 0 to 9, with twists of 10° × i. It's 0.001 thick at each ring and 0.0054 halfway between, and has 2.4 times the strip's volume, with no pinch. At 1° a segment, it still has 15% too much. Leveling does it too: a 0.06 × 0.005 rail on the ticket's spiral gains 8%. README.md only warns that twist narrows a tube, which could mislead someone who prints or weighs the mesh.

**6. Should one short segment give a loop a seam?** Take the loop (0,0,0), (x,0,0), (2,0,0), (2,0,1), (2,0,2), (1,0,2), (0,0,2), (0,0,1), with twists 0, 0.2, … 1.4. For x = 1, most of the leftover is spread around the loop, and the last segment turns back 20°. For x = 0.1 none is spread, and it turns back all 80°, with no pinch. That follows NOTES.md's "no faster than its fastest other segment", but SPEC.md and rule 3 say that the leftover is spread. If I repeat the first point with a twist of 1.4, that segment turns back 10° for either x.

**7. Should a level loop flip or not, depending on which point comes first?** The upright triangle (0,0,0), (3,0,0), (3,2,0) is level as it is, and with `keep_level` it has no pinch. Started from either other point, its x axis flips twice, with two `:over_twisted` pinches. Regular rings of 5 and 7 points on their edge are also reported from some starting points and not others, though README.md says that such a ring isn't flipped.

**8. Should a scale that's below 0 only by rounding be refused?** A spindle with the scales sin(π × i / n), for i = 0 to n, works for most n. For n = 13, 26, 47, 52, 83, 94 and 99 it fails with `:bad_scale`, since the last scale comes out just under 0, such as -3e-16. NOTES.md says that a scale that's at most 1e-12 of the largest counts as 0.

**9. Should a radius or a twist that's given only on a repeat be dropped without warning?** In (0,0,0), (1,0,0), (1,0,0), (1,1,0) with radii 0, 0, 0.2, 0, the corner stays sharp, with no `:radius_cut`. A twist on a repeated last point is lost in the same way. NOTES.md has the rule, but a scale on a repeat does count, so a caller could expect these to.
