# Reviews

## 2027-01-07, at 656afef
I called `sweep` from a program of my own, and measured its answers outside the package. These turned up nothing:
- 36,000 random tubes with repeats, steps, tips, arcs, twist and leveling. I looked for faces that cross unreported, meshes that are inside out, backward normals and frames that aren't level.
- 90,000 calls with numbers from 5e-324 to 1e100, for panics and numbers that aren't finite.
- 20,000 random stairs with plumb posts, for frames that are upside down, and 20,000 level tubes that I turned, moved and scaled along with `up`.
- Times, for a million points and for thin profiles of up to 64,000 sides beside tight bends. They grew in step with the size.

Below, the profile is a 0.06 × 0.04 rectangle, `keep_level` is on, and the other options are the defaults, unless a case says otherwise.

### Bugs
Both need an angle that's exactly at a limit. The first question for the owner, further down, will hurt more users than either.

**1. At a pitch of exactly 70°, a level tube can turn upside down, or flip in the middle of a straight stretch.** Let c = cos 70° and s = sin 70°.
- **Input:** (0,0,0), (1,0,0), (1 + Lc, Ls, 0), (Lc - 1, Ls, 0), which is a 70° ramp of length L, with a landing that runs back over it.
  - **Right answer:** a last y axis of (0,1,0), for any L. NOTES.md says that only a pitch of *over* 70° is steep, so this is a ramp, and rule 12 applies.
  - **It gave** that for L = 1, 2 and 4, with `:over_twisted` at 1. For L = 3 and 5 it gave (0,-1,0), and no pinch.
- **Input:** (0,0,-3), (0,0,0), (0,1,0), (0.25,2,0), and then (0.25 - ic, 2 + is, 0) for i = 1, 2, 3. Points 3 to 6 are in a straight line.
  - **Right answer:** frames 4, 5 and 6 have the same x axis, as they do at 69.99° and at 70.01°. SPEC.md says that a straight stretch never flips the frame.
  - **It gave** (0,0,-1) for frame 4 and (0,0,1) for frame 5, with `:over_twisted` at 4.

**2. Equal bends that are just at the crease angle are shaded unequally.** This only affects looks.
- **Input:** the loop (cos a, 0, sin a) for a = 0°, 30°, … 330°, with `Profile.circle(0.05)`, a `crease_angle` of 30°, and `keep_level` off.
  - **Right answer:** all 12 bends are smooth, with 192 normals, since README.md says that only sharper ones are shaded as edges. At the least, all 12 should look alike.
  - **It gave** 320 normals: bends 3, 4, 6 and 10 are smooth, and the other eight are edges. A regular 12-sided `Profile.polygon` does the same at that crease angle, with 6 of its corners shaded as edges.

### For the owner to decide
README.md or NOTES.md names each of these, so I haven't counted them as bugs.

**1. Should ordinary handrails come out upside down, with nothing reported?** NOTES.md's first question takes a path that goes over the top to be "no stair or ramp". These three are rails on stairs, which the ticket says stay right way up however they wind. None has a pinch.
- **A narrow winder.** The ticket's own, with its flights 0.08 apart: (0,0,0), (3,2,0), (3,2.7,0.08), (0,4.7,0.08), (-1,4.7,0.08). The upper flight and the landing are upside down, which is what the ticket complained of. They're right way up if the flights are 0.09 apart, or with a bend radius of 0.2.
- **A switchback with a post.** In (0,0,0), (3,2,0), (3,2.5,0), (0,4.5,0), the upper flight is upside down, with sharp corners or with a bend radius of 0.1.
- **A rail that starts with a return,** which is the D-shaped end at the foot of many stairs: (0.3,-0.2,0), (0,-0.2,0), (0,0,0), (0.3,0,0), (3.3,2,0), (3.6,2,0). The short return is right way up, and the whole flight is upside down. With the points in the opposite order, it's the other way around.

A rectangle looks the same upside down, but a molded or off-center profile doesn't.

**2. Should README.md advise a half turn of my own to right such a rail?** It only works as far as the next sharp winder, where the package rights the rail too. Take (0,0,0), (3,0,0), (3,2,0), (1,2,0), (0,2,0), (-3,4,0), (-3,5,1), (0,7,1), with twists 0, 0, π/2, and π from there on. Frames 3 and 4 are right way up, and frames 5 to 7 are upside down again. The only pinch is `:over_twisted` at 4.

**3. Should a post that's a millimeter out of plumb spin?** A post only counts as vertical to within 1e-4 radians, which a measured one won't be. In (-1,0,0), (0,0,0), (0,0.25,0), (0,0.5,0.001), (0,0.75,0), (0,1,0), (1,1,0), the post turns a quarter turn and back again, with no pinch. With `keep_level` off it doesn't turn, and its x axes are within 0.002 of level.
