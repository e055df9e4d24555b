# Notes

## Open questions about the spec
None.

## Rules that must always hold
1. Every edge borders exactly two faces, so my solid has no holes and no fins.
2. Corners minus edges plus faces is always two.
3. The solid that I get has exactly the corners, edges and faces that were predicted.
4. A recipe that's too large is refused before anything is built, and one that fits is never refused
   for its size.
5. If I'm told that a shape is relaxed, it really is within my tolerance.
6. Every face can be traced, one step at a time, to the corner, edge or face of the seed that it
   grew from.
7. Every strut, hub and panel is on its list exactly once, and no group of lengths or openings is
   wider than my tolerance. Pieces that differ only by rounding are listed together, unless my
   tolerance is too small to cover rounding.
8. A combined step gives me exactly the solid that its spelling does, and never its mirror image.
9. No solid that I'm given has a face folded over its neighbors, even before I relax it.
10. My dome is one piece with one rim. Each rim strut borders one panel, every other strut borders
    two, and hubs minus struts plus panels is one.
11. A leveled dome has every rim hub at one height, every other hub above it, and no panel folded
    over.
12. An opening is more than 180° exactly when its corner turns inward, seen from the center.
13. When I allow for hubs, I'm never given lengths if a strut's would be zero or less, or if two
    hubs' centers are within twice the hub radius.

## Other rules
- A "twist" is one of four steps, under their usual names: gyro, snub, propeller and whirl.
- Relaxing to a sphere moves each corner straight out, and doesn't even out struts, so that a dome
  has the lengths that published tables give. So a ball can have dents, as `u4T` and `kI` do, and a
  lopsided one can have tiny struts. At a radius of a meter, those of `cP100` run from 1.3 to 63 mm,
  or from 21 mm if it's flattened first.
- Steps that apply to only some faces or corners, such as `k5`, are refused. Their results can't be
  predicted from counts alone.
- Blanks may come between a recipe's terms, but not between a letter and its number.
- A recipe that's too large and also subdivides other faces than triangles is refused for the
  subdividing, unless it has too many edges to count before it gets there.
- Each step starts from its parent's corners pushed out to the sphere, so `u2u2I` and `u4I` have the
  same counts but different struts. A reflection only changes the sign of y.
- Two duals in a row cancel exactly, and so do two reflections. `u1` changes nothing.
- Seen from outside, `g`, `p` and `w` twist each face counterclockwise, and `s` turns it clockwise.
- If a step or relaxing to a sphere folds thin faces over, their corners are smoothed until they
  open out. If 200 rounds don't do it, the whole solid takes its canonical shape, pushed out to the
  sphere.
- In an ancestry, a corner, edge or face comes from the one that it replaces, or else from the edge
  or the face that it was drawn on. A combined step, such as `e`, counts as one stage.
- Seeds stand along the z axis, and the icosahedron, the octahedron and pyramids have a corner on
  top.
- The tolerance of `relax` only decides whether it succeeds. A loose one gives the same shape in the
  same time.
- Flattening a solid again gets no nearer to flat, so it's refused at a tolerance that the first
  flattening didn't reach.
- The same recipe and calls always give the same solid.
- A radius is above zero and at most 1e100. A tolerance or a hub radius is finite, and zero or more.

### Grouping
- A group takes the least length or opening that's left, and all those within the tolerance of it.
  But if the tolerance ends partway through a run, the whole run goes in the next group, unless it's
  too wide for any.
- A run is values that differ only by rounding. Each is within a billionth of the radius of the
  next, and within a hundredth of the tolerance. For openings, the billionth becomes the angle that
  it makes across the dome's shortest strut.
- All of a dome's openings are grouped together, and the size to make is halfway across the group.

### Domes
- Row 1 is on the z axis, even if a dent leaves other corners higher.
- Hubs, struts and panels are numbered from 0, in the order of the solid's corners, edges and faces.
  The rim starts at its lowest-numbered hub.
- If leveling could be refused for several reasons, a hub that can't reach the floor comes first,
  then one that's too low, and then a fold.
- A panel is folded over by the same rule as a face: seen from the center, one of its sides fails to
  go counterclockwise around the mean of its corners. So is one whose rim strut crosses another, so
  a leveled rim that crosses itself is refused as a fold.
- A dome can be cut from any solid, rough or relaxed, and has the shape that it was last given.
- An opening whose corner turns inward is 360° less the angle between its struts.
- A bend is negative where a strut rises outward, as it does from a hub in a dent.
- The reading of a panel, or of a hub that isn't on the rim, starts where it sorts first: by each
  strut's part, the next strut's part and the opening between them. A member's own list of struts
  may start elsewhere.
- A rim hub only matches rim hubs. Kinds with as many members as each other are in order of their
  lowest-numbered member.
- So that rounding doesn't decide a tie, a gap of up to 1e-12 of the radius counts as none. Within
  that, a hub is on the floor, a panel folds, a strut has nothing left, two hubs meet, and a corner
  is straight as seen from the center.
