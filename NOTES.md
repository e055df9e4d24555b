# Notes

## Open questions about the spec
- **What is a "twist"?** The spec names it but doesn't define it. There are four twisting steps,
  under their usual names: gyro, snub, propeller and whirl.
- **How large is "oversized"?** The spec gives no number. A recipe is refused if it would have more
  than a million edges, and the caller can choose another limit.
- **Which shape has "flat faces"?** Many do. Relaxing picks the canonical one, whose edges all touch
  the unit sphere, since it's convex, keeps every symmetry and exists for every recipe.
- **What does relaxing "toward a sphere" change?** Each corner moves straight out to the sphere, and
  struts aren't evened out, so that a dome has the lengths that published tables give. So a ball
  can have dents, as `u4T` and `kI` do, and a lopsided one can have tiny struts. At a radius of a
  meter, those of `cP100` run from 1.3 to 63 mm, or from 21 mm if it's flattened first.

## Rules that must always hold
1. Every edge borders exactly two faces, so my solid has no holes and no fins.
2. Corners minus edges plus faces is always two.
3. The solid that I get has exactly the corners, edges and faces that were predicted.
4. A recipe that's too large is refused before anything is built, and one that fits is never refused
   for its size.
5. If I'm told that a shape is relaxed, it really is within my tolerance.
6. Every face can be traced, one step at a time, to the part of the seed that it grew from.
7. Every strut is on the parts list exactly once, among struts whose lengths are within my tolerance.
8. A combined step gives me exactly the solid that its spelling does, and never its mirror image.
9. No solid that I'm given has a face folded over its neighbors, even before I relax it.

## Other rules
- Steps that apply to only some faces or corners, such as `k5`, are refused. Their results can't be
  predicted from counts alone.
- Blanks may come between a recipe's terms, but not between a letter and its number.
- A recipe that's too large and also subdivides other faces than triangles is refused for the
  subdividing, unless it has too many edges to count before it gets there.
- Each step starts from its parent's corners pushed out to the sphere, so `u2u2I` and `u4I` have the
  same counts but different struts. A reflection only changes the sign of y.
- Two duals in a row cancel exactly, and so do two reflections. `u1` changes nothing.
- Seen from outside, `g`, `p` and `w` twist each face counterclockwise, and `s` turns it clockwise.
- If a step or relaxing to a sphere folds thin faces over, their corners are smoothed until they
  open out. If 200 rounds don't do it, the whole solid takes its canonical shape, pushed out to the
  sphere.
- In an ancestry, a part comes from the one that it replaces, or else from the edge or the face that
  it was drawn on. A combined step, such as `e`, counts as one stage.
- Seeds stand along the z axis, and the icosahedron, the octahedron and pyramids have a corner on top.
  Relaxing keeps a solid turned as it was.
- The tolerance of `relax` only decides whether it succeeds. A loose one gives the same shape in the
  same time.
- The same recipe and calls always give the same solid.
