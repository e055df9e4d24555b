# Notes

## Open questions about the spec
- **What is a "twist"?** The spec names it but doesn't define it. There are four twisting steps,
  under their usual names: gyro, snub, propeller and whirl.
- **How large is "oversized"?** The spec gives no number. A recipe is refused if it would have more
  than a million edges, and the caller can choose another limit.
- **Which shape has "flat faces"?** Many do. Relaxing picks the canonical one, whose edges all touch
  the unit sphere, since it's convex, keeps every symmetry and exists for every recipe.
- **What does relaxing "toward a sphere" change?** Each corner moves straight out to the sphere, and
  struts aren't evened out, so that a dome has the lengths that published tables give.

## Rules that must always hold
1. Every edge borders exactly two faces, so my solid has no holes and no fins.
2. Corners minus edges plus faces is always two.
3. The solid that I get has exactly the corners, edges and faces that were predicted.
4. A recipe that's too large is refused before anything is built, and one that fits is never refused
   for its size.
5. If I'm told that a shape is relaxed, it really is within my tolerance.
6. Every face can be traced, one step at a time, to the part of the seed that it grew from.
7. Every strut is on the parts list exactly once, among struts whose lengths are within my tolerance.
