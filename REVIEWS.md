# Reviews

## 2027-01-07, at be372b2
No bug was found.

### What was tried
Everything went through the public calls, from a caller that isn't committed.
- Every cut of 3,752 solids (rough, on a sphere, flat, and flat and then on a sphere), which made
  23,080 domes. A separate model agreed on their rows, rims, leveling, heights, bends, kinds and
  parts, on their shortened struts at hub radii from 1 to 100, and on the refusals.
- Those solids, and 2,000 more of up to 30,000 edges, wrap around the origin once, keep their
  symmetry about the z axis and have no doubled edge. The flattened ones are convex.
- The ancestries of 33,236 faces each lead to a nearby part of the seed.
- About 1,500 large or lopsided recipes, of up to a million edges, were each built and relaxed to a
  sphere in under ten seconds. 13 of over half a million edges were flattened. The slowest was
  `dA250000`, at 157 seconds and 1.4 GB, which is within what README.md says.
- The parts lists in the ticket's cases 1 to 5, hubs that just touch, hub radii of -0, 1e-320 and
  1e308, radii of 1e-300 and 1e100, a tolerance of zero, recipes just over the limit, faulty
  notation, and a recipe of 120,000 duals and reflections.

### For the owner to decide
Each of these could fairly be wanted, but could hurt a builder. The radius is 2500 and the tolerance
is 0.5.
1. **Should hubs that overlap be refused when no strut joins them?** Level six rows of `oeI` on a
   sphere. Hubs 2 and 53 end up 6.0 apart, so pipes of radius 40 can't both be there. The parts list
   for that hub radius is given with no warning, since the shortest strut still has 195.2 left.
2. **Should a rough solid be scaled to the radius?** README.md says that solids are "sized to a
   sphere of radius 1", but a rough one can lie well inside it. The corners of `tI` are at 0.87, of
   `dC` at 0.58 and of `dT` at 0.33. So one row of a rough `dC` has struts of 2041.2, and the same
   shape made as `O` has 3535.5. A builder who doesn't relax first gets a smaller dome.
3. **Should leveling refuse or report panels that can't be cut from their reading?** README.md warns
   that it warps them, but no call says by how much. Level four rows of `tI` with flat faces. A
   corner of panel 15 is then 80 out of the panel's plane. That panel also has a corner that turns
   inward, at 188.9° seen face on, but its opening reads 157.6°, like one that turns outward.
4. **Should `PartTooWide` stay?** This is the open question in NOTES.md, and the ticket doesn't ask
   for that refusal. With a hub radius of 40 it refuses the parts list of every dome of a rough
   `u3I`, and of four leveled rows of `kpI` with flat faces. Among the domes above whose struts all
   had something left, it hit 1,124 of 9,646 rough ones, 44 of 9,803 flat-faced ones and none on a
   sphere, counting a leveled dome separately. At a tolerance of zero it refuses five rows of `u3I`
   on a sphere, for a spread of 1e-13.
