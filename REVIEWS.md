# Reviews

## 2027-01-07, at be372b2
No bug was found.

### What was tried
Everything went through the public calls, from a caller that isn't committed.
- Every cut of 3,752 solids (rough, on a sphere, flat, and flat and then on a sphere), which made
  23,080 domes. A separate model agreed on their rows, rims, leveling, heights, bends, kinds and
  parts, on their shortened struts at hub radii from 1 to 100, and on the refusals.
- Those solids, and 2,000 more of up to 30,000 edges, wrap around the origin once, keep their
  symmetry about the z axis and have no doubled edge. The flattened ones are convex.
- The ancestries of 33,236 faces each lead to a nearby part of the seed.
- About 1,500 large or lopsided recipes, of up to a million edges, were each built and relaxed to a
  sphere in under ten seconds. 13 of over half a million edges were flattened. The slowest was
  `dA250000`, at 157 seconds and 1.4 GB, which is within what README.md says.
- The parts lists in the ticket's cases 1 to 5, hubs that just touch, hub radii of -0, 1e-320 and
  1e308, radii of 1e-300 and 1e100, a tolerance of zero, recipes just over the limit, faulty
  notation, and a recipe of 120,000 duals and reflections.

### For the owner to decide
Each of these could fairly be wanted, but could hurt a builder. The radius is 2500 and the tolerance
is 0.5.
1. **Should hubs that overlap be refused when no strut joins them?** Level six rows of `oeI` on a
   sphere. Hubs 2 and 53 end up 6.0 apart, so pipes of radius 40 can't both be there. The parts list
   for that hub radius is given with no warning, since the shortest strut still has 195.2 left.
2. **Should a rough solid be scaled to the radius?** README.md says that solids are "sized to a
   sphere of radius 1", but a rough one can lie well inside it. The corners of `tI` are at 0.87, of
   `dC` at 0.58 and of `dT` at 0.33. So one row of a rough `dC` has struts of 2041.2, and the same
   shape made as `O` has 3535.5. A builder who doesn't relax first gets a smaller dome.
3. **Should leveling refuse or report panels that can't be cut from their reading?** README.md warns
   that it warps them, but no call says by how much. Level four rows of `tI` with flat faces. A
   corner of panel 15 is then 80 out of the panel's plane. That panel also has a corner that turns
   inward, at 188.9° seen face on, but its opening reads 157.6°, like one that turns outward.
4. **Should `PartTooWide` stay?** This is the open question in NOTES.md, and the ticket doesn't ask
   for that refusal. With a hub radius of 40 it refuses the parts list of every dome of a rough
   `u3I`, and of four leveled rows of `kpI` with flat faces. Among the domes above whose struts all
   had something left, it hit 1,124 of 9,646 rough ones, 44 of 9,803 flat-faced ones and none on a
   sphere, counting a leveled dome separately. At a tolerance of zero it refuses five rows of `u3I`
   on a sphere, for a spread of 1e-13.

## 2027-01-07, a second review, at 49ed0d1
Two minor bugs were found. The radius is 2500 and the tolerance is 0.5, unless it says otherwise.

### Bugs
1. **Identical panels and hubs are split into kinds when the angle tolerance is exactly the gap
   between two openings.**
   - Input: three rows of `tI` with flat faces, and `panel_kinds` or `hub_kinds` with an
     `angle_tolerance` of 12.
   - Right answer: its openings are 108° and 120°, which are within 12° of each other. So there are
     10 hexagons and 6 pentagons, and the kinds of hubs have 20, 10 and 10 members, as at 12.01. Even
     if a tie counted as outside, as at 11.99, the ten regular hexagons would be one kind.
   - What it did: the hexagons come in four kinds, of 4, 4, 1 and 1. One of those reads 114°, 120°,
     114°, 120°, 114°, 120°, and another reads 120° all round. The kinds of hubs have 18, 6, 4, 4, 3,
     3 and 2 members, though the dome has five-fold symmetry. There's no warning.
   - Two rows of a flat `aC` or `tO` do the same at 30°, and two rows of `bC` on a sphere at 15°. It
     wasn't seen at the default of 0.1°, or at 0.01°, 0.5°, 1°, 2°, 5° or 10°.
2. **Flattening a large, lopsided solid that's already flat can take ten minutes.**
   - Input: build `nP111111`, which has 999,999 edges, and call `relax(:flat_faces)` twice in a row.
   - Right answer: README.md gives "up to four minutes for a very lopsided one". The second call has
     nothing to move, since the solid is already within 2e-12 of flat.
   - What it did: the first call took 94 seconds, and the second took 608. For `kY166666` they took
     94 and 404. The shapes met the tolerance. Each run was one of three on four cores.

### What was tried
Everything went through a separate program that took the package by `stet add`, or through the
demos. None of it is committed.
- 4,000 random recipes of up to 24,000 edges, many of them long runs of a few steps, and 142 of
  40,000 to a million edges. Each was relaxed to a sphere, flattened, and from there relaxed to each
  goal again. None panicked or was refused. Each shape wraps around the origin once, and keeps its
  top and its number of rows.
- 36 more lopsided recipes of half a million to a million edges were flattened, each in under two
  minutes. `pY98000` came nearest to being refused, at 7e-10 of the default 1e-9.
- 68,535 domes from 4,473 recipes (rough, on a sphere and flat), each against its mirror image. They
  agree on rows, heights, the sizes of kinds, shortened parts and refusals. Six pairs only differ in
  which of several rim hubs is named as out of reach. Leveling twice never moves a hub or fails.
- Whether those domes' parts and kinds keep the seed's symmetry, at six tolerances from 1e-6 to 10
  and ten angle tolerances. The parts always do, and the kinds do apart from the first bug.
- The cut-list demo, with good, faulty and oversized recipes and an unknown goal.

### For the owner to decide
The four questions above are still open, and there's one more.

5. **Should hubs whose struts bend differently be of one kind?** A kind is read from lengths and
   openings alone, as the ticket for domes asked. In three rows of a rough `u3T`, hubs 10 and 16 are
   of one kind. But hub 10's bends run from -25.2° to 58.5°, and hub 16's are all 0°, so a builder
   who makes pipe hubs by the kind would get some that don't fit. README.md doesn't warn of it. A
   difference of over 1° was only seen on rough solids.
