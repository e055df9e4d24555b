// How much is put down to floating-point rounding, as a fraction of the radius. There are two
// margins because being generous costs more in one place than in the other. The specs and the slow
// models have their own copies of these figures, so that a slip here doesn't change them too.

// Symmetry can make an exact tie, such as a hub on the floor, two hubs that just touch or a corner
// that's straight. So that rounding doesn't decide those, a gap this small counts as none. It's
// kept small, since a real gap within it gets a sound dome refused, or a corner misread.
internal const tie_margin = 1e-12

// Values this near each other are kept in one group. It has to cover the worst rounding, and
// flattening a large, lopsided solid can leave equal struts half this far apart. It can afford to,
// since a real gap within it only moves where a group ends, and never past the tolerance.
internal const grouping_margin = 1e-9
