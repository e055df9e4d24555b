// The pieces that a dome is built from. They name each other by their positions in its lists.

import ./mesh { Point }

// `corner` is its number in the solid's mesh. Its struts go counterclockwise, seen from outside,
// and those of a rim hub go from one rim strut to the other.
pub data Hub { corner: Size, place: Point, struts: List<Size> }

// `edge` is its number in the solid's mesh. Seen from outside, `left` is the panel on the left as
// you go from one hub to the other. A rim strut has none on its right.
pub data Strut { edge: Size, from: Size, to: Size, left: Size, right: Size? }

pub fn Strut.is_on_rim(self) -> Bool { @right is none }

// `face` is its number in the solid's mesh. The hubs go counterclockwise, seen from outside, and
// strut i leads from hub i to the next one.
pub data Panel { face: Size, hubs: List<Size>, struts: List<Size> }
