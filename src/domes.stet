// The rows of a solid that stand above a rim, as a builder sees them. This file says what makes a
// dome, and the methods that callers use are in the three that it names.

part dome_heights, dome_kinds, dome_struts

import ./angles { Bends }
import ./mesh { Point }
import ./pieces { Hub, Panel, Strut }
import ./units { Degrees, HubRadius, Length, Radius, Tolerance }

// `rim` lists the rim's hubs, counterclockwise from above.
pub type Dome {
  pub readonly hubs: List<Hub>,
  pub readonly struts: List<Strut>,
  pub readonly panels: List<Panel>,
  pub readonly rim: List<Size>,
}
  claim @hubs.size - @struts.size + @panels.size == 1
  claim struts_border_panels(@struts, @panels)
  claim is_only_rim(@rim, @struts)

// A rim strut borders just its left panel, and any other borders just its two, which are different.
internal spec fn struts_border_panels(struts: [Strut], panels: [Panel]) -> Bool {
  every index, strut in struts {
    strut.left < panels.size
      and (if strut.right is some(right) { right < panels.size and right != strut.left })
      and every at, panel in panels {
        panel.struts.has(index) == (strut.left == at or strut.right == at)
      }
  }
}

// The rim passes no hub twice, and the rim struts are just those that lead from each hub to the
// next.
internal spec fn is_only_rim(rim: [Size], struts: [Strut]) -> Bool {
  rim.size > 0
    and rim.size == struts.count(strut => strut.right is none)
    and (every at, hub in rim {
      every before in 0..at { rim[before] != hub }
    })
    and every at, hub in rim {
      is_rim_link(struts, hub, rim[if at + 1 == rim.size { 0 } else { at + 1 }])
    }
}

internal spec fn is_rim_link(struts: [Strut], from: Int, to: Int) -> Bool {
  struts.any(strut => strut.right is none and strut.from == from and strut.to == to)
}

internal fn assemble(
  take hubs: List<Hub>,
  take struts: List<Strut>,
  take panels: List<Panel>,
  take rim: List<Size>,
) -> Dome {
  proved require struts_border_panels(struts, panels) and is_only_rim(rim, struts)

  if hubs.size - struts.size + panels.size != 1 { panic("the panels have a hole or come apart") }
  Dome { hubs, struts, panels, rim }
}

internal fn Dome.move_hub(edit self, hub: Size, place: Point) { @hubs[hub].place = place }
