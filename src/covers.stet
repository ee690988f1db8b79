// Works out which shapes are seen over another.

import ./ground { Ground }
import ./pixels { Span }

// Says that the layer `above` is what's seen at `area` pixels of the layer `below`.
pub data Cover { above: u32, below: u32, area: Int }

// Lists the other owners of a layer's footprint, topmost first. The layer has to be on the ground
// already, so that every pixel of its footprint has an owner.
pub fn over(ground: Ground, footprint: [Span], below: u32) -> List<Cover> {
  var areas = Map<u32, Int>()
  for span in footprint {
    owners = ground.owners_in(span)
    var start = 0
    while start < owners.size {
      above = owners[start] else panic("a shape that was laid left its own footprint uncovered")
      run = owners[start..].find_where(owner => owner != above) else (owners.size - start)
      if above != below { areas.get_or_insert(above, 0) += run }
      start += run
    }
  }

  areas.map((above, area) => Cover { above, below, area }).sorted_by(cover => cover.above)
}
