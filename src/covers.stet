// Works out which shapes are seen over another.

import ./ground { Ground }
import ./pixels { Span }

// Says that the layer `above` is what's seen at `area` pixels of the layer `below`.
pub data Cover { above: u32, below: u32, area: Int }

// Lists the other owners of a layer's footprint, topmost first. The layer has to be on the ground
// already, so that every pixel of its footprint has an owner.
pub fn over(ground: Ground, footprint: [Span], below: u32) -> List<Cover> {
  var areas = Map<u32, Int>()
  for span in footprint {
    for run in ground.owners_in(span).chunks_by(owner => owner) {
      above = run[0] else panic("a shape that was laid left its own footprint uncovered")
      if above != below { areas.get_or_insert(above, 0) += run.size }
    }
  }

  areas.map((above, area) => Cover { above, below, area }).sorted_by(cover => cover.above)
}
