// Works out which shapes are seen over another.

import ./ground { Ground }
import ./pixels { Span }

// Says that the layer `above` is what's seen at `area` pixels of the layer `below`.
pub data Cover { above: u32, below: u32, area: Int }

// Lists the other owners of a layer's footprint, topmost first. The layer has to be on the ground
// already, so that every pixel of its footprint has an owner.
pub fn over(ground: Ground, footprint: [Span], below: u32) -> List<Cover> {
  claim every cover in result { cover.below == below }
  claim every above: u32 {
    names(result, above) == (above != below and is_seen_in(ground, footprint, above))
  }

  var areas = Map<u32, Int>()
  for i, span in footprint {
    invariant every layer: u32 {
      areas.has(layer) == (layer != below and is_seen_in(ground, footprint[..i], layer))
    }

    owners = ground.owners_in(span)
    var start = 0
    prove every x in span.start..span.end { ground.owner(x, span.y) == owners[x - span.start] }
    while start < owners.size {
      invariant start <= owners.size
      invariant every layer: u32 {
        areas.has(layer)
          == (layer != below
            and (is_seen_in(ground, footprint[..i], layer)
              or owns_some(ground, span.y, span.start, span.start + start, layer)))
      }

      above = owners[start] else panic("a shape that was laid left its own footprint uncovered")
      run = owners[start..].find_where(owner => owner != above) else (owners.size - start)
      if above != below { areas.get_or_insert(above, 0) += run }
      prove run > 0
      prove every k in start..start + run { owners[k] == above }
      prove every x in span.start + start..span.start + start + run {
        ground.owner(x, span.y) == above
      }

      prove ground.owner(span.start + start, span.y) == above
      start += run
    }
  }

  areas.map((above, area) => Cover { above, below, area }).sorted_by(cover => cover.above)
}

pub spec fn names(covers: [Cover], layer: u32) -> Bool {
  any cover in covers { cover.above == layer }
}

pub spec fn is_seen_in(ground: Ground, spans: [Span], layer: u32) -> Bool {
  any span in spans { owns_some(ground, span.y, span.start, span.end, layer) }
}

spec fn owns_some(ground: Ground, y: Int, start: Int, end: Int, layer: u32) -> Bool {
  any x in start..end { ground.owner(x, y) == layer }
}
