// Works out which shapes are seen over another.

import ./ground { Ground }
import ./pixels { Span }

// Says that the layer `above` is what's seen at `area` pixels of the layer `below`.
pub data Cover { above: u32, below: u32, area: Int }

// Lists the other owners of a layer's footprint, topmost first. The layer has to be on the ground
// already, so that every pixel of its footprint has an owner.
pub fn over(ground: Ground, footprint: [Span], below: u32) -> List<Cover> {
  claim every cover in result { cover.below == below }
  claim are_topmost_first(result)
  claim every cover in result { cover.area == area_owned(ground, footprint, cover.above) }
  claim every above: u32 {
    names(result, above) == (above != below and is_seen_in(ground, footprint, above))
  }

  var areas = Map<u32, Int>()
  for i, span in footprint {
    invariant every layer: u32 {
      areas.has(layer) == (layer != below and is_seen_in(ground, footprint[..i], layer))
    }

    invariant every layer: u32 {
      layer == below or (areas.get(layer) else 0) == area_owned(ground, footprint[..i], layer)
    }

    owners = ground.owners_in(span)
    var start = 0
    prove every x in span.start..span.end { ground.owner(x, span.y) == owners[x - span.start] }
    while start < owners.size {
      invariant every layer: u32 {
        areas.has(layer)
          == (layer != below
            and (is_seen_in(ground, footprint[..i], layer)
              or owns_some(ground, span.y, span.start, span.start + start, layer)))
      }

      invariant every layer: u32 {
        layer == below
          or (areas.get(layer) else 0)
            == area_owned(ground, footprint[..i], layer) + count_owned(owners[..start], layer)
      }

      above = owners[start] else panic("a shape that was laid left its own footprint uncovered")
      run = owners[start..].find_where(owner => owner != above) else (owners.size - start)
      if above != below { areas.get_or_insert(above, 0) += run }

      prove every layer: u32 {
        count_owned(owners[..start + run], layer)
          == count_owned(owners[..start], layer) + if layer == above { run } else { 0 }
      } by {
        one_more_run(owners, start, run, above, layer)
      }

      start += run
    }
  }

  areas.map((above, area) => Cover { above, below, area }).sorted_by(cover => cover.above)
}

pub spec fn names(covers: [Cover], layer: u32) -> Bool {
  any cover in covers { cover.above == layer }
}

pub spec fn is_seen_in(ground: Ground, spans: [Span], layer: u32) -> Bool {
  any span in spans { owns_some(ground, span.y, span.start, span.end, layer) }
}

spec fn owns_some(ground: Ground, y: Int, start: Int, end: Int, layer: u32) -> Bool {
  any x in start..end { ground.owner(x, y) == layer }
}

pub spec fn are_topmost_first(covers: [Cover]) -> Bool {
  every j in 0..covers.size {
    every i in 0..j { covers[i].above < covers[j].above }
  }
}

// Counts the pixels of some spans that a layer owns.
pub spec fn area_owned(ground: Ground, spans: [Span], layer: u32) -> Int {
  spans.sum(span => area_in(ground, span, layer))
}

spec fn area_in(ground: Ground, span: Span, layer: u32) -> Int {
  range_list(span.start, span.end).count(x => ground.owner(x, span.y) == layer)
}

spec fn count_owned(owners: [u32?], layer: u32) -> Int { owners.count(owner => owner == layer) }

proof fn one_more_run(owners: [u32?], start: Int, run: Int, above: u32, layer: u32) {
  require 0 <= start <= start + run <= owners.size,
    every k in start..start + run { owners[k] == above }
  claim count_owned(owners[..start + run], layer)
    == count_owned(owners[..start], layer) + if layer == above { run } else { 0 }

  if run > 0 { one_more_run(owners, start, run - 1, above, layer) }
}
