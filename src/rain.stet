// Chooses the shapes that fall on a window, as if they fell evenly on an endless floor around it.
//
// A shape that reaches r pixels can touch the window if its center lands in a box that's r wider on
// every side. So each kind and size has to be chosen in proportion to that box's area, which is
//
//     width * height + 2 * (width + height) * r + 4 * r^2
//
// Each term multiplies the kind's power law by a power of the size, which gives another power law.
// So a kind becomes three sources, and a drop picks one of them. It would be simpler to use the
// largest shape's box for all, but then nearly every small shape could miss the window.
//
// In a direction that wraps, what reaches in is a copy of a shape that's centered in the window. So
// the box is no wider that way, and the terms for those sides are 0.

import math { tau }
import random { Rng }

import ./geometry { Placement }
import ./outline { Outline }
import ./problem { Problem }
import ./sizes { Sizes }
import ./tiling { Tiling }

// A range of angles, in radians clockwise, which are all equally likely.
pub data Angles { least: F64 = 0.0, most: F64 = tau }

// One sort of shape that can fall.
pub data Kind<T: Owned> {
  outline: Outline,
  payload: T,
  sizes: Sizes,
  angles: Angles = Angles {},
  // How many of this kind fall on a patch of ground, compared with the other kinds.
  weight: F64 = 1.0,
}

data Source { kind: Int, reach: F64, sizes: Sizes, angles: Angles }

// `totals` has the running total of the sources' chances.
pub type Rain { tiling: Tiling, sources: List<Source>, totals: List<F64> }

// `kind` is a position in the list of kinds.
pub data Drop { kind: Int, placement: Placement }

pub fn Rain.new<T: Owned>(kinds: [Kind<T>], tiling: Tiling) -> Rain fails Problem {
  claim succeeds
    == ((every kind in kinds { kind.is_valid(tiling) }) and any kind in kinds { kind.weight > 0.0 })
  claim if succeeds {
    result.tiling == tiling and every source in result.sources { source.is_from(kinds) }
  }

  claim if succeeds {
    every index, kind in kinds { kind.weight <= 0.0 or has_kind(result.sources, index) }
  }

  Tiling { window, wrap } = tiling
  (width, height) = (F64(window.width), F64(window.height))
  (across, down) = (open_sides(wrap.is_across), open_sides(wrap.is_down))
  box_terms = [(width * height, 0.0), (width * down + height * across, 1.0), (across * down, 2.0)]
  var sources = List<Source>(), log_chances = List<F64>()
  for index, kind in kinds {
    invariant log_chances.size == sources.size
    invariant every i in 0..index { kinds[i].weight <= 0.0 or has_kind(sources, i) }

    check(kind, index, tiling)
    if kind.weight == 0.0 { continue }

    reach = kind.outline.reach
    spec before = sources
    for term, (factor, power) in box_terms {
      invariant before.is_prefix_of(sources) and sources.size == before.size + term
      invariant every k in before.size..sources.size { sources[k].kind == index }

      sources.push(Source {
        kind: index,
        reach,
        sizes: kind.sizes.weighted(power),
        angles: kind.angles,
      })

      // A factor of 0 has a logarithm of minus infinity, so its source has no chance.
      log_mean_area = factor.ln() + power * reach.ln() + kind.sizes.log_mean(power)
      log_chances.push(kind.weight.ln() + log_mean_area)
    }

    prove sources[before.size].kind == index
  }

  // The chances are measured against the greatest, so that their total can't overflow.
  greatest = log_chances.max_by(log_chance => log_chance) else fail :no_kinds
  var totals = List<F64>(), total = 0.0
  for log_chance in log_chances {
    total += (log_chance - greatest).exp()
    totals.push(total)
  }

  Rain { tiling, sources, totals }
}

// How many of the window's two sides a shape can reach in from, in one direction.
fn open_sides(wraps: Bool) -> F64 {
  if wraps { 0.0 } else { 2.0 }
}

spec fn Kind.is_valid(self, tiling: Tiling) -> Bool {
  @sizes.is_valid()
    and @outline.is_within_reach_and_tile_limits(@sizes.largest, tiling)
    and @angles.least <= @angles.most
    and (@angles.most - @angles.least).is_finite()
    and 0.0 <= @weight < F64.infinity()
}

spec fn Source.is_from<T: Owned>(self, kinds: [Kind<T>]) -> Bool {
  if not (0 <= @kind < kinds.size) { return false }
  kind = kinds[@kind]
  kind.weight > 0.0
    and identical((@reach, @angles), (kind.outline.reach, kind.angles))
    and identical((@sizes.smallest, @sizes.largest), (kind.sizes.smallest, kind.sizes.largest))
}

spec fn has_kind(sources: [Source], kind: Int) -> Bool {
  any source in sources { source.kind == kind }
}

fn check<T: Owned>(kind: Kind<T>, index: Int, tiling: Tiling) fails Problem {
  claim succeeds == kind.is_valid(tiling)

  if not kind.sizes.is_valid()
      or not kind.outline.is_within_reach_and_tile_limits(kind.sizes.largest, tiling) {
    fail :bad_sizes(index)
  }

  angle_range = kind.angles.most - kind.angles.least
  if not angle_range.is_finite() or angle_range < 0.0 { fail :bad_angles(index) }
  if not kind.weight.is_finite() or kind.weight < 0.0 { fail :bad_weight(index) }
}

pub fn Rain.next(self, edit rng: Rng) -> Drop {
  claim any source in @sources {
    source.kind == result.kind
      and has_size_and_angle_in(result.placement, source.sizes, source.angles)
  }

  claim falls_within(result.placement, @tiling)

  mark = rng.float() * @totals[@totals.size - 1]
  source = @sources[@totals.partition_point(total => total <= mark)]
  size = source.sizes.pick(rng.float())
  x = pick_center(edit rng, @tiling.window.width, @tiling.wrap.is_across, size * source.reach)
  y = pick_center(edit rng, @tiling.window.height, @tiling.wrap.is_down, size * source.reach)
  angle = between(edit rng, source.angles.least, source.angles.most)
  Drop { kind: source.kind, placement: Placement { x, y, size, angle } }
}

fn pick_center(edit rng: Rng, length: Int, wraps: Bool, reach: F64) -> F64 {
  require 1 <= length < 1 << 32
  claim if wraps { lies_along(result, length) }

  margin = if wraps { 0.0 } else { reach }
  between(edit rng, -margin, F64(length) + margin)
}

// Says that a center is within the window, in each direction that wraps.
pub spec fn falls_within(placement: Placement, tiling: Tiling) -> Bool {
  Tiling { window, wrap } = tiling
  (wrap is :neither | :down or lies_along(placement.x, window.width))
    and (wrap is :neither | :across or lies_along(placement.y, window.height))
}

// Says that a center is within a side of the window, give or take rounding at its far end.
spec fn lies_along(center: F64, length: Int) -> Bool { 0.0 <= center <= F64(length) + 1e-5 }

// A size that isn't a number is left to `Pile.place`, which refuses it.
pub spec fn has_size_and_angle_in(placement: Placement, sizes: Sizes, angles: Angles) -> Bool {
  (if sizes.smallest <= sizes.largest {
    not (placement.size < sizes.smallest or placement.size > sizes.largest)
  } else {
    true
  }) and is_between(placement.angle, angles.least, angles.most)
}

// The prover needs a range and a margin to follow rounding.
spec fn is_between(value: F64, low: F64, high: F64) -> Bool {
  if -1e6 <= low <= high <= 1e6 { low <= value <= high + 1e-9 } else { true }
}

fn between(edit rng: Rng, low: F64, high: F64) -> F64 {
  claim is_between(result, low, high)

  low + rng.float() * (high - low)
}
