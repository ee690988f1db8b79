// Chooses the shapes that fall on a window, as if they fell evenly on an endless floor around it.
//
// A shape that reaches r pixels can touch the window if its center lands in a box that's r wider on
// every side. So each kind and size has to be chosen in proportion to that box's area, which is
//
//     width * height + 2 * (width + height) * r + 4 * r^2
//
// Each term multiplies the kind's power law by a power of the size, which gives another power law.
// So a kind becomes three sources, and a drop picks one of them. It would be simpler to use the
// largest shape's box for all, but then nearly every small shape could miss the window.

import math { tau }
import random { Rng }

import ./geometry { Placement }
import ./outline { Outline }
import ./pixels { Window }
import ./problem { Problem }
import ./sizes { Sizes }

// A range of angles, in radians clockwise, which are all equally likely.
pub data Angles { least: F64 = 0.0, most: F64 = tau }

// One sort of shape that can fall.
pub data Kind<T: Owned> {
  outline: Outline,
  payload: T,
  sizes: Sizes,
  angles: Angles = Angles {},
  // How many of this kind fall on a patch of ground, compared with the other kinds.
  weight: F64 = 1.0,
}

data Source { kind: Int, reach: F64, sizes: Sizes, angles: Angles }

// `totals` has the running total of the sources' chances.
pub type Rain { window: Window, sources: List<Source>, totals: List<F64> }

// `kind` is a position in the list of kinds.
pub data Drop { kind: Int, placement: Placement }

pub fn Rain.new<T: Owned>(kinds: [Kind<T>], window: Window) -> Rain fails Problem {
  (width, height) = (F64(window.width), F64(window.height))
  box_terms = [(width * height, 0.0), (2.0 * (width + height), 1.0), (4.0, 2.0)]
  var sources = List<Source>(), log_chances = List<F64>()
  for index, kind in kinds {
    check(kind, index)
    if kind.weight == 0.0 { continue }

    reach = kind.outline.reach
    for (factor, power) in box_terms {
      sources.push(Source {
        kind: index,
        reach,
        sizes: kind.sizes.weighted(power),
        angles: kind.angles,
      })

      log_mean_area = factor.ln() + power * reach.ln() + kind.sizes.log_mean(power)
      log_chances.push(kind.weight.ln() + log_mean_area)
    }
  }

  // The chances are measured against the greatest, so that their total can't overflow.
  greatest = log_chances.max_by(log_chance => log_chance) else fail :no_kinds
  var totals = List<F64>(), total = 0.0
  for log_chance in log_chances {
    total += (log_chance - greatest).exp()
    totals.push(total)
  }

  Rain { window, sources, totals }
}

fn check<T: Owned>(kind: Kind<T>, index: Int) fails Problem {
  if not kind.sizes.is_valid() or not kind.outline.allows_size(kind.sizes.largest) {
    fail :bad_sizes(index)
  }

  sweep = kind.angles.most - kind.angles.least
  if not sweep.is_finite() or sweep < 0.0 { fail :bad_angles(index) }
  if not kind.weight.is_finite() or kind.weight < 0.0 { fail :bad_weight(index) }
}

pub fn Rain.next(self, edit rng: Rng) -> Drop {
  mark = rng.float() * @totals[@totals.size - 1]
  source = @sources[@totals.partition_point(total => total <= mark)]
  size = source.sizes.pick(rng.float())
  margin = size * source.reach
  x = between(edit rng, -margin, F64(@window.width) + margin)
  y = between(edit rng, -margin, F64(@window.height) + margin)
  angle = between(edit rng, source.angles.least, source.angles.most)
  Drop { kind: source.kind, placement: Placement { x, y, size, angle } }
}

fn between(edit rng: Rng, low: F64, high: F64) -> F64 { low + rng.float() * (high - low) }
