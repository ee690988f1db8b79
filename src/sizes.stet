// Draws sizes from a power law.
//
// The work is done on logarithms, where a power law is an exponential, and where no range of sizes
// can overflow.

// A range of sizes, in pixels for each unit of an outline. The chance of a size is in proportion to
// `size^-falloff`. So with 0 all are equally likely, and with 3 a pile looks the same at any zoom.
pub data Sizes { smallest: F64, largest: F64, falloff: F64 = 0.0 }

internal fn Sizes.is_valid(self) -> Bool {
  0.0 < @smallest <= @largest and @steepness().is_finite()
}

fn Sizes.log_width(self) -> F64 { @largest.ln() - @smallest.ln() }

// As t goes from 0 to 1 across the logarithms of the sizes, its density is exp(steepness * t).
fn Sizes.steepness(self) -> F64 { (1.0 - @falloff) * @log_width() }

// Turns a uniform random number, which is at least 0 and less than 1, into a size.
internal fn Sizes.pick(self, uniform: F64) -> F64 {
  claim if @smallest <= @largest { result.is_nan() or @smallest <= result <= @largest }

  decay = @steepness().abs()
  from_likely_end = if decay == 0.0 {
    uniform
  } else {
    -(uniform * (-decay).expm1()).log1p() / decay
  }

  t = if @steepness() > 0.0 { 1.0 - from_likely_end } else { from_likely_end }

  // Rounding can carry the answer just past an end.
  (@smallest.ln() + t * @log_width()).exp().clamp(@smallest, @largest)
}

// Returns these sizes with each one's chance multiplied by `size^power`.
internal fn Sizes.weighted(self, power: F64) -> Sizes {
  Sizes { ..self, falloff: @falloff - power }
}

// Returns the logarithm of the mean of `size^power`, for a power of 0 or more.
internal fn Sizes.log_mean(self, power: F64) -> F64 {
  before = @steepness()
  after = @weighted(power).steepness()

  // This is max(after, 0) - max(before, 0), without subtracting one huge number from another.
  peak_gain = after.clamp(0.0, power * @log_width())
  power * @smallest.ln() + peak_gain + log_mean_decay(after.abs()) - log_mean_decay(before.abs())
}

// Returns the logarithm of the mean of exp(-rate * t), as t goes from 0 to 1.
fn log_mean_decay(rate: F64) -> F64 {
  if rate == 0.0 { 0.0 } else { (-(-rate).expm1() / rate).ln() }
}
