const steps = 4000

// The mean of a function of the size, by adding up thin slices of the power law.
fn integrated_mean(sizes: Sizes, f: fn(F64) -> F64) -> F64 {
  var total = 0.0, mass = 0.0
  for i in 0..steps {
    size = sizes.smallest + (sizes.largest - sizes.smallest) * (F64(i) + 0.5) / F64(steps)
    total += f(size) * size.pow(-sizes.falloff)
    mass += size.pow(-sizes.falloff)
  }

  total / mass
}

test "sizes are picked as often as the power law says" {
  sizes = Sizes {
    smallest: 2.0,
    largest: 10.0,
    falloff: each(-2.0, 0.0, 0.98, 1.0, 1.02, 2.5, 3.0),
  }

  picked = List.filled_by(steps, i => sizes.pick(F64(i) / F64(steps)))
  for limit in [2.5, 4.0, 9.0] {
    share = F64(picked.count(size => size < limit)) / F64(steps)
    expect share.is_near(
      integrated_mean(sizes, size => if size < limit { 1.0 } else { 0.0 }),
      0.001,
    )
  }
}

test "the means of a size and of its square agree with integration" {
  sizes = Sizes { smallest: 2.0, largest: 10.0, falloff: each(-2.0, 0.0, 1.0, 2.0, 2.5, 3.0, 5.0) }
  power = each(0.0, 1.0, 2.0)
  expect sizes.log_mean(power).is_near(integrated_mean(sizes, size => size.pow(power)).ln(), 1e-5)
}

test "extreme ranges still give sizes and means within them" {
  (smallest, largest) = each((3.0, 3.0), (3.0, 3.0000000000000004), (5e-324, 1e308), (1.0, 1e12))
  sizes = Sizes { smallest, largest, falloff: each(-1e300, -50.0, 1.0, 3.0, 50.0, 1e300) }
  expect sizes.is_valid()
  expect [0.0, 0.5, 1.0.nextafter(0.0)].all(uniform => smallest <= sizes.pick(uniform) <= largest)
  expect smallest.ln() - 1e-9 <= sizes.log_mean(2.0) / 2.0 <= largest.ln() + 1e-9
}

test "a range has to be positive, finite and in order" {
  (smallest, largest) = each((0.0, 1.0), (2.0, 1.0), (1.0, F64.infinity()), (F64.nan(), 1.0))
  expect not Sizes { smallest, largest, falloff: 1.0 }.is_valid()
  expect not Sizes {
    smallest: 1.0,
    largest: 1.0,
    falloff: each(F64.nan(), F64.infinity()),
  }.is_valid()
}
