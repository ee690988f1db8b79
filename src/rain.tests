import /tests/helpers/chance { is_likely }
import ./pixels { Window }
import ./tiling { Wrap }

fn discs(smallest: F64, largest: F64, falloff: F64 = 0.0, weight: F64 = 1.0) -> Kind<Int> {
  Kind { outline: Outline.disc(), payload: 0, sizes: Sizes { smallest, largest, falloff }, weight }
}

fn rain_on(kinds: [Kind<Int>], window: Window, wrap: Wrap = :neither) -> Rain {
  Rain(kinds, Tiling { window, wrap })
}

fn drops(kinds: [Kind<Int>], window: Window, count: Int, wrap: Wrap = :neither) -> List<Drop> {
  rain = rain_on(kinds, window, wrap)
  var rng = random.new(1)
  List.filled_by(count, _ => rain.next(edit rng))
}

test "a corner, an edge and the middle each get the shapes that an endless floor would" {
  // The diamond reaches 4 units, so that a mix-up of size and reach would show.
  diamond = Outline.polygon([(4.0, 0.0), (0.0, 1.0), (-4.0, 0.0), (0.0, -1.0)])
  kinds = [
    discs(1.0, 2.0, weight: 6.0),
    discs(2.0, 40.0, falloff: 3.0),
    Kind {
      outline: diamond,
      payload: 0,
      sizes: Sizes { smallest: 1.0, largest: 3.0 },
      weight: 2.0,
    },
  ]

  // These are worked out by hand, from the mean size and the mean squared size of each kind.
  weights = [6.0, 1.0, 2.0]
  mean_areas = [3.14159 * 7.0 / 3.0, 3.14159 * 24.026, 8.0 * 13.0 / 3.0]
  mean_reaches = [1.5, 3.8095, 8.0]
  mean_squared_reaches = [7.0 / 3.0, 24.026, 16.0 * 13.0 / 3.0]
  var total = 0.0
  for k in 0..3 {
    total += weights[k] * (45.0 + 28.0 * mean_reaches[k] + 4.0 * mean_squared_reaches[k])
  }

  window = Window(9, 5)
  trials = 30_000
  var hits = Map<(Int, Int, Int), Int>()
  for drop in drops(kinds, window, trials) {
    for span in kinds[drop.kind].outline.footprint(drop.placement, window) {
      for x in span.start..span.end { hits.increment((drop.kind, x, span.y)) }
    }
  }

  for k in 0..3 {
    for (x, y) in [(0, 0), (8, 0), (0, 4), (8, 4), (4, 0), (4, 4), (0, 2), (8, 2), (4, 2)] {
      expect is_likely(hits.get((k, x, y)) else 0, trials, weights[k] * mean_areas[k] / total)
    }
  }
}

test "the shapes centered in the window have the weights and sizes that were asked for" {
  kinds = [discs(1.0, 9.0, weight: 3.0), discs(1.0, 1.0, weight: 0.0), discs(2.0, 2.0)]
  inside = drops(kinds, Window(20, 10), 20_000).filter(drop => {
    0.0 <= drop.placement.x < 20.0 and 0.0 <= drop.placement.y < 10.0
  })

  expect is_likely(inside.count(drop => drop.kind == 0), inside.size, 0.75)
  expect is_likely(inside.count(drop => drop.placement.size > 5.0), inside.size, 0.375)
  expect inside.all(drop => drop.kind != 1)
}

const slices = 2000

// The model adds up thin slices of a kind's power law, each times the area of the box from which
// that size reaches the window. It returns how many such shapes there are below a size.
fn reaching(kind: Kind<Int>, window: Window, limit: F64, wrap: Wrap = :neither) -> F64 {
  Sizes { smallest, largest, falloff } = kind.sizes
  var total = 0.0, mass = 0.0
  for i in 0..slices {
    size = smallest + (largest - smallest) * (F64(i) + 0.5) / F64(slices)
    span = 2.0 * size * kind.outline.reach
    box_width = F64(window.width) + if wrap is :across | :both { 0.0 } else { span }
    box_height = F64(window.height) + if wrap is :down | :both { 0.0 } else { span }
    box = box_width * box_height
    if size < limit { total += box * size.pow(-falloff) }
    mass += size.pow(-falloff)
  }

  kind.weight * total / mass
}

// Works out the chance that a drop is of a kind and below a size, with no random numbers.
fn Rain.chance_of(self, kind: Int, limit: F64) -> F64 {
  var chance = 0.0, before = 0.0
  for i, source in @sources {
    sizes = List.filled_by(slices, k => source.sizes.pick((F64(k) + 0.5) / F64(slices)))
    share = F64(sizes.count(size => size < limit)) / F64(slices)
    if source.kind == kind { chance += (@totals[i] - before) * share }
    before = @totals[i]
  }

  chance / before
}

fn kinds_at(scale: F64) -> List<Kind<Int>> {
  shard = Outline.polygon([(3.0, 0.0), (0.0, 1.0), (0.0, -1.0)])
  [
    discs(0.5 * scale, 1.0 * scale, weight: 20.0),
    discs(1.0 * scale, 12.0 * scale, falloff: 3.0, weight: 5.0),
    Kind { ..discs(1.0 * scale, 4.0 * scale, falloff: -1.0), outline: shard },
  ]
}

// Counting random drops would miss an error of a few percent in one of the box's terms.
test "each kind and size has its share of the shapes that can reach the window" {
  window = each(Window(1, 1), Window(9, 5), Window(200, 2), Window(2, 200), Window(60_000, 7000))
  kinds = kinds_at(each(0.1, 1.0, 5000.0, 1e10))
  rain = rain_on(kinds, window)
  total = kinds.sum(kind => reaching(kind, window, F64.infinity()))
  for index, kind in kinds {
    for limit in [(kind.sizes.smallest + kind.sizes.largest) / 2.0, F64.infinity()] {
      expect rain.chance_of(index, limit).is_near(reaching(kind, window, limit) / total, 0.0003)
    }
  }
}

test "centers are spread evenly over the box that reaches the window, right up to its sides" {
  window = each(Window(9, 5), Window(60_000, 7000))
  kinds = kinds_at(each(0.1, 1.0, 5000.0, 1e10))
  fallen = drops(kinds, window, 10_000)
  is_across = each(true, false)
  shares = fallen.map(drop => {
    reach = drop.placement.size * kinds[drop.kind].outline.reach
    (at, length) = if is_across {
      (drop.placement.x, window.width)
    } else {
      (drop.placement.y, window.height)
    }

    (at + reach) / (F64(length) + 2.0 * reach)
  })

  expect shares.all(share => 0.0 <= share <= 1.0)
  for limit in [0.003, 0.1, 0.5, 0.9, 0.997] {
    expect is_likely(shares.count(share => share < limit), shares.size, limit)
  }
}

test "large shapes get no extra chance in a direction that wraps" {
  (window, wrap) = (each(Window(12, 40), Window(200, 12)), each(Wrap.across, Wrap.down, Wrap.both))
  kinds = kinds_at(each(0.1, 1.0))
  rain = rain_on(kinds, window, wrap)
  total = kinds.sum(kind => reaching(kind, window, F64.infinity(), wrap))
  for index, kind in kinds {
    for limit in [(kind.sizes.smallest + kind.sizes.largest) / 2.0, F64.infinity()] {
      share = reaching(kind, window, limit, wrap) / total
      expect rain.chance_of(index, limit).is_near(share, 0.0003)
    }
  }
}

test "centers fall evenly within the window in a direction that wraps, and outside it otherwise" {
  wrap = each(Wrap.across, Wrap.down, Wrap.both)
  fallen = drops([discs(3.0, 3.0)], Window(9, 5), 10_000, wrap).map(drop => drop.placement)
  (centers, length, wraps) = each(
    (fallen.map(placement => placement.x), 9.0, wrap is :across | :both),
    (fallen.map(placement => placement.y), 5.0, wrap is :down | :both),
  )

  (low, high) = if wraps { (0.0, length) } else { (-3.0, length + 3.0) }
  expect centers.all(center => low <= center < high)
  for share in [0.003, 0.1, 0.5, 0.9, 0.997] {
    expect is_likely(centers.count(center => center < low + share * (high - low)), 10_000, share)
  }
}

test "each of many kinds falls as often as its weight says" {
  kinds = List.filled_by(300, i => discs(1.0, 2.0, weight: F64(1 + i % 3)))
  var counts = List.filled(kinds.size, 0)
  for drop in drops(kinds, Window(9, 5), 60_000) { counts[drop.kind] += 1 }
  for i, count in counts { expect is_likely(count, 60_000, kinds[i].weight / 600.0) }
}

test "angles are spread evenly over their range" {
  kind = Kind { ..discs(1.0, 1.0), angles: Angles { least: -1.0, most: 3.0 } }
  angles = drops([kind], Window(5, 5), 4000).map(drop => drop.placement.angle)
  expect angles.all(angle => -1.0 <= angle <= 3.0)
  expect is_likely(angles.count(angle => angle < 0.0), 4000, 0.25)
}

test "a few giants don't make the small shapes miss" {
  window = Window(50, 50)
  landed = drops([discs(1.0, 1e9, falloff: 3.0)], window, 1000).count(drop => {
    not Outline.disc().footprint(drop.placement, window).is_empty()
  })

  expect landed > 900
}

test "weights at the ends of a float's range keep their ratio" {
  weight = each(5e-324, 5e307)
  kinds = [discs(1.0, 2.0, weight: weight), discs(1.0, 2.0, weight: 3.0 * weight)]
  expect is_likely(drops(kinds, Window(99, 99), 2000).count(drop => drop.kind == 0), 2000, 0.25)
}

// `cover` would fail partway through if `footprint` refused a drop.
test "every drop can be placed, even at the ends of what a kind allows" {
  (half, smallest, largest) =
    each((1.0, 5e-324, 7e11), (1.0, 7e11, 7e11), (1e-300, 1.0, 1e308), (1e300, 5e-324, 7e-289))
  kind = Kind {
    outline: Outline.polygon([(-half, -half), (half, -half), (0.0, half)]),
    payload: 0,
    sizes: Sizes { smallest, largest, falloff: each(-1e300, 0.0, 1.0, 3.0, 1e300) },
    angles: each(
      Angles { least: -8e307, most: 8e307 },
      Angles { least: 1e292, most: F64.max_value() },
    ),
  }

  window = Window(3, 2)
  for drop in drops([kind], window, 50) {
    expect kind.outline.footprint(drop.placement, window) succeeds
    expect smallest <= drop.placement.size <= largest
    expect kind.angles.least <= drop.placement.angle <= kind.angles.most
  }
}

test "a bad kind is named" {
  good = discs(1.0, 2.0)
  window = Window(1, 1)
  expect rain_on([good, discs(2.0, 1.0)], window) fails :bad_sizes(1)
  expect rain_on([good, discs(2.0, 2e12)], window) fails :bad_sizes(1)

  long = Outline.polygon([(4.0, 0.0), (0.0, 1.0), (0.0, -1.0)])
  expect rain_on([Kind { ..discs(1.0, 3e11), outline: long }], window) fails :bad_sizes(0)
  expect rain_on([good, discs(2.0, 1.0, weight: 0.0)], window) fails :bad_sizes(1)

  bad = each(-1.0, F64.nan(), F64.infinity())
  expect rain_on([Kind { ..good, angles: Angles { most: bad } }], window) fails :bad_angles(0)
  expect rain_on([good, good, Kind { ..good, weight: bad }], window) fails :bad_weight(2)
}

test "some kind has to be able to fall" {
  expect rain_on(List<Kind<Int>>(), Window(1, 1)) fails :no_kinds
  expect rain_on([discs(1.0, 2.0, weight: 0.0)], Window(1, 1)) fails :no_kinds
}
