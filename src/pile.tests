import ./rain { Angles }
import ./sizes { Sizes }

// The first kind never falls, so that a kind's position differs from its rank among those that do.
fn varied_kinds(count: Int) -> List<Kind<Int>> {
  List.filled_by(count, i => Kind {
    outline: if i % 3 == 0 {
      Outline.disc()
    } else {
      Outline.polygon([(1.0 + F64(i % 4), 0.0), (-0.5, 0.8), (-0.5, -0.8)])
    },
    payload: i,
    sizes: Sizes { smallest: 0.3, largest: 1.0 + F64(i % 5), falloff: F64(i % 4) },
    angles: Angles { least: F64(-i), most: F64(i) },
    weight: F64(i % 7),
  })
}

test "cover places every drop just as it was drawn, until enough is covered" (seed: u32) {
  var rng = random.new(seed)
  wrap = each(Wrap.all)
  least = if wrap is :neither { 1 } else { 20 }  // The largest kind reaches 20 pixels.
  window = Window(rng.between(least, 40), rng.between(least, 40))
  kinds = varied_kinds(rng.between(2, 30))
  goal = if rng.chance(0.3) { 1.0 } else { rng.float() }

  var model = Pile<Int>(window, wrap), model_rng = copy rng
  rain = Rain(kinds, model.tiling())
  while F64(model.owners().count(owner => owner is not none)) / F64(window.area()) < goal {
    drop = rain.next(edit model_rng)
    model.place(kinds[drop.kind].outline, drop.placement, drop.kind)
  }

  var pile = Pile<Int>(window, wrap)
  pile.cover(kinds, edit rng, goal)
  expect pile == model and rng.next() == model_rng.next()
}
