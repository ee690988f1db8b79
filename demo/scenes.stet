// What falls in each of the demo's scenes, and how it's colored.

import math { pi, tau }
import random { Rng }

import fallen { Kind, Outline, Pile, Point, Sizes }
import ./bitmap { Color }

pub table Scene | coverage: F64 | ground: u32 {
  leaves        | 0.985         | 0x2a1c12
  terrazzo      | 0.55          | 0xece5d8
  chart         | 1.0           | 0x000000
}

// The payload of each shape.
pub data Look { color: Color }

pub fn Scene.kinds(self, edit rng: Rng) -> List<Kind<Look>> {
  match self {
    :leaves => leaves()
    :terrazzo => chips(edit rng)
    :chart => gray_discs()
  }
}

fn leaves() -> List<Kind<Look>> {
  outlines = [leaf(0.45, lobes: 0.0), leaf(0.2, lobes: 0.0), leaf(0.42, lobes: 0.3)]
  colors: List<u32> = [0xd9a227, 0xd0701f, 0xa83a1c, 0x8a5a2b, 0x8f8f35, 0xe0bd52]
  sizes = Sizes { smallest: 36.0, largest: 95.0, falloff: 2.0 }
  outlines.flat_map(outline => {
    colors.map(hex => Kind { outline, payload: Look { color: Color.of(hex) }, sizes })
  })
}

// A blade from x = -1 to 1, with a stalk at its left end.
fn leaf(width: F64, lobes: F64) -> Outline {
  blade = List.filled_by(60, i => {
    along = F64(i + 1) / 60.0
    half_width = width * (pi * along.pow(0.8)).sin() * (1.0 + lobes * (4.5 * tau * along).sin())
    (2.0 * along - 1.0, half_width)
  })

  side = [(-1.35, 0.02), (-1.0, 0.02)] + blade
  Outline.polygon(side + side.reversed().map(((x, y)) => (x, -y)))
}

fn chips(edit rng: Rng) -> List<Kind<Look>> {
  colors: List<u32> = [0xc4623f, 0xe2a98c, 0x2f4a48, 0x9db3a4, 0xd9b25f, 0xfbf9f4, 0xb9b0a3]
  sizes = Sizes { smallest: 2.0, largest: 70.0, falloff: 2.7 }
  List.filled_by(10 * colors.size, i => {
    Kind {
      outline: chip(edit rng),
      payload: Look { color: Color.of(colors[i % colors.size]) },
      sizes,
    }
  })
}

// A few corners at uneven steps around an ellipse.
fn chip(edit rng: Rng) -> Outline {
  corners = rng.between(4, 7)
  flatness = 0.55 + 0.4 * rng.float()
  Outline.polygon(List.filled_by(corners, i => {
    angle = tau * (F64(i) + 0.7 * rng.float()) / F64(corners)
    (angle.cos(), flatness * angle.sin())
  }))
}

fn gray_discs() -> List<Kind<Look>> {
  sizes = Sizes { smallest: 1.5, largest: 200.0, falloff: 3.0 }
  List.filled_by(48, i => {
    color = Color.of(0x010101).times(32.0 + 4.0 * F64(i))
    Kind { outline: Outline.disc(), payload: Look { color }, sizes }
  })
}

pub fn Scene.color_at(self, pile: Pile<Look>, x: Int, y: Int) -> Color {
  index = pile.owner(x, y) else return Color.of(@ground)
  layer = pile.layers[index]
  if self is not :leaves { return layer.payload.color }

  depth = F64(index) / F64(pile.layers.size)
  point = pile.to_outline(index, x, y) else panic("a pixel's owner is over it")
  light = (1.05 - 0.6 * depth) * shadow(pile, x, y, index) * veins(point)
  layer.payload.color.times(light)
}

// The light comes from the top left, so higher layers that lie that way shade a pixel.
fn shadow(pile: Pile<Look>, x: Int, y: Int, index: u32) -> F64 {
  var light = 1.0
  for step in 1..=7 {
    for (dx, dy) in [(step, step), (step, 0), (0, step), (-step / 3, -step / 3)] {
      if pile.owner(x - dx, y - dy) is some(other) and other < index { light *= 0.975 }
    }
  }

  light
}

fn veins(point: Point) -> F64 {
  is_vein = point.y.abs() < 0.014 or (point.x - 1.1 * point.y.abs()).floor_mod(0.27) < 0.022
  if is_vein { 0.8 } else if point.y < 0.0 { 1.0 } else { 0.92 }
}
