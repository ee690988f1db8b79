# fallen

A Stet package that drops random shapes until a window is covered, and says exactly which parts of
each remain visible. It's for leaf litter, terrazzo, and test scenes for vision software (the "dead
leaves" model).

Each new shape is slipped *beneath* those already there, so a pixel's first owner is its last, unless you
sweep that shape out. You get a map of owners, each shape's visible fragments, and a record of which
shapes cover which.

Add it with `stet add PATH-TO-THIS-FOLDER shapes/fallen`, and then:

```stet
import random
import shapes/fallen { Kind, Outline, Pile, Sizes, Window }

fn main() {
  shard = Outline.polygon([(1.0, 0.0), (-0.6, 0.7), (-0.4, -0.8)])
  kinds: List<Kind<Text>> = [
    Kind { outline: shard, payload: "#", sizes: Sizes { smallest: 4.0, largest: 9.0 } },
    Kind { outline: Outline.disc(), payload: "o", sizes: Sizes { smallest: 2.0, largest: 4.0 } },
  ]

  var pile = Pile<Text>(Window(48, 12)), rng = random.new(7)
  pile.cover(kinds, edit rng, coverage: 0.6)

  for y in 0..12 {
    var line = ""
    for x in 0..48 { line.add(pile.owner(x, y).map(i => pile.layers[i].payload) else ".") }
    Console.print(line)
  }

  for i, layer in pile.layers {
    Console.print("{i} shows {layer.visible_area()} pixels in {layer.fragments.size} fragments")
    for cover in layer.covered_by { Console.print("  {cover.above} hides {cover.area} more") }
  }
}
```

The demo draws `leaves`, `terrazzo` or a gray test `chart`, and is a good place to start from:

    stet build demo/main.stet -o tmp/demo
    tmp/demo leaves tmp/leaves.bmp --seed 3

## Making a seamless tile
Give the pile a `wrap`, and a shape that runs off one edge of the window comes back in at the other. This
prints a tile two by two, with a vein down each leaf:

```stet
import random
import shapes/fallen { Kind, Outline, Pile, Sizes, Window }

fn main() {
  leaf = Outline.polygon([(1.0, 0.0), (0.0, 0.5), (-1.0, 0.0), (0.0, -0.5)])
  kinds = [Kind<Text> { outline: leaf, payload: "o", sizes: Sizes { smallest: 5.0, largest: 8.0 } }]

  var pile = Pile<Text>(Window(32, 14), wrap: :both), rng = random.new(7)
  pile.cover(kinds, edit rng, coverage: 0.35)

  // Pixels beyond an edge repeat those inside, so there's no need to wrap x and y yourself.
  for y in 0..28 {
    var line = ""
    for x in 0..64 {
      if pile.owner(x, y) is some(index) and pile.to_outline(index, x, y) is some(point) {
        line.add(if point.y.abs() < 0.08 { "#" } else { pile.layers[index].payload })
      } else {
        line.add(".")
      }
    }

    Console.print(line)
  }
}
```

The demo draws any of its scenes that way, with `tmp/demo leaves tmp/tile.bmp --tile`.

- **Use `pile.to_outline` for textures,** and pass `pile.wrap` to `footprint`. A `Placement` or a `Window`
  alone doesn't know that the pile wraps.
- **A shape can't outreach the tile.** Its size times its outline's `reach` may be at most the width if the
  window wraps across, and at most the height if it wraps down. So any size up to
  `width / outline.reach` is allowed, however that rounds, and likewise with the height. Beyond that, `place`
  and `footprint` fail with `bad_placement`, and `cover` with `bad_sizes`.
- **It's still one shape,** with one layer and its placement as given. A piece that crosses an edge is one
  fragment, whose spans stay inside the window.

## Sweeping out the specks
A finished pile has many layers that show only a few pixels. `pile.sweep(least)` removes those that show
fewer than `least`, in all their fragments together, and returns how many it removed:

```stet
import random
import shapes/fallen { Kind, Outline, Pile, Sizes, Window }

fn main() {
  sizes = Sizes { smallest: 4.0, largest: 200.0, falloff: 3.0 }
  var pile = Pile<Text>(Window(1200, 800)), rng = random.new(1)
  pile.cover([Kind<Text> { outline: Outline.disc(), payload: "disc", sizes }], edit rng)

  specks = pile.sweep(10)
  Console.print("{specks} layers went, and {pile.layers.size} show 10 pixels or more")
  Console.print("{pile.window().area() - pile.covered_area()} pixels are bare")
}
```

- **A speck's pixels go back to bare ground, unless a layer that stays is under them.** Then the topmost
  such layer shows there, as if the speck had never fallen. Hidden shapes were discarded, and don't come
  back.
- **The other layers are numbered from 0 again,** in the same order, so an index from before the sweep is
  out of date. None loses a pixel, but its fragments may grow or join, and its covers change to match.
- **Specks are judged when the call begins.** One that shows exactly `least` pixels stays, and a `least` of
  1 or less removes nothing. `hidden_count` and `missed_count` don't change.
- **You can cover, place and sweep again,** in any window. Filling the small holes that a sweep leaves
  tends to make new specks, so sweep last.

## Making even test scenes
**Stopping at a `coverage` below 1 leaves the corners barer than the middle, when shapes are large for the
window.** The shape that reaches the goal tends to be one that landed well inside. With half of a 120 by 80
window covered by discs of radius 20 to 60, a corner was bare in 45% of 3000 seeds, and the middle in 30%.
With radius 3.6 to 9.5, it was 51% and 49%. In a direction that wraps, there's no such bias.

For even scenes, drop a fixed number of shapes instead. Leave `coverage` out, pass that number as
`max_drops`, and catch `out_of_drops`, which leaves the shapes that fell in the pile:

```stet
import random
import shapes/fallen { Kind, Outline, Pile, Sizes, Window }

fn main() {
  sizes = Sizes { smallest: 20.0, largest: 60.0 }
  kinds = [Kind<Text> { outline: Outline.disc(), payload: "disc", sizes }]

  var corners = 0, middles = 0
  for seed in 0..3000 {
    var pile = Pile<Text>(Window(120, 80)), rng = random.new(seed)
    pile.cover(kinds, edit rng, max_drops: 4) catch :out_of_drops {}

    if pile.owner(0, 0) is none { corners += 1 }
    if pile.owner(60, 40) is none { middles += 1 }
  }

  Console.print("A corner was bare in {corners} scenes of 3000, and the middle in {middles}")
}
```

Every pixel is then bare about 48% of the time. The number counts hidden and missed shapes too, and fewer
fall only if the window is already full. Coverage varies from scene to scene, so choose the number by its
average. Keeping only the scenes that are near some coverage would bias them again.

## What you supply
| | |
|-|-|
| `Window(width, height)` | Pixel (0, 0) is at the top left. It can have up to 2^32 - 1 pixels, and a pile takes at least 5 bytes for each. |
| `Pile<T>(window, wrap)` | An empty pile, whose payloads are of type T. The window wraps `:across` (left to right), `:down` (top to bottom), `:both` ways or, by default, `:neither`. |
| `Outline.polygon(corners)`, `Outline.of_rings(rings)`, `Outline.disc()` | Draw it around (0, 0), which is the center that it turns about. A ring inside another is a hole (the even-odd rule). |
| `Kind { outline, payload, sizes, angles, weight }` | One sort of shape. The payload is any value of yours, and is copied for each shape that's kept. `weight` says how often the kind falls, compared with the others, and is 1 by default. |
| `Sizes { smallest, largest, falloff }` | Pixels for each unit of the outline, so a disc's size is its radius. A size's chance goes as `size^-falloff`. The default, 0, is uniform, and 3 looks the same at any zoom. |
| `Angles { least, most }` | Radians clockwise. The default is a full turn. |

`pile.cover(kinds, edit rng, coverage, max_drops)` drops shapes until that share of the window is
covered, which by default is all of it. They fall as if on an endless floor, so those centered outside
the window are included when they reach in. In a direction that wraps, they're all centered within it.
Stopping early can leave the corners barer, as [Making even test scenes](#making-even-test-scenes) explains.
The same inputs and seed give the same pile. Call it again to cover more, or to put other kinds
underneath. Shapes that are much smaller or thinner than a pixel, or drawn far from (0, 0), can take
almost forever. So if the sizes or outlines come from outside, pass `max_drops`, and it fails with
`out_of_drops` there.

`pile.place(outline, Placement { x, y, size, angle }, payload)` slips in one shape where you choose,
and returns `:kept(index)`, `:hidden` or `:missed`.

Bad input fails with a `Problem`, and changes nothing.

## What you get
| | |
|-|-|
| `pile.layers` | The shapes that show, topmost first. Each has its `payload`, `outline` and `placement`. |
| `pile.owner(x, y)`, `pile.owners()` | The index of the layer at one pixel, or at all of them, row by row. It's none for bare ground. A pixel beyond a wrapping edge has the owner of the one that it repeats, and beyond any other edge has none. |
| `layer.fragments` | Its visible pieces, each joined side to side. A piece has `spans`, and a `Span { y, start, end }` leaves out `end`. |
| `layer.covered_by`, `pile.covers()` | Each `Cover { above, below, area }` says that `above` is what's seen at `area` pixels of `below`. |
| `pile.hidden_count`, `pile.missed_count` | How many shapes were discarded because they were completely hidden, or were over no pixel. |
| `pile.coverage()`, `pile.covered_area()`, `pile.uncovered()` | The share and the number of pixels that are covered, and the spans that aren't. |
| `outline.footprint(placement, window, wrap)` | All the pixels that a shape is over, hidden or not. These are the ones whose centers are inside it, or inside a copy of it. A center on a disc's rim is outside. `wrap` is `:neither` by default. |
| `pile.to_outline(index, x, y)` | Where a pixel is on a layer's outline, for textures, in any window. It answers from the copy that's over the pixel (the highest and then leftmost, if several are), and is none if there's none. |
| `placement.to_outline(x, y)` | The same for any pixel, on the shape or off it, with no regard for wrapping. |

Covering all of a 3840 by 2160 window took 0.5 seconds with discs of radius 2 to 500 (850,000 drops),
and 4 seconds with stars of 3 to 6 (3.6 million drops). bench/main.stet times those, and tiles of
that size take as long. A window of 16,384 by 16,384 took 21 seconds and 2.2 GB, with discs of radius 4 to
500. Rows of millions of pixels are slow: with discs of radius 1 to 3, one row of 16 million took 3 minutes,
and 4000 by 4000 took 6 seconds.

**A detailed outline can make covering take minutes,** since every drop goes through all its corners, even one
that's tiny or hidden. Covering 3840 by 2160 with leaves of size 2 to 500 and falloff 3 took 1.2 seconds with
20 corners, 2.4 with 100, 23 with 2000 and 110 with 10,000, which a traced scan can have. So simplify such an
outline first, to about a hundred corners. If the large shapes need the detail, give it to them alone, as a
kind of their own. That took 4 seconds, with 10,000 corners for sizes 20 to 500, and 100 corners for sizes 2
to 20. A `weight` of 99 for the small kind kept the same mix of sizes.

A sweep places the layers that stay again, on the same map. At 3840 by 2160, that took about half as long as
covering all of the window with small shapes, and about as long as covering it when few shapes were hidden.

`pile.to_outline` is quick at a pixel that the layer owns, whatever its size or its number of corners. All
of a 4096 by 4096 tile took 0.7 to 1 second, with leaves of 2000 corners at sizes from 1200 up to the tile's
limit. At any other pixel, it may go through all the outline's corners.

## What's proved
These hold for every call that returns, so they don't rule out a panic. They were proved with the payload
types that this package's own code uses.

A shape is "over" a pixel if the package's floating-point formulas put the pixel's center inside it, or
inside a copy of it in a tile. The proofs take those formulas as given, rounding included. That they match
true geometry is only tested.

**Of every pile,** however it was made and whether or not it wraps:
- A pixel belongs to the topmost layer that's over it, and to nobody if there's none.
- Every layer owns at least one pixel, and its fragments have exactly the pixels that it owns.
- Each fragment is one piece, joined side to side, including over a wrapping edge. Two fragments of a layer
  never overlap or share a side, though they may touch at a corner.
- A layer's `visible_area()` is the number of pixels that it owns.
- A layer's covers name exactly the other layers that are seen over it, once each, topmost first.
- `owners()`, `uncovered()` and `covered_area()` agree with `owner(x, y)` at every pixel of the window.
- Owners repeat beyond a wrapping edge, and there are none beyond any other.
- `pile.to_outline` has an answer exactly where the layer is over the pixel, so always for its owner. It
  uses the highest copy that's over the pixel, and of those the leftmost. That the point it gives is the
  right one on that copy is only tested.
- At a pixel that the layer owns, `pile.to_outline` never draws the outline again, whatever its size. That
  it's quick there is only tested.

**Of `place`:**
- It refuses just the placements that aren't finite, have a size of 0 or less, or reach too far (past 10^12
  pixels, or a tile's limit). A refusal changes nothing.
- The shape gets exactly the bare pixels that it's over.
- Each of its covers has the right `area`: the number of the shape's pixels where the layer `above` is seen.
- The shape is kept, with its payload, outline and placement, exactly if it gets a pixel. Otherwise it's
  counted once: as missed if it's over no pixel, or else as hidden.
- Neither `place` nor `cover` ever changes a pixel's owner, or a layer that's already there.

**Of `cover`:**
- If it succeeds, `coverage()` has reached the goal, and no shape falls after that. With a goal of 1, every
  pixel then has an owner. For a lower goal, it's only tested that `coverage()` gives the right share.
- At most `max_drops` shapes fall. It fails with `out_of_drops` only if that many fell and weren't enough.
- Each shape that falls adds one to the total of the layers, `hidden_count` and `missed_count`.
- Each shape that's chosen at random is placed unchanged. It has the outline and payload of a kind whose
  weight is above 0.
- Its size and angle are in that kind's ranges. For the angle, that's to 10^-9 radians, and is proved only
  for ranges within a million radians of 0.
- In a direction that wraps, its center is within the window, to 10^-5 of a pixel.

**Of `sweep`:**
- It removes exactly the layers that showed fewer than `least` pixels, and returns their number. If there
  are none, as when `least` is 1 or less, it changes nothing.
- The others keep their order, payloads, outlines and placements, and every pixel that they showed. The
  window, its wrap and the counts of hidden and missed shapes stay as they are.
- Afterward no layer shows fewer than `least` pixels, so the same sweep again removes nothing.

**Of outlines:**
- An outline keeps every corner of every ring, and its `reach` is the distance to the farthest of them.
  A disc's is 1.
- A size up to a tile's width or height divided by the `reach` is never too large for the tile in that
  direction, whether for a footprint, for `place` or as a kind's largest.
- A footprint has exactly the window's pixels that the shape is over, once each, row by row from the top
  left. Polygons follow the even-odd rule, counting all their rings.
- In a tile, the pixels found past a wrapping edge come back in at the opposite one. That it looks far enough
  past the edge to find them all is only tested.

## What's only tested
- That the formulas behind "over" are true to geometry. They say where a corner lands, where a side crosses
  a row and how wide a disc is in each row. In a tile, they also say which copy is centered in the window,
  and how far it extends. They're compared with exact arithmetic, on ties and to a thousandth of a pixel at
  sizes up to the limit, and with trigonometry for turned shapes and `to_outline`. Tiles are compared with a
  model that tries each copy in exact arithmetic, with centers up to 2^51 away.
- That a disc on whole or half pixels has none of its rim, and is its own mirror image both ways.
- That moving every shape by whole pixels only rolls a tile around, swept or not, and the demo's veins and
  shadows with it.
- That shapes reach in from outside the window, and fall evenly up to its corners, wrapping or not, with the
  weights, sizes and angles asked for. The chances are compared with integration, and the drops with a model
  that uses a wide floor, by statistics.
- That a fixed number of drops leaves a corner bare as often as the middle.
- The defaults, and that the same seed gives the same pile, as it did before windows could wrap.
- That `cover` accepts good input and finishes, which depends on chance, and that it refuses bad input, such
  as a kind that's too large for a tile, without changing anything.
- Which outlines are refused. They're compared with an exact rule on small grids, and with known areas near
  the limit. An outline with no area can still get through, if it's traced twice with different corners and
  is built to cross itself at the very height where the check measures it.
- The order of a layer's fragments, the list from `covers()`, each cover's `area` after a sweep, and the
  share that `coverage()` gives. Whole piles, swept or not, are also compared with a painter who works from
  the bottom up, to 3840 by 2160.

At run time, each footprint is also checked to lie within the window before it's laid, and indexes and sums
that aren't proved safe are checked. A failed check panics.
