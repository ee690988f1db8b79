# fallen

This Stet package drops random shapes until a window of pixels is covered, and says exactly which parts of
each remain visible. It's for making leaf litter, terrazzo, and test scenes for vision software (the "dead
leaves" model).

Each new shape is slipped *beneath* those already there, so adding shapes never changes who owns a pixel.
The result is a *pile*, and each shape that shows in it is a *layer*. A pile tells you the owner of each
pixel, the visible fragments of each layer, and which layers cover which. Drawing the picture is up to you.

## Covering a window
Add the package to your project with `stet add PATH-TO-THIS-FOLDER shapes/fallen`. This program covers 60%
of a small window with shards and discs, draws it, and describes the top five layers:

```stet
import random
import shapes/fallen { Kind, Outline, Pile, Sizes, Window }

fn main() {
  shard = Outline.polygon([(1.0, 0.0), (-0.6, 0.7), (-0.4, -0.8)])
  kinds: List<Kind<Text>> = [
    Kind { outline: shard, payload: "#", sizes: Sizes { smallest: 4.0, largest: 9.0 } },
    Kind { outline: Outline.disc(), payload: "o", sizes: Sizes { smallest: 2.0, largest: 4.0 } },
  ]

  var pile = Pile<Text>(Window(48, 12)), rng = random.new(7)
  pile.cover(kinds, edit rng, coverage: 0.6)

  for y in 0..12 {
    var line = ""
    for x in 0..48 { line.add(pile.owner(x, y).map(i => pile.layers[i].payload) else ".") }
    Console.print(line)
  }

  for i, layer in pile.layers.first_items(5) {
    pieces = layer.fragments.size.with_noun("fragment", "fragments")
    Console.print("Layer {i} shows {layer.visible_area()} pixels in {pieces}")
    for cover in layer.covered_by { Console.print("  Layer {cover.above} hides {cover.area} more") }
  }
}
```

It prints this:

```text
ooo##.oo.....#..####.#.####o########......oooo.o
ooooo#########......###.o##ooo#######.....oooooo
ooooo####oo##.......###..ooooo#######.......o.oo
ooooooo#oooo#.#....#####...ooooo######........oo
oooooooooooo..##..######....ooo............###oo
oooooooooooo..##########ooo.................###o
ooooooooo.##.############ooo.................###
ooooooooo....############ooo...............oo###
..ooooooo....##########ooooo.............#ooooo#
...oooooo....#########oooooo............###ooooo
...ooooo....#########ooooooo............####oooo
...........o#########oooooooo...........#####ooo
Layer 0 shows 40 pixels in 1 fragment
Layer 1 shows 6 pixels in 1 fragment
Layer 2 shows 25 pixels in 1 fragment
Layer 3 shows 3 pixels in 1 fragment
  Layer 2 hides 7 more
Layer 4 shows 10 pixels in 2 fragments
  Layer 1 hides 5 more
  Layer 3 hides 3 more
```

For a larger example, the demo draws `leaves`, `terrazzo` or a gray test `chart` as a picture:

    stet build demo/main.stet -o tmp/demo
    tmp/demo leaves tmp/leaves.bmp --seed 3

### What you supply
- `Window(width, height)` is the area to cover, with pixel (0, 0) at the top left. It can have up to
  2^32 - 1 pixels.
- `Pile<T>(window)` makes an empty pile, whose payloads are of type T.
- `Outline.polygon(corners)`, `Outline.of_rings(rings)` and `Outline.disc()` give a shape its form. Draw it
  around (0, 0), which is the center that it turns about. A ring inside another is a hole (the even-odd
  rule). An outline's `reach` is the distance from its center to its farthest point.
- `Kind { outline, payload, sizes, angles, weight }` describes one sort of shape. The payload is any value
  of yours, and is copied for each shape that's kept. The weight says how often the kind falls, compared
  with the others, and is 1 by default.
- `Sizes { smallest, largest, falloff }` is a range of sizes. A size is the number of pixels for each unit
  of the outline, so a disc's size is its radius. A size's chance goes as `size^-falloff`. With the default
  of 0 all sizes are equally likely, and with 3 a pile looks the same at any zoom.
- `Angles { least, most }` is a range of angles, in radians clockwise. The default is a full turn.

`pile.cover(kinds, edit rng, coverage, max_drops)` drops shapes until the share `coverage` of the window is
covered, which by default is all of it. They fall as if on an endless floor, so those centered outside the
window are included when they reach in. The same inputs and seed give the same pile. Call it again to cover
more, or to put other kinds underneath. Stopping early can leave the corners barer, as
[Making even test scenes](#making-even-test-scenes) explains.

`pile.place(outline, Placement { x, y, size, angle }, payload)` slips in one shape where you choose,
and returns `:kept(index)`, `:hidden` or `:missed`.

### Reading the result
A shape is *over* a pixel if the pixel's center is inside it. A center on a disc's rim is outside.

- `pile.layers` lists the shapes that show, topmost first. Each has its `payload`, `outline` and `placement`.
- `pile.owner(x, y)` gives the index of the layer that's seen at a pixel, or none if the pixel is bare or
  outside the window. `pile.owners()` lists the owners of all the pixels, row by row.
- `layer.fragments` lists a layer's visible pieces, whose pixels are joined side to side. A piece has
  `spans`, and a `Span { y, start, end }` is a run of pixels in one row, which leaves out `end`.
  `layer.visible_area()` counts the pixels in them all.
- `layer.covered_by` lists the covers of one layer, and `pile.covers()` those of all. A
  `Cover { above, below, area }` says that `above` is what's seen at `area` pixels of `below`. So two layers
  that overlap only underneath a third don't cover each other.
- `pile.hidden_count` counts the shapes that were discarded because they were completely hidden.
  `pile.missed_count` counts those that were over no pixel, having fallen outside the window or between
  pixel centers.
- `pile.coverage()` and `pile.covered_area()` give the share and the number of pixels that are covered, and
  `pile.uncovered()` lists the spans that aren't.
- `outline.footprint(placement, window)` lists all the window's pixels that a shape is over, hidden or not.
- `pile.to_outline(index, x, y)` says where a pixel is on a layer's outline, hidden or not, so that you can
  look up a texture. It's none if the layer isn't over the pixel, or the pixel is outside the window.
  `placement.to_outline(x, y)` answers for any pixel, on the shape or off it.

### When a call fails
Bad input fails with a `Problem`, and changes nothing. For example, an outline has to enclose some area, a
placement has to be finite, and a shape may reach at most 10^12 pixels from its center.

There's one exception. **`pile.to_outline` panics on an index that names no layer,** such as one that you
kept from before a sweep.

If you pass `max_drops`, and that many shapes don't cover enough, `cover` fails with `out_of_drops`. The
shapes that fell stay in the pile.

## Making a seamless tile
Give the pile a `wrap`, and a shape that runs off one edge of the window comes back in at the other. A
window wraps `:across` (left to right), `:down` (top to bottom), `:both` ways or, by default, `:neither`.
In a direction that wraps, all the shapes that fall are centered within the window. This program prints a
tile two by two, with a vein down each leaf:

```stet
import random
import shapes/fallen { Kind, Outline, Pile, Sizes, Window }

fn main() {
  leaf = Outline.polygon([(1.0, 0.0), (0.0, 0.5), (-1.0, 0.0), (0.0, -0.5)])
  kinds = [Kind<Text> { outline: leaf, payload: "o", sizes: Sizes { smallest: 5.0, largest: 8.0 } }]

  var pile = Pile<Text>(Window(32, 14), wrap: :both), rng = random.new(7)
  pile.cover(kinds, edit rng, coverage: 0.35)

  // Pixels beyond an edge repeat those inside, so there's no need to wrap x and y yourself.
  for y in 0..28 {
    var line = ""
    for x in 0..64 {
      if pile.owner(x, y) is some(index) and pile.to_outline(index, x, y) is some(point) {
        line.add(if point.y.abs() < 0.08 { "#" } else { pile.layers[index].payload })
      } else {
        line.add(".")
      }
    }

    Console.print(line)
  }
}
```

The demo draws any of its scenes that way, with `tmp/demo leaves tmp/tile.bmp --tile`.

- **Use `pile.to_outline` for textures,** and pass `pile.wrap` as the third argument of `footprint`.
  A `Placement` or a `Window` alone doesn't know that the pile wraps.
- **A shape can't outreach the tile.** Its size times its outline's `reach` may be at most the width if the
  window wraps across, and at most the height if it wraps down. So any size up to
  `width / outline.reach` is allowed, however that rounds, and likewise with the height. Beyond that, `place`
  and `footprint` fail with `bad_placement`, and `cover` with `bad_sizes`.
- **It's still one shape,** with one layer, its placement as given and one cover for each layer that's seen
  over it. A piece that crosses an edge is one fragment, whose spans stay inside the window.
- **A shape has a copy in every tile,** and is over a pixel if any copy is. Where several are,
  `pile.to_outline` answers from the highest, and of those the leftmost.
- **A pixel beyond a wrapping edge** has the owner, and the place on an outline, of the one that it repeats.

## Sweeping out the specks
A finished pile has many layers that show only a few pixels. `pile.sweep(least)` removes those that show
fewer than `least`, in all their fragments together, and returns how many it removed:

```stet
import random
import shapes/fallen { Kind, Outline, Pile, Sizes, Window }

fn main() {
  sizes = Sizes { smallest: 4.0, largest: 200.0, falloff: 3.0 }
  var pile = Pile<Text>(Window(1200, 800)), rng = random.new(1)
  pile.cover([Kind<Text> { outline: Outline.disc(), payload: "disc", sizes }], edit rng)

  specks = pile.sweep(10)
  Console.print("{specks} layers went, and {pile.layers.size} show 10 pixels or more")
  Console.print("{pile.window().area() - pile.covered_area()} pixels are bare")
}
```

- **A speck's pixels go back to bare ground, unless a layer that stays is under them.** Then the topmost
  such layer shows there, as if the speck had never fallen. Hidden shapes were discarded, and don't come
  back.
- **The other layers are numbered from 0 again,** in the same order, so an index from before the sweep is
  out of date. None loses a pixel, but its fragments may grow or join, and its covers change to match.
- **Specks are judged when the call begins.** One goes even if it would have shown enough without the specks
  above it. A layer that shows exactly `least` pixels stays, and a `least` of 1 or less removes nothing.
  Specks aren't counted in `hidden_count` or `missed_count`.
- **You can cover, place and sweep again,** in any window. Filling the small holes that a sweep leaves
  tends to make new specks, so sweep last.

## Making even test scenes
**Stopping at a `coverage` below 1 leaves the corners barer than the middle, when shapes are large for the
window.** The shape that reaches the goal tends to be one that landed well inside. With half of a 120 by 80
window covered by discs of radius 20 to 60, a corner was bare in 45% of 3000 seeds, and the middle in 30%.
With radius 3.6 to 9.5, it was 51% and 49%. In a direction that wraps, there's no such bias.

For even scenes, drop a fixed number of shapes instead. Leave `coverage` out, pass that number as
`max_drops`, and catch `out_of_drops`, which leaves the shapes that fell in the pile:

```stet
import random
import shapes/fallen { Kind, Outline, Pile, Sizes, Window }

fn main() {
  sizes = Sizes { smallest: 20.0, largest: 60.0 }
  kinds = [Kind<Text> { outline: Outline.disc(), payload: "disc", sizes }]

  var corners = 0, middles = 0
  for seed in 0..3000 {
    var pile = Pile<Text>(Window(120, 80)), rng = random.new(seed)
    pile.cover(kinds, edit rng, max_drops: 4) catch :out_of_drops {}

    if pile.owner(0, 0) is none { corners += 1 }
    if pile.owner(60, 40) is none { middles += 1 }
  }

  Console.print("A corner was bare in {corners} scenes of 3000, and the middle in {middles}")
}
```

Every pixel is then bare about 48% of the time. The number counts hidden and missed shapes too, and fewer
fall only if the window is already full. Coverage varies from scene to scene, so choose the number by its
average. Keeping only the scenes that are near some coverage would bias them again.

## Time and memory
These figures come from one machine, so take them as a guide. The window is 3840 by 2160 unless another is
given.

**Covering a window usually takes seconds or less.** It took 0.5 seconds with discs of radius 2 to 500
(850,000 drops), and 4 seconds with stars of 3 to 6 (3.6 million drops). bench/main.stet times those, and
tiles take as long. A window of 16,384 by 16,384 took 21 seconds, with discs of radius 4 to 500.

**Memory depends on how small the shapes are.** The map of owners takes 5 bytes a pixel, and every layer
adds its fragments and covers to that. Discs of radius 1 to 3 took 470 MB, which is about 60 bytes a pixel.
The far larger discs in the window of 16,384 by 16,384 took 2.2 GB, or about 8 bytes a pixel. Each row has
a cost too, so a window that's one pixel wide takes about 80 bytes a pixel before anything falls.

**Sizes and outlines that come from outside can make a call take far too long,** in two ways:
- Shapes that are much smaller or thinner than a pixel, or drawn far from (0, 0), can take almost forever to
  cover a window. Pass `max_drops` to stop that.
- Making an outline can be slow too, and `max_drops` doesn't help there. A star of 60,000 corners, at radius
  1 and 0.5 in turn, took 35 seconds to refuse when its ring was given twice. So limit the number of corners
  that you accept, before you make the outline.

**A detailed outline can make covering take minutes,** since every drop goes through all its corners, even one
that's tiny or hidden. Covering 3840 by 2160 with leaves of size 2 to 500 and falloff 3 took 1.2 seconds with
20 corners, 2.4 with 100, 23 with 2000 and 110 with 10,000, which a traced scan can have. So simplify such an
outline first, to about a hundred corners. If the large shapes need the detail, give it to them alone, as a
kind of their own. That took 4 seconds, with 10,000 corners for sizes 20 to 500, and 100 corners for sizes 2
to 20. A `weight` of 99 for the small kind kept the same mix of sizes.

**Three unusual jobs are slow:**
- Rows of millions of pixels are slow to cover. With discs of radius 1 to 3, one row of 16 million took
  3 minutes, where 4000 by 4000 took 6 seconds.
- Large shapes that each show only a sliver are slow to place. Discs of radius 1, 2 and so on up to 2200,
  all with the same center, took 29 seconds.
- Each call of `cover` goes through all the kinds. With 10,000 kinds, 10,000 calls of one drop each took
  23 seconds.

**A sweep places the layers that stay again,** on the same map. That took about half as long as covering the
window with small shapes, and about as long as covering it when few shapes were hidden.

**`pile.to_outline` is quick at a pixel that the layer owns,** whatever its size or its number of corners. All
of a 4096 by 4096 tile took 0.7 to 1 second, with leaves of 2000 corners at sizes from 1200 up to the tile's
limit. At any other pixel, it may go through all the outline's corners.

## What's proved
Stet's prover checks the statements below for every input. They hold for every call that returns, so they
don't rule out a panic. They were proved with the payload types that this package's own code uses.

A shape is "over" a pixel if the package's floating-point formulas put the pixel's center inside it, or
inside a copy of it in a tile. The proofs take those formulas as given, rounding included. That they match
true geometry is only tested.

**These are true of every pile,** however it was made and whether or not it wraps:
- A pixel belongs to the topmost layer that's over it, and to nobody if there's none.
- Every layer owns at least one pixel, and its fragments have exactly the pixels that it owns.
- Each fragment is one piece, joined side to side, including over a wrapping edge. Two fragments of a layer
  never overlap or share a side, though they may touch at a corner.
- A layer's `visible_area()` is the number of pixels that it owns.
- A layer's covers name exactly the other layers that are seen over it, once each, topmost first.
- `owners()`, `uncovered()` and `covered_area()` agree with `owner(x, y)` at every pixel of the window.
- Owners repeat beyond a wrapping edge, and there are none beyond any other.
- `pile.to_outline` has an answer exactly where the layer is over the pixel, so always for its owner. It
  uses the highest copy that's over the pixel, and of those the leftmost. That the point it gives is the
  right one on that copy is only tested.
- At a pixel that the layer owns, `pile.to_outline` never draws the outline again, whatever its size. That
  it's quick there is only tested.

**These are true of `place`:**
- It refuses just the placements that aren't finite, have a size of 0 or less, or reach too far (past 10^12
  pixels, or a tile's limit). A refusal changes nothing.
- The shape gets exactly the bare pixels that it's over.
- Each of its covers has the right `area`: the number of the shape's pixels where the layer `above` is seen.
- The shape is kept, with its payload, outline and placement, exactly if it gets a pixel. Otherwise it's
  counted once: as missed if it's over no pixel, or else as hidden.
- Neither `place` nor `cover` ever changes a pixel's owner, or a layer that's already there.

**These are true of `cover`:**
- If it succeeds, `coverage()` has reached the goal, and no shape falls after that. With a goal of 1, every
  pixel then has an owner. For a lower goal, it's only tested that `coverage()` gives the right share.
- At most `max_drops` shapes fall. It fails with `out_of_drops` only if that many fell and weren't enough.
- Each shape that falls adds one to the total of the layers, `hidden_count` and `missed_count`.
- Each shape that's chosen at random is placed unchanged. It has the outline and payload of a kind whose
  weight is above 0.
- Its size and angle are in that kind's ranges. For the angle, that's to 10^-9 radians, and is proved only
  for ranges within a million radians of 0.
- In a direction that wraps, its center is within the window, to 10^-5 of a pixel.

**These are true of `sweep`:**
- It removes exactly the layers that showed fewer than `least` pixels, and returns their number. If there
  are none, as when `least` is 1 or less, it changes nothing.
- The others keep their order, payloads, outlines and placements, and every pixel that they showed. The
  window, its wrap and the counts of hidden and missed shapes stay as they are.
- Afterward no layer shows fewer than `least` pixels, so the same sweep again removes nothing.

**These are true of outlines:**
- An outline keeps every corner of every ring, and its `reach` is the distance to the farthest of them.
  A disc's is 1.
- A size up to a tile's width or height divided by the `reach` is never too large for the tile in that
  direction, whether for a footprint, for `place` or as a kind's largest.
- A footprint has exactly the window's pixels that the shape is over, once each, row by row from the top
  left. Polygons follow the even-odd rule, counting all their rings.
- In a tile, the pixels found past a wrapping edge come back in at the opposite one. That it looks far enough
  past the edge to find them all is only tested.

## What's only tested
Tests check these statements on examples and on random inputs, but they aren't proved:
- The formulas behind "over" are true to geometry. They say where a corner lands, where a side crosses
  a row and how wide a disc is in each row. In a tile, they also say which copy is centered in the window,
  and how far it extends. They're compared with exact arithmetic, on ties and to a thousandth of a pixel at
  sizes up to the limit, and with trigonometry for turned shapes and `to_outline`. Tiles are compared with a
  model that tries each copy in exact arithmetic, with centers up to 2^51 away.
- A disc on whole or half pixels has none of its rim, and is its own mirror image both ways.
- Moving every shape by whole pixels only rolls a tile around, swept or not. The demo's veins and shadows
  roll with it.
- Shapes reach in from outside the window, and fall evenly up to its corners, wrapping or not, with the
  weights, sizes and angles asked for. The chances are compared with integration, and the drops with a model
  that uses a wide floor, by statistics.
- A fixed number of drops leaves a corner bare as often as the middle.
- The defaults are as given above, and a seed gives the same pile in every version.
- `cover` accepts good input and finishes, which depends on chance. It refuses bad input, such as a kind
  that's too large for a tile, without changing anything.
- An outline is refused if it has no area. That's compared with an exact rule on small grids, and with known
  areas near the limit. An outline with no area can still get through, if it's traced twice with different
  corners and is built to cross itself at the very height where the check measures it.
- A layer's fragments come in the order of their first pixels. The list from `covers()`, each cover's `area`
  after a sweep and the share that `coverage()` gives are right. Whole piles, swept or not, are also compared
  with a painter who works from the bottom up, in windows up to 3840 by 2160.

At run time, each footprint is also checked to lie within the window before it's laid, and indexes and sums
that aren't proved safe are checked. A failed check panics.
