# Notes

## Open questions
None.

## Rules that must always hold
1. Every pixel belongs to the topmost layer over it, or to nobody if there's none. That includes a pixel
   that a speck had before a sweep. Where a window wraps, a shape is over a pixel if any of its copies is.
2. Adding shapes never changes a pixel's owner, or anything else about the shapes already there.
3. A layer's fragments are exactly the pixels that it owns, in connected pieces. Pixels that face each
   other over a wrapping edge are side to side.
4. The record of covers names exactly the layers that are seen over each layer.
5. A shape is kept if any of it shows, until it's swept out. Otherwise it's counted and discarded.
6. Shapes fall as thickly on the edges and corners of the window as on its middle, in the same mix,
   whether or not those edges wrap.
7. Dropping stops with the first shape that hides enough ground, and not before.
8. A tile has no seam. Moving every shape by the same whole number of pixels, in a direction that
   wraps, only rolls the picture around. Rounding aside, each layer keeps its area, its covers and its
   number of fragments.
9. A sweep removes all the specks and only those, and no other layer loses a pixel. So the same sweep
   again removes nothing.
10. A disc whose center and radius are whole or half pixels is its own mirror image about that center,
    left to right and top to bottom, unless the window cuts it off.
11. A finite size is never too large for a tile if it's at most the tile's limit divided by the outline's
    reach, or if multiplying it by the reach gives at most that limit.

## Other rules
- A pixel whose center is exactly on a polygon's left or top side is inside it, and one on its right
  or bottom side isn't. So polygons that share a side have no crack or overlap between them, if its
  ends land on exactly the same numbers. Polygons that are turned, even by half a turn, or have a size
  such as 2.2, may be rounded apart at a pixel whose center is on that side. So may those whose
  centers are outside a window that wraps, since moving a center into the window can round it.
- A pixel whose center is off a disc's rim by no more than rounding, as with a radius of the square root
  of 2, may be on either side of it.
- An outline is refused as having no area if its area is lost in rounding. That happens at about 10^-14
  of its reach squared, or 10^-15 of its reach times its perimeter if that's more.
- A kind is checked even if its weight is 0, or the pile is covered enough already. The coverage is checked
  first, and then each kind in turn, for its sizes, its angles and its weight.
- Weights and sizes describe the shapes that fall on a patch of floor. Large shapes reach a window
  from farther away, so more of them than that turn up among its layers. In a direction that
  wraps, they get no such extra chance.
- A shape's copies make no hole where they overlap, and don't cover each other.
- The highest copy, which `pile.to_outline` prefers, is the one whose center is highest, even if that's
  above the window.
