# Notes

## Open questions
None.

## Rules that must always hold
1. Every covered pixel belongs to the topmost shape over it, and a pixel with no shape over it belongs
   to nobody. Where a window wraps, a shape is over a pixel if any of its copies is. A shape that
   was discarded or swept out is no longer over anything.
2. Adding shapes never changes a pixel's owner, or anything else about the shapes already there.
3. A shape's fragments are exactly the pixels that it owns, in connected pieces. Pixels that face each
   other over a wrapping edge are side to side.
4. The record of covers names exactly the shapes that are seen over each shape.
5. A shape is kept if any of it shows, until it's swept out. Otherwise it's counted and discarded.
6. Shapes fall as thickly on the edges and corners of the window as on its middle, in the same mix,
   whether or not those edges wrap.
7. Dropping stops with the first shape that hides enough ground, and not before.
8. A tile has no seam. Moving every shape by the same whole number of pixels, in a direction that
   wraps, only rolls the picture around. Rounding aside, each layer keeps its area, its covers and its
   number of fragments.
9. After a sweep, no layer shows fewer pixels than the least, so the same sweep again removes nothing.
10. A sweep removes only specks, and no other layer loses a pixel.
11. A disc whose center and radius are whole or half pixels is its own mirror image about that center,
    left to right and top to bottom, unless the window cuts it off.
12. A size worked out as the tile's limit divided by the outline's reach is never too large for that tile.
13. A speck's pixel goes to the topmost layer that stays and is over it, and goes bare only if there's
    none.

## Other rules
- To cover a shape is to be seen over it. Two shapes that overlap only underneath a third don't cover
  each other, so each hidden pixel of a shape is put down to exactly one other shape.
- A shape that's over no pixel is missed, and not hidden. It may have fallen outside the window, or
  between pixel centers.
- Stopping early leaves a window barer at edges that don't wrap when the shapes are large for it,
  however many pixels it has. Rule 6 is about where shapes fall, and a fixed number of drops is even.
- A pixel whose center is exactly on a polygon's left or top side is inside it, and one on its right
  or bottom side isn't. So polygons that share a side have no crack or overlap between them, if its
  ends land on exactly the same numbers. Tiles that are turned, even by half a turn, or have a size
  such as 2.2, may be rounded apart at a pixel whose center is on the seam. So may those whose
  centers are outside a window that wraps, since moving a center into the window can round it.
- A pixel whose center is exactly on a disc's rim is outside it, all the way around. One that's off the
  rim by no more than rounding, as with a radius of the square root of 2, may be on either side.
- An outline that encloses no area is refused, since it could never cover anything. So is one whose
  area is lost in rounding, at about 10^-14 of its reach squared, or 10^-15 of its reach times its
  perimeter if that's more.
- A shape may reach at most 10^12 pixels from its center, beyond which floats can't place its edges
  well. It may also reach at most the window's width if that wraps across, and at most its height if
  it wraps down. A size is within a tile's limit if either multiplying or dividing by the outline's
  reach says so, but the limit of 10^12 goes by multiplying alone. A kind whose largest size reaches
  farther is refused, even if its weight is 0.
- An infinite size is always refused, even if it came of dividing a tile's limit by a reach so tiny that
  the quotient overflowed.
- Weights and sizes describe the shapes that fall on a patch of floor. Large shapes reach a window
  from farther away, so more of them than that turn up among its layers. In a direction that
  wraps, centers fall within the window, and large shapes get no such extra chance.
- A shape that wraps is still one shape: one layer with its placement as given, counted once, with one
  cover for each shape that's seen over it. Its copies make no hole where they overlap, and don't cover
  each other.
- A pixel beyond a wrapping edge has the owner, and the place on an outline, of the pixel that it
  repeats. One beyond any other edge has neither.
- Where several copies of a shape are over a pixel, its place on the outline comes from the one whose
  center is highest, even if that's above the window, and of those the leftmost.
- A speck is a layer that shows fewer pixels than the least, in all its fragments together, when the
  sweep begins. It goes even if removing the specks above it would have let it show enough.
- The layers that stay keep their order, payloads, outlines and placements, and are numbered from 0
  again. Their fragments and covers are as if the specks had never fallen.
- A sweep doesn't bring back a hidden shape, even one that only specks hid. The counts of hidden and
  missed shapes stay as they are, and specks are in neither.
