# Notes

## Open questions
- **When does one shape "cover" another?** Here, when it's the one that you see at some pixel of the
  other. Two shapes that overlap only underneath a third aren't recorded as covering each other. That
  way each hidden pixel of a shape is put down to exactly one other shape.
- **Is a shape that touches no pixel "hidden"?** Here it isn't. A shape that falls outside the window,
  or between pixel centers, is counted apart, as missed.
- **May stopping early leave a small window's corners barer than its middle?** Here it does. Shapes
  fall evenly, but a pile that has just reached its goal tends to have one that landed well inside.
  With discs of radius 2 to 6, stopping at half leaves a corner bare 44% of the time in a 10 by 10
  window, and the middle 30%. At 40 by 40 they're within two points. The other choice is to drop a
  number of shapes that's fixed beforehand, which is even but can miss the goal.

## Rules that must always hold
1. Every covered pixel belongs to the topmost shape over it, and a pixel with no shape over it belongs
   to nobody.
2. Adding shapes never changes a pixel's owner, or anything else about the shapes already there.
3. A shape's fragments are exactly the pixels that it owns, in connected pieces.
4. The record of covers names exactly the shapes that are seen over each shape.
5. A shape is kept if any of it shows. Otherwise it's counted and discarded.
6. Shapes fall as thickly on the edges and corners of the window as on its middle, in the same mix.
7. Dropping stops with the first shape that hides enough ground, and not before.

## Other rules
- A pixel whose center is exactly on a polygon's left or top side is inside it, and one on its right
  or bottom side isn't. So polygons that share a side have no crack or overlap between them, if its
  ends land on exactly the same numbers. Tiles that are turned, even by half a turn, or have a size
  such as 2.2, may be rounded apart at a pixel whose center is on the seam.
- A pixel whose center is exactly on the left half of a disc's rim is inside it. One on the right half,
  or at the very top or bottom, isn't.
- An outline that encloses no area is refused, since it could never cover anything. So is one whose
  area is lost in rounding, at about 10^-14 of its reach squared, or 10^-15 of its reach times its
  perimeter if that's more.
- A shape may reach at most 10^12 pixels from its center, beyond which floats can't place its edges
  well.
- Weights and sizes describe the shapes that fall on a patch of floor. Large shapes reach a window
  from farther away, so more of them than that turn up among its layers.
