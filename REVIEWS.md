# Reviews

## 2027-01-09, at cb8bd0c
**No bug found.** The gaps below could hurt a user, so they're for the owner to decide.

### What I tried
All of it was through a separate project that added the package as README.md says.
- 12,000 random runs of `place`, `cover` and `sweep`, in all four wraps, against a painter written
  from the documents. They had holes, empty and crossed rings, many ties, centers out to 1.7e308 and
  a `least` at each end of Int. Owners, fragments, covers, counts and `to_outline` agreed after every step.
- 60,000 runs with NaN, infinite, tiny and huge numbers in outlines, kinds, placements and goals.
  None panicked.
- The mix of kinds at a corner and in the middle, against its integral, in each wrap. Covering in
  stages, or past `out_of_drops`, gave the same pile as one call.
- Times with many corners, needles, outlines far from (0, 0), sizes up to 10^12 and long windows.
  No sweep took longer than its covering. The largest window was 46,400 by 46,400 (over 2^31 pixels, 11 GB).
  I didn't try 2^32 - 1 pixels, which needs nearly all of the machine's memory.
- A release of a program whose payloads hold NaN, a megabyte or another pile, and the demo's tiles.

### For the owner to decide
The "leaf" below has n corners, at (cos a, 0.45 sin a (1 + 0.1 sin 9a)) for even steps of a. The seed is 1.

1. **Texturing a tile can take minutes once a shape reaches half across it.** Cover a 4096 by 4096
   window that wraps both ways with a leaf of 2000 corners, and call `pile.to_outline` for each pixel's
   owner, as README.md's tile example does. That takes 0.8 s with sizes 1200 to 2000, and 147 s with
   1200 to 2400. With 124 corners, like the demo's leaves, it takes 10 s. README.md names the case but
   not its cost. This is the nearest thing to a bug here.
2. **A speck's pixel doesn't always go bare, though the ticket says it does.** In 8 by 6, place a box
   from (2, 2) to (3, 3), and then one from (0, 0) to (8, 6). `sweep(2)` returns 1, and all 48 pixels
   are still covered, where the ticket's words give 47. It's the open question in NOTES.md. I'd keep it
   as built, since SPEC.md gives each pixel to the topmost shape over it.
3. **Stopping early leaves the edges barer when shapes are large for the window.** In 120 by 80, with
   discs of radius 20 to 60 and a goal of 0.5, a corner was bare in 45% of 3000 seeds, and the middle in
   30%. With radius 3.6 to 9.5 it was 51% and 49%. NOTES.md puts this down to a small window, but it
   goes by the size of the shapes against the window's. It would bias a set of test scenes.
4. **A detailed outline slows every drop, even a tiny or hidden one.** Covering 3840 by 2160 with leaves
   of size 2 to 500 and falloff 3 took 1.6 s with 20 corners, 28 s with 2000 and 131 s with 10,000, which
   an outline traced from a scan could have. README.md doesn't warn of it.
5. **`pile.to_outline` panics on an index past the last layer,** such as one kept from before a sweep.
   In 8 by 6, place boxes from (2, 2) to (3, 3) and from (4, 4) to (8, 6), sweep with 2, and call
   `to_outline(1, 5, 5)`. The function requires a valid index, but README.md says that bad input fails
   with a `Problem`.
6. **Gaps that README.md names, and that few users would meet.** One row of 16 million pixels took 207 s
   to cover with discs of radius 1 to 3. A bow tie that's traced twice, and built to cross at the height
   where sides are paired, was accepted in 178 of 300 tries, and a million drops of one covered nothing.
   A window 1 pixel wide takes about 79 bytes a pixel, against the "at least 5" that's given.
