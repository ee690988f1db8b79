# Reviews

## 2027-01-09, at cb8bd0c
**No bug found.** The gaps below could hurt a user, so they're for the owner to decide.

### What I tried
All of it was through a separate project that added the package as README.md says.
- 12,000 random runs of `place`, `cover` and `sweep`, in all four wraps, against a painter written
  from the documents. They had holes, empty and crossed rings, many ties, centers out to 1.7e308 and
  a `least` at each end of Int. Owners, fragments, covers, counts and `to_outline` agreed after every step.
- 60,000 runs with NaN, infinite, tiny and huge numbers in outlines, kinds, placements and goals.
  None panicked.
- The mix of kinds at a corner and in the middle, against its integral, in each wrap. Covering in
  stages, or past `out_of_drops`, gave the same pile as one call.
- Times with many corners, needles, outlines far from (0, 0), sizes up to 10^12 and long windows.
  No sweep took longer than its covering. The largest window was 46,400 by 46,400 (over 2^31 pixels, 11 GB).
  I didn't try 2^32 - 1 pixels, which needs nearly all of the machine's memory.
- A release of a program whose payloads hold NaN, a megabyte or another pile, and the demo's tiles.

### For the owner to decide
The "leaf" below has n corners, at (cos a, 0.45 sin a (1 + 0.1 sin 9a)) for even steps of a. The seed is 1.

1. **Texturing a tile can take minutes once a shape reaches half across it.** Cover a 4096 by 4096
   window that wraps both ways with a leaf of 2000 corners, and call `pile.to_outline` for each pixel's
   owner, as README.md's tile example does. That takes 0.8 s with sizes 1200 to 2000, and 147 s with
   1200 to 2400. With 124 corners, like the demo's leaves, it takes 10 s. README.md names the case but
   not its cost. This is the nearest thing to a bug here.
2. **A speck's pixel doesn't always go bare, though the ticket says it does.** In 8 by 6, place a box
   from (2, 2) to (3, 3), and then one from (0, 0) to (8, 6). `sweep(2)` returns 1, and all 48 pixels
   are still covered, where the ticket's words give 47. It's the open question in NOTES.md. I'd keep it
   as built, since SPEC.md gives each pixel to the topmost shape over it.
3. **Stopping early leaves the edges barer when shapes are large for the window.** In 120 by 80, with
   discs of radius 20 to 60 and a goal of 0.5, a corner was bare in 45% of 3000 seeds, and the middle in
   30%. With radius 3.6 to 9.5 it was 51% and 49%. NOTES.md puts this down to a small window, but it
   goes by the size of the shapes against the window's. It would bias a set of test scenes.
4. **A detailed outline slows every drop, even a tiny or hidden one.** Covering 3840 by 2160 with leaves
   of size 2 to 500 and falloff 3 took 1.6 s with 20 corners, 28 s with 2000 and 131 s with 10,000, which
   an outline traced from a scan could have. README.md doesn't warn of it.
5. **`pile.to_outline` panics on an index past the last layer,** such as one kept from before a sweep.
   In 8 by 6, place boxes from (2, 2) to (3, 3) and from (4, 4) to (8, 6), sweep with 2, and call
   `to_outline(1, 5, 5)`. The function requires a valid index, but README.md says that bad input fails
   with a `Problem`.
6. **Gaps that README.md names, and that few users would meet.** One row of 16 million pixels took 207 s
   to cover with discs of radius 1 to 3. A bow tie that's traced twice, and built to cross at the height
   where sides are paired, was accepted in 178 of 300 tries, and a million drops of one covered nothing.
   A window 1 pixel wide takes about 79 bytes a pixel, against the "at least 5" that's given.

## 2027-01-09, a second review, at add119f
**No bug found.** I looked where the review above didn't. Its six points still stand, since no code has changed.

### What I tried
The package was called from a separate project.
- **A known answer for whole piles.** The dead leaves model has a formula for the chance that two pixels
  share an owner. I compared 46 such chances, with 40,000 seeds each, at corners and over wrapping edges,
  with off-center bars, falloffs from -9 to 12 and rare giants. The worst was 2.1 standard errors out.
- **The same scene, said another way.** 2000 piles, in all four wraps and a third of them swept, kept their
  owners when tripled in size, given a quarter turn, cropped (if not wrapping), or drawn with reversed and
  closed rings. So they did when each layer's spans were placed as an outline. Units from 1e-200 to 1e200,
  scaled weights and added kinds of weight 0 didn't change what a seed gave.
- **Other builds and threads.** A seed gave the same pile, to the last bit of each placement, in optimized,
  development and JavaScript builds. 64 copies of a pile, swept and covered on several cores, matched the
  same work done in turn, and left the original alone. A caller's writes to a pile's fields don't compile.
- **Time and memory at 3840 by 2160,** with needles, hoops, nested shapes, 10,000 kinds and a layer for each
  pixel. No sweep took longer than its covering.
- **The demo.** 18 pictures were byte for byte as before the sweep ticket. I also gave it bad seeds, a missing
  folder, a link, a pipe, a full disk and four runs on one file, and looked at a rolled tile for a seam.

### For the owner to decide
1. **The largest size that README.md seems to allow in a tile is sometimes refused.** Take the square with
   corners (±1, ±1), in a 112 by 112 window that wraps both ways, with `largest: 112.0 / square.reach`.
   `cover` fails with `bad_sizes`, because multiplying by the reach again rounds to just over 112. That
   happened at 86 of the widths from 1 to 1200, and for 5% of random outlines. It keeps the letter of the
   rule, but a program that works out its limit that way will fail only now and then.
2. **Small shapes take over ten times the memory that README.md's figures suggest.** It gives "at least 5
   bytes" a pixel, and an example that comes to 8. Covering 3840 by 2160 with discs of radius 1 to 3, and
   sweeping it, peaked at 513 MB, or over 60 bytes a pixel. Needles 1000 to 3000 pixels long took 473 MB.
   At that rate, its 16,384 by 16,384 window would need about 16 GB, and not 2.2.
3. **`max_drops` isn't enough for outlines that come from outside,** though it's all that README.md advises.
   Making the outline can itself take minutes. Take a star whose n corners are at even angles, and at radius
   1 and 0.5 in turn, and give that ring twice to `Outline.of_rings`. It's rightly refused, but after 3 s
   with 20,000 corners, 32 s with 60,000 and 442 s with 200,000. Given once, 60,000 take 5 ms. I don't
   count it as a bug, since hardly anyone but an attacker would have such an outline.
4. **Placing many large shapes that each show a sliver is slow.** In 3840 by 2160, discs of radius 1, 2, …
   2200, all centered in the window, took 28 s to place, and as long to sweep of one speck. 3840 sheets that
   each showed one more column took 64 s. A contour map is like that, but no random pile that I tried was.
5. **An outline left in a map's coordinates is accepted, and then `cover` seems to hang.** With a square of
   side 40 at (500000, 4650000) and sizes 1 to 2, all but 6 of 100 million drops missed a 3840 by 2160
   window, in 20 s. README.md warns of it, but without `max_drops` nothing tells the caller what's wrong.
6. **Dropping one shape a call, as an animation might, is slow with many kinds.** With 10,000 kinds, 10,000
   calls with `max_drops: 1` took 20 s. One call dropped 850,000 of the same shapes in 0.5 s.
