# scanfuse

Fuses depth scans of a part, taken from known positions, into one mesh, and lists the holes that
need rescanning.

Build it with `stet build`, which writes tmp/main. Then try it on a made-up, dented engine cover:

    tmp/main sample --out tmp/scans
    tmp/main fuse tmp/scans/*.pgm --out tmp/cover.ply

It saves the mesh as a binary PLY file, and prints the holes as CSV and a summary on standard error:

    kind,x,y,z,width,rim_length,facing_x,facing_y,facing_z
    hole,0.957,5.503,1.267,413.014,1433.762,0.000,0.001,-1.000
    hole,-89.609,-69.567,77.962,31.810,111.166,-0.282,-0.518,0.808
    596,305 vertices, 1,189,326 triangles, 2 holes, 0 edges

The first hole is the underside, which wasn't scanned, and the second is an oil stain that gave no
readings. Each line has the opening's center and size in millimeters, widest first, and the
direction from there in which to put the scanner. A `hole` has surface around it. An `edge` is the
outline of a sheet or an island. The center is the average along the rim, and `width` is twice the
distance from there to the rim's farthest point. For a lopsided opening, that can be more than any
distance across it.

| Option | Default | Meaning |
|-|-|-|
| `--voxel MM` | 1 | The grid's spacing. Keep it well above the scanner's noise, and at most half of any wall that's scanned from both sides, or a third where small stains matter. |
| `--min-scans N` | 2 | How many scans have to measure a place for it to get a surface |
| `--shrink N` | 1 | Makes one pixel of each N×N, for fine, noisy scans. N is odd, from 1 to 15. |
| `--box X0,Y0,Z0,X1,Y1,Z1` | none | Keeps only what's within a box, given by its low and high corners in millimeters |
| `--carve` | off | Takes away what more scans saw through than saw, and names the scans that disagree |
| `--mirror AXIS=MM` | none | Saves the mirror image, about the plane where `x`, `y` or `z` is MM millimeters |
| `--threads N` | one for each core | The most threads to use |

It exits with 1 if there's no mesh to save, 2 for a bad scan or option, and 3 if output was lost.

## The bench, clamps and misplaced scans
Anything that enough scans saw is in the mesh. For an 80 mm dome on a bench at z = 0, with a clamp
on it in three of 24 scans, start a box 5 mm above the bench, and carve:

    tmp/main fuse dome/*.pgm --out dome.ply --box -100,-100,5,100,100,100 --carve

That names the three scans on standard error, and lists one opening, where the box cut the dome. The
summary then ends in `0 holes, 0 edges, 1 cut`.

    scanfuse: dome/5.pgm disagrees with other scans, and lost 5.7% of its votes
    scanfuse: dome/2.pgm disagrees with other scans, and lost 4.8% of its votes
    scanfuse: dome/3.pgm disagrees with other scans, and lost 3.7% of its votes
    kind,x,y,z,width,rim_length,facing_x,facing_y,facing_z
    cut,0.300,-0.601,5.000,79.419,249.384,0.000,0.000,1.000

Both options only take away. Each triangle that's left is where it would be without them.

**`--box`** moves each face inward to a plane of the grid. Scanners and readings outside it still
count. An opening whose whole rim is in those faces is a `cut`, which rescanning won't close.

**`--carve`** holds a vote at each grid point that's just inside the surface. A scan is for the point
if it measured it, and against if it saw a surface 3 voxels or more beyond it. One that has no
reading there, or had its view blocked, has no vote. If more are against than for, the triangles
around the point go, and any opening that this leaves is listed.

A scan that's on the losing side of over 1% of its votes is named, worst first, and is still fused.
Look for a clamp in it, or check its pose. It may also be the one that's right (see Limits).

Carving adds about 15 to 70% to a run's time, and up to 10 MB, in the runs under How it works. Every
scan is asked about every such point, so the cost goes by the number of scans times the mesh's size.

## The other side's part
To make the right cover from scans of the left one, mirror it about the aircraft's center line:

    tmp/main fuse tmp/scans/*.pgm --out tmp/right.ply --mirror y=250

That takes a point at y = 40 to y = 460, and leaves its x and z alone. MM may be negative, and the
plane needn't be on the grid or pass through the part. The mesh still faces outward. The list has
the same openings in the same order, with their centers and directions mirrored:

    kind,x,y,z,width,rim_length,facing_x,facing_y,facing_z
    hole,0.957,494.497,1.267,413.014,1433.762,0.000,-0.001,-1.000
    hole,-89.609,569.567,77.962,31.810,111.166,-0.282,0.518,0.808

**Plan rescans from a run without `--mirror`,** since this list describes the saved mesh and not the
part on the bench. The scans are fused as usual, so give `--box` where the part was scanned. The
warnings, the named scans and the summary don't change.

Mirroring costs nothing noticeable, unless the image is over 8,000 voxels from the origin. There its
triangles are checked before they're saved (see Limits), which about doubles a run's time.

## Fine, noisy scans
The surface between four neighboring pixels is a *patch*, and one that's tilted over about 73
degrees from the scanner is dropped. Noise that's near the gap between pixels looks like such a
tilt, and neither rescanning nor a larger voxel helps. So if over a quarter of all the patches that
have four readings are too steep, a line on standard error says so, and changes nothing else:

    scanfuse: warning: about 79% of the scans' patches were dropped as too steep; if they're noisy, try a larger --shrink

Less noise than that still makes patches look slanted, which can thicken a thin wall by a third of a
voxel or more. So a run without that warning gets another if the noise is over a third of the gap
between pixels, and never if it's under a fifth. It goes by all the scans, after any shrinking.
Slopes, curves and edges don't count as noise, unless the part is covered in detail that's only about
3 pixels wide.

    scanfuse: warning: the scans' noise is about 50% of the gap between pixels, which can thicken a wall; try a larger --shrink

`--shrink N` cuts each scan into squares of N×N pixels from its first pixel, and drops what's left
over at the right and the bottom. Each square becomes one pixel, on the ray of its middle one. It
has a reading only if over half of the square does. That's their median, or the nearer of the middle
two, so it's never a blend of an edge and what's behind it. All else is as if the shrunk scans had
been given as files. One that's left with no pixels, or a focal length under one pixel, is refused.

**To choose N,** start with the smallest for which N² times the gap between pixels on the part is
over three times the noise, and raise it while either warning stays. That's 3 for pixels 0.1 mm apart
with 0.05 mm of noise. Go no higher than you need, since shrunk scans can be too coarse (see
below). Scans that only glance along the part get the first warning too, and shrinking doesn't help
those.

## Coarse scans
A patch is *coarse* if its pixels are over 1.25 voxels apart on a face that's square to the scanner.
If over a quarter of all the patches that have four readings are, after any shrinking, a line says so:

    scanfuse: warning: about 100% of the scans' patches are coarse, with pixels over 1.25 voxels apart, so detail can be lost unlisted; try finer scans or a smaller --shrink

**A pin that's under two gaps between pixels across, or a stain that's under three, can be lost with
nothing listed.** With pixels 2 mm apart, that's a 4 mm pin or a 6 mm stain. So keep N small enough
that N times the gap is at most 1.25 voxels, which shows a pin of 2 voxels and a stain of 4. If the
noise needs a larger N, only better scans will do, since a larger voxel quiets the warning but shows
no more. At `--voxel 0.5`, pixels have to be within 0.625 mm.

Each warning is one line on standard error, and changes nothing else. The one about steep patches or
noise comes first, then this one, then the named scans, and then the summary or the failure.

## A scan
A real scanner's files need converting. A scan is a binary 16-bit PGM picture with three comments in
its header:

    P5
    # lens FX FY CX CY
    # pose R00 R01 R02 X  R10 R11 R12 Y  R20 R21 R22 Z
    # unit MM
    WIDTH HEIGHT
    65535

- The lens is a pinhole, with its focal lengths and center in pixels. The first pixel is at (0, 0).
- The pose is a rotation and the scanner's position in millimeters, row by row. It takes the
  scanner's own space, where x points right, y down and z ahead, to the part's.
- Each pixel is a depth along the scanner's z, in steps of MM millimeters, or 0 for no reading.
- The noise, and a step, have to be well under the gap between pixels on the part. Use `--shrink`
  on a scan that's finer than that, or most of it will be dropped as too steep.

## Limits
These sizes are from simulated scans.

- **A thin sheet's free edge can grow spurs,** since a slanted scan takes the air just behind it for
  metal. They're usually under a voxel. The worst of 2,500 was 1.2 voxels on a plate that's 2 or 4
  voxels thick, and 1.8 at 1 thick.
- **The walls of a bolt hole or a slot can bulge, or have listed openings,** since few scans see into
  it. In a plate 4 voxels thick, a hole of 4 or a slot of 3 goes through. With pixels half a voxel
  apart, none of 5,000 had surface over 1.2 voxels from metal. With pixels a voxel apart, or a thinner
  plate or a narrower cut, a bulge can reach 1.5.
- **The tip of a sharp outer corner can keep a hole of up to about a voxel,** even after rescans, since
  few scans have any surface behind the air there. That happened to one angle bracket in 50.
- **A wall that's too thin for the voxel swells, with no warning.** At the default voxel, a 0.8 mm
  sheet can come out 1.4 mm thick. Use a voxel of at most half the wall.
- **A small stain on a wall under 3 voxels thick may be covered over,** and not listed, if the wall
  is scanned from both sides. That's a stain of about 4 voxels across, whose cover can be 0.75 of a
  voxel out of place, or one of about 6 with many very slanted scans. Where such stains matter, use
  a voxel of at most a third of the wall.
- **On a wall of 3 voxels or more, a stain 4 voxels across is listed if the pixels there are at most
  1.25 voxels apart,** at any tilt. The exception is a wall that's square with the grid, and has very
  fine scans from all around at 70 degrees or more from head-on. There it can take a stain of 5 voxels.
- **Coarser pixels can lose a pin or a stain, with nothing listed** (see Coarse scans). The warning
  goes by all the scans, so there's none if only a few of their patches are coarse.
- **A clamp that most scans saw stays,** even with `--carve`, and so does one on a tie. It's then the
  scans without it that may be named.
- **A false skin inside the part stays,** since no scan can see through it. Leave out the named scans
  and fuse again.
- **`--carve` can nick a sharp edge, even with clean scans.** The mesh can bulge by half a voxel there,
  and scans that see past the edge may outvote the bulge, which leaves a small hole. It's rare unless
  the pixels are much finer than the voxels. On a block only 10 voxels across, those votes can also
  get a clean scan named, at up to 3%, and on a large ribbed part, at up to 2%.
- **`--carve` can miss a scan that's up to 3 voxels out of place.** Such a scan can leave hundreds of
  small holes, or surface that's 1.5 voxels too deep, and not be named.
- **A copy of a scan counts as another scan if its pose was rounded or its size is different.** Only
  an exact copy is refused.
- **`--out` doesn't spare a damaged scan,** such as one that's cut short, if a .ply name leads to it.
- **`--mirror` refuses a plane that's too distant for the file's 32-bit floats,** and exits with 2.
  That's when they'd move a vertex by over 1/512 of a voxel, or flatten a triangle or turn it over.
  For a part that was scanned near the origin, it takes an image over 32,000 voxels away, which is
  3.2 m at `--voxel 0.1`. A nearer plane gives the same shape in another place. If `--mirror` is
  given twice, only the last plane counts.
- **Near 32,000 voxels from the origin along two axes at once, rounding can flatten a thin triangle.**
  It's rare, and only a run with `--mirror` checks for it.

## How it works
| Step | Where, in src/ |
|-|-|
| Each scan is cropped to its readings as it's read and is shrunk if asked, and its pixels are rated | scan, readings, shrink, picture |
| A fixed sample of its patches shows how many are too steep or coarse, and their noise | census, noise |
| It lists the blocks of 16×16×16 grid points near its surface | relief, coverage, view |
| The highest and lowest pixels near a block rule out a side for most of its points | window, slab |
| Threads measure the other points' average signed distance, using integer sums | field, gauge, tally, block |
| Each block copies its neighbors' borders to find the cubes that the surface cuts, and the rest of their corners are measured | halo, field |
| An inside point is made unknown if no scan saw a surface between it and an outside one next to it | tally, halo, field |
| `--box` makes the points beyond it unknown, and `--carve` the outvoted ones | bounds, carve, gauge, score |
| Threads extract triangles by marching tetrahedra. One piece of a block owns each vertex, and others name it | tetrahedra, piece |
| The pieces are stitched by turning those names into numbers, as the file is written | mesh, ply |
| Open edges are grouped into holes | holes |

These times are for four cores with AVX-512, and include saving the mesh. Without AVX-512 it takes
about half as long again, and gives the same bytes. All the cropped scans are in memory while the
field is filled, at three bytes a pixel, or two where the pixels are much finer than the voxels.

| Scans | Voxel | Triangles | Time | Memory | With `--carve` |
|-|-|-|-|-|-|
| 24 of 512×512 | 1 mm | 1.2 million | 0.05 s | 40 MB | 0.06 s |
| 100 of 1500×1500 | 1 mm | 1.2 million | 0.2 s | 250 MB | 0.25 s |
| 100 of 1500×1500 | 0.25 mm | 19 million | 0.8 s | 390 MB | 1.35 s |
| 100 of 1500×1500 | 0.1 mm | 120 million | 6 s | 900 MB | 7 s |

With `--shrink`, only the shrunk scans are kept. The second row then takes 0.2 to 0.35 s.

## What's proved
The claims are beside the code. src/surface.stet says what the mesh should be, with no blocks, and
src/proofs/ has the longer steps.

Each rule is proved for its own step of a run. These jobs, which several rules rely on, are only
tested:

- handing your options, and each step's result, to the next step
- working out one scan's reading or vote at a grid point, including whether it has one
- writing every vertex and triangle to the file, with the positions rounded, and listing the openings

The rules are:

- **Reading a scan.** No file, however damaged, makes loading it panic, unless memory or stack runs
  out. Cropping keeps every pixel's depth, at its own column and row. Accepting a good file, getting
  its lens, pose and unit right, and reading it in pieces are only tested.
- **Shrinking.** A shrunk pixel has a reading just when over half of its square does, and that's the
  median of those readings, or the nearer of the middle two. The shrunk lens, the refusals, and that
  a whole run matches one on shrunk files, are only tested.
- **Averaging.** A grid point's distance from the surface is the weighted average of the readings
  from the scans that were chosen for it, each counted once, and is the same in any order. It's
  unknown if too few scans are evidence. An average over 2 voxels counts as 2 if enough scans have
  the point within that, whatever the others say, and is otherwise unknown. Choosing the points and
  their scans is only tested. So is getting the same whole mesh for any order or number of threads.
- **Evidence.** Each corner of each cube that gets triangles has readings from at least
  `--min-scans` of the scans. At a corner that's outside the part, that many have it in front of
  their surface or less than a voxel behind. This rests on the first two checks below, and refusing a
  copy of a scan is only tested. It doesn't say that those scans saw the surface inside that cube, or
  that the mesh is where the part is. Leaving out a surface that no scan saw, as across a bolt hole,
  is only tested.
- **Carving.** A grid point is taken away just when it's inside the part, is a corner of a cube that
  would get triangles, and has more scans against it than for it, with every scan counted once. No
  other point changes, so what's left keeps its evidence. Scoring and naming the scans are only tested.
- **The box.** The grid points that are picked to be kept are just those within the box's faces.
  Moving the faces to the grid, and leaving the other points out of the mesh, are only tested.
- **No cracks.** The mesh has each cube that the surface cuts just once, and no other. Each side of a
  triangle meets one other triangle, unless the cube beyond it has an unknown corner. Just those
  sides are recorded as the rims of openings. The build checks the table of 256 ways to cut a cube
  that this rests on.
- **No duplicate vertices.** Each vertex that a triangle uses is made once, and has the same number
  in every block. No other vertex has that number or, before rounding, the same position.
- **A vertex's place.** It's on its own edge of the grid, within 1/256 of that edge's length from
  where the distances at the two ends put the surface. Storing those distances and finding them again
  is only tested.
- **Mirroring.** Before rounding, a point's image is straight across the plane and as far from it, to
  a millionth of a millimeter, if the point and the plane are within 100 km of the origin. Mirroring
  an opening keeps its kind, width and rim length. Its new center and direction, that every vertex is
  mirrored, and that the triangles still face outward, are only tested.
- **Saving.** The mesh is saved only after its name was found not to be any of the scans that are
  being fused. That it replaces no other valid scan is only tested, and a damaged one isn't protected.
  The only other changes to files are `sample`'s, which make folders and save under names that are free.

## What's checked on every run
If one of these fails, the program has a bug, and it panics.

- Each corner of a cut cube was measured, so no triangle rests on a side that was only guessed.
- No scan is listed twice for a block.
- No block or piece is made twice, or far beyond the grid's reach.
- The samples at the ends of a vertex's edge are known, and are on opposite sides.
- Each vertex of a rim was made by a piece.

## What's only tested
- Skipping the blocks and points far from the surface loses nothing. That's geometry, with margins
  for rounding. src/margins.tests checks every reading in a block against them, for thousands of odd
  scans. A margin that's too thin could lose some surface, but by the evidence rule can't add any
  where too few scans looked.
- The mesh is the same as that of a plain version in src/plain.tests, which measures every point
  with every scan, and has its own sums, tetrahedra, vertices and rim.
- With `--box`, `--carve` or both, the mesh and the scores are the plain version's, each triangle is
  one of the whole mesh's, and no vertex is unused. The dome above is within 0.25 mm of its shape. A
  40 mm block on a bench loses nothing, and random blocks lose no point that's really inside them.
- No triangle is flat or is in the mesh twice, and each faces outward, within the limits above.
- `--mirror` refuses just the images that rounding would spoil. It's proved only that none is saved
  without passing that check.
- The order of the scans and the number of threads change no byte of the mesh, the list, the
  warnings or the named scans.
- No surface is made outside the scans' overlap, across a jump in depth, or on a face of a thin wall
  that too few scans saw.
- Bolt holes and slots go through, and the faces beside an inside corner are closed, at any tilt.
- The warnings about steep and coarse patches are given just when over a quarter are so, give or take
  the sample's error on large scans. A pin of 2 voxels or a stain of 4 is meshed, listed or warned of.
- Noise of over a third of the gap between pixels gets a warning, and under a fifth doesn't, on slopes
  with waves, grooves, ribs or domes that are at least 6 pixels wide.
- Every opening is listed, and so is a stain, within the limits above.
- The mesh matches a ball, boxes, walls with any share of the scans on each face, and the sample
  cover. With `--shrink 3` or `5`, fine, noisy scans of a 16 mm ball give a closed mesh that's
  within 0.25 mm of it. All of those scans are simulated.
- A kill or a power loss leaves the old mesh or the new one.
