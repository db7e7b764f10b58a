# scanfuse

scanfuse is a command for museum restorers who scan an old aircraft part, such as a dented engine
cover, before they make a replacement. It fuses depth scans from known positions into one mesh, and
lists the holes that need rescanning. It makes no surface where too few scans saw the part, and the
order of the scans never changes the mesh.

## Try it
These commands build the program, write 24 scans of a made-up engine cover, and fuse them:

    stet build
    tmp/main sample --out tmp/scans
    tmp/main fuse tmp/scans/*.pgm --out tmp/cover.ply

The mesh is saved as a binary PLY file. Its openings are printed as CSV, widest first, and a summary
follows on standard error:

    kind,x,y,z,width,rim_length,facing_x,facing_y,facing_z
    hole,0.957,5.503,1.267,413.014,1433.762,0.000,0.001,-1.000
    hole,-89.609,-69.567,77.962,31.810,111.166,-0.282,-0.518,0.808
    596,305 vertices, 1,189,326 triangles, 2 holes, 0 edges

The first hole is the underside, which wasn't scanned, and the second is an oil stain that gave no
readings. Each line gives an opening's center and size in millimeters, and the direction from there
in which to put the scanner. The center is the average along the rim, and `width` is twice the
distance to the rim's farthest point, so it can overstate a lopsided opening.

A `hole` has surface around it, and an `edge` is the outline of a sheet or an island. A `cut` has its
whole rim in the faces of `--box`, so rescanning won't close it.

The program exits with 1 if there's no mesh to save, 2 for a bad scan or option, and 3 if output was
lost.

## Your own scans
You'll need to convert your scanner's files. A scan is a binary 16-bit PGM picture with three
comments in its header:

    P5
    # lens FX FY CX CY
    # pose R00 R01 R02 X  R10 R11 R12 Y  R20 R21 R22 Z
    # unit MM
    WIDTH HEIGHT
    65535

- The lens is a pinhole, with its focal lengths and center in pixels. The first pixel is at (0, 0).
- The pose is a rotation and the scanner's position in millimeters, row by row. It takes the
  scanner's own space, where x points right, y down and z ahead, to the part's.
- Each pixel is a depth along the scanner's z, in steps of MM millimeters, or 0 for no reading.
- The noise, and a step, have to be well under the gap between pixels on the part. Use `--shrink`
  on scans that are finer than that.

## Options
The scans are averaged on a grid, whose spacing is called a *voxel*. Keep it well above the scanner's
noise, and at most half of any wall that's scanned from both sides.

| Option | Default | What it does |
|-|-|-|
| `--voxel MM` | 1 | Sets the grid's spacing. |
| `--min-scans N` | 2 | Sets how many scans have to measure a place for it to get a surface. |
| `--shrink N` | 1 | Makes one pixel of each N×N. N is odd, from 1 to 15. |
| `--box X0,Y0,Z0,X1,Y1,Z1` | none | Keeps only what's between these low and high corners, in millimeters. |
| `--carve` | off | Takes away what more scans saw through than saw. |
| `--mirror AXIS=MM` | none | Saves the mirror image about the plane where `x`, `y` or `z` is MM. |
| `--threads N` | one for each core | Sets the most threads to use. |

### Leaving out the bench, clamps and bad scans
Anything that enough scans saw is in the mesh. Use `--box` to leave out the bench, and `--carve` for
what only a few scans have, such as a clamp or a false skin. This example makes two scans whose
depths are 5% too short, carves their skin away, and cuts the cover off 5 mm above its base:

    LC_ALL=C sed '4s/0.02/0.019/' tmp/scans/cover-000.pgm > tmp/wrong-0.pgm
    LC_ALL=C sed '4s/0.02/0.019/' tmp/scans/cover-001.pgm > tmp/wrong-1.pgm
    tmp/main fuse tmp/scans/*.pgm tmp/wrong-*.pgm --out tmp/top.ply --carve --box -250,-250,5,250,250,250

It names the two scans, and lists the cut:

    scanfuse: tmp/wrong-0.pgm disagrees with other scans, and lost 100.0% of its votes
    scanfuse: tmp/wrong-1.pgm disagrees with other scans, and lost 100.0% of its votes
    kind,x,y,z,width,rim_length,facing_x,facing_y,facing_z
    cut,0.001,0.003,5.000,410.510,1054.151,0.000,0.000,-1.000
    hole,-89.609,-69.567,77.962,31.810,111.166,-0.282,-0.518,0.808
    578,371 vertices, 1,154,230 triangles, 1 hole, 0 edges, 1 cut

Both options only take triangles away, and move none. Each face of the box moves inward to a plane of
the grid, and scanners and readings outside it still count.

Carving holds a vote at each grid point that's just inside the surface. A scan is for the point if it
measured it, and against if it saw a surface 3 voxels or more beyond it. It has no vote where it has
no reading, or where its view was blocked. If more are against than for, the triangles around the
point go. A scan that loses over 1% of its votes is named, worst first, and is still fused. Look for
a clamp in it, or check its pose.

### Making the other side's part
To make the right cover from scans of the left one, mirror it about the aircraft's center line:

    tmp/main fuse tmp/scans/*.pgm --out tmp/right.ply --mirror y=250

The mesh still faces outward. The openings' centers and directions are mirrored, and nothing else
that's printed changes:

    kind,x,y,z,width,rim_length,facing_x,facing_y,facing_z
    hole,0.957,494.497,1.267,413.014,1433.762,0.000,-0.001,-1.000
    hole,-89.609,569.567,77.962,31.810,111.166,-0.282,0.518,0.808
    596,305 vertices, 1,189,326 triangles, 2 holes, 0 edges

**Plan rescans from a run without `--mirror`,** since this list doesn't describe the part on the
bench. Give any `--box` where the part was scanned. MM may be negative, and the plane needn't be on
the grid or pass through the part.

### Warnings, and when to shrink
The surface between four neighboring pixels that have readings is a *patch*. A warning about the
patches is one line on standard error, and changes nothing else. It goes by all the scans together,
after any shrinking. Warnings come before any named scans, in this order:

1. **Over a quarter of the patches are too steep.** One that's tilted over about 73 degrees from the
   scanner is dropped, and noise can look like such a tilt. Shrinking helps with noise, where
   rescanning or a larger voxel won't. It doesn't help scans that only glance along the part.
2. **The noise is over a third of the gap between pixels.** That can thicken a thin wall by a third
   of a voxel or more. This warning never comes with the first one, or for noise under a fifth.
3. **Over a quarter of the patches are coarse.** Their pixels are over 1.25 voxels apart, so detail
   can be lost. A larger voxel quiets this warning, but shows no more.

`--shrink N` cuts each scan into squares from its first pixel, and drops what's left over. Each square
becomes one pixel, on the ray of its middle one. It has a reading only if over half of the square
does. That's their median, or the nearer of the middle two, so it never blends an edge with what's
behind it. The run is then as if the shrunk scans had been given as files.

Start with the smallest N for which N² times the gap between pixels is over three times the noise.
That's 3 for pixels 0.1 mm apart with 0.05 mm of noise. Raise it while the first or second warning
stays, but keep N times the gap within 1.25 voxels, which shows a pin of 2 voxels and a stain of 4.
If the noise needs more, only better scans will do.

## Limits
These sizes are from simulated scans.

### Edges and thin walls
- **A wall that's too thin for the voxel swells, with no warning.** At the default voxel, a 0.8 mm
  sheet can come out 1.4 mm thick.
- **A thin sheet's free edge can grow spurs,** since a slanted scan takes the air just behind it for
  metal. They're usually under a voxel. The worst of 2,500 was 1.2 voxels on a plate that's 2 or 4
  voxels thick, and 1.8 at 1 thick.
- **The walls of a bolt hole or a slot can bulge, or have listed openings.** In a plate 4 voxels
  thick, a hole of 4 or a slot of 3 goes through. With pixels half a voxel apart, none of 5,000 had
  surface over 1.2 voxels from metal. With pixels a voxel apart, or a thinner plate or a narrower
  cut, a bulge can reach 1.5.
- **The tip of a sharp outer corner can keep a hole of up to about a voxel,** even after rescans. That
  happened to one angle bracket in 50.

### Detail that can be lost with nothing listed
- **A pin that's under two gaps between pixels across, or a stain that's under three, can be lost.**
  With pixels 2 mm apart, that's a 4 mm pin or a 6 mm stain.
- **A small stain on a wall under 3 voxels thick may be covered over,** if the wall is scanned from
  both sides. That's a stain of about 4 voxels across, whose cover can be 0.75 of a voxel out of
  place, or one of about 6 with many very slanted scans. Where such stains matter, use a voxel of at
  most a third of the wall.
- **On a wall of 3 voxels or more, a stain 4 voxels across is listed** at any tilt, if the pixels
  there are at most 1.25 voxels apart. It can take a stain of 5 if the wall is square with the grid,
  and has very fine scans from all around at 70 degrees or more from head-on.
- **A few coarse or noisy scans among many good ones may get no warning.** A part that's covered in
  detail only about 3 pixels wide can get the one about noise without any.

### Clamps and misplaced scans
- **`--carve` can miss a scan that's up to 3 voxels out of place.** Such a scan can leave hundreds of
  openings, or surface that's about 1.5 voxels too deep, and not be named. An opening can be nearly
  as wide as the part: on an 80 mm ball, one was 75 mm wide.
- **A clamp that most scans saw stays,** even with `--carve`, and so does one on a tie. It's then the
  scans without it that may be named.
- **A false skin inside the part stays,** since no scan can see through it. Leave out the named scans
  and fuse again.
- **`--carve` can nick a sharp edge, even with clean scans.** They may outvote a bulge of half a voxel
  there, which leaves a small hole. It's rare unless the pixels are much finer than the voxels. Those
  votes can also get a clean scan named, at up to 3% on a block 10 voxels across, or 2% on a large
  ribbed part.

### Files and distances
- **A copy of a scan counts as another scan if its pose was rounded or its size is different.** Only
  an exact copy is refused.
- **`--out` doesn't spare a damaged scan,** such as one that's cut short, if a .ply name leads to it.
- **`--mirror` refuses a plane that's too distant for the file's 32-bit floats,** and exits with 2.
  That's when they'd move a vertex by over 1/512 of a voxel, or flatten a triangle or turn it over.
  For a part near the origin, it takes an image over 32,000 voxels away, which is 3.2 m at
  `--voxel 0.1`. A nearer plane gives the same shape.
- **If `--mirror` is given twice, only the last plane counts.**
- **Near 32,000 voxels from the origin along two axes at once, rounding can flatten a thin triangle.**
  It's rare, and only a run with `--mirror` checks for it.

## What's proved
Each rule below is proved for its own step of a run. Three jobs that they rely on are only tested:
handing your options and each step's result to the next step, working out one scan's reading or vote
at a grid point, and writing out the mesh, with its positions rounded, and the list.

- **No file, however damaged, makes loading it panic,** unless memory or stack runs out. Cropping
  keeps every pixel's depth in its place. Accepting a good file, reading its header correctly, and
  reading it in pieces are only tested.
- **A shrunk pixel has just the reading that's described above.** The shrunk lens, the refusals, and
  that a whole run matches one on shrunk files, are only tested.
- **A grid point's distance from the surface is the weighted average of its readings,** with each
  scan that was chosen for it counted once, in any order. It's unknown if too few are evidence. An
  average over 2 voxels counts as 2 if enough scans have the point within that, and is otherwise
  unknown. Choosing the points and their scans is only tested.
- **A cube of the grid gets triangles only if `--min-scans` scans have readings at each corner.** At a
  corner outside the part, that many have it in front of their surface or less than a voxel behind.
  This doesn't say that they saw the surface inside that cube, or that the mesh is where the part
  is. Refusing a copy of a scan is only tested.
- **Carving takes away just the outvoted points** among the inside corners of cubes that would get
  triangles, with every scan counted once. What's left keeps its evidence. Scoring and naming the
  scans are only tested.
- **The box picks just the grid points within its faces.** Moving the faces to the grid, and leaving
  the other points out of the mesh, are only tested.
- **The mesh has no cracks.** It has each cube that the surface cuts just once, and no other. Each
  side of a triangle meets one other triangle, unless the cube beyond it has an unknown corner, and
  just those sides are recorded as rims. The build checks the table of cuts that this rests on.
- **No vertex is duplicated.** Each one that a triangle uses is made once, and has the same number in
  every block. No other has that number or, before rounding, the same position.
- **A vertex is on its own edge of the grid,** within 1/256 of that edge from where the distances at
  its ends put the surface. Storing those distances and finding them again is only tested.
- **A point's mirror image is straight across the plane and as far from it,** to a millionth of a
  millimeter before rounding, if the point and the plane are within 100 km of the origin. An opening
  keeps its kind, width and rim length. Its new center and direction, and that every vertex is
  mirrored, are only tested. No image is saved without passing the check for a distant plane, but
  that check is only tested.
- **The mesh is saved only after its name was found not to be any of the scans being fused.** That it
  replaces no other valid scan is only tested. The only other changes to files are `sample`'s, which
  make folders and save under names that are free.

Five things are checked on every run, and the program panics if one fails. The rule about
`--min-scans` rests on the first two.

- Each corner of a cut cube was measured.
- No scan is listed twice for a block.
- No block or piece is made twice, or far beyond the grid's reach.
- The ends of a vertex's edge are known, and are on opposite sides.
- Each vertex of a rim was made by a piece.

## What's only tested
All the tests' scans are simulated. Within the limits above, they check these rules too:

- The mesh matches a ball, a dome, boxes, thin walls and the sample cover. Bolt holes and slots go
  through, and the faces beside an inside corner are closed.
- The mesh and the scores are exactly those of a slow, plain version that asks every scan about every
  point. So skipping the blocks and points far from the surface loses nothing.
- The order of the scans and the number of threads change no byte of the mesh, the list, the warnings
  or the named scans.
- No triangle is flat or is there twice, each faces outward even when mirrored, and no vertex is unused.
- No surface is made outside the scans' overlap, across a jump in depth, or on a face of a thin wall
  that too few scans saw.
- Every opening is listed, and a pin of 2 voxels or a stain of 4 is meshed, listed or warned of.
- The warnings are given as described, give or take a sampling error on large scans. The one about
  noise is tried on shapes whose detail is at least 6 pixels wide.
- `--box` and `--carve` move no triangle, and clean scans of a block outvote no point that's really
  inside it.
- A kill or a power loss leaves the old mesh or the new one.

## Speed
These times are for four cores with AVX-512, and include saving the mesh. Without AVX-512 a run takes
about half as long again, and gives the same bytes.

| Scans | Voxel | Triangles | Time | Memory | Time with `--carve` |
|-|-|-|-|-|-|
| 24 of 512×512 | 1 mm | 1.2 million | 0.05 s | 40 MB | 0.06 s |
| 100 of 1500×1500 | 1 mm | 1.2 million | 0.2 s | 250 MB | 0.25 s |
| 100 of 1500×1500 | 0.25 mm | 19 million | 0.8 s | 390 MB | 1.35 s |
| 100 of 1500×1500 | 0.1 mm | 120 million | 6 s | 900 MB | 7 s |

All the scans are in memory at once, at two or three bytes for each pixel that's left after cropping
and shrinking. Carving's time goes by the number of scans times the mesh's size. Mirroring costs
nothing noticeable unless the image is over 8,000 voxels from the origin, where checking it about
doubles the time.

## Working on the code
NOTES.md has the rules that a change has to keep. To check one, run `stet prove --thorough` and then
`stet test --thorough --scripts`.

| A run's steps | Modules in src/ |
|-|-|
| Each scan is read, cropped, and shrunk if asked. | scan, depth_map, shrink, picture |
| A sample of its patches is taken for the warnings. | census, noise |
| The blocks of 16×16×16 grid points near its surface are listed. | relief, coverage, view |
| The pixels near a block rule out a side for most of its points. | window, slab |
| Threads measure the other points, exchange borders, and measure those beside the surface. | field, gauge, tally, block, halo |
| Air that was taken for metal is made unknown, as are points outside the box or outvoted. | anchors, bounds, carve, score |
| Threads extract triangles by marching tetrahedra, a piece of a block at a time. | tetrahedra, piece |
| The pieces are stitched together as the file is written. | mesh, ply, mirror |
| The open sides are grouped into openings. | openings |

The claims are beside the code. src/surface.stet says what the mesh should be, and src/proofs/ has
the longer steps. Most modules have their tests beside them, and these span several:

- src/main.tests and src/end_to_end/ run the whole command on a simulated machine.
- src/plain.tests is the plain version, and src/matches_plain.tests compares the program with it.
- src/parts.tests compares the mesh with random parts, and src/margins.tests checks what's skipped.
- src/testing/ has the helpers that the tests share.
- The scripts in test/ run the built program on real threads, and run this page's examples.
