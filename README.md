# scanfuse

Fuses depth scans of a part, taken from known positions, into one mesh, and lists the holes that
need rescanning.

Build it with `stet build`, which writes tmp/main. Then try it on a made-up, dented engine cover:

    tmp/main sample --out tmp/scans
    tmp/main fuse tmp/scans/*.pgm --out tmp/cover.ply

It saves the mesh as a binary PLY file, and prints the holes as CSV and a summary on standard error:

    kind,x,y,z,width,rim_length,facing_x,facing_y,facing_z
    hole,0.960,5.503,1.267,413.020,1433.709,0.000,0.001,-1.000
    hole,-89.609,-69.567,77.962,31.810,111.166,-0.282,-0.518,0.808
    596,305 vertices, 1,189,326 triangles, 2 holes, 0 edges

The first hole is the underside, which wasn't scanned, and the second is an oil stain that gave no
readings. Each line has the opening's center and size in millimeters, widest first, and the
direction from there in which to put the scanner. A `hole` has surface around it. An `edge` is the
outline of a sheet or an island.

| Option | Default | Meaning |
|-|-|-|
| `--voxel MM` | 1 | The grid's spacing. Keep it well above the scanner's noise, and under two thirds of any wall that's scanned from both sides. |
| `--min-scans N` | 2 | How many scans have to measure a place for it to get a surface |
| `--threads N` | one for each core | The most threads to use |

It exits with 1 if there's no mesh to save, 2 for a bad scan or option, and 3 if output was lost.

## A scan
A scan is a binary 16-bit PGM picture with three comments in its header:

    P5
    # lens FX FY CX CY
    # pose R00 R01 R02 X  R10 R11 R12 Y  R20 R21 R22 Z
    # unit MM
    WIDTH HEIGHT
    65535

- The lens is a pinhole, with its focal lengths and center in pixels. The first pixel is at (0, 0).
- The pose is a rotation and the scanner's position in millimeters, row by row. It takes the
  scanner's own space, where x points right, y down and z ahead, to the part's.
- Each pixel is a depth along the scanner's z, in steps of MM millimeters, or 0 for no reading.

## How it works
| Step | Where, in src/ |
|-|-|
| Each scan is cropped to its readings as it's read, and its pixels are rated | scan, readings, picture |
| It lists the blocks of 16×16×16 grid points near its surface | relief, coverage, view |
| The highest and lowest pixels near a block rule out a side for most of its points | window, slab |
| Threads measure the other points' average signed distance, using integer sums | field, gauge, tally, block |
| Each block copies its neighbors' borders to find the cubes that the surface cuts, and the rest of their corners are measured | halo, field |
| Threads extract triangles by marching tetrahedra. One piece of a block owns each vertex, and others name it | tetrahedra, piece |
| The pieces are stitched by turning those names into numbers, as the file is written | mesh, ply |
| Open edges are grouped into holes | holes |

These times are for four cores with AVX-512, and include saving the mesh. Without AVX-512 it takes
about half as long again, and gives the same bytes. All the cropped scans are in memory while the
field is filled, at three bytes a pixel, or two where the pixels are much finer than the voxels.

| Scans | Voxel | Triangles | Time | Memory |
|-|-|-|-|-|
| 24 of 512×512 | 1 mm | 1.2 million | 0.05 s | 40 MB |
| 100 of 1500×1500 | 1 mm | 1.2 million | 0.2 s | 250 MB |
| 100 of 1500×1500 | 0.25 mm | 19 million | 0.8 s | 390 MB |
| 100 of 1500×1500 | 0.1 mm | 120 million | 6 s | 860 MB |

## What's proved
- Adding two scans' readings to a grid point's sums gives the same sums in either order. Adding up
  to 256 of them in 32 bits first loses nothing. Splitting more scans into such groups is only
  tested.
- Those sums count each reading once, and the point is unknown exactly if there are too few.
  Taking the readings, choosing the points to measure, and leaving out the cubes that have an
  unknown corner, are only tested.
- Given the samples at an edge's ends, its vertex is within 1/256 of its length from where the field
  passes through 0. Vertices on different edges never have the same position. Finding each edge's
  place and samples, and rounding the vertices for the file, are only tested.
- No file, however damaged, makes the parser of a scan's header panic, and a file that it accepts
  has exactly two bytes for each pixel. Reading those pixels is only tested.

## What's only tested
- The mesh is the same as that of a plain version in src/plain.tests, which measures every point
  with every scan. So skipping the blocks and points far from the surface loses nothing.
- The stitched mesh has the same triangles as one made without blocks, with no cracks, duplicates or
  flat triangles. That a neighbor really made each vertex that a piece names is checked on every run.
- The order of the scans and the number of threads change no byte of the mesh or the list.
- No surface is made outside the scans' overlap, or across a jump in depth.
- Every opening is listed.
- The mesh matches a ball, a thin wall and the sample cover. All of those scans are simulated.
- The mesh never replaces a scan, and a kill or a power loss leaves the old mesh or the new one.
