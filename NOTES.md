# Notes

## Open questions
None.

## Rules that must always hold
The limits that README.md gives are accepted exceptions to these.

1. The mesh is open only where the evidence ends or `--box` or `--carve` took cubes away, and never
   because of a block's border. Every opening is listed, even the part's own edge or a bolt hole.
2. No vertex or triangle is in the mesh twice, no vertex is unused, and no triangle has zero area.
3. The mesh lies where the part is, dents included, and faces outward. No surface is made where too
   few scans measured the part, or where the part isn't, not even in a bolt hole or a slot.
4. The order of the scans and the number of threads never change a byte of the mesh, the list, the
   warnings or the named scans.
5. The restorer is warned of steep, noisy and coarse scans just when README.md says.
6. `--box` and `--carve` only take away. Each triangle that's left is one that a run without them
   has, exactly in its place.
7. `--mirror` gives the mirror image of the mesh, facing outward, with as many vertices and
   triangles. Of all that's printed, it changes only the openings' centers and directions.
8. A run never damages a valid scan, and never leaves half a mesh.

## Other rules
### Evidence
- A patch is dropped if its pixels are over 8 voxels apart. That gap is its average depth over the
  shorter focal length, whatever its tilt, and the warnings go by the same gap.
- A scan is evidence for a grid point from 3 voxels in front of the surface that it saw to 2 behind,
  or to 1 behind if the point is outside the part.
- A slanted reading weighs less than a head-on one. So does one from over half a voxel behind the
  surface, and from 1.5 voxels it weighs almost nothing, which keeps a thin wall from swelling.
- Where an inside point is next to an outside one along an axis, some scan has to have one of them
  right beside the surface: the outside one at most 5/8 of a voxel in front, or the inside one from
  5/8 behind to 7/8 in front. Otherwise the inside one gets no triangles around it.

### Warnings
- Scans are shrunk only when `--shrink` asks, since only the restorer can tell noise from detail.
- The steep and coarse shares are exact for a scan with up to 2,048 patches, and are estimated from
  that many of a larger one's, so a share within a point or two of a quarter can go either way. Each
  scan counts for as many patches as it has. A patch counts toward each even if it's dropped for the
  other reason, so `--voxel` changes only the coarse share.
- Noise is the deviation of the depths, as a share of the gap between pixels, and the line is drawn
  at 26%. It's estimated at up to 512 of each scan's patches, and averaged over all the scans'. A
  patch counts only if its first pixel is in four squares of 3×3 readings, so scans with very few
  such patches can go either way. Slopes, curves and edges don't count as noise.
- There's no warning if a scan is refused. A run with no surface, or with a plane that's too distant,
  fails only after the warnings and the named scans. If it has both, it exits with 1.

### The box, the vote and the mirror
- A face of `--box` that's within a millionth of a voxel of a plane of the grid is on that plane. A
  box too thin to hold a cube leaves nothing, and exits with 1. What's outside the box still counts
  toward the warnings and the grid's reach.
- A `cut` may have its rim's sides in different faces. It faces the way that it would as a `hole` or
  an `edge`.
- `--carve` votes just once, and a patch that's dropped has no vote.
- Naming the scans and ordering them go by the exact shares, and equal shares by the bytes of the
  names. The printed share is rounded, with halves up, so it can be 1.0%.
- `--mirror` keeps the order of the vertices and triangles, and swaps each triangle's last two
  corners. A position is mirrored before it's rounded for the file.

### What's read and written
- A scan has at most 32,768 pixels on a side, and its pose has to be within 0.001 of a rotation. It
  needs at least one pixel, and focal lengths of at least one pixel, even once it's shrunk.
- Two scans that are the same once they're shrunk are refused as copies.
- Scanners and surfaces have to be within 32,000 voxels of the origin along each axis, so that the
  mesh file's floats keep vertices apart. A voxel is from 0.001 to 1,000 mm.
- `fuse` saves only to a name that ends in .ply and doesn't lead to a valid scan, even one that isn't
  being fused, or to a file that it can't read. It replaces an earlier mesh, unless there's no
  surface at all.
- Openings that touch at a vertex are listed as one.
- In the list, a mirrored coordinate that rounds to zero prints as `0.000`, never `-0.000`. The other
  two axes print as they would without the option.
- `sample` writes at most 1,000 scans.
