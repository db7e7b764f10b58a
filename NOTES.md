# Notes

## Open questions
- **Is it acceptable that `--carve` can nick a clean block's sharp edge?** The owner gave the rule for
  the vote, and also wants clean scans of a square-edged block on a bench to lose no triangle and have
  none named. That's the usual result, but the rule doesn't ensure it. Slanted scans can make a point
  count as inside though it's up to about half a voxel out in the air beside an edge, and the scans
  that see past the edge to the bench then rightly vote against it. If they win, the bulge goes and
  leaves a small, listed hole. If they lose, a scan of a block only 10 voxels across can be named, at
  up to 3%. Of 100 placements of a 40 mm block with 24 scans, none lost a triangle with pixels a
  voxel apart, 3 did at half a voxel and 15 at a quarter, at most 0.06% of the mesh, and no scan was
  named. The vote is kept exactly as it was given, since sparing such points needs a different rule.

## Rules that must always hold
1. The mesh has no cracks: it is open only where the evidence ends or `--box` or `--carve` took
   cubes away, and never because of a block's border.
2. No vertex or triangle is in the mesh twice, and no triangle has zero area.
3. No surface is made up where too few scans measured the part.
4. The order of the scans and the number of threads never change a byte of the mesh, the list, the
   warning or the named scans.
5. Every opening in the mesh is on the list of holes, even the part's own edge or a bolt hole.
6. The mesh lies where the part is, dents included, and faces outward. What README.md gives under
   Limits is accepted, including the stain that grazing scans can cover.
7. A run never damages a scan, and never leaves half a mesh.
8. If over a quarter of the scans' patches are dropped as too steep, the restorer is told.
9. `--box` and `--carve` only take away. Each triangle that's left is one that a run without them
   has, exactly in its place, and no vertex is left unused.
10. A run without those options pays nothing noticeable for them, in time or memory.

## Other rules
- A scan is evidence for a grid point from 3 voxels in front of the surface that it saw to 2 behind,
  or to 1 behind if the point is outside the part. A cube of the grid gets triangles only if all
  eight corners have enough evidence, and the average puts none over 2 voxels from the surface.
- Surface counts only between four neighboring pixels that all have readings, are at most 8 voxels
  apart and are tilted less than about 73 degrees from the scanner.
- Scans are shrunk only when `--shrink` asks, since only the restorer can tell noise from detail.
- The warning's share is exact for a scan with up to 2,048 patches, and is estimated from that many
  of a larger one's, so a share within a point or two of a quarter can go either way. Each scan
  counts for as many patches as it has. A steep patch counts even if its pixels are also too far
  apart, so `--voxel` doesn't change the warning. There's none if a scan is refused.
- A slanted reading weighs less than a head-on one. So does one from over half a voxel behind the
  surface, and from 1.5 voxels it weighs almost nothing, which keeps a thin wall from swelling.
- A pixel with no reading never votes for empty space, since a stain gives no reading either.
- Without `--box` or `--carve`, anything that enough scans saw, such as a clamp or the bench, is in
  the mesh.
- Each face of `--box` moves inward to a plane of the grid, unless it's within a millionth of a voxel
  of one, and only cubes within those faces get triangles. A box too thin to hold a cube leaves
  nothing, and exits with 1. Scanners and readings outside it still count, toward the warning and the
  grid's reach too.
- An opening is a `cut` if each side of its rim lies in a face of the box, not always the same one.
  It faces the way that it would as a `hole` or an `edge`.
- `--carve` votes once, at each inside corner of a cube that would get triangles. A scan is for the
  point if it's evidence for it, and against if it would be but for the point's being 3 voxels or
  more in front of its surface. A cube gets no triangles if more are against a corner than for it.
- With `--carve`, a scan that's on the losing side of over 1% of its votes is named, and is still
  fused. That 1% and the order go by the exact shares. The printed share is rounded, with halves up,
  so it can be 1.0%. Equal shares go by the bytes of the names.
- The same scan given twice, even as a copy, is refused, since it would count as two. So are two
  scans that are the same once they're shrunk.
- Scanners and surfaces have to be within 32,000 voxels of the origin along each axis, so that the
  mesh file's floats keep vertices apart. A voxel is from 0.001 to 1,000 mm.
- A scan has at most 32,768 pixels on a side, and focal lengths of at least one pixel. Its pose has
  to be within 0.001 of a rotation.
- `fuse` saves only to a name that ends in .ply and doesn't lead to a scan, even one that isn't
  being fused, or to a file that it can't read. It replaces an earlier mesh, unless there's no
  surface at all.
- `sample` writes at most 1,000 scans, and never replaces a file.
- Openings that touch at a vertex are listed as one.
