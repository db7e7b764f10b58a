# Notes

## Open questions
None.

## Rules that must always hold
1. The mesh has no cracks: it is open only where the evidence ends or `--box` or `--carve` took
   cubes away, and never because of a block's border.
2. No vertex or triangle is in the mesh twice, and no triangle has zero area, except that rounding
   can flatten one near the grid's reach.
3. No surface is made up where too few scans measured the part.
4. The order of the scans and the number of threads never change a byte of the mesh, the list, the
   warnings or the named scans.
5. Every opening in the mesh is on the list of holes, even the part's own edge or a bolt hole.
6. The mesh lies where the part is, or with `--mirror` where its image is, dents included, and faces
   outward. Beyond what README.md gives under Limits, which is accepted, no surface is made where the
   part isn't, not even in a bolt hole or a slot.
7. A run never damages a valid scan, and never leaves half a mesh.
8. If over a quarter of the scans' patches are dropped as too steep, the restorer is told. Otherwise
   they're told of noise that's over a third of the gap between pixels, and never of under a fifth.
   They're also told if over a quarter of the patches have pixels over 1.25 voxels apart.
9. `--box` and `--carve` only take away. Each triangle that's left is one that a run without them
   has, exactly in its place, and no vertex is left unused.
10. A run without `--box`, `--carve` or `--mirror` pays nothing noticeable for it, in time or memory.
11. With `--mirror`, the mesh is the mirror image of the one without it, with as many vertices and
    triangles. The list differs only in that its centers and directions are mirrored, and the
    warnings, the named scans and the summary are the same.

## Other rules
- A scan is evidence for a grid point from 3 voxels in front of the surface that it saw to 2 behind,
  or to 1 behind if the point is outside the part. A cube of the grid gets triangles only if all
  eight corners have enough evidence. A corner whose average is over 2 voxels in front needs
  `--min-scans` scans that have it within 2, as beside an inside corner, and then counts as 2.
- Where an inside point is next to an outside one along an axis, some scan has to have one of them
  right beside the surface: the outside one at most 5/8 of a voxel in front, or the inside one from
  5/8 behind to 7/8 in front. Otherwise the inside one gets no triangles around it, and any opening
  that this leaves is listed.
- Surface counts only between four neighboring pixels that all have readings, are at most 8 voxels
  apart and are tilted less than about 73 degrees from the scanner.
- Scans are shrunk only when `--shrink` asks, since only the restorer can tell noise from detail.
- The steep and coarse shares are exact for a scan with up to 2,048 patches, and are estimated from
  that many of a larger one's, so a share within a point or two of a quarter can go either way. Each
  scan counts for as many patches as it has. A patch counts toward each even if it's dropped for the
  other reason, so `--voxel` changes only the coarse share. There's no warning if a scan is refused.
- The gap between a patch's pixels is its average depth over the shorter focal length, whatever its
  tilt.
- Noise is the deviation of the depths, as a share of the gap between pixels. It's estimated at up to
  512 of each scan's patches, and averaged over all the scans' patches, so a few noisy scans among
  many clean ones may get no warning. The line is drawn at 26%. A patch counts only if its first pixel
  is in four squares of 3×3 readings, so scans with very few such patches can go either way.
- A slanted reading weighs less than a head-on one. So does one from over half a voxel behind the
  surface, and from 1.5 voxels it weighs almost nothing, which keeps a thin wall from swelling.
- A pixel with no reading never votes for empty space, since a stain gives no reading either.
- Without `--box` or `--carve`, anything that enough scans saw, such as a clamp or the bench, is in
  the mesh.
- Each face of `--box` moves inward to a plane of the grid, unless it's within a millionth of a voxel
  of one, and only cubes within those faces get triangles. A box too thin to hold a cube leaves
  nothing, and exits with 1. Scanners and readings outside it still count, toward the warnings and the
  grid's reach too.
- An opening is a `cut` if each side of its rim lies in a face of the box, not always the same one.
  It faces the way that it would as a `hole` or an `edge`.
- `--carve` votes once, at each inside corner of a cube that would get triangles. A scan is for the
  point if it's evidence for it, and against if it would be but for the point's being 3 voxels or
  more in front of its surface. A cube gets no triangles if more are against a corner than for it.
- With `--carve`, a scan that's on the losing side of over 1% of its votes is named, and is still
  fused. That 1% and the order go by the exact shares. The printed share is rounded, with halves up,
  so it can be 1.0%. Equal shares go by the bytes of the names.
- `--mirror` keeps the order of the vertices and triangles, and swaps each triangle's last two
  corners. A position is mirrored before it's rounded for the file. If the option is given twice,
  only the last plane counts.
- In the list, a mirrored coordinate that rounds to zero prints as `0.000`, never `-0.000`. The other
  two axes print as they would without the option.
- A plane is too distant if the file would move a vertex of the image by over 1/512 of a voxel, or
  flatten a triangle or turn it over. It's refused as a bad option. Without `--mirror`, there's no
  such check.
- Whether a plane is too distant depends on the mesh, so it's refused only after the warnings and the
  named scans. A run with no surface exits with 1, wherever the plane is.
- The same scan given twice, even as a copy, is refused, since it would count as two. So are two
  scans that are the same once they're shrunk. A copy whose pose was rounded, or whose size is
  different, counts as another scan.
- Scanners and surfaces have to be within 32,000 voxels of the origin along each axis, so that the
  mesh file's floats keep vertices apart. A voxel is from 0.001 to 1,000 mm.
- A scan has at most 32,768 pixels on a side, and focal lengths of at least one pixel. Its pose has
  to be within 0.001 of a rotation.
- `fuse` saves only to a name that ends in .ply and doesn't lead to a scan, even one that isn't
  being fused, or to a file that it can't read. It replaces an earlier mesh, unless there's no
  surface at all. A scan that would be refused isn't known for one, and can be replaced.
- `sample` writes at most 1,000 scans, and never replaces a file.
- Openings that touch at a vertex are listed as one.
