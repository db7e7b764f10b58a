# Notes

## Open questions
- **Is it acceptable that grazing scans can cover a stain of 4 voxels, even on a thick wall?** The
  owner asked for a check that such a stain is listed on any wall of 3 voxels or more. It is, except
  when all of these meet: the wall is square with the grid, the stain is near the middle of a cube,
  and scans from all around it are about 70 to 73 degrees from head-on, with pixels a tenth of a
  voxel apart or less. Those reach the cube's corners from beyond the stain's edge. A stain of 5
  voxels is listed even then. It's left as it is, since a cure, such as trusting a slanted scan less
  far along its rays, would change meshes that have to stay the same byte for byte.

## Rules that must always hold
1. The mesh has no cracks: it is open only where the evidence ends, and never at a block's border.
2. No vertex or triangle is in the mesh twice, and no triangle has zero area.
3. No surface is made up where too few scans measured the part.
4. The order of the scans and the number of threads never change a byte of the mesh, the list or the
   warning.
5. Every opening in the mesh is on the list of holes, even the part's own edge or a bolt hole.
6. The mesh lies where the part is, dents included, and faces outward. The spurs and the covered
   stains on thin walls that README.md gives under Limits are accepted.
7. A run never damages a scan, and never leaves half a mesh.
8. If over a quarter of the scans' patches are dropped as too steep, the restorer is told.

## Other rules
- A scan is evidence for a grid point from 3 voxels in front of the surface that it saw to 2 behind,
  or to 1 behind if the point is outside the part. A cube of the grid gets triangles only if all
  eight corners have enough evidence, and the average puts none over 2 voxels from the surface.
- Surface counts only between four neighboring pixels that all have readings, are at most 8 voxels
  apart and are tilted less than about 73 degrees from the scanner.
- Scans are shrunk only when `--shrink` asks, since only the restorer can tell noise from detail.
- The warning's share is exact for a scan with up to 2,048 patches, and is estimated from that many
  of a larger one's, so a share within a point or two of a quarter can go either way. Each scan
  counts for as many patches as it has. A steep patch counts even if its pixels are also too far
  apart, so `--voxel` doesn't change the warning. There's none if a scan is refused.
- A slanted reading weighs less than a head-on one. So does one from over half a voxel behind the
  surface, and from 1.5 voxels it weighs almost nothing, which keeps a thin wall from swelling.
- A pixel with no reading never votes for empty space, since a stain gives no reading either.
- A scan that sees through a place doesn't vote against it. Anything that enough scans saw, such as
  a clamp or the bench, is in the mesh.
- The same scan given twice, even as a copy, is refused, since it would count as two. So are two
  scans that are the same once they're shrunk.
- Scanners and surfaces have to be within 32,000 voxels of the origin along each axis, so that the
  mesh file's floats keep vertices apart. A voxel is from 0.001 to 1,000 mm.
- A scan has at most 32,768 pixels on a side, and focal lengths of at least one pixel. Its pose has
  to be within 0.001 of a rotation.
- `fuse` saves only to a name that ends in .ply and doesn't lead to a scan, even one that isn't
  being fused, or to a file that it can't read. It replaces an earlier mesh, unless there's no
  surface at all.
- `sample` writes at most 1,000 scans, and never replaces a file.
- Openings that touch at a vertex are listed as one.
