# Notes

## Open questions
SPEC.md is a short brief, so these were decided here. Each is the owner's to change.

- **How far may the mesh stray at a thin sheet's free edge?** This is where rule 6 is weakest. A
  slanted scan takes the air just behind an edge for metal, and the scans that see through that air
  to nothing don't vote against it. So the edge can grow spurs. On simulated plates they're usually
  under a voxel. The worst of 2,500 was 1.2 voxels on a plate that's 4 voxels thick, 2.2 at 2 thick
  and 3.3 at 1 thick. The cure is to let a pixel with no reading vote for empty space, but an oil
  stain looks the same, so that could eat real surface. It's left as it is.
- **Should a small stain on a thin wall be a hole?** If the other face was scanned, those scans have
  metal under the stain, and slanted ones of this face have air over it. So a stain of about 4
  voxels can be covered, up to 0.75 of a voxel out of place, and not be listed.
- **What does a scan look like?** A 16-bit PGM picture of depths, with the lens, the pose and the
  depth unit in its header. Lengths are in millimeters. A real scanner's files need converting.
- **How much evidence is too little?** Fewer than two scans, unless `--min-scans` says otherwise.
- **Is the part's own edge a hole?** The scans can't tell a real edge, or a bolt hole, from a place
  that they missed. So every opening in the mesh is listed, and the restorer decides.

## Rules that must always hold
1. The mesh has no cracks: it is open only where the evidence ends, and never at a block's border.
2. No vertex or triangle is in the mesh twice, and no triangle has zero area.
3. No surface is made up where too few scans measured the part.
4. The order of the scans and the number of threads never change a byte of the mesh, the list or the
   warning.
5. Every opening in the mesh is on the list of holes.
6. The mesh lies where the part is, dents included, and faces outward.
7. A run never damages a scan, and never leaves half a mesh.
8. If over a quarter of the scans' patches are dropped as too steep, the restorer is told.

## Other rules
- A scan is evidence for a grid point from 3 voxels in front of the surface that it saw to 2 behind,
  or to 1 behind if the point is outside the part. A cube of the grid gets triangles only if all
  eight corners have enough evidence, and the average puts none over 2 voxels from the surface.
- Surface counts only between four neighboring pixels that all have readings, are at most 8 voxels
  apart and are tilted less than about 73 degrees from the scanner.
- Scans are shrunk only when `--shrink` asks, since only the restorer can tell noise from detail.
- The warning's share is exact for a scan with up to 2,048 patches, and is estimated from that many
  of a larger one's, so a share within a point or two of a quarter can go either way. Each scan
  counts for as many patches as it has. A steep patch counts even if its pixels are also too far
  apart, so `--voxel` doesn't change the warning. There's none if a scan is refused.
- A slanted reading weighs less than a head-on one. So does one from over half a voxel behind the
  surface, and from 1.5 voxels it weighs almost nothing, which keeps a thin wall from swelling.
- A scan that sees through a place doesn't vote against it. Anything that enough scans saw, such as
  a clamp or the bench, is in the mesh.
- The same scan given twice, even as a copy, is refused, since it would count as two. So are two
  scans that are the same once they're shrunk.
- Scanners and surfaces have to be within 32,000 voxels of the origin along each axis, so that the
  mesh file's floats keep vertices apart. A voxel is from 0.001 to 1,000 mm.
- A scan has at most 32,768 pixels on a side, and focal lengths of at least one pixel. Its pose has
  to be within 0.001 of a rotation.
- `fuse` saves only to a name that ends in .ply and doesn't lead to a scan, even one that isn't
  being fused, or to a file that it can't read. It replaces an earlier mesh, unless there's no
  surface at all.
- `sample` writes at most 1,000 scans, and never replaces a file.
- Openings that touch at a vertex are listed as one.
