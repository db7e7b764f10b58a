# Notes

## Open questions
SPEC.md is a short brief, so these were decided here. Each is the owner's to change.

- **What does a scan look like?** A 16-bit PGM picture of depths, with the lens, the pose and the
  depth unit in its header. Lengths are in millimeters. A real scanner's files need converting.
- **How much evidence is too little?** Fewer than two scans, unless `--min-scans` says otherwise.
- **Is the part's own edge a hole?** The scans can't tell a real edge, or a bolt hole, from a place
  that they missed. So every opening in the mesh is listed, and the restorer decides.

## Rules that must always hold
1. The mesh has no cracks: it is open only where the evidence ends, and never at a block's border.
2. No vertex or triangle is in the mesh twice, and no triangle has zero area.
3. No surface is made up where too few scans measured the part.
4. The order of the scans and the number of threads never change a byte of the results.
5. Every opening in the mesh is on the list of holes.
6. The mesh lies where the part is, dents included, and faces outward.
7. A run never damages a scan, and never leaves half a mesh.
