# Reviews

## 2027-01-08, of 799ed8d
Two bugs turned up, and neither is in `--mirror`. All scans were simulated.

### Bugs
Both use the default options, and N noiseless scans with `# unit 0.01` and the lens's center in the
middle of the picture. Scan i, counting from 0, looks at the origin from 500 mm away, with its rows
level. It stands in the direction (r cos a, r sin a, z), where z = 1 − (1 − LOW)(i + ½)/N,
r = √(1 − z²) and a = 2.39996323 i radians.

**1. A bolt hole is plugged with metal that isn't there, and nothing is listed.**
- **Input:** a 30×30×4 mm plate, centered on the origin, with a hole 4 mm across drilled through it
  along z. N = 60 and LOW = −1, which is all around. Each scan is 100×100 pixels with focal lengths
  of 1000, so its pixels are 0.5 mm apart. This follows all of README's advice.
- **Right answer:** the hole goes through, or an opening is listed there. The spec makes no surface
  without evidence, and NOTES rule 6 has the mesh lie where the part is. The accepted spurs go up to
  1.2 voxels on a plate this thick.
- **What it did:** exit 0, no warning, and `10,468 vertices, 20,932 triangles, 0 holes, 0 edges`. A
  plug 1 mm thick closes the hole, with vertices at (0, 0, ±0.51), which is 2 mm from any metal.
- The plug stays with `--carve`, 200 scans, pixels 0.125 mm apart, or 0.05 mm of noise. It's gone at
  `--voxel 0.5`. With fine pixels it depends on the placement: a 4 mm hole in a 3 mm plate was
  blocked in 7 of 48 runs at random tilts, and 3 of those listed nothing there. With pixels 2.9 voxels
  apart, as in the last row of README's table of times, it was blocked and unlisted in all 24.

**2. A stain 4 voxels across on a thick wall is covered over, and isn't listed.**
- **Input:** a wide slab 8 mm thick, with its top at z = 0.3. It gives no readings within 2 mm of
  (0, 0, 0.3). N = 24 and LOW = 0.1. Each scan is 20×20 pixels with focal lengths of 250, so its
  pixels are 2 mm apart. The stain shows in 15 of them.
- **Right answer:** a `hole` near the origin. README's Limits say that such a stain is listed, and
  their one exception needs very fine scans.
- **What it did:** exit 0, no warning, and `19,775 vertices, 38,672 triangles, 0 holes, 1 edge`, with
  surface across the stain. So do scans that are three times as fine, with `--shrink 3`. With pixels
  1 mm apart, the stain is listed.
- At 25 random tilts, with 100 scans from all around, it was missed 6 times with pixels 2 voxels
  apart, and all 25 times at 2.9. At 2.9, a stain 6 voxels across was missed 4 times.

### For the owner to decide
- **Should a scan that's been saved again count as a copy?** With its pose rounded to six decimals,
  or its last, empty row cut off, it counts as a second scan. One scan and such a copy gave 13,262
  triangles at `--min-scans 2`.
- **Should `--out` spare a scan that has a mistake in it?** If it's a .ply link to a scan that's cut
  short, or that has the extra comment `# lens cleaned`, the mesh replaces that scan, with exit 0. A
  link to a valid scan is refused.
- **Should a wall that's too thin for the voxel get a warning?** README advises against it, but
  nothing in a run says so. At the default voxel, a 0.8 mm sheet came out 1.4 mm thick.
- **Should a second `--mirror` be refused?** `--mirror x=0 --mirror y=0` drops the first in silence,
  as NOTES says. That makes the other side's part, where two mirrorings would make the same side's.
- NOTES' two open questions stand. A distant plane is refused as it says, as with `y=8500` at
  `--voxel 0.25`. No triangle was flat among 3 million at 31,300 voxels along all three axes.

### What else was tried, with no fault
- 3,000 random scenes, with odd lenses, rounded poses, distant origins and voxels from 0.01 to
  1,000 mm, of which 2,102 gave a mesh. There was no panic, repeated or unused vertex, flat triangle
  or unlisted rim. `--box` and `--carve` only took away, order and threads changed no byte, and
  `--mirror` mirrored the list.
- The listed kinds and directions on a bowl, a dent, slots, a pipe, a wire and plates.
- The accepted limits. A clamp that most scans saw and a false skin inside both stay, and scans are
  named. Thirty tries each gave no nicked edge, and no covered stain on a 2-voxel wall.
- Odd values for the options, and odd headers. Scans that were cut short, joined, copied, piped or
  replaced during a run. An `--out` that's a link, a pipe or a folder. Four runs saving to one name,
  40 kills, and a full standard output.
- 1,000 scans (1 s), one of 32768×32768 (8 s), and 120 million triangles, carved and mirrored (19 s).
