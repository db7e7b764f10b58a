# Reviews

## 2027-01-08, of 799ed8d
Two bugs turned up, and neither is in `--mirror`. All scans were simulated.

### Bugs
Both use the default options, and N noiseless scans with `# unit 0.01` and the lens's center in the
middle of the picture. Scan i, counting from 0, looks at the origin from 500 mm away, with its rows
level. It stands in the direction (r cos a, r sin a, z), where z = 1 − (1 − LOW)(i + ½)/N,
r = √(1 − z²) and a = 2.39996323 i radians.

**1. A bolt hole is plugged with metal that isn't there, and nothing is listed.**
- **Input:** a 30×30×4 mm plate, centered on the origin, with a hole 4 mm across drilled through it
  along z. N = 60 and LOW = −1, which is all around. Each scan is 100×100 pixels with focal lengths
  of 1000, so its pixels are 0.5 mm apart. This follows all of README's advice.
- **Right answer:** the hole goes through, or an opening is listed there. The spec makes no surface
  without evidence, and NOTES rule 6 has the mesh lie where the part is. The accepted spurs go up to
  1.2 voxels on a plate this thick.
- **What it did:** exit 0, no warning, and `10,468 vertices, 20,932 triangles, 0 holes, 0 edges`. A
  plug 1 mm thick closes the hole, with vertices at (0, 0, ±0.51), which is 2 mm from any metal.
- The plug stays with `--carve`, 200 scans, pixels 0.125 mm apart, or 0.05 mm of noise. It's gone at
  `--voxel 0.5`. With fine pixels it depends on the placement: a 4 mm hole in a 3 mm plate was
  blocked in 7 of 48 runs at random tilts, and 3 of those listed nothing there. With pixels 2.9 voxels
  apart, as in the last row of README's table of times, it was blocked and unlisted in all 24.

**2. A stain 4 voxels across on a thick wall is covered over, and isn't listed.**
- **Input:** a wide slab 8 mm thick, with its top at z = 0.3. It gives no readings within 2 mm of
  (0, 0, 0.3). N = 24 and LOW = 0.1. Each scan is 20×20 pixels with focal lengths of 250, so its
  pixels are 2 mm apart. The stain shows in 15 of them.
- **Right answer:** a `hole` near the origin. README's Limits say that such a stain is listed, and
  their one exception needs very fine scans.
- **What it did:** exit 0, no warning, and `19,775 vertices, 38,672 triangles, 0 holes, 1 edge`, with
  surface across the stain. So do scans that are three times as fine, with `--shrink 3`. With pixels
  1 mm apart, the stain is listed.
- At 25 random tilts, with 100 scans from all around, it was missed 6 times with pixels 2 voxels
  apart, and all 25 times at 2.9. At 2.9, a stain 6 voxels across was missed 4 times.

### For the owner to decide
- **Should a scan that's been saved again count as a copy?** With its pose rounded to six decimals,
  or its last, empty row cut off, it counts as a second scan. One scan and such a copy gave 13,262
  triangles at `--min-scans 2`.
- **Should `--out` spare a scan that has a mistake in it?** If it's a .ply link to a scan that's cut
  short, or that has the extra comment `# lens cleaned`, the mesh replaces that scan, with exit 0. A
  link to a valid scan is refused.
- **Should a wall that's too thin for the voxel get a warning?** README advises against it, but
  nothing in a run says so. At the default voxel, a 0.8 mm sheet came out 1.4 mm thick.
- **Should a second `--mirror` be refused?** `--mirror x=0 --mirror y=0` drops the first in silence,
  as NOTES says. That makes the other side's part, where two mirrorings would make the same side's.
- NOTES' two open questions stand. A distant plane is refused as it says, as with `y=8500` at
  `--voxel 0.25`. No triangle was flat among 3 million at 31,300 voxels along all three axes.

### What else was tried, with no fault
- 3,000 random scenes, with odd lenses, rounded poses, distant origins and voxels from 0.01 to
  1,000 mm, of which 2,102 gave a mesh. There was no panic, repeated or unused vertex, flat triangle
  or unlisted rim. `--box` and `--carve` only took away, order and threads changed no byte, and
  `--mirror` mirrored the list.
- The listed kinds and directions on a bowl, a dent, slots, a pipe, a wire and plates.
- The accepted limits. A clamp that most scans saw and a false skin inside both stay, and scans are
  named. Thirty tries each gave no nicked edge, and no covered stain on a 2-voxel wall.
- Odd values for the options, and odd headers. Scans that were cut short, joined, copied, piped or
  replaced during a run. An `--out` that's a link, a pipe or a folder. Four runs saving to one name,
  40 kills, and a full standard output.
- 1,000 scans (1 s), one of 32768×32768 (8 s), and 120 million triangles, carved and mirrored (19 s).

## 2027-01-08, a second look, of 6f1674d
This one tried noise on thin walls, parts with pins, ribs and inside corners, slightly wrong poses,
and rescanning as the list says. Three more bugs turned up. The two above are still open.

### Bugs
The scans are simulated as above, with N and LOW as there. They're noiseless, and the options are the
defaults, unless a line says otherwise.

**3. A little noise thickens a whole wall, with no warning.**
- **Input:** a 60×60×2 mm plate, centered on the origin. Its top has N = 24 scans with LOW = 0.1. Its
  underside has N = 4 with LOW = 0.8, and z negated. Each is 900×900 pixels with focal lengths of
  5000, so its pixels are 0.1 mm apart. The depths have Gaussian noise with a deviation of 0.05 mm.
- **Right answer:** a wall 2 mm thick, by NOTES rule 6, since the noise averages to zero. README
  allows a voxel of half the wall, and says that the mesh matches walls with any share of the scans
  on each face. The noise is half the gap between pixels, so its rule for choosing `--shrink` gives 1.
- **What it did:** exit 0, no warning, and a wall 2.29 mm thick on average over the middle 50×50 mm,
  where nothing is listed. The underside is at z = −1.25, which is five times the noise out of place.
- With two scans below, it's 2.39 mm. With those two and 0.07 mm of noise it's 2.60, with some surface
  at z = −3.55, and there's still no warning. The first input gives 1.99 without its noise, 2.00 with
  `--shrink 3`, and 2.02 at `--voxel 0.66`. `--carve` changes nothing.

**4. A pin 15 mm tall is left out, the mesh is closed over its root, and nothing is listed.**
- **Input:** a block from (−20, −20, −10) to (20, 20, 0), with a round pin 2 mm across that rises from
  (0.5, 0.5, 0) to z = 15. N = 100 and LOW = −1. Each scan is 108×108 pixels with focal lengths of 750.
  Fuse with `--shrink 3`, whose squares are then 2 mm wide.
- **Right answer:** the pin, or an opening where it stands. No scan saw a surface across its root, and
  the spec makes none without evidence. README warns only of detail that's under half a square wide.
- **What it did:** exit 0, no warning, and `19,716 vertices, 39,428 triangles, 0 holes, 0 edges`. The
  highest vertex is at z = 1.93. Without `--shrink`, the pin has its full height.
- At 20 random tilts the pin was lost every time, and 17 listed nothing near it. It's also lost and
  unlisted with no `--shrink`, from 36×36 pixels with focal lengths of 250. Of those 100 scans, 76 have
  readings on the lost length.

**5. Flat faces beside an inside corner get holes that rescanning doesn't close.**
- **Input:** an angle bracket made of two boxes, from (−4, −4, −15) to (26, 0, 15) and to (0, 26, 15),
  and then turned 45 degrees about z, so that it opens toward +y. N = 60 and LOW = −1. Each scan is
  150×150 pixels with focal lengths of 1000. For each listed opening, add two scans of its center
  from about 500 mm away in the listed direction, and fuse again. Do that five times.
- **Right answer:** a closed mesh, at least after the rescans. The spec's list is of holes that need
  rescanning, and by NOTES rule 1 the mesh is open only where the evidence ends.
- **What it did:** it listed 3 holes at first, the widest 0.676 mm. After 36 rescans it listed 4, the
  widest 1.372 mm at (1.974, 2.036, −13.689). That's in plain view, just under 3 voxels from the corner.
- At 20 random tilts, 8 still had openings after five rounds, and 3 had more than at first. One went
  from 3 to 9.

**Bug 1 also closes a long slot.** Cut one that's 3×30 mm through the middle of a 50×50×4 mm plate,
and use the first 60 scans of bug 5. A web fills about 23 mm of its length, and the list has only
three holes, each under 3 mm wide.

### For the owner to decide
- **Should a scan that's 2 or 3 voxels out of place be named?** Take an 80 mm ball, with N = 24,
  LOW = −1, and 200×200 pixels with focal lengths of 1000. That's closed and within 0.02 mm. Lower the
  pose of scan 0 by 3 mm, and it has 652 holes and surface 1.5 mm too deep. `--carve` changes nothing
  and names no scan, though it does at 3.5 mm. More scans don't help: N = 100 gives 785 holes. At
  1.5 mm, the surface is up to 1.1 mm too deep, and just one pinhole is listed. The vote is the one
  that you asked for, but it leaves the restorer no way to find that scan.
- **Is it acceptable that `--carve` names a clean scan of a large part?** The accepted limit is for a
  very small block. It also happens on an 84×80×6 mm plate with nine ribs, 4 mm wide, 6 high and 10
  apart, and pixels 0.25 mm apart. In two of five placements, one of 24 scans was named, at up to 1.8%.
- **Should `width` be the distance across an opening?** README calls it the size, but it can be more
  than any distance within the rim. A keyhole-shaped stain whose rim spans 102 mm was listed at 117,
  and a comb-shaped one that spans 105 mm at 140.

### What else was tried, with no fault
- Running without AVX-512, under valgrind, gave the same bytes, also with `--carve`, `--box`,
  `--shrink` and `--mirror`.
- Wide lenses inside a hollow ball, a curved shell, a lap joint, and 3,000 scans from one pose.
- A save that hits a limit on file size, few file descriptors, a closed standard output or error, a
  255-byte name, names that aren't UTF-8, and an `--out` that's private or has a second hard link.
- 10,000 scans with `--carve` (6 s), a 3 m bench boxed out at `--voxel 0.15` (1 s, 750 MB), and a mesh
  with 54,000 openings (0.4 s).
