#!/usr/bin/env python3
"""Reads what the built program writes with none of its code, and checks the mesh and the holes."""
import csv
import glob
import math
import os
import re
import struct
import subprocess

PROGRAM = os.environ["PROGRAM"]
OIL_STAIN = (-90, -70, 78.5)


def read_ply(path):
    with open(path, "rb") as file:
        header, body = file.read().split(b"end_header\n", 1)
    vertex_count, face_count = map(int, re.findall(rb"element \w+ (\d+)", header))
    vertices = list(struct.iter_unpack("<3f", body[: 12 * vertex_count]))
    faces = list(struct.iter_unpack("<B3I", body[12 * vertex_count :]))
    assert len(faces) == face_count and all(face[0] == 3 for face in faces)
    return vertices, [face[1:] for face in faces]


def rim_lengths(vertices, open_sides):
    """Returns the length of each connected rim, found by a flood fill."""
    onward = {}
    for start, end in open_sides:
        onward.setdefault(start, []).append(end)
    lengths = []
    while onward:
        waiting, length = [next(iter(onward))], 0
        while waiting:
            start = waiting.pop()
            for end in onward.pop(start, []):
                length += math.dist(vertices[start], vertices[end])
                waiting.append(end)
        lengths.append(length)
    return lengths


def volume(vertices, triangles):
    """Returns the volume between the mesh and its first vertex. Turning it inside out negates it."""
    moved = [[a - b for a, b in zip(vertex, vertices[0])] for vertex in vertices]
    return sum(
        moved[a][k] * (moved[b][k - 2] * moved[c][k - 1] - moved[b][k - 1] * moved[c][k - 2]) / 6
        for a, b, c in triangles
        for k in range(3)
    )


subprocess.run([PROGRAM, "sample", "--out", "scans", "--scans", "8", "--pixels", "256"], check=True)
command = [PROGRAM, "fuse", *glob.glob("scans/*.pgm"), "--out", "cover.ply", "--voxel", "2"]
holes = list(csv.DictReader(subprocess.check_output(command, text=True).splitlines()))
vertices, triangles = read_ply("cover.ply")

assert len(triangles) > 100_000
assert len(set(vertices)) == len(vertices), "a vertex is there twice"
sides = {side for a, b, c in triangles for side in ((a, b), (b, c), (c, a))}
assert len(sides) == 3 * len(triangles), "triangles overlap, or face opposite ways"
assert len({start for start, _ in sides}) == len(vertices), "a vertex isn't used"

found = sorted(rim_lengths(vertices, [(a, b) for a, b in sides if (b, a) not in sides]))
listed = sorted(float(hole["rim_length"]) for hole in holes)
assert len(found) == len(listed), "the list doesn't have one line for each opening"
assert all(abs(a - b) < 0.01 for a, b in zip(found, listed)), "a rim has the wrong length"

assert any(
    hole["kind"] == "hole" and math.dist([float(hole[axis]) for axis in "xyz"], OIL_STAIN) < 3
    for hole in holes
), "the oil stain isn't listed"

usual_volume = volume(vertices, triangles)
for k, (axis, at) in enumerate([("x", -0.37), ("y", 250), ("z", 40_000.3)]):
    printed = subprocess.check_output([*command, "--mirror", f"{axis}={at}"], text=True)
    image, image_triangles = read_ply("cover.ply")
    assert len(set(image)) == len(image) == len(vertices), "the image has other vertices"
    assert list(map(sorted, image_triangles)) == list(map(sorted, triangles))
    assert abs(volume(image, image_triangles) / usual_volume - 1) < 0.001, "the image is inside out"
    for usual, found in zip(vertices, image):
        assert abs(2 * at - usual[k] - found[k]) <= abs(found[k]) * 2**-24, "a vertex is misplaced"
        assert (usual[k - 1], usual[k - 2]) == (found[k - 1], found[k - 2])

    image_holes = list(csv.DictReader(printed.splitlines()))
    assert len(image_holes) == len(holes)
    for usual, found in zip(holes, image_holes):
        facing = f"facing_{axis}"
        assert abs(2 * at - float(usual[axis]) - float(found[axis])) < 1e-6
        assert float(found[facing]) == -float(usual[facing])
        assert all(usual[column] == found[column] for column in usual.keys() - {axis, facing})
