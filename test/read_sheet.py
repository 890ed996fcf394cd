#!/usr/bin/env python3
"""Checks sheets from the built program, $PROGRAM, using nothing but what's drawn on them."""
import collections
import os
import re
import subprocess
import xml.etree.ElementTree as ElementTree

SVG = "{http://www.w3.org/2000/svg}"
MIDDLES = [(0, -50), (50, 0), (0, 50), (-50, 0)]  # clockwise from the top
TOP, RIGHT, BOTTOM, LEFT = range(4)


def strokes_by_side(mold):
    """The colors and widths of the strokes that reach the middle of each side."""
    sides = [[] for _ in MIDDLES]
    for path in mold.findall(SVG + "path[@fill='none']"):
        points = [(float(x), float(y)) for x, y in re.findall(r"([-\d.]+),([-\d.]+)", path.get("d"))]
        for side, middle in enumerate(MIDDLES):
            if middle in points:
                sides[side].append((path.get("stroke"), path.get("stroke-width")))
    return [tuple(strokes) for strokes in sides]


def check(columns, rows, mold_limit, edges):
    options = f"--columns {columns} --rows {rows} --molds {mold_limit} {edges}".split()
    ran = subprocess.run([os.environ["PROGRAM"], *options], stdout=subprocess.PIPE, check=True)
    sheet = ElementTree.fromstring(ran.stdout)
    molds = {
        "#" + group.get("id"): strokes_by_side(group)
        for group in sheet.find(SVG + "defs")
        if group.get("id").startswith("mold-")
    }
    assert len(molds) <= mold_limit
    assert len({side for sides in molds.values() for side in sides if side}) == len(edges.split())

    wall, used = {}, collections.Counter()
    for use in sheet.find(SVG + "g").iter(SVG + "use"):
        x, y, degrees = map(int, re.findall(r"\d+", use.get("transform")))
        sides = molds[use.get("href")]
        wall[x // 100, y // 100] = tuple(sides[(side - degrees // 90) % 4] for side in range(4))
        used[use.get("href")] += 1
    assert set(wall) == {(x, y) for x in range(columns) for y in range(rows)}

    outside = ((),) * 4
    for (x, y), tile in wall.items():
        assert tile[TOP] == wall.get((x, y - 1), outside)[BOTTOM]
        assert tile[RIGHT] == wall.get((x + 1, y), outside)[LEFT]
        assert tile[BOTTOM] == wall.get((x, y + 1), outside)[TOP]
        assert tile[LEFT] == wall.get((x - 1, y), outside)[RIGHT]

    words = "\n".join(text.text for text in sheet.iter(SVG + "text")).replace(",", "")
    quantities = re.findall(r"Mold (\d+)\nCast (\d+)", words)
    assert {"#mold-" + number: int(quantity) for number, quantity in quantities} == dict(used)

    patches = [
        (wall[x, y], wall[x + 1, y], wall[x, y + 1], wall[x + 1, y + 1])
        for x in range(columns - 1)
        for y in range(rows - 1)
    ]
    assert f"patches: {len(patches) - len(set(patches))} of {len(patches)} " in words


check(12, 8, 8, "stem stripe")
check(1, 40, 3, "beads")
check(9, 7, 200, "stem stripe beads ribbon")
check(301, 200, 8, "stem stripe ribbon")
