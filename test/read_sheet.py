#!/usr/bin/env python3
"""Checks sheets from the built program, $PROGRAM, using nothing but what's drawn on them.

It does what the ceramicist does: casts the molds as they're pictured, and sets them by the plan.
A tile is the names of its four edges, clockwise from the top.
"""
import collections
import os
import re
import subprocess
import xml.etree.ElementTree as ElementTree

SVG = "{http://www.w3.org/2000/svg}"
MIDDLES = [(0, -50), (50, 0), (0, 50), (-50, 0)]  # clockwise from the top
TOP, RIGHT, BOTTOM, LEFT = range(4)

# Each type of edge, by the colors and widths of its strokes.
EDGES = {
    (): "blank",
    (("#3f7048", "4.5"),): "stem",
    (("#23468f", "15"), ("#f7f1e1", "6")): "stripe",
    (("#d49a2a", "2"),): "beads",
    (("#b8482f", "11"), ("#e3a183", "3")): "ribbon",
}


def numbers_in(pattern, text):
    """The numbers where the pattern has a #. The text may hold nothing else, such as a mirroring."""
    found = re.fullmatch(re.escape(pattern).replace(r"\#", r"([-\d.,e]+)"), text)
    assert found, f"{text!r} isn't like {pattern!r}"
    return [float(number.replace(",", "")) for number in found.groups()]


def points_of(path):
    return [(float(x), float(y)) for x, y in re.findall(r"([-\d.]+),([-\d.]+)", path.get("d"))]


def tile_in(picture):
    """The tile in a picture, going by the strokes that reach the middle of each side."""
    sides = [[] for _ in MIDDLES]
    for path in picture.findall(SVG + "path[@fill='none']"):
        for side, middle in enumerate(MIDDLES):
            if middle in points_of(path):
                sides[side].append((path.get("stroke"), path.get("stroke-width")))
    return tuple(EDGES[tuple(strokes)] for strokes in sides)


def place_and_turn(use):
    """The column and row that a square is drawn at, and its number of quarter turns clockwise."""
    x, y, degrees = numbers_in("translate(# #) rotate(#)", use.get("transform"))
    assert x % 100 == 50 and y % 100 == 50 and degrees % 90 == 0
    return (x // 100, y // 100), int(degrees // 90)


def set_tile(wall, place, tile, quarters):
    assert place not in wall
    wall[place] = tuple(tile[(side - quarters) % 4] for side in range(4))


def read_wall(section, pictures):
    wall = {}
    for use in section[0]:
        place, quarters = place_and_turn(use)
        set_tile(wall, place, pictures[use.get("href")], quarters)
    return wall


def cards_in(section):
    """Each mold's picture, and the three lines under it."""
    return zip(*(section[start::4] for start in range(4)), strict=True)


def read_molds(section, pictures):
    """Each mold's tile and its quantity, by the number that's printed under its picture."""
    molds, quantities = {}, {}
    for use, label, quantity, words in cards_in(section):
        x, y, scale = numbers_in("translate(# #) scale(#)", use.get("transform"))
        assert scale > 0
        for text in (label, quantity):
            assert float(text.get("x")) == x and 0 < float(text.get("y")) - (y + 50 * scale) < 60
        [number] = numbers_in("Mold #", label.text)
        assert number == len(molds) + 1
        molds[number] = pictures[use.get("href")]
        [quantities[number]] = numbers_in("Cast #", quantity.text)
        assert words.text == ",".join(molds[number])
    return molds, quantities


def check_words_are_legible(sheet):
    """Each mold's words are right under its quantity, large enough, and clear of all else."""
    width, _ = numbers_in("0 0 # #", sheet.get("viewBox"))
    section = sheet.findall(SVG + "g")[1]
    left, top = numbers_in("translate(# #)", section.get("transform"))
    heading = sheet.findall(SVG + "text")[-2]
    next_top = float(heading.get("y")) - float(heading.get("font-size")) - top
    boxes = []
    for use, _, quantity, words in cards_in(section):
        x, y, scale = numbers_in("translate(# #) scale(#)", use.get("transform"))
        size, baseline = float(words.get("font-size")), float(words.get("y"))
        assert size >= 16 and words.get("font-family") == "monospace"
        assert float(words.get("x")) == x and words.get("text-anchor") == "middle"
        assert size < baseline - float(quantity.get("y")) < 2 * size
        half = max(50 * scale, 0.32 * size * len(words.text))
        box = x - half, y - 50 * scale, x + half, baseline + size / 2
        assert 0 < left + box[0] and left + box[2] < width and box[3] < next_top
        assert all(other[2] < box[0] or other[3] < box[1] for other in boxes)
        boxes.append(box)


def follow_plan(section, molds):
    """The wall that the plan makes, and how many tiles it takes from each mold."""
    wall, used = {}, collections.Counter()
    squares = section[0]
    for use, label in zip(squares[0::2], squares[1::2], strict=True):
        assert use.get("href") == "#plan-cell"
        place, quarters = place_and_turn(use)
        assert (float(label.get("x")) // 100, float(label.get("y")) // 100) == place
        set_tile(wall, place, molds[int(label.text)], quarters)
        used[int(label.text)] += 1
    return wall, dict(used)


def check_numbers(sheet, columns, rows):
    """The plan's numbers are by their own columns and rows, in even steps, and clear of all else."""
    plan = sheet.findall(SVG + "g")[-1]
    left, top = numbers_in("translate(# #)", plan.get("transform"))
    pitch = 100 * numbers_in("scale(#)", plan[0].get("transform"))[0]
    caption = float(sheet.findall(SVG + "text")[-1].get("y"))
    size = float(plan[-1].get("font-size"))
    digit = 0.64 * size  # in a wide font
    above, beside = [], []
    for label in plan[-1].findall(SVG + "text"):
        x, y, number = float(label.get("x")), float(label.get("y")), int(label.text)
        if y < 0:
            assert x // pitch + 1 == number and top + y - size > caption + 5
            above.append(number)
        else:
            assert y // pitch + 1 == number and digit * len(label.text) - left <= x < 0
            beside.append(number)
    for numbers, count, room in (above, columns, digit * len(str(columns))), (beside, rows, size):
        step = numbers[1] - 1 if len(numbers) > 1 else count
        assert numbers == list(range(1, count + 1, step))
        assert len(numbers) == 1 or step * pitch > room
        assert step == 1 or step * pitch < 4 * room


def check_nothing_is_hidden(sheet):
    """Every square is on the page, and each section is clear of the one above."""
    width, height = numbers_in("0 0 # #", sheet.get("viewBox"))
    bottom = 0
    for section in sheet.findall(SVG + "g"):
        left, top = numbers_in("translate(# #)", section.get("transform"))
        assert left >= 0 and top > bottom
        group = section.find(SVG + "g")
        [scale] = [1] if group is None else numbers_in("scale(#)", group.get("transform"))
        assert scale > 0
        for use in section.iter(SVG + "use"):
            move, rest = use.get("transform").rsplit(" ", 1)
            x, y = numbers_in("translate(# #)", move)
            half = 50 * numbers_in("scale(#)", rest)[0] if group is None else 50
            assert min(x, y) >= half and left + (x + half) * scale <= width
            bottom = max(bottom, top + (y + half) * scale)
    assert bottom <= height


def shaded_places(section):
    """The places that are painted gray, as openings."""
    places = set()
    for path in section.findall(SVG + "path"):
        assert path.get("fill") == "#b9bec4" and path.get("transform") == section[0].get("transform")
        for run in path.get("d").split("Z")[:-1]:
            x, y, width, back = (int(n) // 100 for n in numbers_in("M#,#h#v100H#", run))
            assert back == x
            places |= {(x + step, y) for step in range(width)}
    return places


Checked = collections.namedtuple("Checked", "repeats molds")


def check(columns, rows, mold_limit, edges, has_tile=None, shelf=(), seed=1):
    """Checks a rectangle, or the shape that `has_tile` draws in it, with any molds from a shelf."""
    places = drawn = {(x, y) for x in range(columns) for y in range(rows)}
    size = f"--columns {columns} --rows {rows}"
    if has_tile:
        drawn = {place for place in places if has_tile(*place)}
        size = "--shape shape.txt"
        with open("shape.txt", "w") as file:
            for y in range(rows):
                print("".join("#" if (x, y) in drawn else "." for x in range(columns)), file=file)

    choice = " ".join("--use " + ",".join(mold) for mold in shelf) or edges
    options = f"{size} --molds {mold_limit} --seed {seed} {choice}".split()
    ran = subprocess.run([os.environ["PROGRAM"], *options], capture_output=True)
    assert ran.returncode == 0, ran.stderr
    sheet = ElementTree.fromstring(ran.stdout)
    check_nothing_is_hidden(sheet)
    check_numbers(sheet, columns, rows)
    check_words_are_legible(sheet)

    definitions = {"#" + group.get("id"): group for group in sheet.find(SVG + "defs")}
    plan_cell = definitions.pop("#plan-cell")
    pictures = {name: tile_in(group) for name, group in definitions.items()}
    wall_section, mold_section, plan_section = sheet.findall(SVG + "g")

    molds, quantities = read_molds(mold_section, pictures)
    assert len(pictures) == len(molds) <= mold_limit
    assert {edge for mold in molds.values() for edge in mold} - {"blank"} == set(edges.split())
    assert list(quantities.values()) == sorted(quantities.values(), reverse=True)
    if shelf:
        added = [("blank",) * 4] if b"added the plain mold" in ran.stderr else []
        assert set(molds.values()) <= {*shelf, *added}

    # On a square that isn't turned, the red mark is at the top.
    mark = points_of(plan_cell.find(SVG + "path"))
    assert mark and all(y < -abs(x) for x, y in mark)

    wall, used = follow_plan(plan_section, molds)
    assert set(wall) == drawn
    assert shaded_places(wall_section) == shaded_places(plan_section) == places - drawn
    assert used == quantities
    assert wall == read_wall(wall_section, pictures)

    outside = ("blank",) * 4
    for (x, y), tile in wall.items():
        assert tile[TOP] == wall.get((x, y - 1), outside)[BOTTOM]
        assert tile[RIGHT] == wall.get((x + 1, y), outside)[LEFT]
        assert tile[BOTTOM] == wall.get((x, y + 1), outside)[TOP]
        assert tile[LEFT] == wall.get((x - 1, y), outside)[RIGHT]

    squares = [[(x, y), (x + 1, y), (x, y + 1), (x + 1, y + 1)] for x, y in wall]
    patches = [tuple(map(wall.get, square)) for square in squares if drawn.issuperset(square)]
    repeats = len(patches) - len(set(patches))
    words = "\n".join(text.text for text in sheet.findall(SVG + "text")).replace(",", "")
    assert f"patches: {repeats} of {len(patches)} " in words
    assert f"Cast {len(drawn)} tile" in words
    return Checked(repeats, list(molds.values()))


kitchen = check(12, 8, 8, "stem stripe").molds
check(1, 40, 3, "beads")
many = check(9, 7, 200, "stem stripe beads ribbon").molds
check(301, 200, 8, "stem stripe ribbon")

# A door under a row of openings, and a large wall with windows and a lone tile.
check(9, 5, 4, "ribbon beads", lambda x, y: y > 0 and x != 4)
check(202, 100, 8, "stem stripe", lambda x, y: (x % 50 < 30 or y % 40 < 25) if x < 200 else x - y == 201)

# None of these may dull a wall of 40 by 24. That has up to some 15 repeats by itself, and over 400
# with the reserve's dashes.
for has_tile in [
    lambda x, y: x >= 25 and (x, y) != (64, 23),  # a notch
    lambda x, y: x >= 25 or (x, y) == (0, 0),  # a lone tile before it
    lambda x, y: x < 40 or (x, y) == (64, 23),  # a lone tile after it
    lambda x, y: x >= 25 or y == 3,  # a strip that joins it
    lambda x, y: x < 40 or (x == 50 and y > 0),  # a strip on its own
]:
    assert check(65, 24, 8, "stem stripe", has_tile).repeats <= 20

# Second walls, from the words on those sheets: as they're printed, and turned.
check(20, 6, 8, "stem stripe", shelf=kitchen)
check(301, 200, 8, "stem stripe", shelf=[mold[2:] + mold[:2] for mold in kitchen])
check(30, 20, 200, "stem stripe beads ribbon", shelf=[mold[1:] + mold[:1] for mold in many])

# The lone tile needs the plain mold.
check(4, 2, 2, "stem", lambda x, y: x < 2 or (x, y) == (3, 0), [("blank", "stem", "stem", "blank")])

# One socket needs it too, and one of the kitchen's eight molds makes room.
assert len(check(20, 6, 8, "stem stripe", lambda x, y: (x, y) != (5, 4), kitchen).molds) == 8

# These only lay this wall on its side, in margins as well.
wide = check(12, 8, 8, "stem stripe beads ribbon", seed=3).molds
check(60, 25, 8, "stem stripe beads ribbon", shelf=wide)
check(63, 26, 8, "stem stripe beads ribbon", lambda x, y: 1 < x < 62 and y > 0, wide)
