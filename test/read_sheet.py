#!/usr/bin/env python3
"""Checks sheets from the built program, $PROGRAM, using nothing but what's drawn on them.

It does what the ceramicist does: casts the molds as they're pictured, and sets them by the plan.
A tile is the names of its four edges, clockwise from the top.
"""
import collections
import dataclasses
import os
import re
import subprocess
import xml.etree.ElementTree as ElementTree
from collections.abc import Callable, Sequence

SVG = "{http://www.w3.org/2000/svg}"
MIDDLES = [(0, -50), (50, 0), (0, 50), (-50, 0)]  # clockwise from the top
TOP, RIGHT, BOTTOM, LEFT = range(4)
PLAIN = ("blank",) * 4
ALL_FOUR = "stem stripe beads ribbon"

# Each type of edge, by the colors and widths of its strokes.
EDGES = {
    (): "blank",
    (("#3f7048", "4.5"),): "stem",
    (("#23468f", "15"), ("#f7f1e1", "6")): "stripe",
    (("#d49a2a", "2"),): "beads",
    (("#b8482f", "11"), ("#e3a183", "3")): "ribbon",
}


def numbers_in(pattern, text):
    """The numbers where the pattern has a #. The text may hold nothing else, such as a mirroring."""
    found = re.fullmatch(re.escape(pattern).replace(r"\#", r"([-\d.,e]+)"), text)
    assert found, f"{text!r} isn't like {pattern!r}"
    return [float(number.replace(",", "")) for number in found.groups()]


def points_of(path):
    return [(float(x), float(y)) for x, y in re.findall(r"([-\d.]+),([-\d.]+)", path.get("d"))]


def tile_in(picture):
    """The tile in a picture, going by the strokes that reach the middle of each side."""
    sides = [[] for _ in MIDDLES]
    for path in picture.findall(SVG + "path[@fill='none']"):
        for side, middle in enumerate(MIDDLES):
            if middle in points_of(path):
                sides[side].append((path.get("stroke"), path.get("stroke-width")))
    return tuple(EDGES[tuple(strokes)] for strokes in sides)


def place_and_turn(use):
    """The column and row that a square is drawn at, and its number of quarter turns clockwise."""
    x, y, degrees = numbers_in("translate(# #) rotate(#)", use.get("transform"))
    assert x % 100 == 50 and y % 100 == 50 and degrees % 90 == 0
    return (x // 100, y // 100), int(degrees // 90)


def set_tile(wall, place, tile, quarters):
    assert place not in wall
    wall[place] = tuple(tile[(side - quarters) % 4] for side in range(4))


def read_wall(section, pictures):
    wall = {}
    for use in section[0]:
        place, quarters = place_and_turn(use)
        set_tile(wall, place, pictures[use.get("href")], quarters)
    return wall


def cards_in(section):
    """Each mold's picture, and the three lines under it."""
    return zip(*(section[start::4] for start in range(4)), strict=True)


def read_molds(section, pictures):
    """Each mold's tile and its quantity, by the number that's printed under its picture."""
    molds, quantities = {}, {}
    for use, label, quantity, words in cards_in(section):
        x, y, scale = numbers_in("translate(# #) scale(#)", use.get("transform"))
        assert scale > 0
        for text in (label, quantity):
            assert float(text.get("x")) == x and 0 < float(text.get("y")) - (y + 50 * scale) < 60
        [number] = numbers_in("Mold #", label.text)
        assert number == len(molds) + 1
        molds[number] = pictures[use.get("href")]
        [quantities[number]] = numbers_in("Cast #", quantity.text)
        assert words.text == ",".join(molds[number])
    return molds, quantities


def check_words_are_legible(sheet):
    """Each mold's words are right under its quantity, large enough, and clear of all else."""
    width, _ = numbers_in("0 0 # #", sheet.get("viewBox"))
    section = sheet.findall(SVG + "g")[1]
    left, top = numbers_in("translate(# #)", section.get("transform"))
    heading = sheet.findall(SVG + "text")[-2]
    next_top = float(heading.get("y")) - float(heading.get("font-size")) - top
    boxes = []
    for use, _, quantity, words in cards_in(section):
        x, y, scale = numbers_in("translate(# #) scale(#)", use.get("transform"))
        size, baseline = float(words.get("font-size")), float(words.get("y"))
        assert size >= 16 and words.get("font-family") == "monospace"
        assert float(words.get("x")) == x and words.get("text-anchor") == "middle"
        assert size < baseline - float(quantity.get("y")) < 2 * size
        half = max(50 * scale, 0.32 * size * len(words.text))
        box = x - half, y - 50 * scale, x + half, baseline + size / 2
        assert 0 < left + box[0] and left + box[2] < width and box[3] < next_top
        assert all(other[2] < box[0] or other[3] < box[1] for other in boxes)
        boxes.append(box)


def follow_plan(section, molds):
    """The wall that the plan makes, and how many tiles it takes from each mold."""
    wall, used = {}, collections.Counter()
    squares = section[0]
    for use, label in zip(squares[0::2], squares[1::2], strict=True):
        assert use.get("href") == "#plan-cell"
        place, quarters = place_and_turn(use)
        assert (float(label.get("x")) // 100, float(label.get("y")) // 100) == place
        set_tile(wall, place, molds[int(label.text)], quarters)
        used[int(label.text)] += 1
    return wall, dict(used)


def check_numbers(sheet, columns, rows):
    """The plan's numbers are by their own columns and rows, in even steps, and clear of all else."""
    plan = sheet.findall(SVG + "g")[-1]
    left, top = numbers_in("translate(# #)", plan.get("transform"))
    pitch = 100 * numbers_in("scale(#)", plan[0].get("transform"))[0]
    caption = float(sheet.findall(SVG + "text")[-1].get("y"))
    size = float(plan[-1].get("font-size"))
    digit = 0.64 * size  # in a wide font
    above, beside = [], []
    for label in plan[-1].findall(SVG + "text"):
        x, y, number = float(label.get("x")), float(label.get("y")), int(label.text)
        if y < 0:
            assert x // pitch + 1 == number and top + y - size > caption + 5
            above.append(number)
        else:
            assert y // pitch + 1 == number and digit * len(label.text) - left <= x < 0
            beside.append(number)
    for numbers, count, room in (above, columns, digit * len(str(columns))), (beside, rows, size):
        step = numbers[1] - 1 if len(numbers) > 1 else count
        assert numbers == list(range(1, count + 1, step))
        assert len(numbers) == 1 or step * pitch > room
        assert step == 1 or step * pitch < 4 * room


def check_nothing_is_hidden(sheet):
    """Every square is on the page, and each section is clear of the one above."""
    width, height = numbers_in("0 0 # #", sheet.get("viewBox"))
    bottom = 0
    for section in sheet.findall(SVG + "g"):
        left, top = numbers_in("translate(# #)", section.get("transform"))
        assert left >= 0 and top > bottom
        group = section.find(SVG + "g")
        [scale] = [1] if group is None else numbers_in("scale(#)", group.get("transform"))
        assert scale > 0
        for use in section.iter(SVG + "use"):
            move, rest = use.get("transform").rsplit(" ", 1)
            x, y = numbers_in("translate(# #)", move)
            half = 50 * numbers_in("scale(#)", rest)[0] if group is None else 50
            assert min(x, y) >= half and left + (x + half) * scale <= width
            bottom = max(bottom, top + (y + half) * scale)
    assert bottom <= height


def shaded_places(section):
    """The places that are painted gray, as openings."""
    places = set()
    for path in section.findall(SVG + "path"):
        assert path.get("fill") == "#b9bec4" and path.get("transform") == section[0].get("transform")
        for run in path.get("d").split("Z")[:-1]:
            x, y, width, back = (int(n) // 100 for n in numbers_in("M#,#h#v100H#", run))
            assert back == x
            places |= {(x + step, y) for step in range(width)}
    return places


def read_pictures(sheet):
    """The tile in each mold's picture, by the name that the sheet refers to it by."""
    groups = {"#" + group.get("id"): group for group in sheet.find(SVG + "defs")}
    return {name: tile_in(group) for name, group in groups.items() if name != "#plan-cell"}


def check_mark_is_on_top(sheet):
    """On a square of the plan that isn't turned, the red mark is at the top."""
    mark = points_of(sheet.find(f"{SVG}defs/{SVG}g[@id='plan-cell']/{SVG}path"))
    assert mark and all(y < -abs(x) for x, y in mark)


def check_joints(wall):
    """Touching edges match, and all others are blank."""
    for (x, y), tile in wall.items():
        assert tile[TOP] == wall.get((x, y - 1), PLAIN)[BOTTOM]
        assert tile[RIGHT] == wall.get((x + 1, y), PLAIN)[LEFT]
        assert tile[BOTTOM] == wall.get((x, y + 1), PLAIN)[TOP]
        assert tile[LEFT] == wall.get((x - 1, y), PLAIN)[RIGHT]


def patches_of(wall):
    squares = [[(x, y), (x + 1, y), (x, y + 1), (x + 1, y + 1)] for x, y in wall]
    contents = [tuple(map(wall.get, square)) for square in squares]
    return [tiles for tiles in contents if None not in tiles]


@dataclasses.dataclass
class Case:
    """A wall to ask the program for, and what to expect of it."""

    name: str
    _: dataclasses.KW_ONLY
    columns: int
    rows: int
    has_tile: Callable | None = None  # draws a shape, where there would be a rectangle
    chosen_edges: str = ""
    own_molds: Sequence = ()
    mold_limit: int = 8
    seed: int = 1

    expected_edges: str  # all that the molds have, apart from blank
    expected_mold_count: int | None = None
    most_repeats: int | None = None

    def places(self):
        return {(x, y) for x in range(self.columns) for y in range(self.rows)}

    def openings(self):
        return {place for place in self.places() if self.has_tile and not self.has_tile(*place)}


def write_drawing(case, path):
    with open(path, "w") as file:
        for y in range(case.rows):
            marks = ("#" if case.has_tile(x, y) else "." for x in range(case.columns))
            print("".join(marks), file=file)


def run_program(case):
    """The sheet that the program prints, and what it says on standard error."""
    if case.has_tile:
        write_drawing(case, "shape.txt")
        size = "--shape shape.txt"
    else:
        size = f"--columns {case.columns} --rows {case.rows}"

    uses = " ".join("--use " + ",".join(mold) for mold in case.own_molds)
    options = f"{size} --molds {case.mold_limit} --seed {case.seed} {case.chosen_edges} {uses}"
    ran = subprocess.run([os.environ["PROGRAM"], *options.split()], capture_output=True)
    assert ran.returncode == 0, ran.stderr
    return ElementTree.fromstring(ran.stdout), ran.stderr.decode()


def check_molds(case, molds, said):
    """The molds are within her limit, have the expected edges, and are her own if she gave any."""
    assert len(molds) <= case.mold_limit
    assert case.expected_mold_count is None or len(molds) == case.expected_mold_count
    assert {edge for mold in molds for edge in mold} - {"blank"} == set(case.expected_edges.split())
    if case.own_molds:
        added = [PLAIN] if "added the plain mold" in said else []
        assert set(molds) <= {*case.own_molds, *added}


def check_counts(case, sheet, wall):
    """The captions give the wall's numbers of repeats and tiles, and the repeats are few enough."""
    patches = patches_of(wall)
    repeats = len(patches) - len(set(patches))
    words = "\n".join(text.text for text in sheet.findall(SVG + "text")).replace(",", "")
    assert f"patches: {repeats} of {len(patches)} " in words
    assert f"Cast {len(wall)} tile" in words
    assert case.most_repeats is None or repeats <= case.most_repeats


def check_page(case, sheet):
    """Everything on the sheet can be seen and read."""
    check_nothing_is_hidden(sheet)
    check_numbers(sheet, case.columns, case.rows)
    check_words_are_legible(sheet)
    check_mark_is_on_top(sheet)


def cast_and_set(case, sheet):
    """The molds, and the wall that the plan makes of them, which has to be the one pictured."""
    wall_section, mold_section, plan_section = sheet.findall(SVG + "g")
    pictures = read_pictures(sheet)
    molds, quantities = read_molds(mold_section, pictures)
    assert len(pictures) == len(molds)
    assert list(quantities.values()) == sorted(quantities.values(), reverse=True)

    wall, used = follow_plan(plan_section, molds)
    assert set(wall) == case.places() - case.openings()
    assert shaded_places(wall_section) == shaded_places(plan_section) == case.openings()
    assert used == quantities
    assert wall == read_wall(wall_section, pictures)
    return list(molds.values()), wall


def check(case):
    """Checks the sheet for this case, and returns its molds. A failure names the case."""
    try:
        sheet, said = run_program(case)
        check_page(case, sheet)
        molds, wall = cast_and_set(case, sheet)
        check_molds(case, molds, said)
        check_joints(wall)
        check_counts(case, sheet, wall)
    except Exception as error:
        raise AssertionError(f"the check above failed on {case.name}") from error
    return molds


# Walls from selected molds. Some of those molds lay second walls below.
usual_molds = check(Case(
    "the usual wall",
    columns=12, rows=8, chosen_edges="stem stripe",
    expected_edges="stem stripe",
))
four_edge_molds = check(Case(
    "the usual wall with all four edges",
    columns=12, rows=8, chosen_edges=ALL_FOUR, seed=3,
    expected_edges=ALL_FOUR,
))
many_molds = check(Case(
    "a sheet with many rows of molds",
    columns=9, rows=7, chosen_edges=ALL_FOUR, mold_limit=200,
    expected_edges=ALL_FOUR,
))
check(Case(
    "a single column",
    columns=1, rows=40, chosen_edges="beads", mold_limit=3,
    expected_edges="beads",
))
check(Case(
    "a large wall",
    columns=301, rows=200, chosen_edges="stem stripe ribbon",
    expected_edges="stem stripe ribbon",
))
check(Case(
    "a door under a row of openings",
    columns=9, rows=5, chosen_edges="ribbon beads", mold_limit=4,
    has_tile=lambda x, y: y > 0 and x != 4,
    expected_edges="ribbon beads",
))
check(Case(
    "a large wall with windows and a lone tile",
    columns=202, rows=100, chosen_edges="stem stripe",
    has_tile=lambda x, y: (x % 50 < 30 or y % 40 < 25) if x < 200 else (x, y) == (201, 0),
    expected_edges="stem stripe",
))

# None of these may dull a wall of 40 by 24. That has up to some 15 repeats by itself, and over 400
# with the reserve's dashes.
for feature, has_tile in {
    "a notch": lambda x, y: x >= 25 and (x, y) != (64, 23),
    "a lone tile before it": lambda x, y: x >= 25 or (x, y) == (0, 0),
    "a lone tile after it": lambda x, y: x < 40 or (x, y) == (64, 23),
    "a strip that joins it": lambda x, y: x >= 25 or y == 3,
    "a strip on its own": lambda x, y: x < 40 or (x == 50 and y > 0),
}.items():
    check(Case(
        f"a wall of 40 by 24 with {feature}",
        columns=65, rows=24, has_tile=has_tile, chosen_edges="stem stripe",
        expected_edges="stem stripe", most_repeats=20,
    ))

# Second walls, from the words on those sheets: as they're printed, and turned.
check(Case(
    "a second wall from the usual molds",
    columns=20, rows=6, own_molds=usual_molds,
    expected_edges="stem stripe",
))
check(Case(
    "a large wall from the usual molds, named upside down",
    columns=301, rows=200, own_molds=[mold[2:] + mold[:2] for mold in usual_molds],
    expected_edges="stem stripe",
))
check(Case(
    "a wall from many molds, named on their sides",
    columns=30, rows=20, own_molds=[mold[1:] + mold[:1] for mold in many_molds], mold_limit=200,
    expected_edges=ALL_FOUR,
))
check(Case(
    "a lone tile, which needs the plain mold",
    columns=4, rows=2, own_molds=[("blank", "stem", "stem", "blank")], mold_limit=2,
    has_tile=lambda x, y: x < 2 or (x, y) == (3, 0),
    expected_edges="stem",
))
check(Case(
    "a socket, for which one of the usual molds makes room for the plain one",
    columns=20, rows=6, own_molds=usual_molds,
    has_tile=lambda x, y: (x, y) != (5, 4),
    expected_edges="stem stripe", expected_mold_count=8,
))
check(Case(
    "a wall that's only laid on its side",
    columns=60, rows=25, own_molds=four_edge_molds,
    expected_edges=ALL_FOUR,
))
check(Case(
    "a wall that's only laid on its side, in margins",
    columns=63, rows=26, own_molds=four_edge_molds,
    has_tile=lambda x, y: 1 < x < 62 and y > 0,
    expected_edges=ALL_FOUR,
))
