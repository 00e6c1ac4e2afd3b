#!/usr/bin/env python3
"""Draws the built program's SVG in a browser, and checks that what it holds can be seen.

picture.py checks that the SVG has the right shapes and colors. This goes through them from the top
layer down. Each has to show its color wherever no layer above may cover it. How far each may cover
is fixed here, and not read from the style sheet, so a layer can neither vanish nor spread.
"""
import math
import xml.etree.ElementTree as ElementTree

from drawing import HATCHED, SVG, Labeling, View, box_of, find, kind_of, lightness, numbers, polygons, sides_of
from generators import patches
from geometry import sides
from model import CURVE
from program import run
from samples import LONE_BYTES, named_traces
from screen import SCALE, Screen

DARK, WHITE = "#141927", "#f2f5ff"
SOLID = 0.95  # the least strength of a color that has nothing over it
FONT_SIZES = {"title": 30, "heading": 15, "plain": 13, "note": 11, None: 13}
LABEL_FONT_SIZE = 11


def distance(one, other):
    return math.dist(bytes.fromhex(one[1:]), bytes.fromhex(other[1:]))


def is_dark(color):
    return lightness(color) <= 50


def resembles(seen, color, strength=SOLID):
    """Whether what's seen is near the color. An untouched cell has strength 0, and the color itself 1."""
    return distance(seen, color) <= (1 - strength) * distance(DARK, color)


def along(start, end, step=2):
    """Returns points on the line between the two, about `step` apart."""
    count = math.ceil(math.dist(start, end) / step)
    return [[a + (b - a) * (i + 0.5) / count for a, b in zip(start, end)] for i in range(count)]


class Sheet:
    """The page or an inset, in its own coordinates, and which pixels the layers so far may cover."""

    def __init__(self, screen, box):
        self.screen, self.left, self.top = screen, box[0], box[1]
        self.width, self.height = (box[2] - box[0]) * SCALE, (box[3] - box[1]) * SCALE
        self.covered = [bytearray(self.width) for _ in range(self.height)]

    def cover(self, x0, y0, x1, y1, reach=0):
        """Covers the box between two corners, and `reach` beyond it."""
        left, right = self.pixel_range(x0, x1, reach, self.width)
        for row in self.covered[slice(*self.pixel_range(y0, y1, reach, self.height))]:
            row[left:right] = b"\1" * (right - left)

    @staticmethod
    def pixel_range(one, other, reach, limit):
        low, high = math.floor((min(one, other) - reach) * SCALE), math.ceil((max(one, other) + reach) * SCALE)
        return min(max(low, 0), limit), min(max(high, 0), limit)

    def colors_at(self, points):
        """Returns the colors at those of the points that are on the sheet, and that nothing may cover."""
        return [
            self.screen.color_at(self.left + x, self.top + y)
            for x, y in points
            if 0 <= x * SCALE < self.width and 0 <= y * SCALE < self.height
            if not self.covered[int(y * SCALE)][int(x * SCALE)]
        ]

    def expect(self, what, points, color, strength=SOLID):
        assert not is_dark(color), f"{what} is too dark to see"
        for seen in set(self.colors_at(points)):
            assert resembles(seen, color, strength), f"{what} near {points[0]} is {seen}, and not {color}"


def border(path):
    """Returns points just to each side of the path."""
    points = [point for side in sides_of(path) for point in along(*side)]
    return [(x + offset, y + offset) for x, y in points for offset in (-0.25, 0.25)]


def cover_border(sheet, path, reach):
    for start, end in sides_of(path):
        sheet.cover(*start, *end, reach)


def check_marks(sheet, views):
    """Nothing may cover a mark or its ring, so these are all checked before any is covered."""
    marks = [path for view in views for path in view.paths("mark")]
    for path in marks:
        sheet.expect("a mark", border(path), path.get("stroke"))

    arcs = []
    for ring in [ring for view in views for ring in find(view.group, "circle", "ring")]:
        x, y, radius = numbers(ring, "cx", "cy", "r")
        assert 8 <= radius <= 16 and kind_of(ring.get("stroke")) == "marked"
        points = [(x + radius * math.cos(i / 16), y + radius * math.sin(i / 16)) for i in range(101)]
        sheet.expect("a ring", points, ring.get("stroke"))
        arcs += points

    for path in marks:
        cover_border(sheet, path, reach=1)
    for point in arcs:
        sheet.cover(*point, *point, reach=1.75)


def check_leaders(sheet, leaders, pins):
    for x, y in pins:
        sheet.expect("a pin", [(x + dx, y + dy) for dx in (-1, 1) for dy in (-1, 1)], WHITE, 0.8)
    for leader in leaders:
        sheet.expect("a leader", along(leader[:2], leader[2:]), WHITE, 0.5)

    for pin in pins:
        sheet.cover(*pin, *pin, reach=2)
    for point in [point for leader in leaders for point in along(leader[:2], leader[2:], step=0.5)]:
        sheet.cover(*point, *point, reach=1)


def check_text(sheet, text, size, anchor, color=None):
    """Each letter needs contrast. A label's has to be `color` on something dark, with nothing over it."""
    letters = "".join(text.itertext())
    width = float(text.get("textLength", 0.602 * size * len(letters)))
    x, y = numbers(text, "x", "y")
    left, top, bottom = x - width * {None: 0, "middle": 0.5, "end": 1}[anchor], y - 0.8 * size, y + 0.25 * size
    for at, letter in enumerate(letters):
        start, end = (left + width * edge / len(letters) for edge in (at, at + 1))
        xs, ys = range(int(start * SCALE), int(end * SCALE)), range(int(top * SCALE), int(bottom * SCALE))
        seen = sheet.colors_at((column / SCALE, row / SCALE) for column in xs for row in ys)
        is_whole = len(seen) == len(xs) * len(ys)
        assert is_whole or not color, f"something is over {letters!r} at {letter!r}"
        if letter != " " and is_whole:
            shades = list(map(lightness, set(seen)))
            assert max(shades) - min(shades) >= 60, f"{letters!r} can't be read at {letter!r}"
            if color:
                assert any(resembles(pixel, color, 0.7) for pixel in seen), f"{letters!r} is faint"
                assert any(map(is_dark, seen)), f"{letters!r} has nothing dark behind it"
    return left, top, left + width, bottom


def check_labels(sheet, panel):
    labeling = Labeling(panel)
    check_leaders(sheet, labeling.leaders, labeling.pins)
    for color, texts, plate in labeling.labels:
        boxes = [check_text(sheet, text, LABEL_FONT_SIZE, "middle", color) for text in texts]
        for box in boxes + ([plate] if plate else []):
            sheet.cover(*box, reach=0.5)


def check_outlines(sheet, view):
    for path in view.paths("window"):
        seen = sheet.colors_at(border(path))
        assert len(seen) < 100 or sum(resembles(pixel, WHITE) for pixel in seen) > len(seen) / 3, "a window has no dashes"
    for path in view.paths("window"):
        cover_border(sheet, path, reach=1.5)

    # Neighbors share a border, which has the later one's color.
    for path in reversed(view.paths("region")):
        sheet.expect("an outline", border(path), path.get("stroke"))
        cover_border(sheet, path, reach=1)


def check_hatching(seen):
    """A mirror has stripes, which untouched space hasn't. There has to be enough of it to tell."""
    stripes = [color for color in seen if not is_dark(color)]
    assert all(kind_of(color) == "mirror" for color in stripes), "a mirror has another kind's color"
    assert len(seen) < 100 or len(seen) / 10 < len(stripes) < len(seen) * 0.9, "a mirror isn't hatched"


def check_cells(sheet, view, is_veiled=lambda address: False):
    def points_in(address):
        column, row = CURVE[address]
        x, y = view.left + column * view.zoom, view.top + row * view.zoom
        return [(x + offset, y + offset) for offset in (1, view.zoom / 2, max(view.zoom - 1.5, 1))]

    untouched = set(view.bank_at)
    for path in view.paths("cells"):
        for address in view.addresses(path):
            strength = 0.3 if is_veiled(address) else SOLID
            sheet.expect(f"cell {address:04X}", points_in(address), path.get("fill"), strength)
            untouched.remove(address)
    for path in view.paths(None):
        if path.get("fill") == HATCHED:
            mirror = view.addresses(path)
            untouched -= set(mirror)
            if not is_veiled(mirror[0]):
                check_hatching(sheet.colors_at(point for address in mirror for point in points_in(address)))
    for address in untouched:
        for seen in sheet.colors_at([points_in(address)[1]]):
            assert is_dark(seen), f"untouched cell {address:04X} is {seen}"


def check_inset(screen, group):
    view = View(group.find(SVG + "svg"))
    sheet = Sheet(screen, box_of(view.group))
    width, height = numbers(view.group, "width", "height")
    for start, end in sides([(0, 0), (width, 0), (width, height), (0, height)]):
        sheet.cover(*start, *end, reach=0.5)  # the frame

    check_marks(sheet, [view])
    check_outlines(sheet, view)
    for text in view.group.findall(SVG + "text"):
        sheet.cover(*check_text(sheet, text, int(text.get("font-size")), "middle"), reach=0.5)
    [thread] = find(view.group, "polyline", "thread")
    bends = [list(map(int, point.split(","))) for point in thread.get("points").split()]
    for start, end in zip(bends, bends[1:]):
        assert "#ffffff" not in sheet.colors_at(along(start, end)), "cells don't show through the curve"
        sheet.cover(*start, *end, reach=2.5)

    subject = set(view.addresses_in(list(polygons(view.paths("veil")[0]))[1]))
    check_cells(sheet, view, is_veiled=lambda address: address not in subject)


def check(trace, *options):
    svg = run("map", "-", *options, trace=trace)
    picture, screen = ElementTree.fromstring(svg), Screen(svg)
    page = Sheet(screen, (0, 0, *numbers(picture, "width", "height")))
    panels, insets = [View(group) for group in find(picture, "g", "panel")], find(picture, "g", "inset")

    check_marks(page, panels)
    for panel in panels:
        check_labels(page, panel)
        check_outlines(page, panel)
        check_cells(page, panel)
    for group in insets:
        check_inset(screen, group)

    for group in [picture, *insets, *picture.findall(".//*[@class='labels']")]:
        for text in group.findall(SVG + "text"):
            page.cover(*check_text(page, text, FONT_SIZES[text.get("class")], text.get("text-anchor")), reach=0.5)
    for swatch in find(picture, "rect"):
        if swatch.get("fill") == HATCHED:
            left, top, right, bottom = box_of(swatch)
            check_hatching(page.colors_at(along((left + 2, top + 2), (right - 2, bottom - 2), step=0.5)))
        elif swatch.get("y") and swatch.get("fill") != DARK:
            page.expect("the legend", along(box_of(swatch)[:2], box_of(swatch)[2:]), swatch.get("fill"))


def check_lone_bytes():
    svg = run("map", "-", trace=LONE_BYTES)
    picture, screen = ElementTree.fromstring(svg), Screen(svg)

    def kind_at(x, y):
        return kind_of(screen.color_at(x, y))

    panel = View(find(picture, "g", "panel")[0])
    left, top, _, _ = panel.box_of([0x8000])
    assert kind_at(left - 0.25, top - 0.25) == "code", "8000 has no blue outline"
    assert kind_at(left + 2, top + 2) == "code", "8000 isn't blue"
    left, top, right, bottom = panel.box_of([0x0500])
    assert kind_at(left - 0.75, top - 0.75) == "marked", "0500 has no red outline"
    x, y = (left + right) / 2, (top + bottom) / 2
    assert kind_at(x, y) == "marked", "0500 isn't red"
    assert kind_at(x - 11, y) == kind_at(x + 11, y) == kind_at(x, y + 11) == "marked", "0500 has no ring"

    inset = View(picture.find(f"{SVG}g/{SVG}svg"))
    x, y = numbers(inset.group, "x", "y")
    left, top, _, _ = inset.box_of([0x0500])
    assert kind_at(x + left + 5, y + top + 5) == "marked", "0500 isn't red in its inset"


check_lone_bytes()
traces = named_traces()

# Drawing is slow. Between them, these have every layer, crowded panels, and banks at several zooms.
for name in ["lone bytes", "demo", "noise 0", "layout 0", "sparse 6", "mirrored 0"]:
    print(name, flush=True)
    check(traces[name])

print("marks with no counted access", flush=True)
check(traces["noise 0"], "--from", "4800")

print("a hundred patches", flush=True)
check(patches(100))
