#!/usr/bin/env python3
"""Points at the built program's SVG in a browser, and checks which tooltip it shows."""
import xml.etree.ElementTree as ElementTree

from drawing import SVG, View, find, named_run, numbers, polygons, tooltip
from generators import crowd, patches
from program import run
from screen import tooltips_at


def middle(view, address):
    left, top, right, bottom = view.box_of([address])
    return (left + right) / 2, (top + bottom) / 2


def check_patches(count):
    svg = run("map", "-", trace=patches(count))
    panel = View(find(ElementTree.fromstring(svg), "g", "panel")[0])
    marked = range(0x4001, 0x4000 + 5 * count, 5)
    for address, seen in zip(marked, tooltips_at(svg, [middle(panel, address) for address in marked]), strict=True):
        assert seen == f"fixed {address:04X} written, then executed: 0 reads, 1 write, 1 fetch", f"{address:04X} shows {seen}"


def expected_in(view):
    """Returns the tooltip for each address: its mark's, or else its region's. picture.py checks their words."""
    return {address: tooltip(path) for path in view.paths("region") + view.paths("mark") for address in named_run(path).span}


def check(trace):
    """Points at the middle of each cell of the insets, each marked one, and some near the marks and the windows' edges."""
    svg = run("map", "-", trace=trace)
    picture, expected = ElementTree.fromstring(svg), {}
    for panel in map(View, find(picture, "g", "panel")):
        tooltips = expected_in(panel)
        marked = {address for path in panel.paths("mark") for address in named_run(path).span}
        corners = [corner for path in panel.paths("mark") + panel.paths("window") for corner in next(polygons(path))]
        near = {panel.address_at(x + dx, y + dy) for x, y in corners for dx in (-10, -1, 1, 10) for dy in (-10, -1, 1, 10)}
        expected.update({middle(panel, address): tooltips[address] for address in marked | (near & tooltips.keys())})

    for inset in (View(group.find(SVG + "svg")) for group in find(picture, "g", "inset")):
        tooltips = expected_in(inset)
        left, top, width, height = numbers(inset.group, "x", "y", "width", "height")
        for address in inset.addresses_in([(0, 0), (width, 0), (width, height), (0, height)]):
            x, y = middle(inset, address)
            expected[left + x, top + y] = tooltips[address]

    points = sorted(expected, key=lambda point: (point[0] // 256, point[1] // 256))
    for point, seen in zip(points, tooltips_at(svg, points), strict=True):
        assert seen == expected[point], f"{point} shows {seen}, and not {expected[point]}"


check_patches(40)
check_patches(100)
for seed in range(5):
    print("crowd", seed, flush=True)
    check(crowd(seed))
