#!/usr/bin/env python3
"""Points at the built program's SVG in a browser, and checks which tooltip it shows."""
import xml.etree.ElementTree as ElementTree

from drawing import View, find
from model import patches, run
from screen import tooltips_at


def middle(view, address):
    left, top, right, bottom = view.box_of([address])
    return (left + right) / 2, (top + bottom) / 2


def check_patches(count):
    svg = run("map", "-", trace=patches(count))
    panel = View(find(ElementTree.fromstring(svg), "g", "panel")[0])
    marked = range(0x4001, 0x4000 + 5 * count, 5)
    for address, seen in zip(marked, tooltips_at(svg, [middle(panel, address) for address in marked]), strict=True):
        assert seen == f"fixed {address:04X} written, then executed: 0 reads, 1 write, 1 fetch", f"{address:04X} shows {seen}"


check_patches(40)
check_patches(100)
