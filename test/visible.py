#!/usr/bin/env python3
"""Draws the built program's SVG in a browser, and checks that what it holds can be seen."""
import xml.etree.ElementTree as ElementTree

from drawing import SVG, View, find, kind_of, numbers
from model import LONE_BYTES, run
from screen import Screen


def check_lone_bytes():
    svg = run("map", "-", trace=LONE_BYTES)
    picture, screen = ElementTree.fromstring(svg), Screen(svg)

    def kind_at(x, y):
        return kind_of(screen.color_at(x, y))

    # On the map, a label's pin covers the middle of a lone cell, so these look at its outline.
    panel = View(find(picture, "g", "panel")[0])
    left, top, _, _ = panel.box_of([0x8000])
    assert kind_at(left - 0.25, top - 0.25) == "code", "8000 isn't blue"
    left, top, right, bottom = panel.box_of([0x0500])
    assert kind_at(left - 0.75, top - 0.75) == "marked", "0500 has no red outline"
    x, y = (left + right) / 2, (top + bottom) / 2
    assert kind_at(x - 11, y) == kind_at(x + 11, y) == kind_at(x, y + 11) == "marked", "0500 has no ring"

    inset = View(picture.find(f"{SVG}g/{SVG}svg"))
    x, y = numbers(inset.group, "x", "y")
    left, top, _, _ = inset.box_of([0x0500])
    assert kind_at(x + left + 5, y + top + 5) == "marked", "0500 isn't red in its inset"


check_lone_bytes()
