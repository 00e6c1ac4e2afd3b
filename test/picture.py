#!/usr/bin/env python3
"""Reads the built program's SVG back into cells, and compares it with a plain reading of the trace."""
import colorsys
import re
import xml.etree.ElementTree as ElementTree

from model import ADDRESS_AT, CURVE, run, samples

SVG = "{http://www.w3.org/2000/svg}"


def polygons(path):
    for shape in path.get("d").split("Z")[:-1]:
        corners = [tuple(map(int, re.match(r"M(\d+) (\d+)", shape).groups()))]
        for letter, number in re.findall(r"([HV])(\d+)", shape):
            x, y = corners[-1]
            corners.append((int(number), y) if letter == "H" else (x, int(number)))
        yield corners


class Panel:
    def __init__(self, group):
        self.group = group

        # The regions' tooltips say which bank the panel claims to show at each address.
        self.bank_at, corners = {}, []
        for path in self.paths("region"):
            bank, span = self.tooltip(path)
            assert not any(address in self.bank_at for address in span), "regions overlap"
            self.bank_at.update(dict.fromkeys(span, bank))
            corners += next(polygons(path))

        columns, rows = zip(*(CURVE[address] for address in self.bank_at))
        xs, ys = zip(*corners)
        self.zoom = (max(xs) - min(xs)) // (max(columns) + 1 - min(columns))
        self.left, self.top = min(xs) - min(columns) * self.zoom, min(ys) - min(rows) * self.zoom

    def paths(self, name):
        return self.group.findall(f"{SVG}path[@class='{name}']")

    def tooltip(self, path):
        bank, span = path.find(SVG + "title").text.split()[:2]
        return bank, range(int(span[:4], 16), int(span[-4:], 16) + 1)

    def places(self, path):
        for corners in polygons(path):
            corners = [((x - self.left) // self.zoom, (y - self.top) // self.zoom) for x, y in corners]
            crossings = {}
            for (x, y), (_, next_y) in zip(corners, corners[1:] + corners[:1]):
                for row in range(min(y, next_y), max(y, next_y)):
                    crossings.setdefault(row, []).append(x)
            for row, xs in crossings.items():
                xs.sort()
                for start, end in zip(xs[::2], xs[1::2]):
                    for x in range(start, end):
                        yield self.bank_at[ADDRESS_AT[x, row]], ADDRESS_AT[x, row]


def is_red(fill):
    hue = colorsys.rgb_to_hsv(*bytes.fromhex(fill[1:]))[0]
    return hue > 0.93 or hue < 0.02


def check(trace, model):
    counts, marked = model.counts, model.marked
    picture = ElementTree.fromstring(run("map", "-", trace=trace))
    panels = [Panel(group) for group in picture.findall(f"{SVG}g[@class='panel']")]
    assert len(panels[0].bank_at) == 0x10000, "the main map lacks an address"

    painted, red, outlined = [], [], []
    for panel in panels:
        for path in panel.paths("region"):
            assert sorted(address for _, address in panel.places(path)) == list(panel.tooltip(path)[1])
        for path in panel.paths("cells"):
            painted += panel.places(path)
            if is_red(path.get("fill")):
                red += panel.places(path)
        for path in panel.paths("mark"):
            outlined += panel.places(path)
    assert sorted(painted) == sorted(counts), "each touched byte is painted once, in its own bank"
    assert sorted(red) == sorted(outlined) == sorted(marked), "just the right bytes are marked"


for trace, model in samples():
    check(trace, model)
