#!/usr/bin/env python3
"""Reads the built program's SVG back into cells, and compares it with a plain reading of the trace."""
import colorsys
import os
import random
import re
import subprocess
import xml.etree.ElementTree as ElementTree

SVG = "{http://www.w3.org/2000/svg}"


def run(*arguments, trace=None):
    command = [os.environ["PROGRAM"], *arguments]
    return subprocess.run(command, input=trace, stdout=subprocess.PIPE, text=True, check=True).stdout


def hilbert_curve():
    """Follows the curve's L-system, which has nothing in common with the program's arithmetic."""
    word = "A"
    for _ in range(8):
        word = word.translate({ord("A"): "+BF-AFA-FB+", ord("B"): "-AF+BFB+FA-"})
    cells, dx, dy = [(0, 0)], 1, 0
    for letter in word:
        if letter == "+":
            dx, dy = -dy, dx
        elif letter == "-":
            dx, dy = dy, -dx
        elif letter == "F":
            cells.append((cells[-1][0] + dx, cells[-1][1] + dy))
    return cells


CURVE = hilbert_curve()
ADDRESS_AT = {cell: address for address, cell in enumerate(CURVE)}


def read_trace(trace):
    """Returns the count of each (bank, address), and those that were written and later executed."""
    window_at, selected, counts, written, marked = {}, {}, {}, set(), set()
    for line in trace.splitlines():
        word, *rest = line.split()
        if word == "window":
            window_at.update(dict.fromkeys(range(int(rest[1], 16), int(rest[2], 16) + 1), rest[0]))
        elif word == "bank":
            selected[rest[0]] = ":".join(rest)
        elif word != "#":
            address = int(rest[0], 16)
            place = (selected[window_at[address]] if address in window_at else "fixed", address)
            counts[place] = counts.get(place, 0) + 1
            if word == "W":
                written.add(place)
            if word == "X" and place in written:
                marked.add(place)
    return counts, marked


def polygons(path):
    for shape in path.get("d").split("Z")[:-1]:
        corners = [tuple(map(int, re.match(r"M(\d+) (\d+)", shape).groups()))]
        for letter, number in re.findall(r"([HV])(\d+)", shape):
            x, y = corners[-1]
            corners.append((int(number), y) if letter == "H" else (x, int(number)))
        yield corners


class Panel:
    def __init__(self, group):
        self.group = group

        # The regions' tooltips say which bank the panel claims to show at each address.
        self.bank_at, corners = {}, []
        for path in self.paths("region"):
            bank, span = self.tooltip(path)
            assert not any(address in self.bank_at for address in span), "regions overlap"
            self.bank_at.update(dict.fromkeys(span, bank))
            corners += next(polygons(path))

        columns, rows = zip(*(CURVE[address] for address in self.bank_at))
        xs, ys = zip(*corners)
        self.zoom = (max(xs) - min(xs)) // (max(columns) + 1 - min(columns))
        self.left, self.top = min(xs) - min(columns) * self.zoom, min(ys) - min(rows) * self.zoom

    def paths(self, name):
        return self.group.findall(f"{SVG}path[@class='{name}']")

    def tooltip(self, path):
        bank, span = path.find(SVG + "title").text.split()[:2]
        return bank, range(int(span[:4], 16), int(span[-4:], 16) + 1)

    def places(self, path):
        for corners in polygons(path):
            corners = [((x - self.left) // self.zoom, (y - self.top) // self.zoom) for x, y in corners]
            crossings = {}
            for (x, y), (_, next_y) in zip(corners, corners[1:] + corners[:1]):
                for row in range(min(y, next_y), max(y, next_y)):
                    crossings.setdefault(row, []).append(x)
            for row, xs in crossings.items():
                xs.sort()
                for start, end in zip(xs[::2], xs[1::2]):
                    for x in range(start, end):
                        yield self.bank_at[ADDRESS_AT[x, row]], ADDRESS_AT[x, row]


def is_red(fill):
    hue = colorsys.rgb_to_hsv(*bytes.fromhex(fill[1:]))[0]
    return hue > 0.93 or hue < 0.02


def check(trace):
    counts, marked = read_trace(trace)
    picture = ElementTree.fromstring(run("map", "-", trace=trace))
    panels = [Panel(group) for group in picture.findall(f"{SVG}g[@class='panel']")]
    assert len(panels[0].bank_at) == 0x10000, "the main map lacks an address"

    painted, red, outlined = [], [], []
    for panel in panels:
        for path in panel.paths("region"):
            assert sorted(address for _, address in panel.places(path)) == list(panel.tooltip(path)[1])
        for path in panel.paths("cells"):
            painted += panel.places(path)
            if is_red(path.get("fill")):
                red += panel.places(path)
        for path in panel.paths("mark"):
            outlined += panel.places(path)
    assert sorted(painted) == sorted(counts), "each touched byte is painted once, in its own bank"
    assert sorted(red) == sorted(outlined) == sorted(marked), "just the right bytes are marked"

    listed = []
    for row in run("cells", "-", trace=trace).splitlines()[1:]:
        bank, digits, x, y, _, reads, writes, fetches, is_marked = row.split(",")
        place = (bank, int(digits, 16))
        assert CURVE[place[1]] == (int(x), int(y)) and (is_marked == "true") == (place in marked)
        listed.append((place, int(reads) + int(writes) + int(fetches)))
    assert sorted(listed) == sorted(counts.items())


def noise(seed):
    """Random accesses around windows whose edges aren't aligned to anything."""
    rng = random.Random(seed)
    edges = sorted(rng.sample(range(0x10000), 4))
    lines = [f"window a {edges[0]:X} {edges[1]:X}", f"window b {edges[2]:X} {edges[3]:X}"]
    lines += ["bank a 0", "bank b 0"]
    for _ in range(5000):
        if rng.random() < 0.01:
            lines.append(f"bank {rng.choice('ab')} {rng.randrange(3)}")
        address = (rng.choice(edges + [0]) + rng.randrange(-150, 150)) % 0x10000
        lines.append(f"{rng.choice('RWX')} {address:X}")
    return "\n".join(lines)


check("")
check(run("demo"))
for seed in range(5):
    check(noise(seed))
