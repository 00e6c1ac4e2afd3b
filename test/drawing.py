"""Reads the shapes and colors of the program's SVG back into addresses and kinds."""
import colorsys
import re
from collections import namedtuple

from geometry import sides
from model import ADDRESS_AT, CURVE, Run

SVG = "{http://www.w3.org/2000/svg}"

TITLES = {
    "code": "code",
    "constants": "constant table",
    "variables": "variables",
    "stack": "stack-like",
    "registers": "registers",
    "mirror": "mirror",
    "untouched": "untouched",
    "marked": "written, then executed",
}

# README.md's blue, green, amber, violet, lime, teal, dark gray and red, in degrees.
HUES = {
    "code": range(190, 214),
    "constants": range(130, 170),
    "variables": range(25, 50),
    "stack": range(260, 300),
    "registers": range(55, 75),
    "mirror": range(175, 190),
    "untouched": range(216, 230),
    "marked": range(340, 360),
}

HATCHED = "url(#mirror)"


def kind_of(color):
    if color == HATCHED:
        return "mirror"
    hue = round(360 * colorsys.rgb_to_hsv(*bytes.fromhex(color[1:]))[0])
    return next((kind for kind, hues in HUES.items() if hue in hues), None)


def lightness(color):
    red, green, blue = bytes.fromhex(color[1:])
    return 0.21 * red + 0.72 * green + 0.07 * blue


def find(group, tag, name=None):
    """Returns the group's children that have this tag and this class, or no class."""
    return [child for child in group.findall(SVG + tag) if child.get("class") == name]


def numbers(element, *names):
    return [int(element.get(name)) for name in names]


def box_of(rect):
    x, y, width, height = numbers(rect, "x", "y", "width", "height")
    return x, y, x + width, y + height


def text_box(text, style):
    """Returns the box of a line of text, in a font whose letters are 0.6 of its size wide."""
    rule = "\\." + text.get("class") if text.get("class") else "svg"
    size = int(re.search(rf"^{rule} {{.*font-size: (\d+)px", style, re.MULTILINE)[1])
    natural = 0.6 * size * len("".join(text.itertext()))
    width = int(text.get("textLength", natural))
    assert width <= natural + size, "text is stretched"
    x, y = numbers(text, "x", "y")
    x -= width * {None: 0, "middle": 0.5, "end": 1}[text.get("text-anchor")]
    return x, y - size, x + width, y


def span_of(text):
    return range(int(text[:4], 16), int(text[-4:], 16) + 1)


def tooltip(path):
    return path.find(SVG + "title").text


def named_run(path):
    """What an outline says that it is, by its tooltip and its color."""
    bank, span = tooltip(path).split()[:2]
    return Run(bank, span_of(span), kind_of(path.get("stroke")))


def polygons(path):
    for shape in path.get("d").split("Z")[:-1]:
        corners = [tuple(map(int, re.match(r"M(-?\d+) (-?\d+)", shape).groups()))]
        for letter, number in re.findall(r"([HV])(-?\d+)", shape):
            x, y = corners[-1]
            corners.append((int(number), y) if letter == "H" else (x, int(number)))
        yield corners


def sides_of(path):
    return [side for corners in polygons(path) for side in sides(corners)]


# `texts` are the elements for the title and the addresses. `plate` is the box behind them, if any.
Label = namedtuple("Label", "color texts plate")


def read_label(group):
    [plate] = [box_of(rect) for rect in find(group, "rect", "plate")] or [None]
    return Label(group.get("fill"), group.findall(SVG + "text"), plate)


class Labeling:
    """A panel's labels, leaders and pins, each in the order that they're drawn, and any note below it."""

    def __init__(self, panel):
        [group] = find(panel.group, "g", "labels")
        self.labels = [read_label(label) for label in find(group, "g")]
        self.leaders = [list(map(int, re.findall(r"\d+", path.get("d")))) for path in find(group, "path", "leader")]
        self.pins = [numbers(pin, "cx", "cy") for pin in find(group, "circle", "pin")]
        self.notes = [text.text for text in find(group, "text", "note")]


class View:
    """Where the cells are, worked out from the outlines of the group's regions."""

    def __init__(self, group):
        self.group = group
        self.regions = [named_run(path) for path in self.paths("region")]
        columns, rows = zip(*(CURVE[address] for region in self.regions for address in region.span))
        xs, ys = zip(*(corner for path in self.paths("region") for corner in next(polygons(path))))
        self.zoom = (max(xs) - min(xs)) // (max(columns) + 1 - min(columns))
        self.left, self.top = min(xs) - min(columns) * self.zoom, min(ys) - min(rows) * self.zoom
        self.box = (min(xs), min(ys), max(xs), max(ys))

        # The tooltips say which bank the group claims to show at each address.
        self.bank_at = {address: bank for bank, span, _ in self.regions for address in span}
        assert len(self.bank_at) == len(columns), "regions overlap"

    def paths(self, name):
        return find(self.group, "path", name)

    def cell_at(self, x, y):
        return (x - self.left) // self.zoom, (y - self.top) // self.zoom

    def address_at(self, x, y):
        return ADDRESS_AT.get(self.cell_at(x, y), -1)

    def addresses_in(self, corners):
        assert all((x - self.left) % self.zoom == (y - self.top) % self.zoom == 0 for x, y in corners)
        corners, crossings = [self.cell_at(x, y) for x, y in corners], {}
        for (x, y), (_, next_y) in sides(corners):
            for row in range(min(y, next_y), max(y, next_y)):
                crossings.setdefault(row, []).append(x)
        for row, xs in crossings.items():
            xs.sort()
            for start, end in zip(xs[::2], xs[1::2]):
                yield from (ADDRESS_AT[x, row] for x in range(start, end))

    def addresses(self, path):
        return sorted(address for corners in polygons(path) for address in self.addresses_in(corners))

    def box_of(self, span):
        """Returns the left, top, right and bottom of the span, in pixels."""
        columns, rows = zip(*(CURVE[address] for address in span))
        xs = [self.left + self.zoom * column for column in (min(columns), max(columns) + 1)]
        ys = [self.top + self.zoom * row for row in (min(rows), max(rows) + 1)]
        return xs[0], ys[0], xs[1], ys[1]
