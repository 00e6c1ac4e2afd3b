#!/usr/bin/env python3
"""Reads the built program's SVG back into cells, and compares it with a plain reading of the trace."""
import xml.etree.ElementTree as ElementTree
from collections import Counter
from fractions import Fraction
from itertools import combinations, count, groupby

from drawing import SVG, TITLES, View, find, kind_of, lightness, named_run, numbers, polygons
from drawing import text_box, tooltip
from geometry import overlap
from label_rules import check_labels
from model import is_within, label
from samples import samples


def counted(number, noun, ending="s"):
    return f"{number:,} {noun}{'' if number == 1 else ending}"


def described(counts):
    return ", ".join(map(counted, counts, ["read", "write", "fetch"], ["s", "s", "es"]))


def read_legend(picture, model):
    """Checks the legend, and returns the color that it gives each touched byte."""
    shades, row, scale = {}, [], []
    for element in picture:
        if element.tag == SVG + "rect" and element.get("y"):
            row.append(element.get("fill"))
        elif row and element.get("class") == "note":
            scale.append(element.text)
            row = []
        elif row:
            kind = kind_of(row[0])
            assert element.text == TITLES[kind] and all(kind_of(color) == kind for color in row)
            assert all(lightness(a) < lightness(b) for a, b in zip(row, row[1:])), "busier is lighter"
            shades[kind], row = row, []
    assert shades.keys() == TITLES.keys() - ({"registers", "mirror"} - {region.kind for region in model.regions})

    totals = {place: sum(counts.values()) for place, counts in model.counts.items()}
    ratio = next(ratio for ratio in count(2) if ratio**8 > max(totals.values(), default=0))
    least = [ratio**level for level in range(8)]
    assert scale == [f"{n / 1000:.1f}k" if n >= 1000 else str(n) for n in least], scale

    colors = {}
    for place, total in totals.items():
        kind = "marked" if place in model.marked else model.kinds[place]
        colors[place] = shades[kind][sum(total >= n for n in least) - 1]
    return colors


def check_layers(view, model, colors, regions, marks, places):
    """Checks that the view has just these regions, marks and touched bytes."""
    assert Counter(view.regions) == Counter(regions)
    assert [named_run(path) for path in view.paths("mark")] == marks

    # Whatever is on top takes the pointer, so every tooltip needs the counts of what it outlines.
    pointable = view.group.findall(f".//*[{SVG}title]")
    assert set(pointable) == set(view.paths("region") + view.paths("mark"))
    for path in pointable:
        bank, span, kind = named_run(path)
        assert view.addresses(path) == list(span)
        counts = described(model.counts_in(bank, span))
        assert tooltip(path) == f"{bank} {label(span)} {TITLES[kind]}{model.of_target(named_run(path))}: {counts}"

    grounds = [(view.addresses(path), kind_of(path.get("fill"))) for path in view.paths(None)]
    used = [(list(span), kind) for _, span, kind in regions if kind != "untouched"]
    assert [ground for ground in grounds if ground[1] != "untouched"] == used

    painted = [
        ((view.bank_at[address], address), path.get("fill"))
        for path in view.paths("cells")
        for address in view.addresses(path)
    ]
    assert sorted(painted) == sorted((place, colors[place]) for place in places), "a cell is wrong"

    boxes = [view.box_of(mark.span) for mark in marks]
    small = [box for box in boxes if max(box[2] - box[0], box[3] - box[1]) <= 16]
    rings = [numbers(ring, "cx", "cy") for ring in find(view.group, "circle", "ring")]
    assert rings == [[(box[0] + box[2]) // 2, (box[1] + box[3]) // 2] for box in small]

    # Later layers cover earlier ones.
    order = [child.get("class") for child in view.group if child.tag != SVG + "text"]
    on_top = order[len(order) - len(marks) - len(rings) :]
    assert set(on_top) <= {"mark", "ring"}, "something covers a mark"


def check_panel(panel, model, colors, letters, areas, is_main=False):
    shown = {(bank, address) for bank, span in areas for address in span}
    regions = [region for region in model.regions if (region.bank, region.span[0]) in shown]
    marks = [mark for mark in model.marks if (mark.bank, mark.span[0]) in shown]
    check_layers(panel, model, colors, regions, marks, shown & model.counts.keys())
    check_labels(panel, model, letters, regions + marks, names_banks=is_main)

    windows = [list(span) for _, span in areas if span[0] in model.window_at]
    assert [panel.addresses(path) for path in panel.paths("window")] == windows


def expected_insets(model):
    """Returns the letter of each region or mark that NOTES.md gives an inset."""
    tiny = [part for part in model.marks + model.regions if len(part.span) <= 128]
    used = [part for part in tiny if part.kind not in ("untouched", "mirror")]
    accesses = {part: sum(model.counts_in(part.bank, part.span)) for part in used}
    accesses = {part: number for part, number in accesses.items() if number}
    ranked = sorted(accesses, key=lambda part: (-accesses[part], model.areas.index(model.area_of(part))))

    chosen = [part for part in ranked if part.kind == "marked"][:3]
    everything = sum(model.totals())
    for part in ranked:
        touched = sum((part.bank, address) in model.counts for address in part.span)
        is_busy = Fraction(accesses[part], touched) >= Fraction(everything, len(model.counts))
        if is_busy and not any(other.kind == "marked" and is_within(part, other) for other in chosen):
            chosen.append(part)
    return dict(zip(sorted(chosen[:6], key=lambda part: part.span[0]), "ABCDEF"))


def check_inset(group, model, colors, main, subject, letter):
    """Returns the inset's box on the page."""
    bank, span, kind = subject
    counts = model.counts_in(bank, span)
    assert ["".join(text.itertext()) for text in group.findall(SVG + "text")] == [
        f"{letter} {TITLES[kind]}",
        f"{bank} {label(span)}, {counted(len(span), 'byte')}",
        "R {:,} · W {:,} · X {:,}".format(*counts),
    ]
    assert kind_of(group.find(f"{SVG}text/{SVG}tspan").get("fill")) == kind

    view = View(group.find(SVG + "svg"))
    x, y, width, height = numbers(view.group, "x", "y", "width", "height")
    frame = (0, 0, width, height)
    visible = set(view.addresses_in([(0, 0), (width, 0), (width, height), (0, height)]))
    assert view.zoom >= 10 and visible >= set(span), "the inset enlarges all of its subject"
    assert list(span) == sorted(view.addresses_in(list(polygons(view.paths("veil")[0]))[1]))

    # Every cell shows a byte: the subject's own bank in its window, and the main map's elsewhere.
    own = model.area_of(subject)
    areas = [own if area.span == own.span else area for area in main]
    assert visible <= view.bank_at.keys(), "a cell is dark, and may not be untouched"
    regions, marks = (
        [part for part in runs if model.area_of(part) in areas and overlap(view.box_of(part.span), frame)]
        for runs in (model.regions, model.marks)
    )
    places = {(area.bank, address) for area in areas for address in visible if address in area.span}
    places &= model.counts.keys()
    check_layers(view, model, colors, regions, marks, places)

    texts = view.group.findall(SVG + "text")
    digits = [(view.address_at(*numbers(text, "x", "y")), text.text) for text in texts]
    numbered = [address for address in span if (bank, address) in places and view.zoom >= 20]
    assert digits == [(address, f"{address % 256:02X}") for address in numbered]
    return x, y, x + width, y + height


def check(sample):
    model = sample.model
    title = "A game " * (len(sample.trace) % 30)
    picture = ElementTree.fromstring(sample.run("map", "--title", title))
    assert (find(picture, "text", "title")[0].text or "") == title
    colors, letters = read_legend(picture, model), expected_insets(model)
    totals, idle = model.totals(), len(model.marked - model.counts.keys())
    start = f"From line {model.first_line:,}: " if model.first_line > 1 else ""
    end = f"; {counted(idle, 'other byte')} did so before that line" if idle else ""
    assert find(picture, "text")[0].text == (
        f"{start}{counted(sum(totals), 'access', 'es')} ({described(totals)})"
        f" to {counted(len(model.counts), 'byte')},"
        f" of which {len(model.marked) - idle:,} ran after being written{end}"
    )

    # The main map has each window's busiest bank, and the lowest if there's a tie.
    main = [
        max(rivals, key=lambda area: sum(model.counts_in(*area)))
        for _, rivals in groupby(model.areas, lambda area: area.span)
    ]
    others = [area for area in model.areas if area not in main]
    panels = [View(group) for group in find(picture, "g", "panel")]
    assert len(panels) == 1 + len(others)
    assert len(panels[0].bank_at) == 0x10000, "the main map lacks an address"
    check_panel(panels[0], model, colors, letters, main, is_main=True)

    children = list(picture)
    for panel, area in zip(panels[1:], others):
        check_panel(panel, model, colors, letters, [area])
        at = children.index(panel.group)
        caption = [f"{area.bank} at {label(area.span)}", described(model.counts_in(*area))]
        assert [text.text for text in children[at - 2 : at]] == caption

    insets = find(picture, "g", "inset")
    assert len(insets) == len(letters)
    boxes = [check_inset(group, model, colors, main, *item) for group, item in zip(insets, letters.items())]

    # A panel that's off the page or under another would hide its marks, and text couldn't be read.
    width, height = numbers(picture, "width", "height")
    boxes += [panel.box for panel in panels]
    style = picture.find(SVG + "style").text
    boxes += [text_box(text, style) for group in [picture, *insets] for text in group.findall(SVG + "text")]
    assert all(0 <= box[0] and 0 <= box[1] and box[2] <= width and box[3] <= height for box in boxes)
    assert not any(overlap(one, other) for one, other in combinations(boxes, 2))


if __name__ == "__main__":
    for sample in samples():
        check(sample)
