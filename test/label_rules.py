"""Checks a panel's labels, for picture.py. A part is a region or a mark."""
from collections import namedtuple
from fractions import Fraction
from itertools import chain, combinations
from math import hypot

from drawing import TITLES, Labeling, find, kind_of, numbers, sides_of
from geometry import cross, grown, meets, overlap
from model import is_within, label

SHORT_TITLES = {**TITLES, "constants": "table", "stack": "stack", "marked": "written+run"}
MAX_LEADERS = 40

# A label that was drawn for a part. `leader` is None if it's inside the part.
Placed = namedtuple("Placed", "part box leader")


def check_labels(panel, model, letters, parts, names_banks):
    labeling = Labeling(panel)
    expected = expected_texts(model, letters, parts, names_banks)
    placed = match_labels(panel, labeling, expected)
    labeled = {each.part for each in placed}
    missed = {texts: part for texts, part in expected.items() if part not in labeled and part.kind != "untouched"}

    check_leader_ends(panel, placed, labeling.pins)
    check_apart(placed)
    check_clear_of_marks(panel, [text for each in labeling.labels for text in each.texts])
    check_missed_are_counted(labeling.notes, placed, missed)
    check_missed_had_no_room(panel, model, letters, placed, missed)


def expected_texts(model, letters, parts, names_banks):
    """Returns each part that may have a label, by the two texts that it would have."""
    expected = {}
    for part in parts:
        bank, span, kind = part
        if kind == "code" and part not in letters and any(is_within(part, mark) for mark in model.marks):
            continue  # The mark's label will do.
        letter = f"{letters[part]} " if part in letters else ""
        prefix = f"{bank} " if names_banks and span[0] in model.window_at else ""
        expected[letter + SHORT_TITLES[kind] + model.of_target(part), prefix + label(span)] = part
    return expected


def match_labels(panel, labeling, expected):
    """Finds each label's own part, and the leader of each that isn't inside that. No leader may be left over."""
    unlabeled, leaders, placed = dict(expected), list(labeling.leaders), []
    for color, (title, addresses), plate in labeling.labels:
        part = unlabeled.pop((title.text, addresses.text))
        assert kind_of(color) == part.kind
        x, y = numbers(title, "x", "y")
        is_inside = panel.address_at(x, y) in part.span
        if part.kind == "untouched":
            assert is_inside
            reach = Fraction(34, 10) * max(len(title.text), len(addresses.text))
            placed.append(Placed(part, (x - reach, y - 11, x + reach, y + 15), None))
        else:
            assert plate
            placed.append(Placed(part, plate, None if is_inside else leaders.pop(0)))
    assert not leaders, "a leader has no label"
    return placed


def plates_of(placed):
    return [each.box for each in placed if each.part.kind != "untouched"]


def with_leaders(placed):
    return [each for each in placed if each.leader]


def check_leader_ends(panel, placed, pins):
    """Checks that each leader runs to its label from a pin on its part, or from the edge if a pin would hide it."""
    starts = []
    for part, plate, leader in with_leaders(placed):
        start, end = leader[:2], leader[2:]
        assert meets(end + end, plate), "the leader misses its label"
        if len(part.span) > 4:
            assert panel.address_at(*start) in part.span, "the leader points elsewhere"
            starts.append(start)
        else:
            cells = [panel.box_of([address]) for address in part.span]
            assert any(meets(start + start, cell) for cell in cells), "the leader points elsewhere"
            assert not any(meets(leader, grown(cell, Fraction(-1, 100))) for cell in cells), "the leader hides a cell"
    assert pins == starts


def check_apart(placed):
    """Checks that there aren't too many leaders, and that no label or leader lies over another."""
    leaders = [each.leader for each in with_leaders(placed)]
    assert len(leaders) <= MAX_LEADERS
    assert not any(overlap(one, other) for one, other in combinations(plates_of(placed), 2)), "two labels overlap"
    assert not any(cross(one, other) for one, other in combinations(leaders, 2)), "two leaders cross"
    for leader in leaders:
        assert not any(meets(leader, box) for _, box, own in placed if own is not leader), "a leader crosses a label"


def check_clear_of_marks(panel, texts):
    """Checks that no mark's outline or ring crosses a label's text. They're 2 and 2.5 pixels thick."""
    sides = [sorted(ends) for path in panel.paths("mark") for ends in sides_of(path)]
    strokes = [grown(start + end, 1) for start, end in sides]
    rings = [numbers(ring, "cx", "cy", "r") for ring in find(panel.group, "circle", "ring")]
    for text in texts:
        middle, baseline = numbers(text, "x", "y")
        reach = 3.4 * len(text.text)
        left, top, right, bottom = box = middle - reach, baseline - 9, middle + reach, baseline + 3
        assert not any(overlap(stroke, box) for stroke in strokes), f"a mark's outline crosses {text.text!r}"
        for x, y, radius in rings:
            distance = hypot(max(left - x, 0, x - right), max(top - y, 0, y - bottom))
            assert distance >= radius + 1.25, f"a ring crosses {text.text!r}"


def check_missed_are_counted(notes, placed, missed):
    assert notes == ([f"{len(missed):,} without a label (see the tooltips)"] if missed else [])
    assert not missed or len(plates_of(placed)) + len(missed) > 3, "a label is missing where there's no crowd"


def check_missed_had_no_room(panel, model, letters, placed, missed):
    """Where there's plenty of room for a label, only 40 others that come first can keep it out."""

    def rank(part):
        return part not in letters, part.kind != "marked", part.kind != "registers", -sum(model.counts_in(*part[:2]))

    beside = [each.part for each in with_leaders(placed)]
    others = {part: panel.box_of(part.span) for part in chain(beside, missed.values())}
    leaders = [each.leader for each in with_leaders(placed)]
    drawn = plates_of(placed) + [(min(x, u), min(y, v), max(x, u), max(y, v)) for x, y, u, v in leaders]
    for texts, part in missed.items():
        if has_plenty_of_room(panel, part, texts, drawn, others):
            assert len(beside) == MAX_LEADERS, f"{texts} has room for a label, and only {len(beside)} are drawn"
            assert max(map(rank, beside)) <= rank(part), "a label went to the wrong region"


def has_plenty_of_room(panel, part, texts, drawn, others):
    """Whether the part is small, and beside it is an empty stretch of the panel, much larger than its label."""
    box, width = others[part], 7 * max(map(len, texts))
    if max(box[2] - box[0], box[3] - box[1]) > 64 or width > 150:
        return False
    left, top, right, bottom = grown(box, 12)
    for xs in [(left, right + width + 120), (left - width - 120, right)]:
        for ys in [(top, bottom + 140), (top - 140, bottom)]:
            room = xs[0], ys[0], xs[1], ys[1]
            if panel.box[0] <= xs[0] + 12 and xs[1] - 12 <= panel.box[2] and panel.box[1] <= ys[0] + 12 and ys[1] - 12 <= panel.box[3]:
                if not any(overlap(room, other) for other in chain(drawn, others.values()) if other is not box):
                    return True
    return False
