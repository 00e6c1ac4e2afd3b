"""Boxes, lines and polygons. A box is its left, top, right and bottom, and a line is its two ends' x and y."""
from fractions import Fraction


def sides(corners):
    return zip(corners, corners[1:] + corners[:1])


def overlap(one, other):
    return one[0] < other[2] and other[0] < one[2] and one[1] < other[3] and other[1] < one[3]


def grown(box, margin):
    return box[0] - margin, box[1] - margin, box[2] + margin, box[3] + margin


def meets(line, box):
    """Whether any of the line is left when it's clipped to the box, which includes its border."""
    first, last = 0, 1
    for start, end, low, high in (line[0::2] + list(box[0::2]), line[1::2] + list(box[1::2])):
        if start != end:
            enters, leaves = sorted(Fraction(edge - start, end - start) for edge in (low, high))
            first, last = max(first, enters), min(last, leaves)
        elif not low <= start <= high:
            return False
    return first <= last


def cross(one, other):
    """Whether two lines have a point in common, by solving for how far along each it would be."""
    (x, y, to_x, to_y), (u, v, to_u, to_v) = one, other
    determinant = (to_x - x) * (to_v - v) - (to_y - y) * (to_u - u)
    if determinant == 0:
        ends = [(one, other[:2]), (one, other[2:]), (other, one[:2])]
        return any(meets(line, end + end) for line, end in ends)
    along_one = Fraction((u - x) * (to_v - v) - (v - y) * (to_u - u), determinant)
    along_other = Fraction((u - x) * (to_y - y) - (v - y) * (to_x - x), determinant)
    return 0 <= along_one <= 1 and 0 <= along_other <= 1
