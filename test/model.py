"""A plain reading of a trace, from README.md and NOTES.md."""
from collections import Counter, defaultdict, namedtuple
from itertools import cycle, groupby

# A span is a range of addresses, and a place is a bank's name and an address.
Area = namedtuple("Area", "bank span")
Run = namedtuple("Run", "bank span kind")

MAX_GAP = {"code": 127, "constants": 127, "variables": 15, "stack": 15, "registers": 15}


def hilbert_curve():
    """Follows the curve's L-system, which has nothing in common with the program's arithmetic."""
    word = "A"
    for _ in range(8):
        word = word.translate({ord("A"): "+BF-AFA-FB+", ord("B"): "-AF+BFB+FA-"})
    cells, dx, dy = [(0, 0)], 1, 0
    for letter in word:
        if letter == "+":
            dx, dy = -dy, dx
        elif letter == "-":
            dx, dy = dy, -dx
        elif letter == "F":
            cells.append((cells[-1][0] + dx, cells[-1][1] + dy))
    return cells


CURVE = hilbert_curve()
ADDRESS_AT = {cell: address for address, cell in enumerate(CURVE)}


def label(span):
    return f"{span[0]:04X}" if len(span) == 1 else f"{span[0]:04X}-{span[-1]:04X}"


def is_within(part, other):
    return part.bank == other.bank and part.span[0] in other.span and part.span[-1] in other.span


def runs_of(span, key):
    """Splits the span wherever the key changes."""
    for value, group in groupby(span, key):
        addresses = list(group)
        yield value, range(addresses[0], addresses[-1] + 1)


class Model:
    def __init__(self, trace, first_line, stacks):
        """`stacks` has the places that are to count as stack-like, if they were written."""
        self.first_line, self.stacks = first_line, stacks
        self.window_at, self.counts, self.marked = {}, defaultdict(Counter), set()
        self.range_at = {}  # Each declared address has its line's word, and the range.
        self.target_of = {}  # by the mirror's span
        self.read(trace)
        self.counts = dict(self.counts)

        self.areas, self.kinds, self.regions, self.marks = list(self.find_areas()), {}, [], []
        for bank, span in self.areas:
            kinds = {}
            for piece in self.pieces_of(span):
                kinds.update(self.kinds_in(bank, piece))
            self.kinds.update({(bank, address): kind for address, kind in kinds.items()})
            self.regions += [Run(bank, part, kind) for kind, part in self.regions_in(kinds, span)]
            parts = runs_of(span, lambda address: (bank, address) in self.marked)
            self.marks += [Run(bank, part, "marked") for is_marked, part in parts if is_marked]

    def read(self, trace):
        selected, reached, written = {}, {}, set()
        for number, line in enumerate(trace.splitlines(), 1):
            word, *rest = line.split()
            if word == "window":
                span = range(int(rest[1], 16), int(rest[2], 16) + 1)
                self.window_at.update(dict.fromkeys(span, rest[0]))
            elif word == "bank":
                selected[rest[0]] = ":".join(rest)
            elif word in ("rom", "io", "stack", "mirror"):
                span = range(int(rest[0], 16), int(rest[1], 16) + 1)
                self.range_at.update(dict.fromkeys(span, (word, span)))
                if word == "mirror":
                    self.target_of[span] = range(int(rest[3], 16), int(rest[4], 16) + 1)
                    reached.update(zip(span, cycle(self.target_of[span])))
            elif word != "#":
                address = int(rest[0], 16)
                address = reached.get(address, address)
                window = self.window_at.get(address)
                place = (selected[window] if window else "fixed", address)
                if number >= self.first_line:
                    self.counts[place][word] += 1
                if word == "W":
                    written.add(place)
                if word == "X" and place in written and self.role_at(address) != "rom":
                    self.marked.add(place)

    def role_at(self, address):
        return self.range_at.get(address, [None])[0]

    def pieces_of(self, span):
        """Cuts the span at the edges of the declared ranges."""
        return [piece for _, piece in runs_of(span, self.range_at.get)]

    def regions_in(self, kinds, span):
        for piece in self.pieces_of(span):
            if piece in self.target_of:
                yield "mirror", piece
                continue
            yield from regions_of({address: kinds[address] for address in piece if address in kinds}, piece)

    def find_areas(self):
        banks = {bank for bank, _ in self.counts.keys() | self.marked}
        for window, span in runs_of(range(0x10000), self.window_at.get):
            own = [bank for bank in banks if window and bank.startswith(window + ":")]
            for bank in sorted(own, key=lambda bank: int(bank.split(":")[1])) or [window or "fixed"]:
                yield Area(bank, span)

    def kinds_in(self, bank, span):
        """Returns the kind of each touched address."""
        kinds = {}
        for address in span:
            if counts := self.counts.get((bank, address)):
                written = "stack" if (bank, address) in self.stacks else "variables"
                kinds[address] = "code" if counts["X"] else {
                    "rom": "constants" if counts["R"] else "registers",
                    "io": "registers",
                    "stack": "stack",
                    None: written if counts["W"] else "constants",
                }[self.role_at(address)]

        others = [address for address, kind in kinds.items() if kind != "constants"]
        for low, high in zip(others, others[1:]):
            if kinds[low] == kinds[high] == "variables" and high - low - 1 <= 15:
                kinds.update({field: "variables" for field in range(low, high) if field in kinds})
        return kinds

    def area_of(self, part):
        return next(area for area in self.areas if area.bank == part.bank and part.span[0] in area.span)

    def of_target(self, part):
        """Returns what a mirror adds to the name of its kind."""
        return f" of {label(self.target_of[part.span])}" if part.kind == "mirror" else ""

    def counts_in(self, bank, span):
        """Returns the reads, writes and fetches."""
        found = [self.counts[bank, address] for address in span if (bank, address) in self.counts]
        return [sum(counts[letter] for counts in found) for letter in "RWX"]

    def totals(self):
        return [sum(counts[letter] for counts in self.counts.values()) for letter in "RWX"]


def regions_of(kinds, span):
    filled, touched = dict(kinds), list(kinds)
    for low, high in zip(touched, touched[1:]):
        if kinds[low] == kinds[high] and high - low - 1 <= MAX_GAP[kinds[low]]:
            filled.update(dict.fromkeys(range(low, high), kinds[low]))
    return runs_of(span, lambda address: filled.get(address, "untouched"))
