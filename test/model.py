"""A plain reading of a trace, from README.md and NOTES.md, and the traces that the scripts try."""
import os
import random
import subprocess
from collections import Counter, defaultdict, namedtuple
from itertools import cycle, groupby

# A span is a range of addresses, and a place is a bank's name and an address.
Area = namedtuple("Area", "bank span")
Run = namedtuple("Run", "bank span kind")

MAX_GAP = {"code": 127, "constants": 127, "variables": 15, "stack": 15, "registers": 15}

LONE_BYTES = "W 0500\nX 0500\nX 8000\n"


def run(*arguments, trace=None):
    command = [os.environ["PROGRAM"], *arguments]
    return subprocess.run(command, input=trace, stdout=subprocess.PIPE, text=True, check=True).stdout


def hilbert_curve():
    """Follows the curve's L-system, which has nothing in common with the program's arithmetic."""
    word = "A"
    for _ in range(8):
        word = word.translate({ord("A"): "+BF-AFA-FB+", ord("B"): "-AF+BFB+FA-"})
    cells, dx, dy = [(0, 0)], 1, 0
    for letter in word:
        if letter == "+":
            dx, dy = -dy, dx
        elif letter == "-":
            dx, dy = dy, -dx
        elif letter == "F":
            cells.append((cells[-1][0] + dx, cells[-1][1] + dy))
    return cells


CURVE = hilbert_curve()
ADDRESS_AT = {cell: address for address, cell in enumerate(CURVE)}


def label(span):
    return f"{span[0]:04X}" if len(span) == 1 else f"{span[0]:04X}-{span[-1]:04X}"


def runs_of(span, key):
    """Splits the span wherever the key changes."""
    for value, group in groupby(span, key):
        addresses = list(group)
        yield value, range(addresses[0], addresses[-1] + 1)


class Model:
    def __init__(self, trace, first_line=None):
        self.first_line = first_line or 1
        self.options = ["--from", str(first_line)] if first_line else []
        self.window_at, self.counts, self.marked = {}, defaultdict(Counter), set()
        self.range_at = {}  # Each declared address has its line's word, and the range.
        self.target_of = {}  # by the mirror's span
        self.read(trace)
        self.counts = dict(self.counts)

        # Finding stacks is a guess, which src/ tests. Here it only has to fit the counts.
        rows = [row.split(",") for row in run("cells", "-", *self.options, trace=trace).splitlines()[1:]]
        self.stacks = {(row[0], int(row[1], 16)) for row in rows if row[4] == "stack"}

        self.areas, self.kinds, self.regions, self.marks = list(self.find_areas()), {}, [], []
        for bank, span in self.areas:
            kinds = {}
            for piece in self.pieces_of(span):
                kinds.update(self.kinds_in(bank, piece))
            self.kinds.update({(bank, address): kind for address, kind in kinds.items()})
            self.regions += [Run(bank, part, kind) for kind, part in self.regions_in(kinds, span)]
            parts = runs_of(span, lambda address: (bank, address) in self.marked)
            self.marks += [Run(bank, part, "marked") for is_marked, part in parts if is_marked]

    def read(self, trace):
        selected, reached, written = {}, {}, set()
        for number, line in enumerate(trace.splitlines(), 1):
            word, *rest = line.split()
            if word == "window":
                span = range(int(rest[1], 16), int(rest[2], 16) + 1)
                self.window_at.update(dict.fromkeys(span, rest[0]))
            elif word == "bank":
                selected[rest[0]] = ":".join(rest)
            elif word in ("rom", "io", "stack", "mirror"):
                span = range(int(rest[0], 16), int(rest[1], 16) + 1)
                self.range_at.update(dict.fromkeys(span, (word, span)))
                if word == "mirror":
                    self.target_of[span] = range(int(rest[3], 16), int(rest[4], 16) + 1)
                    reached.update(zip(span, cycle(self.target_of[span])))
            elif word != "#":
                address = int(rest[0], 16)
                address = reached.get(address, address)
                window = self.window_at.get(address)
                place = (selected[window] if window else "fixed", address)
                if number >= self.first_line:
                    self.counts[place][word] += 1
                if word == "W":
                    written.add(place)
                if word == "X" and place in written and self.role_at(address) != "rom":
                    self.marked.add(place)

    def role_at(self, address):
        return self.range_at.get(address, [None])[0]

    def pieces_of(self, span):
        """Cuts the span at the edges of the declared ranges."""
        return [piece for _, piece in runs_of(span, self.range_at.get)]

    def regions_in(self, kinds, span):
        for piece in self.pieces_of(span):
            if piece in self.target_of:
                yield "mirror", piece
                continue
            yield from regions_of({address: kinds[address] for address in piece if address in kinds}, piece)

    def find_areas(self):
        banks = {bank for bank, _ in self.counts.keys() | self.marked}
        for window, span in runs_of(range(0x10000), self.window_at.get):
            own = [bank for bank in banks if window and bank.startswith(window + ":")]
            for bank in sorted(own, key=lambda bank: int(bank.split(":")[1])) or [window or "fixed"]:
                yield Area(bank, span)

    def kinds_in(self, bank, span):
        """Returns the kind of each touched address."""
        kinds = {}
        for address in span:
            if counts := self.counts.get((bank, address)):
                written = "stack" if (bank, address) in self.stacks else "variables"
                kinds[address] = "code" if counts["X"] else {
                    "rom": "constants" if counts["R"] else "registers",
                    "io": "registers",
                    "stack": "stack",
                    None: written if counts["W"] else "constants",
                }[self.role_at(address)]

        others = [address for address, kind in kinds.items() if kind != "constants"]
        for low, high in zip(others, others[1:]):
            if kinds[low] == kinds[high] == "variables" and high - low - 1 <= 15:
                kinds.update({field: "variables" for field in range(low, high) if field in kinds})
        return kinds

    def area_of(self, part):
        return next(area for area in self.areas if area.bank == part.bank and part.span[0] in area.span)

    def counts_in(self, bank, span):
        """Returns the reads, writes and fetches."""
        found = [self.counts[bank, address] for address in span if (bank, address) in self.counts]
        return [sum(counts[letter] for counts in found) for letter in "RWX"]

    def totals(self):
        return [sum(counts[letter] for counts in self.counts.values()) for letter in "RWX"]


def regions_of(kinds, span):
    filled, touched = dict(kinds), list(kinds)
    for low, high in zip(touched, touched[1:]):
        if kinds[low] == kinds[high] and high - low - 1 <= MAX_GAP[kinds[low]]:
            filled.update(dict.fromkeys(range(low, high), kinds[low]))
    return runs_of(span, lambda address: filled.get(address, "untouched"))


def text_of(lines):
    return "".join(line + "\n" for line in lines)


def noise(seed):
    """Random accesses around windows whose edges aren't aligned to anything."""
    rng = random.Random(seed)
    edges = sorted(rng.sample(range(0x10000), 4))
    lines = [f"window a {edges[0]:X} {edges[1]:X}", f"window b {edges[2]:X} {edges[3]:X}"]
    lines += ["bank a 0", "bank b 0"]
    for _ in range(5000):
        if rng.random() < 0.01:
            lines.append(f"bank {rng.choice('ab')} {rng.randrange(3)}")
        address = (rng.choice(edges + [0]) + rng.randrange(-150, 150)) % 0x10000
        lines.append(f"{rng.choice('RWX')} {address:X}")
    return text_of(lines)


def layout(seed):
    """Blocks of each kind and of very different heat, with gaps at the limits of what's bridged.

    They cross the edges of small windows, which touch each other and have up to six banks.
    """
    rng = random.Random(seed)
    start = rng.choice([0, rng.randrange(0xF000), 0x10000 - 1200])
    a, b, c, d = sorted(rng.sample(range(start, start + 1200), 4))
    lines = [f"window b {b:X} {c:X}", f"window a {a:X} {b - 1:X}", f"window c {d:X} {d:X}"]
    for number in rng.sample([0, 1, 2, 9, 10, 2**64 - 1], rng.randint(1, 6)):
        lines += [f"bank {window} {number}" for window in "abc"]
        address = start + rng.randrange(1200)
        for _ in range(rng.randint(1, 12)):
            size = rng.choice([1, 1, 2, 5, 15, 16, 40, 128, 129])
            block = [f"{(address + offset) % 0x10000:X}" for offset in range(size)]
            letters = rng.choice(["R", "R", "W", "W", "X", "WR", "XW", "WX"])
            for letter in letters * rng.choice([1, 1, 2, 3, 9, 27, 128]):
                lines += [f"{letter} {digits}" for digits in block]
                block.reverse()  # This makes a stack of "WR".
            address += size + rng.choice([0, 0, 1, 14, 15, 16, 127, 128])
    return text_of(lines)


def sparse(seed):
    """One block in each bank, of any kind and of any size up to its whole window."""
    rng = random.Random(seed)
    size = 2 ** (16 - seed)
    start = rng.choice([rng.randrange(0, 0x10000, size), rng.randint(0, 0x10000 - size)])
    lines = [f"window w {start:X} {start + size - 1:X}"]
    for number, letters in enumerate(["R", "W", "X", "WX", "WX", "WX"]):
        lines.append(f"bank w {number}")
        count = max(1, rng.choice([size, rng.randint(1, size), size >> rng.randrange(8)]))
        first = start + rng.randint(0, size - count)
        block = range(first, first + count)
        lines += [f"{letter} {address:X}" for letter in letters for address in block]

        # These marks are in a slightly larger region, which needs a label too.
        if number > 3 and first + count < start + size:
            lines.append(f"X {first + count:X}")
    return text_of(lines)


def named(seed):
    """Busy tiny regions in several banks of a window whose name may be long."""
    rng = random.Random(seed)
    name = "n" * rng.randrange(1 + 10 * seed, 11 + 10 * seed)
    lines = [f"window {name} 8000 BFFF"]
    for number in rng.sample([0, 1, 2, 10, 255, 2**32, 2**64 - 1], 6):
        first = rng.randrange(0x8000, 0xBF00)
        lines += [f"bank {name} {number}"] + [f"W {first + offset:X}" for offset in range(128)]
    return text_of(lines)


def tables_between_routines(seed):
    """A crowd of small regions, which has more labels than there's room for."""
    rng = random.Random(seed)
    lines, address = [], rng.randrange(0xC000)
    for letter in "XR" * 40:
        size = rng.choice([1, 3, 8, 40, 100, 200])
        lines += [f"{letter} {address + offset:X}" for offset in range(size)] * rng.randint(1, 3)
        address += size
    return text_of(lines)


def described(seed):
    """A layout with declared ranges of all sizes strewn over it. Some of them touch."""
    rng = random.Random(seed)
    trace = layout(seed)
    address = max(int(trace.split()[2], 16) - 600, 0)  # a little before its windows
    lines = []
    for _ in range(30):
        size = rng.choice([1, 2, 8, 17, 60, 200])
        if address + size <= 0x10000:
            lines.append(f"{rng.choice(['rom', 'io', 'stack'])} {address:X} {address + size - 1:X}")
        address += size + rng.choice([0, 0, 1, 5, 40])
    rng.shuffle(lines)
    return text_of(lines) + trace


def mirrored(seed):
    """Random accesses around mirrors, whose targets cross the edges of a window and of ROM."""
    rng = random.Random(seed)
    start = rng.randrange(0xE000)
    lines = [f"window w {start + 40:X} {start + 99:X}", f"rom {start + 70:X} {start + 129:X}"]
    lines += [f"io {start + 140:X} {start + 147:X}", f"stack {start:X} {start + 19:X}", "bank w 0"]
    address, spots = start + 200, [start + 50, start + 150]
    for size in rng.sample([1, 4, 30, 200, 1500, 4096], 4):
        first = start + rng.randrange(200)
        last = rng.randrange(first, start + 200)
        lines.append(f"mirror {address:X} {address + size - 1:X} of {first:X} {last:X}")
        spots += [address, address + size]
        address += size + rng.choice([0, 0, 3, 100])
    for _ in range(rng.choice([60, 600])):
        if rng.random() < 0.02:
            lines.append(f"bank w {rng.randrange(3)}")
        lines.append(f"{rng.choice('RRWWX')} {rng.choice(spots) + rng.randrange(-50, 50):X}")
    return text_of(lines)


def patches(count, start=0x4000, step=5):
    """An unrolled loop that patches one operand in every few bytes."""
    code = range(start, start + count * step)
    return text_of([f"W {address:X}" for address in code[1::step]] + [f"X {address:X}" for address in code])


def crowd(seed):
    """Marks of all sizes, close together and among regions, in three banks of a window of any zoom."""
    rng = random.Random(seed)
    size = [0x10000, 0x4000, 0x1000, 0x8000, 0x300][seed % 5]
    start = rng.choice([0, rng.randint(0, 0x10000 - size), 0x10000 - size])
    lines = [f"window w {start:X} {start + size - 1:X}"]
    for number in range(3):
        lines.append(f"bank w {number}")
        for _ in range(4):
            block = range(start, start + size)[rng.randrange(size) :][: rng.choice([200, 600, 3000])]
            length = rng.choice([1, 1, 2, 7, 30, 400])
            step = length + rng.choice([1, 2, 4, 40, 300])
            marked = [address for at, address in enumerate(block) if at % step < length]
            lines += [f"{letter} {address:X}" for letter in "WX" for address in marked]
            letter = rng.choice("XXRW")
            lines += [f"{letter} {address:X}" for address in rng.choice([block, block, []])]
        lines += [f"{rng.choice('RWX')} {start + rng.randrange(size):X}" for _ in range(rng.choice([3, 20]))]
    return text_of(lines)


def named_traces():
    traces = {"empty": "", "lone bytes": LONE_BYTES, "demo": run("demo")}
    traces.update({f"noise {seed}": noise(seed) for seed in range(5)})
    traces.update({f"layout {seed}": layout(seed) for seed in range(20)})
    traces.update({f"sparse {seed}": sparse(seed) for seed in range(1, 13)})
    traces.update({f"named {seed}": named(seed) for seed in range(4)})
    traces.update({f"tables {seed}": tables_between_routines(seed) for seed in range(4)})
    traces.update({f"described {seed}": described(seed) for seed in range(12)})
    traces.update({f"mirrored {seed}": mirrored(seed) for seed in range(8)})
    return traces


def samples():
    """Yields each trace with its model, and prints its name in case a check fails."""
    for name, trace in named_traces().items():
        print(name, flush=True)
        yield trace, Model(trace)
