"""Makes traces for the scripts to try. The same arguments always give the same trace."""
import random


def text_of(lines):
    return "".join(line + "\n" for line in lines)


def noise(seed):
    """Random accesses around windows whose edges aren't aligned to anything."""
    rng = random.Random(seed)
    edges = sorted(rng.sample(range(0x10000), 4))
    lines = [f"window a {edges[0]:X} {edges[1]:X}", f"window b {edges[2]:X} {edges[3]:X}"]
    lines += ["bank a 0", "bank b 0"]
    for _ in range(5000):
        if rng.random() < 0.01:
            lines.append(f"bank {rng.choice('ab')} {rng.randrange(3)}")
        address = (rng.choice(edges + [0]) + rng.randrange(-150, 150)) % 0x10000
        lines.append(f"{rng.choice('RWX')} {address:X}")
    return text_of(lines)


def layout(seed):
    """Blocks of each kind and of very different heat, with gaps at the limits of what's bridged.

    They cross the edges of small windows, which touch each other and have up to six banks.
    """
    rng = random.Random(seed)
    start = rng.choice([0, rng.randrange(0xF000), 0x10000 - 1200])
    a, b, c, d = sorted(rng.sample(range(start, start + 1200), 4))
    lines = [f"window b {b:X} {c:X}", f"window a {a:X} {b - 1:X}", f"window c {d:X} {d:X}"]
    for number in rng.sample([0, 1, 2, 9, 10, 2**64 - 1], rng.randint(1, 6)):
        lines += [f"bank {window} {number}" for window in "abc"]
        address = start + rng.randrange(1200)
        for _ in range(rng.randint(1, 12)):
            size = rng.choice([1, 1, 2, 5, 15, 16, 40, 128, 129])
            block = [f"{(address + offset) % 0x10000:X}" for offset in range(size)]
            letters = rng.choice(["R", "R", "W", "W", "X", "WR", "XW", "WX"])
            for letter in letters * rng.choice([1, 1, 2, 3, 9, 27, 128]):
                lines += [f"{letter} {digits}" for digits in block]
                block.reverse()  # This makes a stack of "WR".
            address += size + rng.choice([0, 0, 1, 14, 15, 16, 127, 128])
    return text_of(lines)


def sparse(seed):
    """One block in each bank, of any kind and of any size up to its whole window."""
    rng = random.Random(seed)
    size = 2 ** (16 - seed)
    start = rng.choice([rng.randrange(0, 0x10000, size), rng.randint(0, 0x10000 - size)])
    lines = [f"window w {start:X} {start + size - 1:X}"]
    for number, letters in enumerate(["R", "W", "X", "WX", "WX", "WX"]):
        lines.append(f"bank w {number}")
        count = max(1, rng.choice([size, rng.randint(1, size), size >> rng.randrange(8)]))
        first = start + rng.randint(0, size - count)
        block = range(first, first + count)
        lines += [f"{letter} {address:X}" for letter in letters for address in block]

        # These marks are in a slightly larger region, which needs a label too.
        if number > 3 and first + count < start + size:
            lines.append(f"X {first + count:X}")
    return text_of(lines)


def named(seed):
    """Busy tiny regions in several banks of a window whose name may be long."""
    rng = random.Random(seed)
    name = "n" * rng.randrange(1 + 10 * seed, 11 + 10 * seed)
    lines = [f"window {name} 8000 BFFF"]
    for number in rng.sample([0, 1, 2, 10, 255, 2**32, 2**64 - 1], 6):
        first = rng.randrange(0x8000, 0xBF00)
        lines += [f"bank {name} {number}"] + [f"W {first + offset:X}" for offset in range(128)]
    return text_of(lines)


def tables_between_routines(seed):
    """A crowd of small regions, which has more labels than there's room for."""
    rng = random.Random(seed)
    lines, address = [], rng.randrange(0xC000)
    for letter in "XR" * 40:
        size = rng.choice([1, 3, 8, 40, 100, 200])
        lines += [f"{letter} {address + offset:X}" for offset in range(size)] * rng.randint(1, 3)
        address += size
    return text_of(lines)


def described(seed):
    """A layout with declared ranges of all sizes strewn over it. Some of them touch."""
    rng = random.Random(seed)
    trace = layout(seed)
    address = max(int(trace.split()[2], 16) - 600, 0)  # a little before its windows
    lines = []
    for _ in range(30):
        size = rng.choice([1, 2, 8, 17, 60, 200])
        if address + size <= 0x10000:
            lines.append(f"{rng.choice(['rom', 'io', 'stack'])} {address:X} {address + size - 1:X}")
        address += size + rng.choice([0, 0, 1, 5, 40])
    rng.shuffle(lines)
    return text_of(lines) + trace


def mirrored(seed):
    """Random accesses around mirrors, whose targets cross the edges of a window and of ROM."""
    rng = random.Random(seed)
    start = rng.randrange(0xE000)
    lines = [f"window w {start + 40:X} {start + 99:X}", f"rom {start + 70:X} {start + 129:X}"]
    lines += [f"io {start + 140:X} {start + 147:X}", f"stack {start:X} {start + 19:X}", "bank w 0"]
    address, spots = start + 200, [start + 50, start + 150]
    for size in rng.sample([1, 4, 30, 200, 1500, 4096], 4):
        first = start + rng.randrange(200)
        last = rng.randrange(first, start + 200)
        lines.append(f"mirror {address:X} {address + size - 1:X} of {first:X} {last:X}")
        spots += [address, address + size]
        address += size + rng.choice([0, 0, 3, 100])
    for _ in range(rng.choice([60, 600])):
        if rng.random() < 0.02:
            lines.append(f"bank w {rng.randrange(3)}")
        lines.append(f"{rng.choice('RRWWX')} {rng.choice(spots) + rng.randrange(-50, 50):X}")
    return text_of(lines)


def patches(count, start=0x4000, step=5):
    """An unrolled loop that patches one operand in every few bytes."""
    code = range(start, start + count * step)
    return text_of([f"W {address:X}" for address in code[1::step]] + [f"X {address:X}" for address in code])


def crowd(seed):
    """Marks of all sizes, close together and among regions, in three banks of a window of any zoom."""
    rng = random.Random(seed)
    size = [0x10000, 0x4000, 0x1000, 0x8000, 0x300][seed % 5]
    start = rng.choice([0, rng.randint(0, 0x10000 - size), 0x10000 - size])
    lines = [f"window w {start:X} {start + size - 1:X}"]
    for number in range(3):
        lines.append(f"bank w {number}")
        for _ in range(4):
            block = range(start, start + size)[rng.randrange(size) :][: rng.choice([200, 600, 3000])]
            length = rng.choice([1, 1, 2, 7, 30, 400])
            step = length + rng.choice([1, 2, 4, 40, 300])
            marked = [address for at, address in enumerate(block) if at % step < length]
            lines += [f"{letter} {address:X}" for letter in "WX" for address in marked]
            letter = rng.choice("XXRW")
            lines += [f"{letter} {address:X}" for address in rng.choice([block, block, []])]
        lines += [f"{rng.choice('RWX')} {start + rng.randrange(size):X}" for _ in range(rng.choice([3, 20]))]
    return text_of(lines)
