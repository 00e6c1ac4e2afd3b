#!/usr/bin/env python3
"""Checks pictures that are crowded with marks, as picture.py checks the others."""
import picture
from generators import crowd, patches, text_of
from samples import Sample

LONE_REGIONS = text_of(["W 0010", *(f"X {address:X}" for address in range(0xC000, 0xC031)), "R F000"])

for count in [40, 100]:
    for trace in [patches(count), patches(count) + LONE_REGIONS]:
        print(count, "patches", flush=True)
        picture.check(Sample(trace))

for seed in range(15):
    trace = crowd(seed)

    # With --from, the earlier marks lie in untouched space, which has labels of its own.
    first_line = trace.count("\n") // 2 if seed % 3 == 0 else None
    print("crowd", seed, "from line", first_line, flush=True)
    picture.check(Sample(trace, first_line))
