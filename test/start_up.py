#!/usr/bin/env python3
"""Checks the listings and the picture as listings.py and picture.py do, but with --from."""
import random

import listings
import picture
from samples import Sample, named_traces

# Half of the generated traces are enough, and keep this well under a minute.
for name, trace in named_traces(keeps_seed=lambda seed: seed % 2 == 0).items():
    size = trace.count("\n")
    rng = random.Random(name)
    first_line = size + 1 if rng.random() < 0.15 else rng.randint(2, size + 2)
    print(name, "from line", first_line, flush=True)
    sample = Sample(trace, first_line)
    listings.check(sample)
    picture.check(sample)
