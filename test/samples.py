"""The traces that the scripts share, and a way to put one to both the program and the model."""
import generators
from model import Model
from program import run

LONE_BYTES = "W 0500\nX 0500\nX 8000\n"

# Each has a name, a generator and the seeds that it's given.
FAMILIES = [
    ("noise", generators.noise, range(5)),
    ("layout", generators.layout, range(20)),
    ("sparse", generators.sparse, range(1, 13)),
    ("named", generators.named, range(4)),
    ("tables", generators.tables_between_routines, range(4)),
    ("described", generators.described, range(12)),
    ("mirrored", generators.mirrored, range(8)),
]


class Sample:
    """A trace, any line to give to --from, and the model's reading of the two."""

    def __init__(self, trace, first_line=None):
        self.trace = trace
        self.options = ["--from", str(first_line)] if first_line else []

        # Finding stacks is a guess, which src/ tests. Here it only has to fit the counts.
        rows = [row.split(",") for row in self.run("cells").splitlines()[1:]]
        stacks = {(row[0], int(row[1], 16)) for row in rows if row[4] == "stack"}
        self.model = Model(trace, first_line or 1, stacks)

    def run(self, command, *options):
        return run(command, "-", *options, *self.options, trace=self.trace)


def named_traces(keeps_seed=lambda seed: True):
    traces = {"empty": "", "lone bytes": LONE_BYTES, "demo": run("demo")}
    for family, generate, seeds in FAMILIES:
        traces.update({f"{family} {seed}": generate(seed) for seed in seeds if keeps_seed(seed)})
    return traces


def samples():
    """Yields a sample for each trace, and prints its name in case a check fails."""
    for name, trace in named_traces().items():
        print(name, flush=True)
        yield Sample(trace)
