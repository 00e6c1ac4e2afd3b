#!/usr/bin/env python3
"""Compares every field of the built program's two listings with a plain reading of the trace."""
from itertools import zip_longest

from model import CURVE, label
from samples import samples


def expected_cells(model):
    yield "bank,address,x,y,kind,reads,writes,fetches,written_then_executed".split(",")
    for bank, address in [(bank, address) for bank, span in model.areas for address in span]:
        if (bank, address) not in model.counts and (bank, address) not in model.marked:
            continue
        kind = model.kinds.get((bank, address), "untouched")
        is_marked = "true" if (bank, address) in model.marked else "false"
        counts = model.counts_in(bank, [address])
        yield [bank, f"{address:04X}", *CURVE[address], kind, *counts, is_marked]


def expected_regions(model):
    yield "bank addresses kind bytes reads writes fetches".split()
    for bank, span, kind in model.regions:
        yield [bank, label(span), kind, len(span), *model.counts_in(bank, span)]
    yield ["total", *model.totals()]
    for bank, span, _ in model.marks:
        yield ["written,", "then", "executed:", bank, label(span)]


def compare(listing, separator, rows):
    for line, row in zip_longest(listing.splitlines(), rows, fillvalue=""):
        assert line.split(separator) == list(map(str, row)), f"{line!r} should be {row}"


def check(sample):
    model = sample.model
    assert model.kinds.keys() == model.counts.keys(), "the model's areas have every touched byte"
    compare(sample.run("cells"), ",", expected_cells(model))
    compare(sample.run("regions"), None, expected_regions(model))


if __name__ == "__main__":
    for sample in samples():
        check(sample)
