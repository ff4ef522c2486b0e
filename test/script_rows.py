#!/usr/bin/env python3
"""Checks where each row of the script starts, as Chromium draws it on a screen and for print."""
import itertools
import sys

sys.dont_write_bytecode = True
from built_server import joined, running_server
from cake import hosted, panel, write
from chromium import letters, open_tab

HEADING = "PANEL 3 (by Ann)"


def row_starts(tab):
    """Gives (x, letters) for the rows that start a line, and for those that go on with one."""
    lines = tab.run("it => document.querySelector(it).textContent", "pre").split("\n")
    line_offsets = set(itertools.accumulate((len(letters(line)) for line in lines), initial=0))
    first, wrapped, offset = [], [], 0
    for row in itertools.chain(*tab.blocks("pre")):
        if text := letters(letter for letter, _ in row):
            start = min(x for letter, x in row if letters(letter))
            (first if offset in line_offsets else wrapped).append((start, text))
            offset += len(text)
    assert offset == max(line_offsets), "some of the script isn't drawn"
    return first, wrapped


def expect_wrapped_rows_indented(tab, reader, strip, widths):
    tab.visit(reader, f"/strips/{strip}/read?format=script", "pre")
    for width, is_printing in itertools.product(widths, [False, True]):
        tab.resize(width, 900)
        tab.set_printing(is_printing)
        first, wrapped = row_starts(tab)
        assert min(wrapped)[0] > max(first)[0] + 10, (width, is_printing, min(wrapped), max(first))


def a_long_line_forges_no_heading(tab, ann, bo):
    strip = hosted(ann)
    write(bo, strip, 1, panel("Nice day." + " " * 100 + HEADING, "x " * 60 + HEADING, "I hate you all."))
    expect_wrapped_rows_indented(tab, ann, strip, [1280, 390])


with running_server(), open_tab() as tab:
    ann, bo = joined(("Ann", "ann@example.com"), ("Bo", "bo@example.com"))
    a_long_line_forges_no_heading(tab, ann, bo)
