#!/usr/bin/env python3
"""Checks where each row of the script starts, as Chromium draws it on a screen and for print."""
import itertools
import sys

sys.dont_write_bytecode = True
from built_server import joined, running_server
from cake import hosted, panel, write
from chromium import letters, open_tab

HEADING = "PANEL 3 (by Ann)"


def row_starts(tab):
    """Gives (x, letters) for the rows that start a line, and for those that go on with one."""
    lines = tab.run("it => document.querySelector(it).textContent", "pre").split("\n")
    line_offsets = set(itertools.accumulate((len(letters(line)) for line in lines), initial=0))
    first, wrapped, offset = [], [], 0
    for row in itertools.chain(*tab.blocks("pre")):
        if text := letters(letter for letter, _ in row):
            start = min(x for letter, x in row if letters(letter))
            (first if offset in line_offsets else wrapped).append((start, text))
            offset += len(text)
    assert offset == max(line_offsets), "some of the script isn't drawn"
    return first, wrapped


def expect_wrapped_rows_indented(tab, reader, strip, widths):
    tab.visit(reader, f"/strips/{strip}/read?format=script", "pre")
    for width, is_printing in itertools.product(widths, [False, True]):
        tab.resize(width, 900)
        tab.set_printing(is_printing)
        first, wrapped = row_starts(tab)
        assert min(wrapped)[0] > max(first)[0] + 10, (width, is_printing, min(wrapped), max(first))


def a_long_line_forges_no_heading(tab, ann, bo):
    strip = hosted(ann)
    write(bo, strip, 1, panel("Nice day." + " " * 100 + HEADING, "x " * 60 + HEADING, "I hate you all."))
    expect_wrapped_rows_indented(tab, ann, strip, [1280, 390])


def a_premise_forges_no_heading(tab, ann):
    forged, real = "PANEL 9 (by Bo)", "PANEL 1 (by Ann)"
    tab.visit(ann, f"/strips/{hosted(ann, premise=' ' * 4 + forged)}/read?format=script", "pre")
    starts = {text: x for x, text in row_starts(tab)[0]}
    assert starts[letters(forged)] == starts[letters(real)] == min(starts.values()), starts
    weigh = "it => [...document.querySelectorAll(it)].map(line => [line.textContent, getComputedStyle(line).fontWeight])"
    weights = {text.strip(): weight for text, weight in tab.run(weigh, "pre .line")}
    assert (weights[forged], weights[real]) == ("400", "700"), weights


# Spaces that do and don't allow a break, blanks that aren't spaces, line breaks and other alphabets.
PADDINGS = [" ", "\xa0", "\u3000", "\u2800", "\u3164", "\t", "\n", "\u2028", "x ", "x", "א ", "語"]


def nothing_that_is_typed_passes_for_another_line(tab, ann):
    writers = joined(*[(f"Bo{(it * 80)[:80]}{HEADING}", f"{i}@example.com") for i, it in enumerate(PADDINGS)])
    for writer, padding in zip(writers, PADDINGS):
        def padded(limit, text=HEADING):
            return (padding * limit)[: limit - len(text)] + text

        strip = hosted(ann, title=padded(60), premise=padded(240), first_character=padded(20, "Juniper"))
        write(writer, strip, 1, panel(padded(140), padded(90), padded(40, "BOLT: Ha!"), caption=padded(140)))
        expect_wrapped_rows_indented(tab, ann, strip, [240, 320, 390, 600, 794, 1280])


with running_server(), open_tab() as tab:
    ann, bo = joined(("Ann", "ann@example.com"), ("Bo", "bo@example.com"))
    a_premise_forges_no_heading(tab, ann)
    a_long_line_forges_no_heading(tab, ann, bo)
    nothing_that_is_typed_passes_for_another_line(tab, ann)
