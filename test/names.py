#!/usr/bin/env python3
"""Reads the text around members' names from left to right, as Chromium draws it."""
import sys

sys.dont_write_bytecode = True
from built_server import ACCOUNT, admin, joined, running_server
from cake import hosted, panel, write
from chromium import left_to_right, letters, open_tab


def a_mirrored_address_passes_for_no_other(tab):
    joined(("Em Lee", "em.lee@example.com"), ("Em Lee \u202e", "moc.elpmaxe@eel.me"))
    tab.visit(admin, "/people", ".list")
    rows = [row for row in tab.reads(".list") if row.startswith("Em Lee")]
    assert sorted(rows) == ["Em Lee (em.lee@example.com)", "Em Lee (moc.elpmaxe@eel.me)"], rows


def a_strip_counts_its_panels_and_credits_its_writers(tab):
    names = ["דנה", "Eve\u202e", "Bo", "Em Lee"]
    host, *writers = joined(*[(name, f"writer{i}@example.com") for i, name in enumerate(names)])
    strip, her_name = hosted(host), "דנה"[::-1]
    for position, writer in enumerate(writers, 1):
        write(writer, strip, position, panel("Well?"))

    tab.visit(host, f"/strips/{strip}", "#progress")
    assert (rows := tab.reads("#progress")) == [f"Hosted by {her_name} · 5 of 8 panels written"], rows
    tab.visit(host, f"/strips/{strip}/read", "#credits")
    assert (rows := tab.reads("#credits")) == [f"Written by {her_name}, Eve, Bo and Em Lee"], rows


# All that a browser takes for a change of direction, and all that ends a change or a paragraph.
DIRECTIONS = "\u061c\u200e\u200f\u202a\u202b\u202d\u202e\u2066\u2067\u2068"
ENDINGS = "\u202c\u2069\n\x1c\x85\u2029"

# Each is a name, and its letters from left to right. Each two of them write a strip together.
NAMES = (
    [("דנה", "הנד"), ("גיל2", "2ליג"), ("نور", "رون"), ("سمر!", "!رمس")]
    + [(f"Eve{mark}", "Eve") for mark in DIRECTIONS]
    + [(f"Eve{ending * 2}\u202e", "Eve") for ending in ENDINGS]
)


def expect_in_order(tab, selector):
    """The page is in English, so all but the names has to be drawn in the order that it's written."""
    for block in tab.blocks(selector):
        expected = letters(letter for row in block for letter, _ in row)
        for name, drawn in NAMES:
            expected = expected.replace(letters(name), drawn)
        shown = letters("".join(map(left_to_right, block)))
        assert shown == expected, (shown, expected)


def no_name_moves_any_other_text_on_any_screen(tab):
    members = joined(*[(name, f"{i}member@example.com") for i, (name, _) in enumerate(NAMES)])
    for i, (host, (_, drawn)) in enumerate(zip(members, NAMES)):
        strip = hosted(host)
        write(members[i ^ 1], strip, 1, panel("Well?"))
        write(admin, strip, 2, panel("Well?"))
        host.call("panels/reserve", id=strip, position=3)
        host.call("notes/add", strip_id=strip, text="Any ideas?")
        for reader, path, showing in [
            (host, "/", ".cover"),
            (admin, f"/strips/{strip}", "#room li"),
            (admin, f"/strips/{strip}/panels/1", ".empty"),
            (admin, f"/strips/{strip}/panels/4", "#claim"),
            (admin, f"/strips/{strip}/read", "#credits"),
            (admin, f"/strips/{strip}/read?format=script", "pre"),
        ]:
            tab.visit(reader, path, showing)
            assert drawn in letters("".join(tab.reads("main"))), (path, drawn)
            expect_in_order(tab, "body")

    tab.visit(admin, "/people", ".list")
    expect_in_order(tab, "body")


with running_server(), open_tab() as tab:
    admin.call("account/sign_in", **ACCOUNT)
    a_mirrored_address_passes_for_no_other(tab)
    a_strip_counts_its_panels_and_credits_its_writers(tab)
    no_name_moves_any_other_text_on_any_screen(tab)
