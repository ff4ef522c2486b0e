#!/usr/bin/env python3
"""Reads the text around members' names from left to right, as Chromium draws it."""
import sys

sys.dont_write_bytecode = True
from built_server import ACCOUNT, admin, joined, running_server
from cake import hosted, panel, write
from chromium import open_tab


def a_mirrored_address_passes_for_no_other(tab):
    joined(("Em Lee", "em.lee@example.com"), ("Em Lee \u202e", "moc.elpmaxe@eel.me"))
    tab.visit(admin, "/people", ".list")
    rows = [row for row in tab.reads(".list") if row.startswith("Em Lee")]
    assert sorted(rows) == ["Em Lee (em.lee@example.com)", "Em Lee (moc.elpmaxe@eel.me)"], rows


def a_strip_counts_its_panels_and_credits_its_writers(tab):
    names = ["דנה", "Eve\u202e", "Bo", "Em Lee"]
    host, *writers = joined(*[(name, f"writer{i}@example.com") for i, name in enumerate(names)])
    strip, her_name = hosted(host), "דנה"[::-1]
    for position, writer in enumerate(writers, 1):
        write(writer, strip, position, panel("Well?"))

    tab.visit(host, f"/strips/{strip}", "#progress")
    assert (rows := tab.reads("#progress")) == [f"Hosted by {her_name} · 5 of 8 panels written"], rows
    tab.visit(host, f"/strips/{strip}/read", "#credits")
    assert (rows := tab.reads("#credits")) == [f"Written by {her_name}, Eve, Bo and Em Lee"], rows


with running_server(), open_tab() as tab:
    admin.call("account/sign_in", **ACCOUNT)
    a_mirrored_address_passes_for_no_other(tab)
    a_strip_counts_its_panels_and_credits_its_writers(tab)
