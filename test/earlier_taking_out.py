#!/usr/bin/env python3
"""Opens a store that was saved by the last build before panels could be put back.

It has one strip of four panels. The admin wrote them all, and then took out panel 2.
"""
import sys

sys.dont_write_bytecode = True
from built_server import ACCOUNT, call, running_server, screen, use_earlier_store

STRIP = "06649ca6c86a6014ddbfa2b3d3aac4f7"

use_earlier_store("earlier_taking_out.tgz")

with running_server():
    call("account/sign_in", **ACCOUNT)
    page = screen(f"/strips/{STRIP}")
    for text in ["3 of 4 panels written", "Claim panel 2", "Morning.", "Still here.", "Evening."]:
        assert text in page, text
    assert "Put it back" not in page and "Gone for good." not in page

    # A panel that the earlier build saved can be taken out now, and put back.
    at_first = call("strips/get", id=STRIP)
    call("panels/clear", seen=at_first["slots"][2]["clearable"])
    assert "Put it back as panel 3" in screen(f"/strips/{STRIP}")
    call("panels/put_back", seen=call("strips/get", id=STRIP)["slots"][2]["restorable"])
    assert call("strips/get", id=STRIP) == at_first
