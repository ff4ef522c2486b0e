#!/usr/bin/env python3
"""Opens a store that was saved by the last build before strips could be face to face.

It has one strip of five panels. In panel 2, Robot gets the key from Fox, who is in another place.
"""
import re
import sys

sys.dont_write_bytecode = True
from built_server import ACCOUNT, call, running_server, screen, use_earlier_store

STRIP = "06649b96d9f980b30b27578171dc72d1"

use_earlier_store("earlier_strip.tgz")

with running_server():
    call("account/sign_in", **ACCOUNT)
    page, script = screen(f"/strips/{STRIP}"), screen(f"/strips/{STRIP}/read?format=script")
    for text in ["3 of 5 panels written", "Fox goes from the room to the street", "Room for 2 more"]:
        assert text in page, text
    assert "PANEL 2 (by Admin)\nRobot gets the key from Fox.\n[the room: Fox]\n" in re.sub("<[^>]*>", "", script)
    assert "Face to face" not in page + script and "only one way" not in page

    jump_back = {"scene": {"places": [0, 1], "holders": [0]}, "words": {"caption": "Catch!"}}
    call("panels/reserve", id=STRIP, position=2)
    call("panels/hand_in", id=STRIP, position=2, panel=jump_back)

with running_server():
    assert "4 of 5 panels written" in screen(f"/strips/{STRIP}")
