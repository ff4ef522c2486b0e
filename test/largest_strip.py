#!/usr/bin/env python3
"""Writes the largest strip there can be on the built server, and reads it back after a restart."""
import sys

sys.dont_write_bytecode = True
from built_server import ACCOUNT, call, running_server, screen


def panel(changes):
    """A full panel, in which that many of the four characters and three objects have changed."""
    return full_panel([int(i < changes) for i in range(7)])


def full_panel(standing):
    text = "🎂" * 140
    return {
        "scene": {"places": standing[:4], "holders": standing[4:]},
        "words": {"caption": text, "lines": [{"speaker": i, "text": text} for i in range(4)]},
    }


names = [letter * 20 for letter in "ABCD"]
cast = {
    "characters": [{"name": name, "figure": "fox"} for name in names],
    "places": [{"name": name, "backdrop": "snow"} for name in names],
    "objects": [{"name": name, "shape": "gem"} for name in names[:3]],
}
setup = {"length": 12, "cast": cast, "opening": panel(0), "ending": panel(7)}

with running_server():
    call("account/sign_in", **ACCOUNT)
    strip = call("strips/host", pitch={"heading": {"title": "T" * 60}, "setup": setup})
    assert "Start the strip" in screen("/host")
    for position in range(1, 11):
        call("panels/reserve", id=strip, position=position)
        assert "It fits." in screen(f"/strips/{strip}/panels/{position + 1}")
        call("panels/hand_in", id=strip, position=position, panel=panel(position))

with running_server():
    assert "12 of 12 panels written" in screen(f"/strips/{strip}")

# Face to face, the fourth character fetches an object from each of the others, and goes home. Each
# scene is four places and then three holders.
way = ["0123012", "0120012", "0120312", "0121312", "0121332", "0122332", "0122333"] + ["0123333"] * 5
panels = [full_panel([int(digit) for digit in standing]) for standing in way]
setup |= {"rule": "face_to_face", "opening": panels[0], "ending": panels[-1]}

with running_server():
    strip = call("strips/host", pitch={"heading": {"title": "T" * 60}, "setup": setup})
    assert "Room for 4 more" in screen(f"/strips/{strip}")
    for position in [5, 10, 1, 8, 3, 2, 9, 4, 7, 6]:
        call("panels/reserve", id=strip, position=position)
        assert "It fits." in screen(f"/strips/{strip}/panels/{position + 1}")
        call("panels/hand_in", id=strip, position=position, panel=panels[position])

with running_server():
    page = screen(f"/strips/{strip}")
    assert "12 of 12 panels written" in page and "Face to face" in page

    # Every panel between the ends is taken out, and put back after a restart.
    at_first = call("strips/get", id=strip)
    for slot in at_first["slots"][1:11]:
        call("panels/clear", seen=slot["clearable"])

with running_server():
    assert screen(f"/strips/{strip}").count('aria-label="Put it back') == 10
    slots = call("strips/get", id=strip)["slots"]
    for position in [5, 10, 1, 8, 3, 2, 9, 4, 7, 6]:
        call("panels/put_back", seen=slots[position]["restorable"])
    assert call("strips/get", id=strip) == at_first
