"""Strips like "The Cake That Went to Sea", for the scripts that look at the page."""
OPENING = {"places": [0, 0, 2], "holders": [0, 2]}
ENDING = {"places": [2, 2, 2], "holders": [2, 0]}


def panel(*lines, caption="", scene=OPENING):
    """A panel in which the first character says these lines."""
    return {"scene": scene, "words": {"caption": caption, "lines": [{"speaker": 0, "text": it} for it in lines]}}


def hosted(host, title="The Cake That Went to Sea", premise="", first_character="Juniper"):
    """Returns the strip's id."""
    cast = {
        "characters": [{"name": it, "figure": "fox"} for it in [first_character, "Bolt", "Mrs. Pike"]],
        "places": [{"name": it, "backdrop": "room"} for it in ["the bakery", "High Street", "the harbor"]],
        "objects": [{"name": it, "shape": "cake"} for it in ["the cake", "the umbrella"]],
    }
    ends = {"opening": panel("No detours."), "ending": panel("Ahoy!", scene=ENDING)}
    setup = {"length": 8, "rule": "face_to_face", "cast": cast, **ends}
    return host.call("strips/host", pitch={"heading": {"title": title, "premise": premise}, "setup": setup})


def write(writer, strip, position, written):
    writer.call("panels/reserve", id=strip, position=position)
    writer.call("panels/hand_in", id=strip, position=position, panel=written)
