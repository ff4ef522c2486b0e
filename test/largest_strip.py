#!/usr/bin/env python3
"""Writes the largest strip there can be on the built server, and reads it back after a restart."""
import contextlib
import json
import os
import subprocess
import urllib.request

URL = os.environ["URL"]
ACCOUNT = {"email": "admin@example.com", "password": "a-long-password"}
browser = urllib.request.build_opener(
    urllib.request.ProxyHandler({}), urllib.request.HTTPCookieProcessor()
)


@contextlib.contextmanager
def running_server():
    settings = {"ADMIN_EMAIL": ACCOUNT["email"], "ADMIN_PASSWORD": ACCOUNT["password"]}
    server = subprocess.Popen(
        [os.environ["PROGRAM"]],
        env=os.environ | settings,
        stdout=subprocess.PIPE,
        stderr=subprocess.STDOUT,
        text=True,
    )
    try:
        assert any(line.startswith("ready") for line in server.stdout), "it didn't start"
        yield
    finally:
        server.kill()
        server.wait()


def call(export, **arguments):
    headers = {"content-type": "application/json", "origin": URL}
    request = urllib.request.Request(f"{URL}/_calls/{export}", json.dumps(arguments).encode(), headers)
    return json.load(browser.open(request, timeout=20))


def screen(path):
    request = urllib.request.Request(URL + path, headers={"accept": "text/html"})
    return browser.open(request, timeout=20).read().decode()


def panel(changes):
    """A full panel, in which that many of the four characters and three objects have changed."""
    standing = [int(i < changes) for i in range(7)]
    text = "🎂" * 140
    return {
        "scene": {"places": standing[:4], "holders": standing[4:]},
        "words": {"caption": text, "lines": [{"speaker": i, "text": text} for i in range(4)]},
    }


names = [letter * 20 for letter in "ABCD"]
cast = {
    "characters": [{"name": name, "figure": "fox"} for name in names],
    "places": [{"name": name, "backdrop": "snow"} for name in names],
    "objects": [{"name": name, "shape": "gem"} for name in names[:3]],
}
setup = {"length": 12, "cast": cast, "opening": panel(0), "ending": panel(7)}

with running_server():
    call("account/sign_in", **ACCOUNT)
    strip = call("strips/host", pitch={"heading": {"title": "T" * 60}, "setup": setup})
    assert "Start the strip" in screen("/host")
    for position in range(1, 11):
        call("panels/reserve", id=strip, position=position)
        assert "It fits." in screen(f"/strips/{strip}/panels/{position + 1}")
        call("panels/hand_in", id=strip, position=position, panel=panel(position))

with running_server():
    assert "12 of 12 panels written" in screen(f"/strips/{strip}")
