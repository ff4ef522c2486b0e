"""Shows the built server's page in Chromium, to see where each letter is drawn.

A scene can measure an element, but not the text inside one.
"""
import contextlib
import json
import os
import pathlib
import shutil
import subprocess
import sys
import tempfile

from built_server import URL, eventually

# Gives each block of text under an element, as its rows of [letter, x], in the source's order.
MEASURE = """selector => {
  const blocks = new Map(), range = document.createRange()
  const walk = document.createTreeWalker(document.querySelector(selector), NodeFilter.SHOW_TEXT)
  for (let text; text = walk.nextNode();) {
    let block = text.parentElement, at = 0
    while (getComputedStyle(block).display == "inline") block = block.parentElement
    for (const letter of text.data) {
      range.setStart(text, at)
      range.setEnd(text, at += letter.length)
      const box = [...range.getClientRects()].find(it => it.width > 0)
      if (!box) continue
      if (!blocks.has(block)) blocks.set(block, { rows: [], bottom: -Infinity })
      const drawn = blocks.get(block)
      if (box.top + box.height / 2 > drawn.bottom) {
        drawn.rows.push([])
        drawn.bottom = box.bottom
      }
      drawn.rows.at(-1).push([letter, box.left])
    }
  }
  return [...blocks.values()].map(it => it.rows)
}"""


def letters(text):
    """Just what leaves a mark. Python takes a blank braille cell and a Hangul filler to be printable."""
    return "".join(it for it in text if it.isprintable() and it not in " \u2800\u3164")


def left_to_right(row):
    return "".join(letter for letter, _ in sorted(row, key=lambda it: it[1]))


class Tab:
    def __init__(self, chromium):
        self.chromium, self.sent, self.session = chromium, 0, {}
        target = self.send("Target.createTarget", url="about:blank")
        self.session = self.send("Target.attachToTarget", **target, flatten=True)
        self.resize(1280, 900)

    def send(self, method, **params):
        """Makes a call in the DevTools protocol, whose messages each end in a zero byte."""
        self.sent += 1
        call = {"id": self.sent, "method": method, "params": params, **self.session}
        self.chromium.stdin.write(json.dumps(call).encode() + b"\0")
        self.chromium.stdin.flush()
        while True:
            reply = json.loads(b"".join(iter(lambda: self.chromium.stdout.read(1) or b"\0", b"\0")))
            if reply.get("id") == self.sent:
                assert "error" not in reply, reply
                return reply["result"]

    def run(self, function, argument):
        reply = self.send("Runtime.evaluate", expression=f"({function})({json.dumps(argument)})", returnByValue=True)
        assert "exceptionDetails" not in reply, reply
        return reply["result"].get("value")

    def visit(self, client, path, showing):
        """Opens a screen as that person, and waits for a match of the selector `showing`."""
        self.run("_ => { window.isLeft = true }", None)
        for cookie in client.cookies:
            self.send("Network.setCookie", name=cookie.name, value=cookie.value, url=URL, secure=cookie.secure)
        self.send("Page.navigate", url=URL + path)
        is_shown = "it => !window.isLeft && document.readyState == 'complete' && !!document.querySelector(it)"
        eventually(lambda: self.run(is_shown, showing))

    def resize(self, width, height):
        self.send("Emulation.setDeviceMetricsOverride", width=width, height=height, deviceScaleFactor=1, mobile=False)

    def set_printing(self, is_printing):
        self.send("Emulation.setEmulatedMedia", media="print" if is_printing else "screen")

    def blocks(self, selector):
        return self.run(MEASURE, selector)

    def reads(self, selector):
        """Each row of text under an element, from left to right."""
        return [" ".join(left_to_right(row).split()) for block in self.blocks(selector) for row in block]


@contextlib.contextmanager
def open_tab():
    """Skips the script if there's no Chromium."""
    program = os.environ.get("CHROME_PATH") or shutil.which("chromium") or shutil.which("google-chrome")
    if not program:
        pathlib.Path(os.environ["SKIP_FILE"]).write_text("it needs Chromium, on PATH or in CHROME_PATH")
        sys.exit()

    with tempfile.TemporaryDirectory(ignore_cleanup_errors=True) as profile:
        # It opens only this app's pages. Its own sandbox won't start for root, or in most containers.
        flags = ["--headless", "--no-sandbox", "--no-proxy-server", f"--user-data-dir={profile}"]
        piped = ["sh", "-c", 'exec "$@" --remote-debugging-pipe 3<&0 4>&1 >/dev/null 2>&1', "sh"]
        with subprocess.Popen([*piped, program, *flags], stdin=subprocess.PIPE, stdout=subprocess.PIPE) as chromium:
            yield Tab(chromium)  # It quits when the pipe closes.
