"""What the scripts use to start the built server and call it."""
import contextlib
import http.cookiejar
import json
import os
import pathlib
import subprocess
import tarfile
import threading
import time
import urllib.request

URL = os.environ["URL"]
ACCOUNT = {"email": "admin@example.com", "password": "a-long-password"}
log = []


def use_earlier_store(archive):
    """Has the server start on what an earlier build saved, which is packed in a file in test/."""
    os.environ["DATA"] = "earlier"
    with tarfile.open(pathlib.Path(__file__).with_name(archive)) as saved:
        saved.extractall("earlier")


@contextlib.contextmanager
def running_server():
    settings = {"ADMIN_EMAIL": ACCOUNT["email"], "ADMIN_PASSWORD": ACCOUNT["password"]}
    server = subprocess.Popen(
        [os.environ["PROGRAM"]],
        env=os.environ | settings | {"SMTP": "log"},
        stdout=subprocess.PIPE,
        stderr=subprocess.STDOUT,
        text=True,
    )
    try:
        assert any(line.startswith("ready") for line in server.stdout), "it didn't start"
        threading.Thread(target=log.extend, args=[server.stdout], daemon=True).start()
        yield
    finally:
        server.kill()
        server.wait()


def eventually(look):
    """Returns the first true answer."""
    deadline = time.monotonic() + 60
    while not (found := look()):
        assert time.monotonic() < deadline, "it didn't happen within a minute"
        time.sleep(0.02)
    return found


class Client:
    """One person's calls, with their cookies."""

    def __init__(self):
        self.cookies = http.cookiejar.CookieJar()
        self.opener = urllib.request.build_opener(
            urllib.request.ProxyHandler({}), urllib.request.HTTPCookieProcessor(self.cookies)
        )

    def call(self, export, **arguments):
        headers = {"content-type": "application/json", "origin": URL}
        request = urllib.request.Request(f"{URL}/_calls/{export}", json.dumps(arguments).encode(), headers)
        return json.load(self.opener.open(request, timeout=20))

    def screen(self, path):
        request = urllib.request.Request(URL + path, headers={"accept": "text/html"})
        return self.opener.open(request, timeout=20).read().decode()


admin = Client()
call, screen = admin.call, admin.screen


def joined(*people):
    """Has each (name, email) join, and returns a Client for each."""
    forms = [{"name": name, "email": email, "password": "a-long-password"} for name, email in people]
    clients = [Client() for _ in forms]
    for client, form in zip(clients, forms):
        client.call("account/join", **form, code=None)
    for client, form in zip(clients, forms):
        client.call("account/join", **form, code=eventually(lambda: mailed_code(form["email"])))
    return clients


def mailed_code(email):
    lines = log[:]
    return next((code.split()[-1] for to, code in zip(lines, lines[1:]) if f'to "{email}"' in to), None)
