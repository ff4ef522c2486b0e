"""What the scripts use to start the built server and call it."""
import contextlib
import json
import os
import subprocess
import urllib.request

URL = os.environ["URL"]
ACCOUNT = {"email": "admin@example.com", "password": "a-long-password"}
browser = urllib.request.build_opener(
    urllib.request.ProxyHandler({}), urllib.request.HTTPCookieProcessor()
)


@contextlib.contextmanager
def running_server():
    settings = {"ADMIN_EMAIL": ACCOUNT["email"], "ADMIN_PASSWORD": ACCOUNT["password"]}
    server = subprocess.Popen(
        [os.environ["PROGRAM"]],
        env=os.environ | settings,
        stdout=subprocess.PIPE,
        stderr=subprocess.STDOUT,
        text=True,
    )
    try:
        assert any(line.startswith("ready") for line in server.stdout), "it didn't start"
        yield
    finally:
        server.kill()
        server.wait()


def call(export, **arguments):
    headers = {"content-type": "application/json", "origin": URL}
    request = urllib.request.Request(f"{URL}/_calls/{export}", json.dumps(arguments).encode(), headers)
    return json.load(browser.open(request, timeout=20))


def screen(path):
    request = urllib.request.Request(URL + path, headers={"accept": "text/html"})
    return browser.open(request, timeout=20).read().decode()
