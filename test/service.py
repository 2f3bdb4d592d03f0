"""Starts the built server and calls it, for the scripts beside this."""
import json
import os
import subprocess
import time
import urllib.error
import urllib.request

token = None
server = None


def start():
    global server
    server = subprocess.Popen([os.environ["PROGRAM"]], stdout=subprocess.PIPE)
    assert server.stdout.readline(), "the server didn't start"


def stop():
    server.terminate()
    assert server.wait(timeout=30) == 0, "the server didn't stop cleanly"


def kill_and_restart():
    server.kill()
    server.wait()
    start()


def call(method, path, body=None):
    headers = {"content-type": "application/json"}
    if token and not path.startswith("/shared/"):
        headers["authorization"] = f"Bearer {token}"
    data = None if body is None else json.dumps(body).encode()
    request = urllib.request.Request(os.environ["URL"] + path, data, headers, method=method)
    try:
        with urllib.request.urlopen(request, timeout=120) as reply:
            text = reply.read().decode()
            return json.loads(text) if "json" in reply.headers.get("content-type", "") else text
    except urllib.error.HTTPError as error:
        raise AssertionError(f"{method} {path} got {error.code}: {error.read()[:300]}") from None


def timed(label, *request):
    began = time.monotonic()
    reply = call(*request)
    print(f"{time.monotonic() - began:6.2f} s  {label}", flush=True)
    return reply


def add_document(title, text):
    """Returns the new document's path."""
    return "/documents/" + call("POST", "/documents", {"title": title, "text": text})["id"]


def invite(path, name="Sam"):
    call("POST", f"{path}/readers", {"name": name, "role": "assistant"})
    return call("PUT", f"{path}/readers/{name}/link", {"expires_at": "2999-01-01T00:00:00Z"})["link"]


def run(*scenarios):
    """Runs each in turn, on one server and as one lawyer."""
    global token
    start()
    try:
        token = call("POST", "/join", {"name": "ann", "password": "a long password"})["token"]
        for scenario in scenarios:
            print(scenario.__name__, flush=True)
            scenario()
    finally:
        stop()
