"""Starts the built server and calls it, for the Python scripts in the folder above."""
import json
import os
import subprocess
import time
import urllib.error
import urllib.request
from contextlib import contextmanager
from pathlib import Path

PROGRAM, URL = os.environ["PROGRAM"], os.environ["URL"]
ADMIN = {"email": "admin@example.com", "password": "a-password"}  # old_register has this one too.
opener = urllib.request.build_opener(urllib.request.ProxyHandler({}))
headers = {"content-type": "application/json", "origin": URL}


class Refused(Exception):
    pass


def call(name, **arguments):
    request = urllib.request.Request(f"{URL}/_calls/{name}", json.dumps(arguments).encode(), headers)
    try:
        with opener.open(request, timeout=60) as reply:
            if cookies := reply.headers.get_all("set-cookie"):
                headers["cookie"] = "; ".join(cookie.split(";")[0] for cookie in cookies)
            return json.loads(reply.read() or "null")
    except urllib.error.HTTPError as error:
        raise Refused(error.read().decode()) from None


def settings(data):
    """Only a new register is given an admin, so that a saved one has to bring its own."""
    admin = {"ADMIN_EMAIL": ADMIN["email"], "ADMIN_PASSWORD": ADMIN["password"]}
    return os.environ | {"DATA": str(data)} | ({} if any(Path(data).iterdir()) else admin)


def wait_until_up():
    for _ in range(300):
        try:
            return opener.open(f"{URL}/healthz").close()
        except OSError:
            time.sleep(0.1)
    raise SystemExit("The server didn't start.")


@contextmanager
def running(data):
    """Runs the server on that folder, with the admin signed in."""
    server = subprocess.Popen([PROGRAM], env=settings(data), stderr=subprocess.DEVNULL)
    try:
        wait_until_up()
        headers.pop("cookie", None)
        call("account/sign_in", **ADMIN)
        yield
    finally:
        server.terminate()
        server.wait()


def refused_start(data):
    """Returns the exit code and the log of a server that's expected to stop by itself."""
    return subprocess.run([PROGRAM], env=settings(data), capture_output=True, text=True, timeout=60)
