"""Starts the built server, and calls it. The scripts beside this file import it."""
import contextlib
import datetime
import http.client
import json
import os
import secrets
import subprocess
import time

TOKEN = secrets.token_hex(16)
PORT = int(os.environ["PORT"])
TOMORROW = datetime.datetime.now(datetime.timezone.utc) + datetime.timedelta(days=1)


def at(minute):
    return (TOMORROW + datetime.timedelta(minutes=minute)).strftime("%Y-%m-%dT%H:%M:00Z")


def call(method, path, body=None, port=PORT):
    """Returns the status and the decoded body."""
    headers = {"authorization": f"Bearer {TOKEN}", "content-type": "application/json"}
    with contextlib.closing(http.client.HTTPConnection("127.0.0.1", port, timeout=60)) as connection:
        connection.request(method, path, None if body is None else json.dumps(body), headers)
        reply = connection.getresponse()
        text = reply.read()
    return reply.status, json.loads(text) if text.startswith(b"{") else text


def expect(status, method, path, body=None):
    actual, reply = call(method, path, body)
    assert actual == status, (method, path, actual, str(reply)[:500])
    return reply


def service(restart_minutes=0, needs=(), protected=False):
    return {"protected": protected, "restart_minutes": restart_minutes, "needs": needs}


def window(services, start, end):
    return {"title": "Patching", "services": services, "starts_at": at(start), "ends_at": at(end)}


@contextlib.contextmanager
def server(port=PORT):
    settings = {**os.environ, "ADMIN_TOKEN": TOKEN, "PORT": str(port)}
    process = subprocess.Popen([os.environ["PROGRAM"]], env=settings)
    try:
        deadline = time.monotonic() + 60
        while True:
            with contextlib.suppress(ConnectionError):
                if call("GET", "/healthz", port=port)[0] == 200:
                    break
            assert process.poll() is None and time.monotonic() < deadline, "it didn't start"
            time.sleep(0.1)
        yield
    finally:
        process.terminate()
        process.wait(60)
