"""Starts the built server, fills its tables and calls it. The scripts beside this file import it."""
import contextlib
import datetime
import http.client
import json
import os
import secrets
import subprocess
import time

TOKEN = secrets.token_hex(16)
PORT = int(os.environ["PORT"])
TOMORROW = datetime.datetime.now(datetime.timezone.utc) + datetime.timedelta(days=1)
DAY = 24 * 60
NOW = -DAY  # Minutes are counted from this time tomorrow.


def at(minute):
    return (TOMORROW + datetime.timedelta(minutes=minute)).strftime("%Y-%m-%dT%H:%M:00Z")


def call(method, path, body=None, token=TOKEN, port=PORT):
    """Returns the status and the decoded body."""
    headers = {"authorization": f"Bearer {token}", "content-type": "application/json"}
    with contextlib.closing(http.client.HTTPConnection("127.0.0.1", port, timeout=60)) as connection:
        connection.request(method, path, None if body is None else json.dumps(body), headers)
        reply = connection.getresponse()
        text = reply.read()
    return reply.status, json.loads(text) if text.startswith(b"{") else text


def expect(status, method, path, body=None, token=TOKEN, port=PORT):
    actual, reply = call(method, path, body, token, port)
    assert actual == status, (method, path, actual, str(reply)[:500])
    return reply


def service(restart_minutes=0, needs=(), protected=False):
    return {"protected": protected, "restart_minutes": restart_minutes, "needs": needs}


def window(services, start, end, latest_end=None):
    body = {"title": "Patching", "services": services, "starts_at": at(start), "ends_at": at(end)}
    return body if latest_end is None else {**body, "latest_end": at(latest_end)}


def request(services, start, end, latest_end=None, port=PORT):
    """Returns the window's id."""
    return expect(201, "POST", "/windows", window(services, start, end, latest_end), port=port)["id"]


def add_owner():
    """Returns the account's id and its token."""
    owner_id = expect(201, "POST", "/accounts", {"name": "olga", "role": "owner"})["id"]
    return owner_id, expect(201, "POST", f"/accounts/{owner_id}/token")["token"]


@contextlib.contextmanager
def server(port=PORT):
    settings = {**os.environ, "ADMIN_TOKEN": TOKEN, "PORT": str(port)}
    process = subprocess.Popen([os.environ["PROGRAM"]], env=settings)
    try:
        deadline = time.monotonic() + 60
        while True:
            with contextlib.suppress(ConnectionError):
                if call("GET", "/healthz", port=port)[0] == 200:
                    break
            assert process.poll() is None and time.monotonic() < deadline, "it didn't start"
            time.sleep(0.1)
        yield
    finally:
        process.terminate()
        process.wait(60)


def psql(statement, lines=""):
    command = ["psql", "-q", os.environ["DATABASE_URL"], "-c", statement]
    subprocess.run(command, input=lines, text=True, check=True)


def run(case, *arguments):
    """Runs a case with no services, windows or freezes, so that its ids start from 1."""
    psql("truncate service, maintenance_window, change_freeze restart identity")
    case(*arguments)


def copy_into(table, rows):
    psql(f"copy {table} from stdin", "".join("\t".join(map(str, row)) + "\n" for row in rows))


def add_services(services):
    copy_into("service (name, owner_id, protected, restart_minutes, needs)", (
        (name, 1, each["protected"], each["restart_minutes"], json.dumps(each["needs"]))
        for name, each in services.items()))


def add_windows(status, windows, latest_end=None):
    latest = r"\N" if latest_end is None else at(latest_end)
    copy_into("maintenance_window (title, services, starts_at, ends_at, latest_end, status, requested_by)", (
        ("Patching", "{%s}" % name, at(start), at(end), latest, status, 1) for name, start, end in windows))


@contextlib.contextmanager
def within(seconds):
    began = time.monotonic()
    yield
    assert time.monotonic() - began < seconds, f"it took over {seconds} s"


def timed(label, *arguments):
    began = time.monotonic()
    reply = expect(*arguments)
    print(f"{time.monotonic() - began:6.2f} s  {label}", flush=True)
    return reply


def approve(label, status, services, start, end):
    window_id = request(services, start, end)
    reply = timed(label, status, "POST", f"/windows/{window_id}/approve")
    if status == 409:  # A refused window is still a request, which /clashes would count.
        expect(200, "POST", f"/windows/{window_id}/reject")
    return reply
