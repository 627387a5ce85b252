#!/usr/bin/env python3
# Runs two copies of the built server on one database, beside a mail relay and a runner. It gives
# them the largest runbook and on-call lists that they allow, races objections against starts, and
# has a crowd object at length and be answered. Last, it resumes the largest runbook through both.
import email
import email.policy
import http.server
import json
import os
import re
import socketserver
import subprocess
import threading
import time
import urllib.error
import urllib.request
from concurrent.futures import ThreadPoolExecutor

PORT = int(os.environ["PORT"])
COPIES = [PORT, PORT + 1]
PASSWORD = "a password for this test"
mails = []  # (when it was accepted, to whom, its text)
orders = []  # (when it came, its JSON)


class Relay(socketserver.StreamRequestHandler):
    def handle(self):
        self.wfile.write(b"220 relay\r\n")
        for line in self.rfile:
            verb = line[:4].upper()
            if verb == b"QUIT":
                return
            if verb == b"DATA":
                self.wfile.write(b"354 go on\r\n")
                lines = []
                while (line := self.rfile.readline()) != b".\r\n":
                    if not line:
                        return
                    lines.append(line)
                mail = email.message_from_bytes(b"".join(lines), policy=email.policy.default)
                mails.append((time.time(), str(mail["to"]), mail.get_content()))
            self.wfile.write(b"250 ok\r\n")


class Runner(http.server.BaseHTTPRequestHandler):
    def do_POST(self):
        body = self.rfile.read(int(self.headers["content-length"]))
        orders.append((time.time(), json.loads(body)))
        self.send_response(204)
        self.end_headers()

    def log_message(self, *_):
        pass


class Peer(socketserver.ThreadingTCPServer):
    daemon_threads = True
    request_queue_size = 256


def serve(handler):
    server = Peer(("127.0.0.1", 0), handler)
    threading.Thread(target=server.serve_forever, daemon=True).start()
    return server.server_address[1]


def call(token, method, path, body=None, expect=(200, 201, 204), port=PORT):
    request = urllib.request.Request(f"http://127.0.0.1:{port}{path}", method=method)
    if token:
        request.add_header("authorization", f"Bearer {token}")
    if body is not None:
        request.add_header("content-type", "application/json")
        request.data = json.dumps(body).encode()
    try:
        reply = urllib.request.urlopen(request, timeout=60)
    except urllib.error.HTTPError as refusal:
        reply = refusal
    text = reply.read()
    assert reply.status in expect, (method, path, reply.status, text)
    return json.loads(text) if text.startswith(b"{") else None


def until(find, seconds=90):
    deadline = time.time() + seconds
    while not (found := find()):
        assert time.time() < deadline, "timed out"
        time.sleep(0.05)
    return found


def is_up(port):
    try:
        call(None, "GET", "/healthz", port=port)
        return True
    except OSError:
        return False


def sign_in(address):
    return call(None, "POST", "/login", {"email": address, "password": PASSWORD})["token"]


def join(root, address):
    member = call(root, "POST", "/members", {"email": address, "role": "responder"})["id"]
    text = until(lambda: next((text for _, to, text in mails if to == address), None))
    code = re.search(r'"code": "([^"]+)"', text)[1]
    call(None, "POST", "/password", {"code": code, "password": PASSWORD})
    return member


def schedule(root, steps):
    runbook = call(root, "POST", "/runbooks", {"name": "Upkeep", "steps": steps})["id"]
    execution = call(root, "POST", "/executions", {"runbook_id": runbook})["id"]
    return call(root, "GET", f"/executions/{execution}")["steps"]


def destructive(systems, command="drop"):
    return dict(kind="destructive", name="Drop", command=command, notice_seconds=2, systems=systems)


def runs_of(step):
    return [at for at, order in orders if order["step_id"] == step["id"]]


def largest_runbook(root, members):
    systems = [f"system-{n}" for n in range(20)]
    for system in systems:
        call(root, "PUT", f"/systems/{system}")
        for member in members[:100]:
            call(root, "PUT", f"/systems/{system}/on-call/{member}")
    call(root, "PUT", f"/systems/system-0/on-call/{members[100]}", expect=[409])

    mails.clear()
    ordinary = dict(kind="ordinary", name="n" * 200, command="c" * 10_000)
    steps = [ordinary, destructive(systems, "d" * 10_000)] + [ordinary] * 98
    call(root, "POST", "/runbooks", {"name": "Long", "steps": steps + [ordinary]}, expect=[400])
    steps = schedule(root, steps)

    # Each step takes half a second, so the rest are canceled.
    until(lambda: runs_of(steps[5]))
    call(root, "POST", f"/executions/{steps[0]['execution_id']}/cancel")
    assert [order["step_id"] for _, order in orders[:6]] == [step["id"] for step in steps[:6]]
    assert len({to for _, to, _ in mails}) == 100
    assert runs_of(steps[1])[0] >= max(at for at, _, _ in mails) + 2
    assert len(call(root, "GET", f"/steps/{steps[1]['id']}")["notices"]) == 100


# Each objection is sent at a different point around its step's start, to one copy or the other.
def racing_objections(root, member, token):
    call(root, "PUT", "/systems/db")
    call(root, "PUT", f"/systems/db/on-call/{member}")

    def race(n):
        [step] = schedule(root, [destructive(["db"])])
        path = f"/steps/{step['id']}"
        until(lambda: any(notice["fate"] == "accepted" for notice in call(root, "GET", path)["notices"]))
        time.sleep(1.8 + n * 0.05)
        reply = call(token, "POST", f"{path}/objections", {"reason": "Wait"}, [201, 409], COPIES[n % 2])
        if "id" in reply:
            time.sleep(2)
            assert not runs_of(step), "a step started over an objection"
            call(token, "POST", f"/objections/{reply['id']}/withdraw")
        until(lambda: runs_of(step))
        return step

    with ThreadPoolExecutor(20) as pool:
        steps = list(pool.map(race, range(20)))
    time.sleep(1)
    assert all(len(runs_of(step)) == 1 for step in steps)


def whole_inbox(token):
    items, query = [], ""
    while True:
        page = call(token, "GET", f"/inbox{query}")
        items += page["items"]
        if not page.get("next"):
            return items
        query = f"?after={page['next']}"


# The longest reason, with the most lines, and the longest answer go through both copies at once.
def longest_remarks(root, tokens):
    [step] = schedule(root, [destructive([f"system-{n}" for n in range(20)], "\n" * 10_000)])
    path = f"/steps/{step['id']}"
    blocker = call(tokens[0], "POST", f"{path}/objections", {"reason": "Wait"})["id"]
    until(lambda: "period_ends_at" in call(root, "GET", path))
    until(lambda: any(f"Objection {blocker} " in text for _, _, text in mails))
    mails.clear()
    reason, answer = "x\n" * 2_000, "\U0001f6d1" * 4_000

    def object_to(n):
        body = {"reason": reason}
        return call(tokens[n % len(tokens)], "POST", f"{path}/objections", body, port=COPIES[n % 2])["id"]

    def answer_to(id):
        call(root, "POST", f"/objections/{id}/answer", {"answer": answer}, port=COPIES[id % 2])

    with ThreadPoolExecutor(8) as pool:
        ids = sorted(pool.map(object_to, range(150)))
        assert [item["objection_id"] for item in whole_inbox(root)] == [blocker] + ids
        list(pool.map(answer_to, ids))
    call(tokens[0], "POST", f"/objections/{blocker}/withdraw")

    [ran_at] = until(lambda: runs_of(step))
    answered_at = [at for at, _, text in mails if f"> {answer}" in text]
    assert len(answered_at) == 150 and ran_at >= max(answered_at) + 2
    until(lambda: len(mails) >= 301)
    assert sum(to == "root@example.com" and text.count("> x") == 2_000 for _, to, text in mails) == 150
    assert len(mails) == 301 and whole_inbox(root) == []


def largest_resume(root):
    systems = [f"system-{n}" for n in range(20)]
    steps = schedule(root, [{**destructive(systems, "d" * 10_000), "notice_seconds": 5}] * 100)
    execution, path = f"/executions/{steps[0]['execution_id']}", f"/steps/{steps[0]['id']}"
    until(lambda: "period_ends_at" in call(root, "GET", path))
    call(root, "POST", f"{execution}/cancel")
    mails.clear()

    def resume(n):
        return call(root, "POST", f"{execution}/resume", expect=[204, 409], port=COPIES[n % 2])

    with ThreadPoolExecutor(8) as pool:
        refusals = [reply["code"] for reply in pool.map(resume, range(8)) if reply]
    assert refusals == ["nothing_to_resume"] * 7, refusals

    [ran_at] = until(lambda: runs_of(steps[0]))
    told = [(at, to) for at, to, text in mails if f"{path}/approval" in text]
    assert len(told) == len({to for _, to in told}) == 100 and ran_at >= max(told)[0] + 5
    assert len(call(root, "GET", path)["notices"]) == 200
    assert [step["state"] for step in call(root, "GET", execution)["steps"][2:]] == ["pending"] * 98
    call(root, "POST", f"{execution}/cancel")


def main():
    settings = {
        "ADMIN_EMAIL": "root@example.com",
        "ADMIN_PASSWORD": PASSWORD,
        "SMTP": f"127.0.0.1:{serve(Relay)}",
        "MAIL_FROM": "notice@example.com",
        "PUBLIC_URL": f"http://127.0.0.1:{PORT}",
        "RUNNER_URL": f"http://127.0.0.1:{serve(Runner)}",
        "RUNNER_TOKEN": "runner-token",
    }
    servers = [
        subprocess.Popen([os.environ["PROGRAM"]], env={**os.environ, **settings, "PORT": str(port)})
        for port in COPIES
    ]
    try:
        until(lambda: all(is_up(port) for port in COPIES))
        root = sign_in("root@example.com")
        with ThreadPoolExecutor(8) as pool:
            members = list(pool.map(lambda n: join(root, f"m{n}@example.com"), range(101)))
        largest_runbook(root, members)
        racing_objections(root, members[0], sign_in("m0@example.com"))
        longest_remarks(root, [sign_in(f"m{n}@example.com") for n in range(10)])
        largest_resume(root)
    finally:
        for server in servers:
            server.terminate()
        exit_codes = [server.wait() for server in servers]
    assert exit_codes == [0, 0], exit_codes


main()
