#!/usr/bin/env python3
"""Runs two full draws with full plans on the built server. In one, all the sizes are equal, and a
pitch changes hands during a slow reader's list. In the other they're mixed, everyone gives up, and
the pitches are audited on the way.

The audit follows README.md's recipe, and shares no code with the server.
The test runner sets PROGRAM and PORT.
"""
import os
import random
import socket
import subprocess
import time
from datetime import datetime, timedelta, timezone

PORT = int(os.environ["PORT"])
TOKEN = "the-organizers-own-token"
PITCHES = [f"p{number:03}" for number in range(1_000)]
VENDORS = [f"{number:032}" for number in range(10_000)]
CONNECTIONS = 200
WINDOW = timedelta(seconds=25)


class Client:
    def __init__(self, is_slow=False):
        self.socket = socket.socket()
        if is_slow:  # The system would otherwise take the whole list off the server's hands.
            self.socket.setsockopt(socket.SOL_SOCKET, socket.SO_RCVBUF, 2048)
            self.socket.setsockopt(socket.IPPROTO_TCP, socket.TCP_MAXSEG, 536)
        self.socket.settimeout(30)
        self.socket.connect(("127.0.0.1", PORT))
        self.replies = self.socket.makefile()

    def send(self, request):
        self.socket.sendall(f"{request}\n".encode())

    def read(self):
        return self.replies.readline().rstrip("\n")

    def ask(self, request):
        self.send(request)
        return self.read()

    def read_rows(self, count):
        return [self.read().split() for _ in range(count)]

    def ask_rows(self, request):
        return self.read_rows(int(self.ask(request).removeprefix("OK ")))


def start_server():
    with open("server.log", "a") as log:
        server = subprocess.Popen(
            [os.environ["PROGRAM"], "--listen", f"127.0.0.1:{PORT}", "--daily-limit", "20000"],
            env={**os.environ, "ORGANIZER_TOKEN": TOKEN}, stdout=subprocess.PIPE, stderr=log)
    assert server.stdout.readline().startswith(b"listening on"), "the server didn't start"
    return server


def send_at_once(requests):
    clients = [Client() for _ in range(CONNECTIONS)]
    for number, request in enumerate(requests):
        clients[number % CONNECTIONS].send(request)
    for number in range(len(requests)):
        reply = clients[number % CONNECTIONS].read()
        assert reply == "OK", reply


def fill_draw(name, closes_at, choose_size):
    send_at_once([f"PITCH {pitch} {choose_size()} {TOKEN}" for pitch in PITCHES])
    organizer = Client()
    largest = max(int(size) for _, size in organizer.ask_rows("PLAN"))
    assert organizer.ask(f"OPEN {name} {closes_at.isoformat()} {TOKEN}").startswith("OK ")
    send_at_once([
        f"REGISTER {name} {vendor} {min(choose_size(), largest)} 0" for vendor in VENDORS])


def check_plan_is_full():
    organizer = Client()
    assert organizer.ask(f"PITCH one-more 3 {TOKEN}") == "ERR full"
    assert organizer.ask(f"PITCH p000 3 {TOKEN}") == "OK"
    assert organizer.ask(f"PITCH none 0 {TOKEN}") == "OK"
    assert organizer.ask_rows("PLAN") == [[pitch, "3"] for pitch in PITCHES]


def check_equal_sizes():
    auditor = Client()
    order = [row[:3] for row in auditor.ask_rows("ORDER sat")]
    assert auditor.ask_rows("PITCHES sat") == [
        [pitch, "3", vendor] for pitch, (_, vendor, _) in zip(PITCHES, order)]

    reader = Client(is_slow=True)
    assert reader.ask("WAITING sat") == "OK 9000"
    rows = reader.read_rows(10)
    for _, vendor, _ in [order[0], order[-1]]:
        assert auditor.ask(f"VACATE sat {vendor} {TOKEN}") == "OK"
    assert auditor.ask(f"RESULT sat {order[1_000][1]}") == "OK 1001 pitch p000"
    assert rows + reader.read_rows(8_990) == order[1_000:]
    assert reader.ask_rows("WAITING sat") == order[1_001:-1]


def audit(name):
    auditor = Client()
    pitches = auditor.ask_rows(f"PITCHES {name}")
    sizes = {row[0]: int(row[1]) for row in pitches}
    free = sorted(sizes, key=lambda pitch: (sizes[pitch], pitch))
    held, waiting = {}, {}
    for place, vendor, size, _, _ in auditor.ask_rows(f"ORDER {name}"):
        pitch = next((pitch for pitch in free if sizes[pitch] >= int(size)), None)
        if pitch:
            free.remove(pitch)
            held[vendor] = pitch
        else:
            waiting[vendor] = (place, int(size))

    for vendor, _ in auditor.ask_rows(f"RELEASES {name}"):
        waiting.pop(vendor, None)
        if pitch := held.pop(vendor, None):
            heir = next((heir for heir, (_, size) in waiting.items() if size <= sizes[pitch]), None)
            if heir:
                del waiting[heir]
                held[heir] = pitch

    assert {row[2]: row[0] for row in pitches if len(row) == 3} == held
    assert auditor.ask_rows(f"WAITING {name}") == [
        [place, vendor, str(size)] for vendor, (place, size) in waiting.items()]


def main():
    choices = random.Random(1)
    server = start_server()
    try:
        closes_at = datetime.now(timezone.utc) + WINDOW
        fill_draw("sat", closes_at, lambda: 3)
        check_plan_is_full()
        fill_draw("sun", closes_at, lambda: choices.randint(1, 100))

        time.sleep((closes_at - datetime.now(timezone.utc)).total_seconds() + 2)
        check_equal_sizes()
        audit("sun")

        leavers = choices.sample(VENDORS, len(VENDORS))
        for batch, stop in [(leavers[:5_000], "kill"), (leavers[5_000:], "terminate")]:
            send_at_once([f"VACATE sun {vendor} {TOKEN}" for vendor in batch])
            getattr(server, stop)()
            server.wait()
            server = start_server()
            audit("sun")
        assert sorted(Client().ask_rows("RELEASES sun")) == [
            [vendor, "organizer"] for vendor in VENDORS]
    finally:
        server.kill()
        server.wait()


main()
