#!/usr/bin/env python3
"""Fills a small server with clients that never read their replies, while vendors register.

The test runner sets PROGRAM and PORT.
"""
import os
import socket
import subprocess
import time
from datetime import datetime, timedelta, timezone
from pathlib import Path

PORT = int(os.environ["PORT"])
TOKEN = "the-organizers-own-token"
MEMORY_MB = 32
MIN_READERS = 90
MAX_READERS = 900

# Each kind of request that anyone can repeat, and then all of them in turn.
REQUESTS = ["ORDER old", "ENTRIES old", "STATUS old", "KEY old", "REGISTER old ann 3 0", "KEY",
            "PLAN", "PITCHES old", "WAITING old", "RELEASES old"]
BACKLOGS = [f"{request}\n" for request in REQUESTS] + ["\n".join(reversed(REQUESTS)) + "\n"]
BACKLOGS.append("STATUS old\n" * 100 + "PLAN\n")  # The largest page follows held-back replies.
BACKLOGS.append("ENTRIES full\n")  # Each reader holds the sizes of a whole draw.


def connect(address="127.0.0.1"):
    client = socket.socket()
    client.bind((address, 0))
    # The system would otherwise take megabytes of each reply off the server's hands.
    client.setsockopt(socket.SOL_SOCKET, socket.SO_RCVBUF, 2048)
    client.setsockopt(socket.IPPROTO_TCP, socket.TCP_MAXSEG, 536)
    client.settimeout(30)
    client.connect(("127.0.0.1", PORT))
    return client


def ask(client, request):
    client.sendall(f"{request}\n".encode())
    return client.makefile().readline().rstrip("\n")


def open_draw(client, name, seconds):
    closes_at = datetime.now(timezone.utc) + timedelta(seconds=seconds)
    assert ask(client, f"OPEN {name} {closes_at.isoformat()} {TOKEN}").startswith("OK")


def send_for_each(clients, request, count):
    """Sends the request with each of `count` names of the longest kind."""
    for batch in range(count // len(clients)):
        for number, client in enumerate(clients):
            client.sendall(f"{request.format(f'{batch:02}{number:030}')}\n".encode())
        for client in clients:
            assert client.makefile().readline() == "OK\n"


def publish_long_lists():
    """Fills the plan, and closes the draw "old" with more than a page of the longest rows in each
    of its lists."""
    clients = [connect() for _ in range(50)]
    send_for_each(clients, f"PITCH {{}} 100 {TOKEN}", 1_000)
    open_draw(clients[0], "old", 10)
    send_for_each(clients, "REGISTER old {} 100 100", 2_000)
    deadline = time.monotonic() + 30
    while ask(clients[0], "KEY old") == "ERR early":
        assert time.monotonic() < deadline, "the draw didn't close"
        time.sleep(0.2)
    send_for_each(clients, f"VACATE old {{}} {TOKEN}", 300)


def fill_draw():
    """Fills the draw "full" from four addresses, each within its daily limit."""
    open_draw(connect(), "full", 3600)
    send_for_each([connect(f"127.0.0.{3 + number % 4}") for number in range(100)],
                  "REGISTER full {} 100 100", 10_000)


def take_every_slot():
    readers = []
    deadline = time.monotonic() + 20
    while len(readers) < MAX_READERS:
        reader = connect()
        reply = ask(reader, "KEY sat")
        if reply != "ERR busy":
            assert reply == "ERR early", reply
            readers.append(reader)
        elif len(readers) >= MIN_READERS:
            return readers
        else:  # The last round's readers may not all have left yet.
            assert time.monotonic() < deadline, f"only {len(readers)} clients got in"
            time.sleep(0.1)
    raise AssertionError("the server has no limit on connections")


def register_beside_stalled_readers(vendors, backlog):
    readers = take_every_slot()
    for reader in readers:
        reader.setblocking(False)
        reader.send(backlog.encode() * (100_000 // len(backlog)))
    for number in range(100):
        reply = ask(vendors[number % len(vendors)], f"REGISTER sat v{number} 3 0")
        assert reply == "OK", reply
        time.sleep(0.02)
    for reader in readers:
        reader.close()


def peak_kb(server):
    status = Path(f"/proc/{server.pid}/status").read_text()
    return int(status.split("VmHWM:")[1].split()[0])


def main():
    with open("server.log", "w") as log:
        server = subprocess.Popen(
            [os.environ["PROGRAM"], "--listen", f"127.0.0.1:{PORT}", "--daily-limit", "2500"],
            env={**os.environ, "ORGANIZER_TOKEN": TOKEN, "STET_MEMORY": f"{MEMORY_MB}M"},
            stdout=subprocess.PIPE, stderr=log)
    try:
        assert server.stdout.readline().startswith(b"listening on"), "the server didn't start"
        open_draw(connect(), "sat", 3600)
        publish_long_lists()
        fill_draw()

        # The readers use up their own address's daily limit, which mustn't count against this one.
        vendors = [connect("127.0.0.2") for _ in range(5)]
        for vendor in vendors:
            assert ask(vendor, "KEY sat") == "ERR early"
        idle_kb = peak_kb(server)
        for backlog in BACKLOGS:
            register_beside_stalled_readers(vendors, backlog)

            # The listener gives half of the memory to connections, and the draws need the rest.
            used_kb = peak_kb(server) - idle_kb
            assert used_kb <= MEMORY_MB * 1024 // 2, f"{backlog!r} took {used_kb} KB"
        assert "task stopped" not in Path("server.log").read_text(), "the server ran out of memory"
    finally:
        server.kill()
        server.wait()


main()
