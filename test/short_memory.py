#!/usr/bin/env python3
"""Fills a small server's memory with entries, and checks that a draw still closes on time.

The test runner sets PROGRAM and PORT.
"""
import hashlib
import itertools
import os
import socket
import subprocess
import time
from datetime import datetime, timedelta, timezone

PORT = int(os.environ["PORT"])
TOKEN = "the-organizers-own-token"
FILLERS = 16
CONNECTIONS = 64
BATCH = 25


def connect():
    return socket.create_connection(("127.0.0.1", PORT), timeout=30).makefile("rw")


def send(client, requests):
    client.write("".join(f"{request}\n" for request in requests))
    client.flush()


def read(client):
    return client.readline().rstrip("\n")


def ask(client, request):
    send(client, [request])
    return read(client)


def open_draw(client, name, closes_at):
    reply = ask(client, f"OPEN {name} {closes_at.isoformat()} {TOKEN}")
    assert reply.startswith("OK "), reply
    return reply.removeprefix("OK ")


def fill_memory():
    """Fills draws side by side, until the server has no room for another entry."""
    clients = [connect() for _ in range(CONNECTIONS)]
    for number in range(FILLERS):
        open_draw(clients[0], f"filler-{number}", datetime.now(timezone.utc) + timedelta(days=365))
    ids = itertools.count()
    while True:
        for number, client in enumerate(clients):
            draw = f"filler-{number % FILLERS}"
            send(client, [f"REGISTER {draw} {next(ids):032} 3 0" for _ in range(BATCH)])
        for client in clients:
            for _ in range(BATCH):
                reply = read(client)
                if reply == "ERR down":
                    return
                assert reply == "OK", reply


def check_close(window):
    """Returns False if the draw was due before memory was short, which shows nothing."""
    auditor = connect()
    closes_at = datetime.now(timezone.utc) + window
    assert ask(auditor, f"PITCH p1 3 {TOKEN}") == "OK"
    assert ask(auditor, f"PITCH p2 6 {TOKEN}") == "OK"
    commitment = open_draw(auditor, "sat", closes_at)
    for entry in ["ann 3 12", "bo 6 0"]:
        assert ask(auditor, f"REGISTER sat {entry}") == "OK"

    fill_memory()
    time_left = (closes_at - datetime.now(timezone.utc)).total_seconds()
    if time_left <= 0:
        return False

    time.sleep(time_left + 2)
    reply = ask(auditor, "KEY sat")
    assert reply.startswith("OK "), f"the key is withheld: {reply}"
    assert hashlib.sha256(bytes.fromhex(reply.removeprefix("OK "))).hexdigest() == commitment
    assert ask(auditor, "ORDER sat") == "OK 2"
    assert sorted(read(auditor).split()[1] for _ in range(2)) == ["ann", "bo"]
    assert ask(auditor, "PITCHES sat") == "OK 2"
    assert [read(auditor) for _ in range(2)] == ["p1 3 ann", "p2 6 bo"]
    assert ask(connect(), f"VACATE sat ann {TOKEN}") == "ERR down"
    assert ask(auditor, "REGISTER filler-0 late 3 0") == "ERR down", "memory wasn't short"
    return True


def main():
    # The longer window is for a machine that's too slow to fill the memory in the first.
    for seconds in [25, 120]:
        with open("server.log", "w") as log:
            server = subprocess.Popen(
                [os.environ["PROGRAM"], "--listen", f"127.0.0.1:{PORT}",
                 "--data", f"data-{seconds}", "--daily-limit", "1000000"],
                env={**os.environ, "ORGANIZER_TOKEN": TOKEN, "STET_MEMORY": "32M"},
                stdout=subprocess.PIPE, stderr=log)
        try:
            assert server.stdout.readline().startswith(b"listening on"), "the server didn't start"
            if check_close(timedelta(seconds=seconds)):
                return
        finally:
            server.kill()
            server.wait()
    raise AssertionError("the memory didn't fill up before the close")


main()
