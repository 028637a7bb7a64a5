#!/usr/bin/env python3
"""Runs the largest draw on the built server, kills it halfway, and audits it as a vendor would.
Then it fills the roll, and a draw for the vendors on it, who all correct their sizes.

The audit follows README.md's recipe, and shares no code with the server.
The test runner sets PROGRAM and PORT.
"""
import hashlib
import os
import socket
import struct
import subprocess
import time
from datetime import datetime, timedelta, timezone
from pathlib import Path

PORT = int(os.environ["PORT"])
TOKEN = "the-organizers-own-token"
VENDORS = 10_000
CONNECTIONS = 500
WINDOW = timedelta(seconds=25)
MASK = (1 << 64) - 1


def siphash24(key, message):
    k0, k1 = struct.unpack("<QQ", key)
    v = [k0 ^ 0x736F6D6570736575, k1 ^ 0x646F72616E646F6D,
         k0 ^ 0x6C7967656E657261, k1 ^ 0x7465646279746573]

    def rotate(x, bits):
        return (x << bits | x >> (64 - bits)) & MASK

    def mix(rounds):
        for _ in range(rounds):
            for a, b, bits in [(0, 1, 13), (2, 3, 16), (0, 3, 21), (2, 1, 17)]:
                v[a] = (v[a] + v[b]) & MASK
                v[b] = rotate(v[b], bits) ^ v[a]
                if b == 1:
                    v[a] = rotate(v[a], 32)

    padded = message + bytes(7 - len(message) % 8) + bytes([len(message) % 256])
    for (word,) in struct.iter_unpack("<Q", padded):
        v[3] ^= word
        mix(2)
        v[0] ^= word
    v[2] ^= 0xFF
    mix(4)
    return v[0] ^ v[1] ^ v[2] ^ v[3]


# This is the example in the SipHash paper.
assert siphash24(bytes(range(16)), bytes(range(15))) == 0xA129CA6149BE45E5


def recompute_order(key, entries):
    scored = []
    for entry in entries:
        vendor, _, years = entry.split()
        scored.append((siphash24(key, vendor.encode()) * (10 + int(years)), vendor, entry))
    scored.sort(key=lambda row: (-row[0], row[1]))
    return [f"{place} {entry} {score}" for place, (score, _, entry) in enumerate(scored, 1)]


class Client:
    def __init__(self, is_slow=False):
        self.socket = socket.socket()
        if is_slow:  # The system would otherwise take the whole list off the server's hands.
            self.socket.setsockopt(socket.SOL_SOCKET, socket.SO_RCVBUF, 2048)
            self.socket.setsockopt(socket.IPPROTO_TCP, socket.TCP_MAXSEG, 536)
        self.socket.settimeout(30)
        self.socket.connect(("127.0.0.1", PORT))
        self.replies = self.socket.makefile()

    def send(self, request):
        self.socket.sendall(f"{request}\n".encode())

    def read(self):
        return self.replies.readline().rstrip("\n")

    def read_list(self):
        return [self.read() for _ in range(int(self.read().removeprefix("OK ")))]

    def ask(self, request):
        self.send(request)
        return self.read()

    def ask_list(self, request):
        self.send(request)
        return self.read_list()


def start_server():
    with open("server.log", "a") as log:
        server = subprocess.Popen(
            [os.environ["PROGRAM"], "--listen", f"127.0.0.1:{PORT}", "--daily-limit", "30000"],
            env={**os.environ, "ORGANIZER_TOKEN": TOKEN}, stdout=subprocess.PIPE, stderr=log)
    assert server.stdout.readline().startswith(b"listening on"), "the server didn't start"
    return server


def send_at_once(requests):
    clients = [Client() for _ in range(CONNECTIONS)]
    for number, request in enumerate(requests):
        clients[number % CONNECTIONS].send(request)
    for number in range(len(requests)):
        reply = clients[number % CONNECTIONS].read()
        assert reply == "OK", reply


def register_at_once(entries):
    send_at_once([f"REGISTER sat {entry}" for entry in entries])


def code_of(entry):
    return f"secret-{entry.split()[0][7:]}"


def fill_roll(entries):
    requests = []
    for entry in entries:
        vendor, _, years = entry.split()
        requests.append(f"ENROLL {vendor} {years} {code_of(entry)} {TOKEN}")
    send_at_once(requests)
    organizer = Client()
    assert organizer.ask(f"ENROLL one-more 0 secret-of-one-more {TOKEN}") == "ERR full"
    assert organizer.ask(requests[0]) == "OK"


def fill_roll_draw(entries):
    auditor = Client()
    closes_at = datetime.now(timezone.utc) + timedelta(days=1)
    assert auditor.ask(f"OPEN sun {closes_at.isoformat()} {TOKEN} roll").startswith("OK ")
    assert auditor.ask("REGISTER sun one-more 3 0 secret-of-one-more") == "ERR unlisted"
    send_at_once([f"REGISTER sun {entry} {code_of(entry)}" for entry in entries])
    assert sorted(auditor.ask_list("ENTRIES sun")) == entries


def correct_every_size():
    """Does so during a slow reader's list. Returns the rows that ENTRIES should then have."""
    entries = Client().ask_list("ENTRIES sun")
    reader = Client(is_slow=True)
    assert reader.ask("ENTRIES sun") == f"OK {VENDORS}"
    requests, corrected = [], []
    for entry in entries:
        vendor, size, years = entry.split()
        requests.append(f"RESIZE sun {vendor} {101 - int(size)} {code_of(entry)}")
        corrected.append(f"{vendor} {101 - int(size)} {years}")
    send_at_once(requests)
    assert [reader.read() for _ in entries] == entries
    assert Path("server.log").read_text().count("resized") == VENDORS
    return corrected


def check_data_is_private():
    """An open draw's key is on the disk, so no other user may read what's saved."""
    paths = [Path("data"), *Path("data").rglob("*")]
    assert len(paths) > 1, "nothing was saved"
    for path in paths:
        assert path.stat().st_mode & 0o077 == 0, f"other users have access to {path}"


def main():
    os.umask(0)  # The server mustn't rely on the umask that it's started with.
    entries = [f"{number:032} {1 + number % 100} {number % 101}" for number in range(VENDORS)]
    server = start_server()
    try:
        closes_at = datetime.now(timezone.utc) + WINDOW
        commitment = Client().ask(f"OPEN sat {closes_at.isoformat()} {TOKEN}").removeprefix("OK ")
        register_at_once(entries[:VENDORS // 2])

        server.kill()
        server.wait()
        server = start_server()
        register_at_once(entries[VENDORS // 2:])
        auditor = Client()
        assert auditor.ask("REGISTER sat one-more 3 0") == "ERR full"
        assert auditor.ask("KEY sat") == "ERR early"
        check_data_is_private()

        while auditor.ask("STATUS sat").startswith("OK open"):
            assert datetime.now(timezone.utc) < closes_at + WINDOW, "the draw didn't close"
            time.sleep(0.2)
        assert datetime.now(timezone.utc) >= closes_at, "the draw closed early"
        assert auditor.ask("REGISTER sat late 3 0") == "ERR closed"

        key = bytes.fromhex(auditor.ask("KEY sat").removeprefix("OK "))
        assert hashlib.sha256(key).hexdigest() == commitment
        assert sorted(auditor.ask_list("ENTRIES sat")) == entries
        order = recompute_order(key, entries)
        readers = [Client() for _ in range(100)]
        for reader in readers:
            reader.send("ORDER sat")
        for reader in readers:
            assert reader.read_list() == order

        server.terminate()
        assert server.wait(30) == 0, "the server didn't stop cleanly"
        server = start_server()
        assert Client().ask_list("ORDER sat") == order

        fill_roll(entries)
        server.kill()
        server.wait()
        server = start_server()
        fill_roll_draw(entries)
        assert Client().ask_list("ORDER sat") == order

        corrected = correct_every_size()
        server.kill()
        server.wait()
        server = start_server()
        assert Client().ask_list("ENTRIES sun") == corrected
        assert "secret-" not in Path("server.log").read_text(), "a code was logged"
    finally:
        server.kill()
        server.wait()


main()
