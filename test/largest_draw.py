#!/usr/bin/env python3
"""Runs the largest draw on the built server, kills it halfway, and audits it as a vendor would.
Then it fills the roll, and a draw for the vendors on it, who all correct their sizes.

The audit follows README.md's recipe, and shares no code with the server.
"""
import hashlib
import os
import struct
import time
from pathlib import Path

from harness import TOKEN, VENDORS, Server, code_of, seconds_until

ENTRIES = [f"{vendor} {1 + number % 100} {number % 101}" for number, vendor in enumerate(VENDORS)]
CONNECTIONS = 500
WINDOW = 25
MASK = (1 << 64) - 1


def siphash24(key, message):
    k0, k1 = struct.unpack("<QQ", key)
    v = [k0 ^ 0x736F6D6570736575, k1 ^ 0x646F72616E646F6D,
         k0 ^ 0x6C7967656E657261, k1 ^ 0x7465646279746573]

    def rotate(x, bits):
        return (x << bits | x >> (64 - bits)) & MASK

    def mix(rounds):
        for _ in range(rounds):
            for a, b, bits in [(0, 1, 13), (2, 3, 16), (0, 3, 21), (2, 1, 17)]:
                v[a] = (v[a] + v[b]) & MASK
                v[b] = rotate(v[b], bits) ^ v[a]
                if b == 1:
                    v[a] = rotate(v[a], 32)

    padded = message + bytes(7 - len(message) % 8) + bytes([len(message) % 256])
    for (word,) in struct.iter_unpack("<Q", padded):
        v[3] ^= word
        mix(2)
        v[0] ^= word
    v[2] ^= 0xFF
    mix(4)
    return v[0] ^ v[1] ^ v[2] ^ v[3]


# This is the example in the SipHash paper.
assert siphash24(bytes(range(16)), bytes(range(15))) == 0xA129CA6149BE45E5


def recompute_order(key, entries):
    scored = []
    for entry in entries:
        vendor, _, years = entry.split()
        scored.append((siphash24(key, vendor.encode()) * (10 + int(years)), vendor, entry))
    scored.sort(key=lambda row: (-row[0], row[1]))
    return [f"{place} {entry} {score}" for place, (score, _, entry) in enumerate(scored, 1)]


def register_at_once(server, entries):
    server.send_at_once([f"REGISTER sat {entry}" for entry in entries], CONNECTIONS)


def check_data_is_private(folder):
    """An open draw's key is on the disk, so no other user may read what's saved."""
    paths = [folder, *folder.rglob("*")]
    assert len(paths) > 1, "nothing was saved"
    for path in paths:
        assert path.stat().st_mode & 0o077 == 0, f"other users have access to {path}"


def run_and_audit_draw(server):
    """Returns the rows that ORDER has to have."""
    closes_at = server.open_draws(["sat"], WINDOW)
    register_at_once(server, ENTRIES[:5_000])
    server.crash_and_restart()
    register_at_once(server, ENTRIES[5_000:])
    auditor = server.connect()
    assert auditor.ask("REGISTER sat one-more 3 0") == "ERR full"
    assert auditor.ask("KEY sat") == "ERR early"
    check_data_is_private(Path(server.name))

    while auditor.ask("STATUS sat").startswith("OK open"):
        assert seconds_until(closes_at) > -WINDOW, "the draw didn't close"
        time.sleep(0.2)
    assert seconds_until(closes_at) <= 0, "the draw closed early"
    assert auditor.ask("REGISTER sat late 3 0") == "ERR closed"

    key = bytes.fromhex(auditor.ask("KEY sat").removeprefix("OK "))
    assert hashlib.sha256(key).hexdigest() == server.commitments["sat"]
    assert sorted(auditor.ask_list("ENTRIES sat")) == ENTRIES
    order = recompute_order(key, ENTRIES)
    readers = [server.connect() for _ in range(100)]
    for reader in readers:
        reader.send("ORDER sat")
    for reader in readers:
        assert reader.read_list() == order
    return order


def enroll_everyone(server):
    requests = [f"ENROLL {vendor} {years} {code_of(vendor)} {TOKEN}"
                for vendor, _, years in map(str.split, ENTRIES)]
    server.send_at_once(requests, CONNECTIONS)
    with server.connect() as organizer:
        assert organizer.ask(f"ENROLL one-more 0 secret-of-one-more {TOKEN}") == "ERR full"
        assert organizer.ask(requests[0]) == "OK"


def fill_roll_draw(server):
    server.open_draws(["sun"], 24 * 3600, "roll")
    assert server.ask("REGISTER sun one-more 3 0 secret-of-one-more") == "ERR unlisted"
    server.send_at_once(
        [f"REGISTER sun {entry} {code_of(entry.split()[0])}" for entry in ENTRIES], CONNECTIONS)
    assert sorted(server.ask_list("ENTRIES sun")) == ENTRIES


def correct_every_size(server):
    """Does so during a slow reader's list. Returns the rows that ENTRIES should then have."""
    entries = server.ask_list("ENTRIES sun")
    reader = server.connect(is_slow=True)
    assert reader.ask("ENTRIES sun") == f"OK {len(VENDORS)}"
    requests, corrected = [], []
    for vendor, size, years in map(str.split, entries):
        requests.append(f"RESIZE sun {vendor} {101 - int(size)} {code_of(vendor)}")
        corrected.append(f"{vendor} {101 - int(size)} {years}")
    server.send_at_once(requests, CONNECTIONS)
    assert [reader.read() for _ in entries] == entries
    assert server.log.read_text().count("resized") == len(VENDORS)
    return corrected


def main():
    os.umask(0)  # The server mustn't rely on the umask that it's started with.
    with Server("data", memory=None, daily_limit=30_000, timeout=30) as server:
        order = run_and_audit_draw(server)
        server.stop()
        server.start()
        assert server.ask_list("ORDER sat") == order

        enroll_everyone(server)
        server.crash_and_restart()
        fill_roll_draw(server)
        assert server.ask_list("ORDER sat") == order

        corrected = correct_every_size(server)
        server.crash_and_restart()
        assert server.ask_list("ENTRIES sun") == corrected
        assert "secret-" not in server.log.read_text(), "a code was logged"


main()
