#!/usr/bin/env python3
"""Fills a small server with clients that never read their replies, while vendors register."""
import time
from pathlib import Path

from harness import TOKEN, VENDORS, Server

MEMORY_MB = 32
MIN_READERS = 90

# Each kind of request that anyone can repeat, and then all of them in turn.
REQUESTS = ["ORDER old", "ENTRIES old", "STATUS old", "KEY old", "REGISTER old ann 3 0", "KEY",
            "PLAN", "PITCHES old", "WAITING old", "RELEASES old"]
BACKLOGS = REQUESTS + [
    "\n".join(reversed(REQUESTS)),
    "STATUS old\n" * 100 + "PLAN",  # The largest page follows held-back replies.
    "ENTRIES full",  # Each reader holds the sizes of a whole draw.
]


def publish_long_lists(server):
    """Fills the plan, and closes the draw "old" with more than a page of the longest rows in each
    of its lists."""
    server.send_all([f"PITCH {name} 100 {TOKEN}" for name in VENDORS[:1_000]])
    server.open_draws(["old"], 10)
    server.send_all([f"REGISTER old {vendor} 100 100" for vendor in VENDORS[:2_000]])
    deadline = time.monotonic() + 30
    while server.ask("KEY old") == "ERR early":
        assert time.monotonic() < deadline, "the draw didn't close"
        time.sleep(0.2)
    server.send_all([f"VACATE old {vendor} {TOKEN}" for vendor in VENDORS[:300]])


def fill_draw(server):
    """Fills the draw "full" from four addresses, each within its daily limit."""
    server.open_draws(["full"], 3600)
    for number in range(4):
        server.send_all([f"REGISTER full {vendor} 100 100" for vendor in VENDORS[number::4]],
                        address=f"127.0.0.{3 + number}")


def register_beside_stalled_readers(server, vendors, backlog):
    with server.every_slot_stalled(backlog, at_least=MIN_READERS, within=20):
        for number in range(100):
            reply = vendors[number % len(vendors)].ask(f"REGISTER sat v{number} 3 0")
            assert reply == "OK", reply
            time.sleep(0.02)


def peak_kb(server):
    status = Path(f"/proc/{server.process.pid}/status").read_text()
    return int(status.split("VmHWM:")[1].split()[0])


def main():
    with Server("data", memory=f"{MEMORY_MB}M", daily_limit=2_500, timeout=30) as server:
        server.open_draws(["sat"], 3600)
        publish_long_lists(server)
        fill_draw(server)

        # The readers use up their own address's daily limit, which mustn't count against this one.
        vendors = [server.connect("127.0.0.2") for _ in range(5)]
        for vendor in vendors:
            assert vendor.ask("KEY sat") == "ERR early"
        idle_kb = peak_kb(server)
        for backlog in BACKLOGS:
            register_beside_stalled_readers(server, vendors, backlog)

            # The listener gives half of the memory to connections, and the draws need the rest.
            used_kb = peak_kb(server) - idle_kb
            assert used_kb <= MEMORY_MB * 1024 // 2, f"{backlog!r} took {used_kb} KB"
        assert "task stopped" not in server.log.read_text(), "the server ran out of memory"


main()
