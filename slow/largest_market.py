#!/usr/bin/env python3
"""Upgrades 100 full draws at 1G, and then as many as the server will take.

Run it by other_build.sh.
"""
import sys
from pathlib import Path

sys.path.insert(0, str(Path(__file__).resolve().parent.parent / "test"))
from harness import Server, entries_for, numbered_draws, wait_until

WINDOW = 100

draws = numbered_draws(200)
with Server("largest", memory="1G") as server:
    entry_count = 0
    # README.md advises up to 170 full draws for 1G.
    for opened, advised_entries in [(100, 1_000_000), (200, 1_700_000)]:
        added = draws[opened - 100:opened]
        closes_at = server.open_draws(added, WINDOW)
        entry_count += len(server.send_until_down(entries_for(added)))
        assert advised_entries <= entry_count < 2_000_000, entry_count

        wait_until(closes_at, 5)
        results = server.results(draws[:opened])
        assert sum(len(order) for _, order in results.values()) == entry_count
        server.crash_and_restart()
        server.upgrade()
        assert server.results(draws[:opened]) == results
