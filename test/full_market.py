#!/usr/bin/env python3
"""Fills a small server until it refuses an entry, and checks that everyone who was told OK gets the
key and a place, then and after restarts."""
from harness import Server, entries_for, numbered_draws, wait_until

WINDOW = 30


def check_everyone_has_a_place(server, draws, accepted):
    results = server.results(draws)
    placed = [f"REGISTER {draw} {' '.join(row.split()[1:4])}"
              for draw, (_, order) in results.items() for row in order]
    assert sorted(placed) == sorted(accepted)

    server.kill()
    server.start()
    assert server.results(draws) == results
    server.upgrade()
    assert server.results(draws) == results


def check_sixteen_draws():
    draws = numbered_draws(16)
    with Server("sixteen") as server:
        closes_at = server.open_draws(draws, WINDOW)
        entries = entries_for(draws)
        accepted = server.send_until_down(entries)
        assert accepted[:50_000] == entries[:50_000]
        wait_until(closes_at, 5)
        check_everyone_has_a_place(server, draws, accepted)


check_sixteen_draws()
