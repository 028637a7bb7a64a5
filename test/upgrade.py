#!/usr/bin/env python3
"""Stops a small server that has large draws, and checks that the next build has all of them."""
import time

from harness import TOKEN, Server, entries_for, numbered_draws, run_side_by_side, wait_until

WINDOW = 25


def fill_and_close(server, draws):
    closes_at = server.open_draws(draws, WINDOW)
    server.send_all(entries_for(draws))
    wait_until(closes_at, 3)
    return server.results(draws)


def check_three_full_draws():
    draws = numbered_draws(3)
    with Server("three") as server:
        results = fill_and_close(server, draws)
        server.upgrade()
        assert server.results(draws) == results


def check_stalled_readers():
    draws = numbered_draws(2)
    with Server("stalled") as server:
        results = fill_and_close(server, draws)
        server.stop()
        server.start()
        assert server.ask(f"PITCH p 1 {TOKEN}") == "OK"

        readers = server.stall_every_slot("ENTRIES d0")
        time.sleep(10)
        server.upgrade()
        assert server.results(draws) == results
        assert server.ask_list("PLAN") == ["p 1"]
        for reader in readers:
            reader.close()


run_side_by_side(check_three_full_draws, check_stalled_readers)
