#!/usr/bin/env python3
"""Sends a small server lines that it refuses, from a great many addresses, and checks that vendors
are still served."""
from ipaddress import ip_address

from harness import (
    NEXT_YEAR, TOKEN, Server, entries_for, numbered_draws, run_side_by_side, wait_until)

WINDOW = 30
NEW_ADDRESS = "127.200.0.1"


def strangers(count):
    return (str(ip_address("127.1.0.0") + number) for number in range(count))


def check_three_full_draws():
    draws = numbered_draws(3)
    with Server("three") as server:
        closes_at = server.open_draws(draws, WINDOW)
        server.open_draws(["sun"], NEXT_YEAR)
        server.send_all(entries_for(draws))
        for address in strangers(70_000):
            assert server.ask("REGISTER none a 1 1", address) == "ERR missing"
        assert server.ask("REGISTER sun a 1 1", NEW_ADDRESS) == "OK"

        wait_until(closes_at, 3)
        _, order = server.results(["d0"])["d0"]
        assert len(order) == 10_000


def check_default_limit():
    with Server("empty", daily_limit=None) as server:
        server.open_draws(["sun"], NEXT_YEAR)
        with server.connect() as client:
            replies = [client.ask("REGISTER none a 1 1") for _ in range(1_001)]
        assert replies == ["ERR missing"] * 1_000 + ["ERR limit"]
        for address in strangers(120_000):
            assert server.ask("REGISTER none a 1 1", address) == "ERR missing"
        assert server.ask("REGISTER sun a 1 1", NEW_ADDRESS) == "OK"
        assert server.ask(f"PITCH p1 6 {TOKEN}") == "OK"


run_side_by_side(check_three_full_draws, check_default_limit)
