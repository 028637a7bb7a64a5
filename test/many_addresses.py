#!/usr/bin/env python3
"""Sends a small server lines that it refuses, from a great many addresses, and checks that vendors
are still served."""
from ipaddress import ip_address

from harness import (
    NEXT_YEAR, TOKEN, VENDORS, Server, code_of, entries_for, numbered_draws, run_side_by_side,
    wait_until)

WINDOW = 30
NEW_ADDRESS = "127.200.0.1"


def addresses(first, count):
    return (str(ip_address(first) + number) for number in range(count))


def check_three_full_draws():
    draws = numbered_draws(3)
    with Server("three") as server:
        closes_at = server.open_draws(draws, WINDOW)
        server.open_draws(["sun"], NEXT_YEAR)
        server.send_all(entries_for(draws))
        for address in addresses("127.1.0.0", 70_000):
            assert server.ask("REGISTER none a 1 1", address) == "ERR missing"
        assert server.ask("REGISTER sun a 1 1", NEW_ADDRESS) == "OK"

        wait_until(closes_at, 3)
        _, order = server.results(["d0"])["d0"]
        assert len(order) == 10_000


def check_default_limit():
    with Server("empty", daily_limit=None) as server:
        server.open_draws(["sun"], NEXT_YEAR)
        with server.connect() as client:
            replies = [client.ask("REGISTER none a 1 1") for _ in range(1_001)]
        assert replies == ["ERR missing"] * 1_000 + ["ERR limit"]
        for address in addresses("127.1.0.0", 120_000):
            assert server.ask("REGISTER none a 1 1", address) == "ERR missing"
        assert server.ask("REGISTER sun a 1 1", NEW_ADDRESS) == "OK"
        assert server.ask(f"PITCH p1 6 {TOKEN}") == "OK"


def check_who_is_forgotten():
    """At 32M the server remembers 1,024 addresses, and a refused try still counts as recent."""
    request = "REGISTER none a 1 1"
    strangers = addresses("127.1.0.0", 4_000)
    with Server("forgetful", daily_limit=1) as server:
        assert server.ask(request) == "ERR missing"
        for others, reply in [(1_023, "ERR limit"), (1_023, "ERR limit"), (1_024, "ERR missing")]:
            for _ in range(others):
                assert server.ask(request, next(strangers)) == "ERR missing"
            assert server.ask(request) == reply


def check_largest_advised_market():
    """Each stranger uses up a small daily limit, and then is refused in the other ways."""
    code = code_of(VENDORS[0])
    refusals = [
        ("REGISTER d0 a 1 1", "closed"), (f"RESIZE sun a 1 {code}", "unlisted"),
        (f"RELEASE sun a {code}", "early"), ("REGISTER sun a 1 1", "limit"), ("KEY", "bad"),
        ("KEY none", "missing"), ("PITCH p 1 guess", "denied")]
    draws = numbered_draws(5)
    with Server("largest") as server:
        server.fill_roll()
        closes_at = server.open_draws(draws, WINDOW)
        server.open_draws(["sun"], NEXT_YEAR)
        server.send_all(entries_for(draws))
        wait_until(closes_at, 3)
        results = server.results(draws)
        server.stop()
        server.daily_limit = 3
        server.start()

        for address in addresses("127.1.0.0", 30_000):
            with server.connect(address) as stranger:
                stranger.send("\n".join(request for request, _ in refusals))
                for request, reason in refusals:
                    reply = stranger.read()
                    assert reply == f"ERR {reason}", f"{request} got {reply!r}"
        for vendor, address in zip(VENDORS, addresses(NEW_ADDRESS, 3_000)):
            assert server.ask(f"REGISTER sun {vendor} 3 0", address) == "OK"
        assert server.results(draws) == results


run_side_by_side(
    check_three_full_draws, check_default_limit, check_who_is_forgotten,
    check_largest_advised_market)
