#!/usr/bin/env python3
"""Stops a small server that has large draws, and checks that the next build has all of them."""
import time

from harness import (
    NEXT_YEAR, TOKEN, VENDORS, Server, code_of, entries_for, numbered_draws, run_side_by_side,
    wait_until)

WINDOW = 25


def fill_and_close(server, draws):
    closes_at = server.open_draws(draws, WINDOW)
    server.send_all(entries_for(draws))
    wait_until(closes_at, 3)
    return server.results(draws)


def check_three_full_draws():
    draws = numbered_draws(3)
    with Server("three") as server:
        results = fill_and_close(server, draws)
        server.upgrade()
        assert server.results(draws) == results


def check_stalled_readers():
    draws = numbered_draws(2)
    with Server("stalled") as server:
        results = fill_and_close(server, draws)
        server.stop()
        server.start()
        assert server.ask(f"PITCH p 1 {TOKEN}") == "OK"

        with server.every_slot_stalled("ENTRIES d0"):
            time.sleep(10)
            server.upgrade()
        assert server.results(draws) == results
        assert server.ask_list("PLAN") == ["p 1"]


def everything_shown(server, draws):
    verbs = ["ENTRIES", "PITCHES", "WAITING", "RELEASES"]
    lists = [server.ask_list(f"{verb} {draw}") for draw in draws for verb in verbs]
    return server.ask_list("PLAN"), server.results(draws), lists


def enroll_through_a_snapshot(server, organizers):
    """The server takes one by itself once its log has grown enough, and starts another file."""
    in_use = server.largest_file()
    request = f"ENROLL {VENDORS[0]} 0 {code_of(VENDORS[0])} {TOKEN}"
    while server.largest_file() == in_use:
        for organizer in organizers:
            organizer.send("\n".join([request] * 20))
        for organizer in organizers:
            assert [organizer.read() for _ in range(20)] == ["OK"] * 20


def check_largest_advised_market():
    """It has the most of everything, and as many draws as README.md advises for 32M."""
    draws = numbered_draws(5)
    with Server("largest") as server:
        server.fill_plan()
        server.fill_roll()
        closes_at = server.open_draws(draws, WINDOW, "roll")
        server.open_draws(["sun"], NEXT_YEAR, "roll")
        server.send_all([f"{entry} {code_of(entry.split()[2])}" for entry in entries_for(draws)])
        wait_until(closes_at, 3)
        server.send_all([f"VACATE d0 {vendor} {TOKEN}" for vendor in VENDORS[::2]])
        shown = everything_shown(server, draws)

        organizers = [server.connect() for _ in range(5)]
        for organizer in organizers:  # One who had sent nothing would lose their slot.
            assert organizer.ask("KEY sun") == "ERR early"
        with server.every_slot_stalled("ORDER d0"):
            enroll_through_a_snapshot(server, organizers)
            server.upgrade()
        assert everything_shown(server, draws) == shown
        server.send_all([f"REGISTER sun {id} 3 0 {code_of(id)}" for id in VENDORS[::20]])


run_side_by_side(check_three_full_draws, check_stalled_readers, check_largest_advised_market)
