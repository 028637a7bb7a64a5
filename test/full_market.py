#!/usr/bin/env python3
"""Fills a small server until it refuses an entry, and checks that everyone who was told OK gets the
key and a place, then and after restarts."""
from functools import partial

from harness import (
    NEXT_YEAR, TOKEN, VENDORS, Server, entries_for, numbered_draws, run_side_by_side, seconds_until,
    wait_until)

WINDOW = 35


def check_restarts(server, draws, results):
    server.crash_and_restart()
    assert server.results(draws) == results
    server.upgrade()
    assert server.results(draws) == results


def check_places(results, accepted):
    placed = [f"REGISTER {draw} {' '.join(row.split()[1:4])}"
              for draw, (_, order) in results.items() for row in order]
    assert sorted(placed) == sorted(accepted)


def check_sixteen_draws():
    draws = numbered_draws(16)
    with Server("sixteen") as server:
        closes_at = server.open_draws(draws, WINDOW)
        entries = entries_for(draws)
        accepted = server.send_until_down(entries)
        assert accepted[:50_000] == entries[:50_000]

        wait_until(closes_at, 5)
        results = server.results(draws)
        check_places(results, accepted)

        # The last entries are only in the log, and this much memory would have refused them.
        server.kill()
        server.memory = "28M"
        server.start()
        assert server.results(draws) == results
        server.memory = "32M"
        check_restarts(server, draws, results)


def check_close_beside_open_draws():
    """Sixteen draws that stay open grow side by side, from clients who send many lines in a row."""
    fillers = numbered_draws(16)
    with Server("beside", timeout=30) as server:
        server.send_all([f"PITCH p1 3 {TOKEN}", f"PITCH p2 6 {TOKEN}"])
        closes_at = server.open_draws(["sat"], WINDOW)
        accepted = ["REGISTER sat ann 3 12", "REGISTER sat bo 6 0"]
        server.send_all(accepted)
        server.open_draws(fillers, NEXT_YEAR)
        entries = [entry for vendor in VENDORS for entry in entries_for(fillers, [vendor])]
        assert len(server.send_until_down(entries, connections=64, in_a_row=25)) < len(entries)
        assert seconds_until(closes_at) > 0, "the memory didn't fill up before the close"

        wait_until(closes_at, 2)
        check_places(server.results(["sat"]), accepted)
        assert server.ask_list("PITCHES sat") == ["p1 3 ann", "p2 6 bo"]
        assert server.ask(f"VACATE sat ann {TOKEN}") == "ERR down"
        assert server.ask("REGISTER d0 late 3 0") == "ERR down"


def check_corrections_and_releases():
    """Draws with no entries fill the memory. A change that's wrong anyway is refused for that."""
    code, wrong_code = "a" * 16, "b" * 16
    with Server("plans") as server:
        server.send_all([f"PITCH p{number} 6 {TOKEN}" for number in range(1_000)])
        server.send_all([f"ENROLL ann 12 {code} {TOKEN}"])
        closes_at = server.open_draws(["sat"], 20, "roll")
        server.send_all([f"REGISTER sat ann 3 12 {code}"])
        next_year = server.open_draws(numbered_draws(167)[1:], NEXT_YEAR)
        assert server.ask(f"OPEN d167 {next_year.isoformat()} {TOKEN}") == "ERR down"

        with server.connect() as ann:
            assert ann.ask(f"RESIZE sat ann 4 {wrong_code}") == "ERR unlisted"
            assert ann.ask(f"RESIZE sat ann 4 {code}") == "ERR down"
            assert ann.read_to_end() == ""
        assert server.ask_list("ENTRIES sat") == ["ann 3 12"]

        wait_until(closes_at, 3)
        assert server.ask(f"RELEASE sat ann {code}") == "ERR down"
        assert server.ask("RESULT sat ann") == "OK 1 pitch p0"
        server.stop()
        server.memory = "64M"
        server.start()
        assert server.ask(f"RELEASE sat ann {code}") == "OK"
        assert server.ask("RESULT sat ann") == "OK 1 out"
        log = server.log.read_text()
        assert log.count("the draws have filled their half of the memory limit") == 3
        assert "a request failed" not in log


def check_shape(draw_count, draw_size, has_pitches, advised_entries):
    """The roll is full too, and clients who don't read hold every slot from before the close."""
    draws = numbered_draws(draw_count)
    with Server(f"draws-of-{draw_size}") as server:
        server.fill_roll()
        if has_pitches:
            server.fill_plan()
        closes_at = server.open_draws(draws, WINDOW)
        accepted = server.send_until_down(entries_for(draws, VENDORS[:draw_size]))
        assert advised_entries <= len(accepted) < draw_count * draw_size, len(accepted)

        wait_until(closes_at, -3)
        with server.every_slot_stalled("ENTRIES d0"):
            wait_until(closes_at, 5)
            results = server.results(draws)
        check_places(results, accepted)
        check_restarts(server, draws, results)


# A draw has the most unused room when it has just outgrown a power of two.
run_side_by_side(
    check_sixteen_draws,
    check_close_beside_open_draws,
    check_corrections_and_releases,
    partial(check_shape, draw_count=16, draw_size=8_193, has_pitches=True, advised_entries=50_000),
    partial(check_shape, draw_count=100, draw_size=1_025, has_pitches=True, advised_entries=20_000),
    partial(check_shape, draw_count=2_000, draw_size=65, has_pitches=False, advised_entries=45_000))
