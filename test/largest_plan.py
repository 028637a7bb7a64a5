#!/usr/bin/env python3
"""Runs two full draws with full plans on the built server. In one, all the sizes are equal, and a
pitch changes hands during a slow reader's list. In the other they're mixed, everyone gives up, and
the pitches are audited on the way.

The audit follows README.md's recipe, and shares no code with the server.
"""
import random

from harness import TOKEN, VENDORS, Server, seconds_until, wait_until

PITCHES = [f"p{number:03}" for number in range(1_000)]
CONNECTIONS = 200
WINDOW = 25


def words_of(rows):
    return [row.split() for row in rows]


def fill_draw(server, name, seconds, choose_size):
    """Returns the time that it closes at."""
    server.send_at_once(
        [f"PITCH {pitch} {choose_size()} {TOKEN}" for pitch in PITCHES], CONNECTIONS)
    largest = max(int(size) for _, size in words_of(server.ask_list("PLAN")))
    closes_at = server.open_draws([name], seconds)
    server.send_at_once(
        [f"REGISTER {name} {vendor} {min(choose_size(), largest)} 0" for vendor in VENDORS],
        CONNECTIONS)
    return closes_at


def check_plan_is_full(organizer):
    assert organizer.ask(f"PITCH one-more 3 {TOKEN}") == "ERR full"
    assert organizer.ask(f"PITCH p000 3 {TOKEN}") == "OK"
    assert organizer.ask(f"PITCH none 0 {TOKEN}") == "OK"
    assert organizer.ask_list("PLAN") == [f"{pitch} 3" for pitch in PITCHES]


def check_equal_sizes(server):
    auditor = server.connect()
    order = [row[:3] for row in words_of(auditor.ask_list("ORDER sat"))]
    assert auditor.ask_list("PITCHES sat") == [
        f"{pitch} 3 {vendor}" for pitch, (_, vendor, _) in zip(PITCHES, order)]

    reader = server.connect(is_slow=True)
    assert reader.ask("WAITING sat") == "OK 9000"
    rows = [reader.read() for _ in range(10)]
    for _, vendor, _ in [order[0], order[-1]]:
        assert auditor.ask(f"VACATE sat {vendor} {TOKEN}") == "OK"
    assert auditor.ask(f"RESULT sat {order[1_000][1]}") == "OK 1001 pitch p000"
    rows += [reader.read() for _ in range(8_990)]
    assert words_of(rows) == order[1_000:]
    assert words_of(reader.ask_list("WAITING sat")) == order[1_001:-1]


def audit(auditor, name):
    pitches = words_of(auditor.ask_list(f"PITCHES {name}"))
    sizes = {row[0]: int(row[1]) for row in pitches}
    free = sorted(sizes, key=lambda pitch: (sizes[pitch], pitch))
    held, waiting = {}, {}
    for place, vendor, size, _, _ in words_of(auditor.ask_list(f"ORDER {name}")):
        pitch = next((pitch for pitch in free if sizes[pitch] >= int(size)), None)
        if pitch:
            free.remove(pitch)
            held[vendor] = pitch
        else:
            waiting[vendor] = (place, int(size))

    for vendor, _ in words_of(auditor.ask_list(f"RELEASES {name}")):
        waiting.pop(vendor, None)
        if pitch := held.pop(vendor, None):
            heir = next((heir for heir, (_, size) in waiting.items() if size <= sizes[pitch]), None)
            if heir:
                del waiting[heir]
                held[heir] = pitch

    assert {row[2]: row[0] for row in pitches if len(row) == 3} == held
    assert words_of(auditor.ask_list(f"WAITING {name}")) == [
        [place, vendor, str(size)] for vendor, (place, size) in waiting.items()]


def main():
    choices = random.Random(1)
    with Server("data", memory=None, daily_limit=20_000, timeout=30) as server:
        closes_at = fill_draw(server, "sat", WINDOW, lambda: 3)
        check_plan_is_full(server.connect())
        closes_at = fill_draw(
            server, "sun", seconds_until(closes_at), lambda: choices.randint(1, 100))

        wait_until(closes_at, 2)
        check_equal_sizes(server)
        audit(server.connect(), "sun")

        leavers = choices.sample(VENDORS, len(VENDORS))
        for batch, stop in [(leavers[:5_000], server.kill), (leavers[5_000:], server.stop)]:
            server.send_at_once([f"VACATE sun {vendor} {TOKEN}" for vendor in batch], CONNECTIONS)
            stop()
            server.start()
            audit(server.connect(), "sun")
        assert sorted(server.ask_list("RELEASES sun")) == [
            f"{vendor} organizer" for vendor in VENDORS]


main()
