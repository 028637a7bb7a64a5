#!/usr/bin/env python3
"""Checks what a simulated network can't show: a half-closed connection, and a port that's taken."""
import socket

from harness import TOKEN, Server


def check_last_line_with_no_ending(server):
    with server.connect() as organizer:
        organizer.socket.sendall(f"PITCH p1 6 {TOKEN}".encode())
        organizer.socket.shutdown(socket.SHUT_WR)
        assert organizer.read_to_end() == ""
    assert server.ask("PLAN") == "OK 0"


def check_port_in_use(port):
    second = Server("second")
    second.launch(port)
    try:
        output, _ = second.process.communicate(timeout=30)
        assert (second.process.returncode, output) == (1, "")
    finally:
        second.kill()


with Server("first") as first:
    check_last_line_with_no_ending(first)
    check_port_in_use(first.port)
