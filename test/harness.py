"""Starts, drives and stops the built server, for all of the scripts that test it.

The test runner sets PROGRAM. slow/other_build.sh also sets OTHER_PROGRAM, to a build that differs.
"""
import hashlib
import os
import socket
import subprocess
import time
from concurrent.futures import ThreadPoolExecutor
from contextlib import contextmanager
from datetime import datetime, timedelta, timezone
from itertools import cycle
from pathlib import Path

PROGRAM = os.environ["PROGRAM"]
OTHER_PROGRAM = os.environ.get("OTHER_PROGRAM", PROGRAM)
TOKEN = "the-organizers-own-token"
VENDORS = [f"{number:032}" for number in range(10_000)]
CONNECTIONS = 50
MAX_READERS = 900
NEXT_YEAR = 365 * 24 * 3600


class Client:
    def __init__(self, port, address, is_slow, timeout):
        self.socket = socket.socket()
        self.socket.bind((address, 0))
        if is_slow:  # The system would otherwise take megabytes off the server's hands.
            self.socket.setsockopt(socket.SOL_SOCKET, socket.SO_RCVBUF, 2048)
            self.socket.setsockopt(socket.IPPROTO_TCP, socket.TCP_MAXSEG, 536)
        self.socket.settimeout(timeout)
        self.socket.connect(("127.0.0.1", port))
        self.replies = self.socket.makefile()

    def __enter__(self):
        return self

    def __exit__(self, *_):
        self.close()

    def close(self):
        self.replies.close()
        self.socket.close()

    def send(self, request):
        self.socket.sendall(f"{request}\n".encode())

    def read(self):
        return self.replies.readline().rstrip("\n")

    def read_to_end(self):
        """Returns all that arrives until the server hangs up."""
        return self.replies.read()

    def read_list(self):
        return [self.read() for _ in range(int(self.read().removeprefix("OK ")))]

    def ask(self, request):
        self.send(request)
        return self.read()

    def ask_list(self, request):
        self.send(request)
        return self.read_list()


class Server:
    """`name` is its data folder. A `memory` or a `daily_limit` of None leaves the server's default,
    and `timeout` is how many seconds a client waits for it."""

    def __init__(self, name, memory="32M", daily_limit=1_000_000, timeout=10):
        self.name, self.memory, self.daily_limit, self.timeout = name, memory, daily_limit, timeout
        self.log = Path(f"{name}.log")
        self.program = PROGRAM
        self.commitments = {}

    def __enter__(self):
        self.start()
        return self

    def __exit__(self, *_):
        self.kill()

    def launch(self, port=0):
        limit = ["--daily-limit", str(self.daily_limit)] if self.daily_limit else []
        memory = {"STET_MEMORY": self.memory} if self.memory else {}
        with self.log.open("a") as log:
            self.process = subprocess.Popen(
                [self.program, "--listen", f"127.0.0.1:{port}", "--data", self.name, *limit],
                env={**os.environ, "ORGANIZER_TOKEN": TOKEN, **memory},
                stdout=subprocess.PIPE, stderr=log, text=True)

    def start(self):
        self.launch()
        line = self.process.stdout.readline()
        assert line.startswith("listening on"), f"the server didn't start: {self.log.read_text()}"
        self.port = int(line.rsplit(":", 1)[1])

    def kill(self):
        self.process.kill()
        self.process.wait()

    def crash_and_restart(self):
        self.kill()
        self.start()

    def stop(self):
        self.process.terminate()
        assert self.process.wait(30) == 0, "the server didn't stop cleanly"

    def upgrade(self):
        self.stop()
        # The same build would start without a snapshot, so only the log shows that there's none.
        assert "couldn't save" not in self.log.read_text(), "another build would refuse the data"
        self.program = OTHER_PROGRAM if self.program == PROGRAM else PROGRAM
        self.start()

    def largest_file(self):
        return max(Path(self.name).iterdir(), key=lambda path: path.stat().st_size)

    def connect(self, address="127.0.0.1", is_slow=False):
        return Client(self.port, address, is_slow, self.timeout)

    def ask(self, request, address="127.0.0.1"):
        with self.connect(address) as client:
            return client.ask(request)

    def ask_list(self, request):
        with self.connect() as client:
            return client.ask_list(request)

    def send_until_down(self, requests, connections=CONNECTIONS, in_a_row=1, address="127.0.0.1"):
        """Sends changes on many connections, until one gets ERR down. Returns those that got OK.
        Each connection sends `in_a_row` of them before it reads their replies."""
        clients = [self.connect(address) for _ in range(connections)]
        accepted = []
        for start in range(0, len(requests), connections * in_a_row):
            batch = requests[start:start + connections * in_a_row]
            for number, client in enumerate(clients[:len(batch)]):
                client.send("\n".join(batch[number::connections]))
            hung_up = set()
            for client, request in zip(cycle(clients), batch):
                if client in hung_up:
                    continue
                reply = client.read()
                if reply == "ERR down":
                    hung_up.add(client)
                else:
                    assert reply == "OK", f"{request} got {reply!r}"
                    accepted.append(request)
            if hung_up:
                break
        for client in clients:
            client.close()
        return accepted

    def send_all(self, requests, **how):
        assert self.send_until_down(requests, **how) == requests, "a change got ERR down"

    def send_at_once(self, requests, connections):
        """Sends all of the changes before it reads any reply."""
        self.send_all(requests, connections=connections, in_a_row=len(requests))

    def open_draws(self, draws, seconds, admission=""):
        """Returns the time that they all close at."""
        closes_at = datetime.now(timezone.utc) + timedelta(seconds=seconds)
        with self.connect() as organizer:
            for draw in draws:
                reply = organizer.ask(f"OPEN {draw} {closes_at.isoformat()} {TOKEN} {admission}")
                assert reply.startswith("OK "), reply
                self.commitments[draw] = reply.removeprefix("OK ")
        return closes_at

    def results(self, draws):
        """Returns each draw's key and order, having checked the key against its commitment."""
        results = {}
        # An address that has no connection gets one, even if stalled readers hold all the others.
        with self.connect("127.0.0.2") as vendor:
            for draw in draws:
                reply = vendor.ask(f"KEY {draw}")
                assert reply.startswith("OK "), f"KEY {draw} got {reply!r}"
                key = bytes.fromhex(reply.removeprefix("OK "))
                assert hashlib.sha256(key).hexdigest() == self.commitments[draw]
                results[draw] = (key, vendor.ask_list(f"ORDER {draw}"))
        return results

    def fill_plan(self):
        self.send_all([f"PITCH {name} 3 {TOKEN}" for name in VENDORS[:1_000]])

    def fill_roll(self):
        self.send_all([f"ENROLL {vendor} 0 {code_of(vendor)} {TOKEN}" for vendor in VENDORS])

    def take_every_slot(self, at_least, within):
        """Returns slow clients. Others that have just hung up get `within` seconds to leave."""
        readers = []
        deadline = time.monotonic() + within
        while len(readers) < MAX_READERS:
            reader = self.connect(is_slow=True)
            reply = reader.ask("STATUS none")
            if reply != "ERR busy":
                assert reply == "ERR missing", reply
                readers.append(reader)
                continue
            reader.close()
            if len(readers) >= at_least:
                return readers
            assert time.monotonic() < deadline, f"only {len(readers)} clients got in"
            time.sleep(0.1)
        raise AssertionError("the server has no limit on connections")

    @contextmanager
    def every_slot_stalled(self, request, at_least=CONNECTIONS, within=0):
        """Each client sends the request until it has sent 100 KB, and reads no reply to it."""
        readers = self.take_every_slot(at_least, within)
        line = f"{request}\n".encode()
        for reader in readers:
            reader.socket.setblocking(False)
            reader.socket.send(line * (100_000 // len(line)))
        yield
        for reader in readers:
            reader.close()


def code_of(vendor):
    return f"secret-{vendor[7:]}"


def numbered_draws(count):
    return [f"d{number}" for number in range(count)]


def entries_for(draws, vendors=VENDORS):
    return [f"REGISTER {draw} {vendor} 3 0" for draw in draws for vendor in vendors]


def seconds_until(moment):
    return (moment - datetime.now(timezone.utc)).total_seconds()


def wait_until(moment, seconds_after):
    time.sleep(max(seconds_until(moment) + seconds_after, 0))


def run_side_by_side(*checks):
    """Each check mostly waits for a closing time."""
    with ThreadPoolExecutor(len(checks)) as pool:
        for running in [pool.submit(check) for check in checks]:
            running.result()
