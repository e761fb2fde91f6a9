#!/usr/bin/env python3
"""Drives the built sign over real sockets. PROGRAM is its path, and PORT is a free port."""
import contextlib
import os
import random
import socket
import subprocess
import time

PORT = int(os.environ["PORT"])


def field(reply, name):
    values = [word.split("=")[1] for word in reply.split() if word.startswith(name + "=")]
    return int(values[0]) if values else None


class Client:
    def __init__(self):
        self.stream = socket.create_connection(("127.0.0.1", PORT), timeout=30).makefile("rw")

    def ask(self, request):
        self.stream.write(request + "\n")
        self.stream.flush()
        return self.stream.readline().rstrip("\n")

    def ok(self, request):
        reply = self.ask(request)
        self.lines = [self.stream.readline() for _ in range(field(reply, "lines") or 0)]
        assert reply.split()[:1] == ["OK"], (request, reply)
        return reply


@contextlib.contextmanager
def running_sign(*flags):
    command = [os.environ["PROGRAM"], "--listen", f"127.0.0.1:{PORT}", *flags]
    with subprocess.Popen(command, stdout=subprocess.PIPE) as server:
        try:
            assert server.stdout.readline().startswith(b"listening")
            yield
        finally:
            server.terminate()
        assert server.wait(10) == 0


def many_clients_fill_the_memory():
    with running_sign():
        clients = [Client() for _ in range(100)]
        for number in range(10_000):
            clients[number % 100].ok(f"STORE m{number} " + "A " * 500)
        assert clients[0].ask("STORE extra A").startswith("ERR memory_full")
        timed(clients[0], "UPDATE m9999 " + "B " * 500)
        clients[0].ok("DELETE m0")
        clients[1].ok("STORE extra A")


def hidden_time_is_not_counted_on_the_real_clock():
    with running_sign():
        client = Client()
        client.ok("STORE works ROAD WORKS")
        client.ok("STORE crash CRASH AHEAD")
        client.ok("ACTIVATE works 10 60")
        client.ok("ACTIVATE crash 200 1")
        time.sleep(1.2)
        assert client.ok("VIEW").startswith("OK showing name=works")
        assert client.ok("STATUS crash") == "OK expired shown_ms=1000 passes=0"
        status = client.ok("STATUS works")
        assert field(status, "shown_ms") + field(status, "remaining_ms") == 59_000, status


def timed(client, request):
    start = time.monotonic()
    client.ok(request)
    seconds = time.monotonic() - start
    print(f"{seconds:6.3f} s  {request[:60]}")
    return seconds


@contextlib.contextmanager
def largest_sign_with_a_queue(count, priority, markup_of, seconds_apart):
    """Yields a client. Its messages, from m0 up, expire one by one over a billion seconds."""
    with running_sign("--width", "256", "--height", "64", "--manual-clock"):
        client = Client()
        for number in range(count):
            client.ok(f"STORE m{number} {markup_of(number)}")
            client.ok(f"ACTIVATE m{number} {priority} {1_000_000_000 - number * seconds_apart} share")
        yield client


def outlast_the_queue(client):
    assert timed(client, "ADVANCE 1000000000000") < 1
    assert client.ok("LIST") == "OK lines=0"


def a_full_queue_takes_turns_for_a_billion_seconds(markup_of):
    with largest_sign_with_a_queue(64, 10, markup_of, seconds_apart=15_000_017) as client:
        timed(client, "ACTIVATE m0 10 1000000000 share")
        timed(client, f"UPDATE m63 {markup_of(62)}")
        timed(client, "LIST")
        assert [field(line, "place") for line in client.lines] == list(range(1, 65))
        outlast_the_queue(client)
        # m0 has one page and outlives the rest, so the sign was never blank.
        assert sum(field(client.ok(f"STATUS m{number}"), "shown_ms") for number in range(64)) == 10**12


def a_queue_of_emergencies_fills_the_schedule():
    with largest_sign_with_a_queue(72, 255, lambda _: "M " * 505, seconds_apart=13_000_019) as client:
        client.ok("STORE extra A")
        assert client.ask("ACTIVATE extra 255 60").startswith("ERR schedule_full")


def a_second_restart_in_a_full_schedule_is_too_soon():
    with largest_sign_with_a_queue(72, 255, lambda _: "M " * 505, seconds_apart=13_000_019) as client:
        one_pass_ms = 2000 * field(client.ok("PREVIEW m0"), "pages")
        client.ok(f"ADVANCE {one_pass_ms - 1}")
        timed(client, "UPDATE m0 " + "M " * 504 + "W")
        client.ok(f"ADVANCE {one_pass_ms - 1}")
        assert client.ask("UPDATE m0 " + "M " * 505) == "ERR too_soon wait 1 ms"
        outlast_the_queue(client)


def the_largest_sign_lays_out_a_full_schedule(markup, kind, failed_pixels):
    with running_sign("--width", "256", "--height", "64"):
        client = Client()
        rng = random.Random(1)
        for _ in range(failed_pixels):
            client.ok(f"PIXELS {kind} {rng.randrange(256)} {rng.randrange(64)}")
        for number in range(72):
            client.ok(f"STORE m{number} {markup}")
            client.ok(f"ACTIVATE m{number} {number + 1 if number < 64 else 255} 1000000000")
        timed(client, "PREVIEW m0")
        one_pass = 2 * field(client.ok("PREVIEW m0"), "pages")
        assert client.ask(f"ACTIVATE m0 255 {one_pass - 1}") == f"ERR too_short needs {one_pass} seconds"
        timed(client, "ACTIVATE m0 1 1000000000")
        timed(client, f"UPDATE m71 {markup.replace('M', 'W')}")
        timed(client, f"PIXELS {kind} 100 30")
        assert client.ok("VIEW").startswith("OK showing name=m71") and len(client.lines) == 64
        timed(client, "PIXELS stuck 0 0 256 64")
        assert client.ok("STATUS m71").startswith("OK illegible")
        timed(client, "PIXELS ok 0 0 256 64")
        assert client.ok("STATUS m71").startswith("OK showing")


many_clients_fill_the_memory()
hidden_time_is_not_counted_on_the_real_clock()
a_full_queue_takes_turns_for_a_billion_seconds(lambda n: f"[seconds={1 + n % 60}] " + "A [page] " * (1 + n % 6))
a_full_queue_takes_turns_for_a_billion_seconds(lambda n: "M " * (505 if n else 1))
a_queue_of_emergencies_fills_the_schedule()
a_second_restart_in_a_full_schedule_is_too_soon()
the_largest_sign_lays_out_a_full_schedule("M " * 505, "dead", 300)
# Lines that fill half the width have the most pixels to try in the most places.
the_largest_sign_lays_out_a_full_schedule(("M" * 13 + "[line]") * 53, "dead", 1_000)
the_largest_sign_lays_out_a_full_schedule(("M" * 13 + "[line]") * 53, "stuck", 300)
