#!/usr/bin/env python3
"""Drives the built sign over real sockets. PROGRAM is its path, and PORT is a free port."""
import contextlib
import os
import socket
import subprocess

PORT = int(os.environ["PORT"])


class Client:
    def __init__(self):
        self.stream = socket.create_connection(("127.0.0.1", PORT), timeout=30).makefile("rw")

    def ask(self, request):
        self.stream.write(request + "\n")
        self.stream.flush()
        return self.stream.readline().rstrip("\n")

    def ok(self, request):
        reply = self.ask(request)
        assert reply.split()[:1] == ["OK"], (request, reply)
        return reply


@contextlib.contextmanager
def running_sign(*flags):
    command = [os.environ["PROGRAM"], "--listen", f"127.0.0.1:{PORT}", *flags]
    with subprocess.Popen(command, stdout=subprocess.PIPE) as server:
        try:
            assert server.stdout.readline().startswith(b"listening")
            yield
        finally:
            server.terminate()
        assert server.wait(10) == 0


def many_clients_fill_the_memory():
    with running_sign():
        clients = [Client() for _ in range(100)]
        for number in range(10_000):
            clients[number % 100].ok(f"STORE m{number} " + "A " * 500)
        assert clients[0].ask("STORE extra A").startswith("ERR memory_full")
        clients[0].ok("DELETE m0")
        clients[1].ok("STORE extra A")


many_clients_fill_the_memory()
