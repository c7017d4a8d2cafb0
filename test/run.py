#!/usr/bin/env python3
"""Tries the built server on real sockets and a real disk. The runner sets PROGRAM and PORT."""
import os
import socket
import subprocess

PORT = int(os.environ["PORT"])


def start_server():
    command = [os.environ["PROGRAM"], "--listen", f"127.0.0.1:{PORT}", "--data", "data"]
    server = subprocess.Popen(command, stdout=subprocess.PIPE)
    assert server.stdout.readline().startswith(b"listening on")
    return server


class Client:
    def __init__(self):
        self.stream = socket.create_connection(("127.0.0.1", PORT), timeout=60).makefile("rw")

    def send(self, *requests):
        """Sends the requests together, and returns a line of reply for each."""
        self.stream.write("".join(request + "\n" for request in requests))
        self.stream.flush()
        return [self.stream.readline().rstrip("\n") for _ in requests]

    def ok(self, *requests):
        """Sends requests that have to succeed, and returns the last reply's fields."""
        replies = self.send(*requests)
        assert all(reply.startswith("OK") for reply in replies), replies
        return dict(word.split("=") for word in replies[-1].split()[1:])


server = start_server()
try:
    Client().ok("NEW a heat=900")
    server.kill()
    server.wait()
    server = start_server()
    assert Client().ok("RECIPE a")["heat"] == "900"

    server.terminate()
    assert server.wait(10) == 0
finally:
    server.kill()
