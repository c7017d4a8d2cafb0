#!/usr/bin/env python3
"""Tries the built server on real sockets and a real disk. The runner sets PROGRAM and PORT."""
import os
import resource
import socket
import subprocess
import time
from concurrent.futures import ThreadPoolExecutor
from decimal import Decimal

PORT = int(os.environ["PORT"])


def start_server(**options):
    command = [os.environ["PROGRAM"], "--listen", f"127.0.0.1:{PORT}", "--data", "data"]
    server = subprocess.Popen(command, stdout=subprocess.PIPE, **options)
    assert server.stdout.readline().startswith(b"listening on")
    return server


class Client:
    def __init__(self):
        self.socket = socket.create_connection(("127.0.0.1", PORT), timeout=60)
        self.stream = self.socket.makefile("rw")

    def send(self, *requests):
        """Sends the requests together, and returns a line of reply for each."""
        self.stream.write("".join(request + "\n" for request in requests))
        self.stream.flush()
        return [self.stream.readline().rstrip("\n") for _ in requests]

    def ok(self, *requests):
        """Sends requests that have to succeed, and returns the last reply's fields."""
        replies = self.send(*requests)
        assert all(reply.startswith("OK") for reply in replies), replies
        return dict(word.split("=") for word in replies[-1].split()[1:])


def run_the_largest_batch():
    client = Client()
    client.ok("NEW big charge=10000000 heat=20000 capacity=100000000 cooling=100000000 limit=400"
              " mixing=10000000", "STIR big 100", "FEED big 200")
    status = client.ok("RUN big FOR 86400")
    assert (status["fed"], status["cause"]) == ("10000000.000", "complete"), status
    assert client.ok("INSIDE big")["reacted"] == "10000000.000"


def share_one_vessel():
    Client().ok("NEW shared", "STIR shared 100", "FEED shared 1.001")
    with ThreadPoolExecutor(100) as pool:
        totals = pool.map(lambda _: Client().ok("RUN shared FOR 1")["fed"], range(100))
    assert sorted(map(Decimal, totals)) == [Decimal("1.001") * n for n in range(1, 101)]


def pipe_in_a_script():
    """Closes the sending side before it reads, as `nc -N < script` does."""
    client = Client()
    client.socket.sendall(b"NEW piped\n" + b"RUN piped FOR 1\n" * 50 + b"DROP piped\n")
    client.socket.shutdown(socket.SHUT_WR)
    replies = [reply.split()[:2] for reply in client.stream]
    assert replies == [["OK", f"time={n}"] for n in range(51)] + [["OK"]], replies


def fill_the_server():
    """Adds vessels with the longest names, until there are 10,000."""
    names = [f"{n:032}" for n in range(10_000 - 2)]
    with ThreadPoolExecutor(100) as pool:
        list(pool.map(lambda i: Client().ok(*(f"NEW {name}" for name in names[i::100])), range(100)))
    assert Client().send("NEW extra")[0].startswith("ERR full")


def list_beside_stalled_clients(names):
    """Other clients ask for more lists than the server's memory holds, and never read them."""
    stalled = [Client() for _ in range(70)]
    for client in stalled:
        client.socket.sendall(b"LIST\n" * 30)

    # This one may have to wait, or be told to try again, but it isn't just cut off.
    reader = Client()
    for _ in range(20):
        [reply] = reader.send("LIST")
        if reply.startswith("ERR busy"):
            reader = Client()
        else:
            assert reply == names, reply[:80]
        time.sleep(0.05)

    for client in stalled:
        client.stream.close()
        client.socket.close()
    time.sleep(1)
    assert Client().send("LIST") == [names]


def allow_few_files():
    resource.setrlimit(resource.RLIMIT_NOFILE, (64, 64))


def take_every_connection():
    """The client that doesn't fit is told so, and its command doesn't run."""
    served = []
    for _ in range(64):
        client = Client()
        [reply] = client.send("RUN shared FOR 1")
        if not reply.startswith("OK"):
            break
        served.append(client)

    assert reply.startswith("ERR busy "), reply
    assert client.stream.readline() == ""
    assert {other.ok("STATUS shared")["time"] for other in served} == {str(100 + len(served))}


def everything_saved():
    return Client().send("LIST", "STATUS big", "INSIDE big", "STATUS shared", "INSIDE shared")


server = start_server()
try:
    run_the_largest_batch()
    share_one_vessel()
    pipe_in_a_script()
    fill_the_server()
    before = everything_saved()
    assert len(before[0].split()) == 1 + 10_000

    server.kill()
    server.wait()
    server = start_server()
    assert everything_saved() == before

    server.terminate()
    assert server.wait(10) == 0

    server = start_server(env={**os.environ, "STET_MEMORY": "32M"})
    list_beside_stalled_clients(before[0])

    server.kill()
    server.wait()
    server = start_server(preexec_fn=allow_few_files)
    take_every_connection()
finally:
    server.kill()
