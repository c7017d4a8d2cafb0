#!/usr/bin/env python3
"""Tries the built server on real sockets and a real disk. The runner sets PROGRAM and PORT.

Each test has a server and a data folder of its own, so none depends on another.
"""
import os
import resource
import socket
import subprocess
import tarfile
import time
from concurrent.futures import ThreadPoolExecutor
from decimal import Decimal
from pathlib import Path
from tempfile import mkdtemp

PORT = int(os.environ["PORT"])
FIXTURES = Path(__file__).parent / "fixtures"
MAX_VESSELS = 10_000


class Server:
    """Runs for a `with` block, on a new data folder that's empty or holds a fixture's vessels."""

    def __init__(self, fixture=None):
        self.folder = Path(mkdtemp(dir="."))
        if fixture:
            with tarfile.open(FIXTURES / f"{fixture}.tar.gz") as archive:
                archive.extractall(self.folder)

    def __enter__(self):
        self.start()
        return self

    def __exit__(self, *_):
        self.kill()

    def start(self, **options):
        data = self.folder / "data"
        command = [os.environ["PROGRAM"], "--listen", f"127.0.0.1:{PORT}", "--data", data]
        self.process = subprocess.Popen(command, stdout=subprocess.PIPE, **options)
        assert self.process.stdout.readline().startswith(b"listening on")

    def kill(self):
        self.process.kill()
        self.process.wait()

    def kill_and_restart(self, **options):
        self.kill()
        self.start(**options)

    def stop_and_restart(self, **options):
        self.process.terminate()
        assert self.process.wait(10) == 0
        self.start(**options)


class Client:
    def __init__(self):
        self.socket = socket.create_connection(("127.0.0.1", PORT), timeout=60)
        self.stream = self.socket.makefile("rw")

    def send(self, *requests):
        """Sends the requests together, and returns a line of reply for each."""
        self.stream.write("".join(request + "\n" for request in requests))
        self.stream.flush()
        return [self.stream.readline().rstrip("\n") for _ in requests]

    def ok(self, *requests):
        """Sends requests that have to succeed, and returns the last reply's fields."""
        replies = self.send(*requests)
        assert all(reply.startswith("OK") for reply in replies), replies
        return dict(word.split("=") for word in replies[-1].split()[1:])


def has_fields(status, words):
    return all(status[key] == value for key, value in (word.split("=") for word in words.split()))


# ## Vessels that earlier builds saved


def test_data_from_before_summaries():
    """The program saved these before it had AUTO and SUMMARY, when it was sent:

    NEW o start=5, STIR o 100, FEED o 20, RUN o TO 1500
    NEW p, STIR p 100, FEED p 20, RUN p TO 50
    NEW q, STIR q 100, FEED q 20, RUN q TO 50, QUENCH q, JACKET q OFF
    """
    with Server("before-summaries") as server:
        client = Client()
        assert client.send("STATUS o") == [
            "OK time=1500 temp=6.869 forecast=99.783 limit=100.000 unreacted=18582.709"
            " possible_layer=0.000 fed=20021.964 stock=19978.036 removed=2130910.500 stirrer=100"
            " jacket=5.000 quenched_at=none auto=off feed=closed cause=limit since=1470"
        ]
        status = client.ok("AUTO o ON", "JACKET o 20", "RUN o FOR 60")
        assert has_fields(
            status, "temp=7.549 forecast=100.000 removed=2043928.000 jacket=20.000 quenched_at=none"
        ), status

        assert has_fields(client.ok("STATUS p"), "auto=off feed=open rate=20.000")
        client.ok("QUENCH p")
        assert has_fields(client.ok("STATUS q"), "jacket=off quenched_at=50 auto=off cause=quench")

        # p keeps the readings that it had before its quench, and q has only those after.
        requests = ["SUMMARY o", "SUMMARY p", "SUMMARY q"]
        summaries = client.send(*requests)
        assert summaries == [
            "OK from=1500 max_temp=7.549 max_temp_at=1560 max_forecast=100.000 max_forecast_at=1505"
            " max_unreacted=18582.709 max_unreacted_at=1500 waited=0 held_back=56",
            "OK from=50 max_temp=60.867 max_temp_at=50 max_forecast=64.942 max_forecast_at=50"
            " max_unreacted=814.913 max_unreacted_at=50 waited=0 held_back=0",
            "OK from=50 max_temp=60.867 max_temp_at=50 max_forecast=60.867 max_forecast_at=50"
            " max_unreacted=0.000 max_unreacted_at=50 waited=0 held_back=0",
        ], summaries
        server.kill_and_restart()
        assert Client().send(*requests) == summaries


def test_data_from_before_small_amounts():
    """The program saved these when it still rounded each second's reaction up, and cut no dose:

    NEW d start=20, AUTO d ON, STIR d 100, JACKET d 60, FEED d 100, RUN d TO 200
    NEW g start=20, AUTO g ON, STIR g 100, JACKET g 60, FEED g 10000, RUN g TO 86400
    NEW t start=25, STIR t 100, PORTION t 1, RUN t TO 200
    """
    with Server("before-small-amounts"):
        client = Client()
        assert client.send("STATUS d", "INSIDE d", "SUMMARY d") == [
            "OK time=200 temp=46.867 forecast=100.000 limit=100.000 unreacted=10626.600"
            " possible_layer=0.000 fed=12677.970 stock=27322.030 removed=-6644060.000 stirrer=100"
            " jacket=60.000 quenched_at=none auto=on feed=waiting",
            "OK layer=0.000 mixed=10626.493 reacted=2051.477 quenched=0.000",
            "OK from=0 max_temp=46.867 max_temp_at=200 max_forecast=100.000 max_forecast_at=150"
            " max_unreacted=11811.225 max_unreacted_at=138 waited=50 held_back=51",
        ]
        assert client.ok("INSIDE t")["mixed"] == "0.800"
        assert client.ok("RUN t FOR 1800", "INSIDE t")["mixed"] == "0.400"

        assert has_fields(client.ok("STATUS g"), "fed=10000.000 feed=slowed rate=7999.800")
        assert has_fields(client.ok("RUN g FOR 86400 UNTIL 100"), "time=87236 cause=complete")


# ## The largest amounts


def largest_recipe(heat=20_000):
    return (f"charge=10000000 heat={heat} capacity=100000000 cooling=100000000 limit=400"
            " mixing=10000000")


def run_the_largest_batch(name):
    client = Client()
    client.ok(f"NEW {name} {largest_recipe()}", f"STIR {name} 100", f"FEED {name} 200")
    return client.ok(f"RUN {name} FOR 86400")


def run_the_largest_cold_start(name):
    """The feed and the jacket are both at their limits, in the longest runs."""
    client = Client()
    client.ok(f"NEW {name} {largest_recipe()} start=-50 doubling=100 half_life=100000",
              f"AUTO {name} ON", f"STIR {name} 100", f"FEED {name} 10000", f"RUN {name} FOR 600",
              f"JACKET {name} 300")
    return client.ok(*[f"RUN {name} FOR 86400 UNTIL 10000000"] * 10)


def test_the_largest_batch():
    with Server():
        status = run_the_largest_batch("big")
        assert has_fields(status, "fed=10000000.000 cause=complete"), status
        assert Client().ok("INSIDE big")["reacted"] == "10000000.000"


def test_the_largest_cold_start():
    with Server():
        status = run_the_largest_cold_start("cold")
        assert has_fields(status, "fed=10000000.000 quenched_at=none cause=complete"), status
        assert status["time"] == status["since"], status

        summary = Client().ok("SUMMARY cold")
        assert summary["max_forecast"] == "400.000", summary
        assert int(summary["waited"]) > 0 and int(summary["held_back"]) > 0, summary


def test_the_largest_rate():
    """Every dose but the last is cut."""
    with Server():
        client = Client()
        client.ok(f"NEW fast {largest_recipe()}", "AUTO fast ON", "STIR fast 100")
        status = client.ok("FEED fast 1e7")
        assert has_fields(status, "feed=slowed rate=1700000.000"), status
        status = client.ok("RUN fast FOR 86400")
        assert has_fields(status, "fed=10000000.000 quenched_at=none cause=complete"), status


def test_the_largest_portions():
    """The whole of the largest charge fits if it's mild, and is refused if it's fierce."""
    with Server():
        client = Client()
        client.ok(f"NEW fierce {largest_recipe()}")
        client.ok(f"NEW mild {largest_recipe(heat=3400)}", "STIR mild 100")
        assert client.send("PORTION fierce 1e7")[0].startswith("ERR limit ")
        assert client.ok("PORTION fierce 1700000")["forecast"] == "400.000"

        status = client.ok("PORTION mild 1e7")
        assert has_fields(status, "forecast=400.000 fed=10000000.000 stock=0.000"), status
        assert client.ok("RUN mild FOR 86400", "INSIDE mild")["reacted"] == "10000000.000"
        assert client.send("PORTION mild 1e7 AFTER 0")[0].startswith("ERR fed ")
        assert client.send("PORTION mild 1e7 AFTER 1e7")[0].startswith("ERR complete ")


# ## Connections


def test_repeating_an_abandoned_portion():
    """The first copy waits behind a day's run, on a connection that has been closed."""
    with Server():
        client = Client()
        for _ in range(20):
            client.ok("NEW a", "STIR a 100")
            with socket.create_connection(("127.0.0.1", PORT)) as abandoned:
                abandoned.sendall(b"RUN a TO 86400\nPORTION a 500 AFTER 0\n")
            assert Client().send("PORTION a 500 AFTER 0")[0].startswith(("OK ", "ERR fed "))
            time.sleep(0.1)
            assert client.ok("RUN a FOR 0")["fed"] == "500.000"
            client.ok("DROP a")


def run_a_vessel_from_100_clients(name):
    """Each runs it for a second. Returns the `fed` that each was shown."""
    Client().ok(f"NEW {name}", f"STIR {name} 100", f"FEED {name} 1.001")
    with ThreadPoolExecutor(100) as pool:
        return list(pool.map(lambda _: Client().ok(f"RUN {name} FOR 1")["fed"], range(100)))


def test_sharing_one_vessel():
    with Server():
        totals = run_a_vessel_from_100_clients("shared")
        assert sorted(map(Decimal, totals)) == [Decimal("1.001") * n for n in range(1, 101)]


def test_piping_in_a_script():
    """Closes the sending side before it reads, as `nc -N < script` does."""
    with Server():
        client = Client()
        client.socket.sendall(b"NEW piped\n" + b"RUN piped FOR 1\n" * 50 + b"DROP piped\n")
        client.socket.shutdown(socket.SHUT_WR)
        replies = [reply.split()[:2] for reply in client.stream]
        assert replies == [["OK", f"time={n}"] for n in range(51)] + [["OK"]], replies


def test_piping_in_an_unfinished_line():
    """The second is the longest that a line may be."""
    with Server():
        Client().ok("NEW a", "RUN a TO 100")
        for last in [b"DROP a", b"DROP a".ljust(1024)]:
            client = Client()
            client.socket.sendall(b"STATUS a\n" + last)
            client.socket.shutdown(socket.SHUT_WR)
            replies = [reply.split()[:2] for reply in client.stream]
            assert replies == [["OK", "time=100"], ["ERR", "cut"]], replies


# ## A full server


def fill_the_server():
    """Adds vessels with the longest names until it's full, and returns the reply to LIST."""
    [listed] = Client().send("LIST")
    room = MAX_VESSELS - len(listed.split()[1:])
    requests = [f"NEW {n:032}" for n in range(room)]
    with ThreadPoolExecutor(100) as pool:
        list(pool.map(lambda i: Client().ok(*requests[i::100]), range(100)))

    refusal, listed = Client().send("NEW extra", "LIST")
    assert refusal.startswith("ERR full"), refusal
    assert len(listed.split()[1:]) == MAX_VESSELS
    return listed


def test_killing_a_full_server():
    with Server() as server:
        run_the_largest_batch("big")
        run_the_largest_cold_start("cold")
        run_a_vessel_from_100_clients("shared")
        run_the_largest_batch("dropped")
        Client().ok("DROP dropped")
        fill_the_server()

        requests = ["LIST", "STATUS big", "INSIDE big", "STATUS cold", "SUMMARY cold",
                    "STATUS shared", "INSIDE shared"]
        before = Client().send(*requests)
        server.kill_and_restart()
        assert Client().send(*requests) == before
        server.stop_and_restart()
        assert Client().send(*requests) == before


def test_listing_beside_stalled_clients():
    """Other clients ask for more lists than the server's memory holds, and never read them."""
    with Server() as server:
        names = fill_the_server()
        server.stop_and_restart(env={**os.environ, "STET_MEMORY": "32M"})
        stalled = [Client() for _ in range(70)]
        for client in stalled:
            client.socket.sendall(b"LIST\n" * 30)

        # This one may have to wait, or be told to try again, but it isn't just cut off.
        reader = Client()
        for _ in range(20):
            [reply] = reader.send("LIST")
            if reply.startswith("ERR busy"):
                reader = Client()
            else:
                assert reply == names, reply[:80]
            time.sleep(0.05)

        for client in stalled:
            client.stream.close()
            client.socket.close()
        time.sleep(1)
        assert Client().send("LIST") == [names]


def allow_few_files():
    resource.setrlimit(resource.RLIMIT_NOFILE, (64, 64))


def test_taking_every_connection():
    """The client that doesn't fit is told so, and its command doesn't run."""
    with Server() as server:
        Client().ok("NEW a")
        fill_the_server()
        server.kill_and_restart(preexec_fn=allow_few_files)

        served = []
        for _ in range(64):
            client = Client()
            [reply] = client.send("RUN a FOR 1")
            if not reply.startswith("OK"):
                break
            served.append(client)

        assert reply.startswith("ERR busy "), reply
        assert client.stream.readline() == ""
        assert {other.ok("STATUS a")["time"] for other in served} == {str(len(served))}


for test in [value for name, value in globals().items() if name.startswith("test_")]:
    test()
