"""What the scripts in this folder share. It isn't a script itself.

PROGRAM and PORT have to be set. REQUESTS sets the size of the large traces.
"""
import os
import shutil
import socket
import subprocess
import time
from concurrent.futures import ThreadPoolExecutor
from functools import partial

PORT = int(os.environ["PORT"])
REQUESTS = int(os.environ.get("REQUESTS", 50_000))
IS_SLOW = REQUESTS >= 1_000_000


# ## The server


class Server:
    def start(self, **settings):
        command = [os.environ["PROGRAM"], "--listen", f"127.0.0.1:{PORT}", "--data", "data"]
        self.process = subprocess.Popen(command, stdout=subprocess.PIPE, env=os.environ | settings)
        assert self.process.stdout.readline().startswith(b"listening")

    def kill(self):
        self.process.kill()
        self.process.wait()

    def restart(self, **settings):
        self.kill()
        self.start(**settings)

    def start_afresh(self, **settings):
        self.kill()
        shutil.rmtree("data")
        self.start(**settings)


def run_checks(*checks):
    server = Server()
    server.start()
    try:
        for check in checks:
            began = time.monotonic()
            check(server)
            print(f"{check.__name__}: {time.monotonic() - began:.1f} s", flush=True)
        server.process.terminate()
        assert server.process.wait(20) == 0
    finally:
        server.kill()


# ## Engineers


class Client:
    def __init__(self):
        self.socket = socket.create_connection(("127.0.0.1", PORT), timeout=60)
        self.socket.setsockopt(socket.IPPROTO_TCP, socket.TCP_NODELAY, 1)
        self.lines = self.socket.makefile("rb")

    def ask(self, line):
        self.socket.sendall(line.encode() + b"\n")
        return self.lines.readline().decode().strip()

    def listing(self, line):
        size = int(self.ask(line).removeprefix("OK "))
        return [self.lines.readline().decode().strip() for _ in range(size)]

    def close(self):
        self.lines.close()
        self.socket.close()


def create_run(name, trace, settings):
    """Each request is (session, start, finish, payload). The trace and the run share the name."""
    lines = [f"TRACE {name}".encode()]
    for number, (session, start, finish, payload) in enumerate(trace, 1):
        lines.append(f"ADD {name} {number} {session} {start} {finish} ok ".encode() + payload)
    lines += [f"SEAL {name} {len(trace)}".encode(), f"REPLAY {name} {name} {settings}".encode()]
    lines.append(f"CONTINUE {name} 1".encode())

    engineer = Client()
    with ThreadPoolExecutor(1) as writer:
        writer.submit(engineer.socket.sendall, b"\n".join(lines) + b"\n")
        for _ in lines:
            reply = engineer.lines.readline()
            assert reply == b"OK\n", reply
    engineer.close()


def names_in(listing):
    return {line.split()[0] for line in Client().listing(listing)}


def drop(name):
    """Drops the run and the trace of that name, and checks that nothing else goes."""
    for kind in ["RUN", "TRACE"]:
        others = names_in(f"{kind}S") - {name}
        assert Client().ask(f"DROP {kind} {name}") == "OK"
        assert names_in(f"{kind}S") == others


def pooled_trace(size):
    return [(n % 100, 100 * n, 100 * n + 2_000, b"") for n in range(1, size + 1)]


# ## Drivers


class Driver(Client):
    def __init__(self, run, holds=False):
        super().__init__()
        assert self.ask(f"DRIVE {run}") == ("OK hold" if holds else "OK")

    def play(self, until=lambda: False, **handlers):
        """Reads lines until DONE, or until `until` is true.

        A line's first word names its handler, which is given the others. It has to have one.
        """
        while not until():
            line = self.lines.readline()
            if line == b"DONE\n":
                return self.close()
            if not line.endswith(b"\n"):
                raise ConnectionError("the connection closed before the run was done")
            kind, *words = line[:-1].split(b" ", 3)
            assert kind.decode() in handlers, line
            handlers[kind.decode()](*words)


def ignore(*_):
    pass


def drive(name, on_request=ignore, on_confirmed=ignore):
    """Acknowledges each request after `on_request`, and returns whether the run got to its end."""
    driver = Driver(name)

    def answer(kind, number, session, payload):
        on_request(kind, int(number), session, payload)
        driver.socket.sendall(b"ACK %s ok 0\n" % number)

    try:
        driver.play(
            REQUEST=partial(answer, b"REQUEST"),
            REPEAT=partial(answer, b"REPEAT"),
            OK=lambda number: on_confirmed(int(number)),
        )
        return True
    except ConnectionError:
        driver.close()
        return False


def hold(name, on_request, on_finish, result=b"ok"):
    """Begins the requests that `on_request` returns, and acknowledges each when it's told to."""
    driver = Driver(name, holds=True)

    def begin(number, _session, payload):
        assert payload == b""
        for begun in on_request(int(number)):
            driver.socket.sendall(b"BEGUN %d\n" % begun)

    def finish(number):
        on_finish(int(number))
        driver.socket.sendall(b"ACK %s %s\n" % (number, result))

    driver.play(REQUEST=begin, FINISH=finish, OK=lambda _number: None)


def follow(driver, answers=None):
    """Acknowledges each request at once, until the run is done or that many have been confirmed.

    Returns the driver's REQUEST and MOVED lines as (session, number), with no number for MOVED.
    """
    lines, confirmed = [], []

    def answer(number, session, payload):
        assert payload == b""
        lines.append((int(session), int(number)))
        driver.socket.sendall(b"ACK %s ok 2000\n" % number)

    driver.play(
        until=lambda: len(confirmed) == answers,
        REQUEST=answer,
        MOVED=lambda session: lines.append((int(session), None)),
        OK=confirmed.append,
    )
    return lines


def timings_after(name, driver, took=None):
    """Reads to the run's end, giving that time for each further request. Then drops the run."""

    def answer(number, _session, _payload):
        driver.socket.sendall(b"ACK %s ok %d\n" % (number, took(int(number))))

    driver.play(REQUEST=answer, OK=lambda _number: None, PONG=ignore)
    timings = Client().listing(f"REPORT {name}")[2]
    drop(name)
    return timings


# ## Spreading


def spread_after(name, first_part, newcomers):
    """One driver replays the first part. Returns every driver's lines from after the SPREAD."""
    assert Client().ask(f"BREAK {name} {first_part + 1}") == "OK"
    drivers = [Driver(name)]
    assert [number for _, number in follow(drivers[0], first_part)] == [*range(1, first_part + 1)]

    drivers += [Driver(name) for _ in range(newcomers)]
    engineer = Client()
    assert engineer.ask(f"SPREAD {name}") == "OK"
    assert engineer.ask(f"CONTINUE {name} {first_part + 1}") == "OK"
    with ThreadPoolExecutor(len(drivers)) as pool:
        return list(pool.map(follow, drivers))


def check_shares(received, requests_each, sessions_each):
    shares = [[session for session, number in lines if number] for lines in received]
    assert all(len(it) == requests_each and len(set(it)) == sessions_each for it in shares)
    moved = [sorted(session for session, number in lines if not number) for lines in received]
    assert moved[0] == sorted(set().union(*shares[1:])) and not any(moved[1:])


def left_behind(name, moves, width=36):
    """Finishes a run, and returns a driver that has yet to read that many MOVED lines."""
    trace = [(f"{i:0{width}}", start, start + 1, b"") for start in [0, 1] for i in range(2 * moves)]
    create_run(name, trace, "speed=max")
    engineer = Client()
    for number in [2 * moves + 1, 3 * moves + 1]:
        assert engineer.ask(f"BREAK {name} {number}") == "OK"

    first = Driver(name)
    follow(first, 2 * moves)
    assert engineer.ask(f"SPREAD {name}") == "OK"
    assert engineer.ask(f"CONTINUE {name} {2 * moves + 1}") == "OK"
    follow(first, moves)
    late = Driver(name)
    assert engineer.ask(f"CONTINUE {name} {3 * moves + 1}") == "OK"
    assert len(follow(late)) == moves
    return first
