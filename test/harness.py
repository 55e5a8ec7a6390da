"""What the scripts in this folder share. It isn't a script itself.

PROGRAM and PORT have to be set. REQUESTS sets the size of the large traces.
"""
import os
import shutil
import socket
import subprocess
import time
from concurrent.futures import ThreadPoolExecutor

PORT = int(os.environ["PORT"])
REQUESTS = int(os.environ.get("REQUESTS", 50_000))
IS_SLOW = REQUESTS >= 1_000_000


# ## The server


class Server:
    def start(self, **settings):
        command = [os.environ["PROGRAM"], "--listen", f"127.0.0.1:{PORT}", "--data", "data"]
        self.process = subprocess.Popen(command, stdout=subprocess.PIPE, env=os.environ | settings)
        assert self.process.stdout.readline().startswith(b"listening")

    def kill(self):
        self.process.kill()
        self.process.wait()

    def restart(self, **settings):
        self.kill()
        self.start(**settings)

    def start_afresh(self, **settings):
        self.kill()
        shutil.rmtree("data")
        self.start(**settings)


def run_checks(*checks):
    server = Server()
    server.start()
    try:
        for check in checks:
            began = time.monotonic()
            check(server)
            print(f"{check.__name__}: {time.monotonic() - began:.1f} s", flush=True)
        server.process.terminate()
        assert server.process.wait(20) == 0
    finally:
        server.kill()


# ## Engineers


class Client:
    def __init__(self):
        self.socket = socket.create_connection(("127.0.0.1", PORT), timeout=60)
        self.socket.setsockopt(socket.IPPROTO_TCP, socket.TCP_NODELAY, 1)
        self.lines = self.socket.makefile("rb")

    def ask(self, line):
        self.socket.sendall(line.encode() + b"\n")
        return self.lines.readline().decode().strip()

    def listing(self, line):
        size = int(self.ask(line).removeprefix("OK "))
        return [self.lines.readline().decode().strip() for _ in range(size)]

    def close(self):
        self.lines.close()
        self.socket.close()


def create_run(name, trace, settings):
    """Each request is (session, start, finish, payload). The trace and the run share the name."""
    lines = [f"TRACE {name}".encode()]
    for number, (session, start, finish, payload) in enumerate(trace, 1):
        lines.append(f"ADD {name} {number} {session} {start} {finish} ok ".encode() + payload)
    lines += [f"SEAL {name} {len(trace)}".encode(), f"REPLAY {name} {name} {settings}".encode()]
    lines.append(f"CONTINUE {name} 1".encode())

    engineer = Client()
    with ThreadPoolExecutor(1) as writer:
        writer.submit(engineer.socket.sendall, b"\n".join(lines) + b"\n")
        for _ in lines:
            reply = engineer.lines.readline()
            assert reply == b"OK\n", reply
    engineer.close()


def drop(name):
    engineer = Client()
    assert engineer.ask(f"DROP RUN {name}") == "OK" and engineer.ask(f"DROP TRACE {name}") == "OK"


def pooled_trace(size):
    return [(n % 100, 100 * n, 100 * n + 2_000, b"") for n in range(1, size + 1)]


# ## Drivers


def join(name, count):
    drivers = [Client() for _ in range(count)]
    for driver in drivers:
        assert driver.ask(f"DRIVE {name}") == "OK"
    return drivers


def drive(name, on_request, on_confirmed=lambda number: None):
    """Acknowledges each request after `on_request`, and returns whether the run got to its end."""
    driver = Client()
    assert driver.ask(f"DRIVE {name}") == "OK"
    try:
        for line in driver.lines:
            if not line.endswith(b"\n"):
                break  # The server was killed partway through it.
            match line[:-1].split(b" ", 3):
                case [b"DONE"]:
                    return True
                case [b"OK", number]:
                    on_confirmed(int(number))
                case [b"REQUEST" | b"REPEAT" as kind, number, session, payload]:
                    on_request(kind, int(number), session, payload)
                    driver.socket.sendall(b"ACK %s ok 0\n" % number)
                case _:
                    raise AssertionError(line)
    except ConnectionError:
        pass
    finally:
        driver.close()
    return False


def hold(name, on_request, on_finish, result=b"ok"):
    """Begins the requests that `on_request` returns, and acknowledges each when it's told to."""
    driver = Client()
    assert driver.ask(f"DRIVE {name}") == "OK hold"
    for line in driver.lines:
        match line.split():
            case [b"DONE"]:
                return driver.close()
            case [b"OK", _]:
                pass
            case [b"REQUEST", number, _]:
                for begun in on_request(int(number)):
                    driver.socket.sendall(b"BEGUN %d\n" % begun)
            case [b"FINISH", number]:
                on_finish(int(number))
                driver.socket.sendall(b"ACK %s %s\n" % (number, result))
            case _:
                raise AssertionError(line)
    raise AssertionError("the connection closed before the run was done")


def follow(driver, answers=None):
    """Acknowledges each request at once, until the run is done or that many have been confirmed.

    Returns the driver's REQUEST and MOVED lines as (session, number), with no number for MOVED.
    """
    lines, confirmed = [], 0
    while confirmed != answers:
        match driver.lines.readline().split():
            case [b"DONE"]:
                driver.close()
                break
            case [b"OK", _]:
                confirmed += 1
            case [b"MOVED", session]:
                lines.append((int(session), None))
            case [b"REQUEST", number, session]:
                lines.append((int(session), int(number)))
                driver.socket.sendall(b"ACK %s ok 2000\n" % number)
            case line:
                raise AssertionError(line)
    return lines


def timings_after(name, driver, took=None):
    """Reads to the run's end, giving that time for each further request. Then drops the run."""
    while (line := driver.lines.readline()) != b"DONE\n":
        assert line.startswith((b"REQUEST ", b"OK ", b"PONG")), line
        if line.startswith(b"REQUEST "):
            number = int(line.split(b" ", 2)[1])
            driver.socket.sendall(b"ACK %d ok %d\n" % (number, took(number)))
    driver.close()
    timings = Client().listing(f"REPORT {name}")[2]
    drop(name)
    return timings


# ## Spreading


def spread_after(name, first_part, newcomers):
    """One driver replays the first part. Returns every driver's lines from after the SPREAD."""
    assert Client().ask(f"BREAK {name} {first_part + 1}") == "OK"
    drivers = join(name, 1)
    assert [number for _, number in follow(drivers[0], first_part)] == [*range(1, first_part + 1)]

    drivers += join(name, newcomers)
    engineer = Client()
    assert engineer.ask(f"SPREAD {name}") == "OK"
    assert engineer.ask(f"CONTINUE {name} {first_part + 1}") == "OK"
    with ThreadPoolExecutor(len(drivers)) as pool:
        return list(pool.map(follow, drivers))


def check_shares(received, requests_each, sessions_each):
    shares = [[session for session, number in lines if number] for lines in received]
    assert all(len(it) == requests_each and len(set(it)) == sessions_each for it in shares)
    moved = [sorted(session for session, number in lines if not number) for lines in received]
    assert moved[0] == sorted(set().union(*shares[1:])) and not any(moved[1:])


def left_behind(name, moves, width=36):
    """Finishes a run, and returns a driver that has yet to read that many MOVED lines."""
    trace = [(f"{i:0{width}}", start, start + 1, b"") for start in [0, 1] for i in range(2 * moves)]
    create_run(name, trace, "speed=max")
    engineer = Client()
    for number in [2 * moves + 1, 3 * moves + 1]:
        assert engineer.ask(f"BREAK {name} {number}") == "OK"

    [first] = join(name, 1)
    follow(first, 2 * moves)
    assert engineer.ask(f"SPREAD {name}") == "OK"
    assert engineer.ask(f"CONTINUE {name} {2 * moves + 1}") == "OK"
    follow(first, moves)
    [late] = join(name, 1)
    assert engineer.ask(f"CONTINUE {name} {3 * moves + 1}") == "OK"
    assert len(follow(late)) == moves
    return first
