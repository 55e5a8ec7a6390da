#!/usr/bin/env python3
"""Runs the built server on real sockets, a real disk and a real clock, with large traces."""
import itertools
import random
import signal
import socket
import sys
import threading
import time
from concurrent.futures import ThreadPoolExecutor

sys.dont_write_bytecode = True
from harness import (
    IS_SLOW, REQUESTS, Client, Driver, check_shares, create_run, drive, drop, follow, hold, ignore,
    left_behind, names_in, pooled_trace, run_checks, spread_after, timings_after,
)


def busy_trace_with_a_kill(server):
    rng, start, trace = random.Random(1), 1_800_000_000_000_000, []
    for _ in range(REQUESTS):
        start += rng.randrange(20)
        trace.append((f"s{rng.randrange(500)}", start, start + rng.randrange(5_000), b"x" * 100))
    create_run("busy", trace, "speed=max drivers=8")

    lock, seen, confirmed, halfway = threading.Lock(), set(), set(), threading.Event()
    finishes = sorted((finish, number) for number, (_, _, finish, _) in enumerate(trace, 1))
    finishes.reverse()

    def replay(sessions, driver):
        def on_request(kind, number, session, _):
            with lock:
                while finishes and finishes[-1][0] < trace[number - 1][1]:
                    assert finishes.pop()[1] in seen, f"{number} went out too soon"
                assert number not in confirmed and (kind == b"REPEAT" or number not in seen)
                owner, previous = sessions.get(session, (driver, 0))
                assert owner == driver and previous < number
                sessions[session] = (driver, number)
                seen.add(number)
                if len(seen) > REQUESTS // 2:
                    halfway.set()

        return drive("busy", on_request, confirmed.add)

    with ThreadPoolExecutor(8) as pool:
        interrupted = pool.map(replay, [{}] * 8, range(8))
        was_halfway = halfway.wait(300)
        server.kill()
        assert not any(list(interrupted)) and was_halfway
        server.start()
        assert all(list(pool.map(replay, [{}] * 8, range(8))))
    assert len(seen) == REQUESTS


def everything_overlaps(_server):
    create_run("wide", [(f"s{i}", 0, 1, b"") for i in range(REQUESTS)], "speed=max")
    silent = Driver("wide")
    for number in range(1, REQUESTS + 1):
        assert silent.lines.readline().startswith(b"REQUEST %d " % number)
    lowest = [f"{i + 1} s{i} sent" for i in range(min(REQUESTS, 10_000))]
    assert Client().listing("PENDING wide") == lowest
    silent.close()

    repeats = []
    assert drive("wide", lambda kind, number, *_: repeats.append((kind, number)))
    assert repeats == [(b"REPEAT", number) for number in range(1, REQUESTS + 1)]


def largest_payloads(_server):
    payload = bytes(byte for byte in range(256) if byte != 10).ljust(1 << 20, b"x")
    create_run("large", [("s" * 255, 0, 1, payload)] * 20, "speed=max")
    received = []
    assert drive("large", lambda kind, number, session, payload: received.append(payload))
    assert received == [payload] * 20


def never_early(_server):
    create_run("paced", [("s", i * 20_000, 10**7, b"") for i in range(100)], "speed=200%")
    arrivals, began = [], time.monotonic()
    assert drive("paced", lambda *_: arrivals.append(time.monotonic() - began))
    delays = sorted(arrival - i * 0.01 for i, arrival in enumerate(arrivals))
    assert delays[0] >= 0
    print(f"median delay {delays[50] * 1000:.1f} ms, and longest {delays[-1] * 1000:.1f} ms")


def timed_with_requests_unread(_server):
    large = [(f"s{i}", 0, 10_000_000, b"x" * (1 << 20)) for i in range(20)]
    trace = [("a", 0, 100_000, b""), *large, ("a", 100_000, 100_001, b"")]

    def replayed_by_first(timings):
        assert timings.startswith("timings departed=1 first=1 "), timings
        return int(timings.rpartition("=")[2])

    def replay(delay):
        create_run("unread", trace, "speed=100% tolerance=50000")
        driver = Driver("unread")
        assert driver.lines.readline() == b"REQUEST 1 a \n"
        time.sleep(delay)
        driver.socket.sendall(b"ACK 1 ok\n")
        time.sleep(3 - delay)
        return timings_after("unread", driver, lambda n: trace[n - 1][2] - trace[n - 1][1])

    assert (timings := replay(0.1)) == "timings departed=0", timings
    assert 1_000_000 <= replayed_by_first(replay(1)) < 1_500_000


def timed_after_a_burst(_server):
    size = 50_000
    trace = [(f"s{i % 100}", 0, 100_000, b"") for i in range(size)]
    create_run("burst", trace, "speed=max tolerance=50000")
    burst = b"".join(b"ACK %d ok 100000\n" % n for n in range(1, size)) + b"ACK %d ok\n" % size
    driver = Driver("burst")
    for _ in range(size):
        driver.lines.readline()
    threading.Timer(0.1, driver.socket.sendall, [burst]).start()
    assert (timings := timings_after("burst", driver)) == "timings departed=0", timings


def timed_while_the_server_stalls(server):
    """A stall stands for anything that keeps the server from reading. It never makes an ACK late."""
    for pings, delay in itertools.product([0, 200_000, 2_000_000], [0, 0.7]):
        create_run("stall", [("a", 0, 1, b"")], "tolerance=400000")
        lines = b"PING\n" * pings + b"ACK 1 ok\n"
        driver = Driver("stall")
        assert driver.lines.readline() == b"REQUEST 1 a \n"
        time.sleep(delay)
        server.process.send_signal(signal.SIGSTOP)
        threading.Thread(target=driver.socket.sendall, args=[lines]).start()
        time.sleep(0.5)
        server.process.send_signal(signal.SIGCONT)
        timings = timings_after("stall", driver)
        assert timings.startswith(f"timings departed={1 if delay else 0}"), (pings, timings)


def four_drivers_hold(_server):
    size = 5_000
    create_run("held", pooled_trace(size), "speed=max tolerance=500 overlaps=hold drivers=4")
    begun, finished = set(), []

    def on_request(number):
        begun.add(number)
        return [number]

    def on_finish(number):
        assert all(n in begun for n in range(max(number - 19, 1), min(number + 19, size) + 1))
        finished.append(number)

    with ThreadPoolExecutor(4) as pool:
        list(pool.map(lambda _: hold("held", on_request, on_finish), range(4)))
    assert sorted(finished) == list(range(1, size + 1))
    assert Client().listing("REPORT held")[2:] == ["timings departed=0", "overlaps departed=0"]


def everything_is_held_at_once(_server):
    trace = [(f"s{i}", 0, 1_000 - i % 1_000, b"") for i in range(REQUESTS)]
    create_run("all", trace, "speed=max overlaps=hold")

    # The first request begins last, which leaves the most for the server to do at once.
    def on_request(number):
        return [] if number == 1 else [number, 1] if number == REQUESTS else [number]

    # Then the driver lets its FINISH lines pile up, and reads nothing while an ACK can't be sent.
    def on_finish(number):
        if not finished:
            time.sleep(REQUESTS / 100_000)
        finished.append(number)

    finished = []
    hold("all", on_request, on_finish, b"ok 1000")
    assert finished == sorted(range(1, REQUESTS + 1), key=lambda n: (trace[n - 1][2], n))
    assert Client().listing("REPORT all")[3] == "overlaps departed=0"


def every_statement_fails_at_once(_server):
    def fail_at_once(payload, outcome):
        """The driver has one thread, and so reads nothing while its answers can't be sent."""
        trace = [(f"s{i % 100}", 0, 100, payload) for i in range(REQUESTS)]
        create_run("hasty", trace, "speed=max overlaps=hold")
        driver, replies = Driver("hasty", holds=True), []

        def answer(number, _session, _payload):
            driver.socket.sendall(b"BEGUN %s\nACK %s %s 100\n" % (number, number, outcome))

        driver.play(REQUEST=answer, OK=lambda number: replies.append(int(number)), FINISH=ignore)
        assert replies == [at // 2 + 1 for at in range(2 * REQUESTS)]
        drop("hasty")

    fail_at_once(b"x" * 100, b"ok")
    fail_at_once(b"", b"e" * 255)  # the most that a driver can have to send for what it reads


def late_drivers_get_their_share(_server):
    create_run("pool", pooled_trace(5_000), "speed=max")
    check_shares(spread_after("pool", 1_000, 3), 1_000, 25)


def every_session_is_dealt_at_once(_server):
    size = REQUESTS // 2
    trace = [(session, start, start + 1, b"") for start in [0, 1] for session in range(size)]
    create_run("crowd", trace, "speed=max")
    check_shares(spread_after("crowd", size, 3), size // 4, size // 4)


def every_session_is_open_at_a_spread(_server):
    size = REQUESTS // 2
    trace = [(session, start, 9, b"") for start in [0, 1] for session in range(size)]
    create_run("open", trace, "speed=max")
    engineer = Client()
    assert engineer.ask(f"BREAK open {size + 1}") == "OK"
    first = Driver("open")

    def read_a_request_of_each(skipped):
        for session in range(size):
            assert first.lines.readline() == b"REQUEST %d %d \n" % (skipped + session + 1, session)

    read_a_request_of_each(0)
    late = Driver("open")
    assert engineer.ask("SPREAD open") == "OK" and engineer.ask(f"CONTINUE open {size + 1}") == "OK"
    read_a_request_of_each(size)
    assert late.ask("PING") == "PONG"
    drop("open")


def spreading_all_the_time(_server):
    size = REQUESTS // 5
    create_run("restless", pooled_trace(size), "speed=max drivers=4")
    engineer, spreads = Client(), 0
    with ThreadPoolExecutor(4) as pool:
        drivers = [pool.submit(follow, Driver("restless")) for _ in range(4)]
        while not all(driver.done() for driver in drivers):
            assert engineer.ask("SPREAD restless") == "OK"
            spreads += 1
    received = [driver.result() for driver in drivers]

    owners = {number: at for at, lines in enumerate(received) for _, number in lines if number}
    assert sorted(n for lines in received for _, n in lines if n) == [*range(1, size + 1)]

    # A request is followed by MOVED exactly if its session's next one went to another driver.
    expected, moves = {}, [0] * 100
    for number, at in sorted(owners.items()):
        expected.setdefault((at, number % 100), []).append(number)
        if owners.get(number + 100, at) != at:
            expected[at, number % 100].append(None)
            moves[number % 100] += 1
    actual = {}
    for at, lines in enumerate(received):
        for session, number in lines:
            actual.setdefault((at, session), []).append(number)
    assert actual == expected and 0 < max(moves) <= spreads


def pinging_while_behind(_server):
    # The gate waits a third as long between PINGs as slow/million.sh does, and only for two.
    delay, slow_lines = (0.01, 5_000) if IS_SLOW else (0.003, 2_000)
    driver = left_behind("behind", 5_000)
    for count in range(1, 5_001):
        assert driver.lines.readline().startswith(b"MOVED "), count
        if count <= slow_lines:
            time.sleep(delay)
        if count % 1_000 == 0:
            driver.socket.sendall(b"PING\n")
    assert driver.lines.read() == b"DONE\n"
    drop("behind")


def pinging_without_reading(_server):
    """That keeps a driver's connection for over a minute only once its run is over."""
    kept = left_behind("kept", 50_000, 255)
    create_run("lost", [("s", 0, 1, b"x" * (1 << 20))] * 20, "speed=max")
    lost = Driver("lost")
    for _ in range(5):
        for driver in [kept, lost]:
            driver.socket.sendall(b"PING\n")
        time.sleep(14)
    assert Client().ask("STATUS lost").endswith(" drivers=0")
    assert len(follow(kept)) == 50_000
    drop("kept")
    drop("lost")


def saying_anything_while_behind(_server):
    """The driver's lines may all have been written when it speaks, or may be more than fit."""

    def read_to_the_end(driver, moves, pause, words):
        for count in range(moves):
            if count == 0:
                time.sleep(pause)
            if count in [0, moves // 2] and words:
                driver.socket.sendall(words)
            elif count == 0:
                driver.socket.shutdown(socket.SHUT_WR)
            assert driver.lines.readline().startswith(b"MOVED "), (moves, pause, count)
        assert driver.lines.read() == b"DONE\n"

    floods = [b"x" * (50 << 20), b"PING\n" * 10_000_000]
    remarks = [b"PING\n", b"ACK 1 ok\n", b"?\n", b"PI", *floods, None]
    cases = list(itertools.product([500, 3_000], [0, 3], remarks))
    with ThreadPoolExecutor(len(cases)) as pool:
        readers = []
        for case in cases:
            readers.append(pool.submit(read_to_the_end, left_behind("talk", case[0], 255), *case))
            drop("talk")
        for reader in readers:
            reader.result()


def shutdown_with_a_finished_driver(server):
    driver = left_behind("last", 500)
    time.sleep(0.5)
    server.process.terminate()
    assert server.process.wait(3) == 0 and len(follow(driver)) == 500
    server.start()
    drop("last")


def drop_everything(server):
    """Drops a run of its own, and whatever the other checks have left."""
    create_run("unused", pooled_trace(10), "speed=max")
    for name in sorted(names_in("RUNS")):
        drop(name)
    assert Client().ask("TRACES") == "OK 0"

    server.restart(STET_MEMORY="256M")  # However large they were, they now need no room.
    assert Client().ask("TRACES") == "OK 0"


run_checks(
    busy_trace_with_a_kill,
    everything_overlaps,
    largest_payloads,
    never_early,
    timed_with_requests_unread,
    timed_after_a_burst,
    timed_while_the_server_stalls,
    four_drivers_hold,
    everything_is_held_at_once,
    every_statement_fails_at_once,
    late_drivers_get_their_share,
    every_session_is_dealt_at_once,
    every_session_is_open_at_a_spread,
    spreading_all_the_time,
    pinging_while_behind,
    *([pinging_without_reading] if IS_SLOW else []),
    saying_anything_while_behind,
    shutdown_with_a_finished_driver,
    drop_everything,
)
