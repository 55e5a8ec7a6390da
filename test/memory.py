#!/usr/bin/env python3
"""Checks that the built server can replay whatever it accepts, with little memory."""
import base64
import hashlib
import itertools
import random
import sys

sys.dont_write_bytecode = True
from harness import IS_SLOW, Client, check_shares, create_run, drive, run_checks, spread_after


def unique_name(index, width):
    return base64.b85encode(hashlib.shake_128(b"%d" % index).digest(width)).decode()[:width]


def upload_what_fits(trace, sessions, payload):
    """Adds a request for each of those sessions until one is refused, and returns how many fit."""
    engineer, size = Client(), 0
    assert engineer.ask(f"TRACE {trace}") == "OK"
    lines = (
        f"ADD {trace} {n} {session} {10 * n} {10 * n + 1_000} ok {payload}\n".encode()
        for n, session in enumerate(sessions, 1)
    )
    while batch := list(itertools.islice(lines, 500)):
        engineer.socket.sendall(b"".join(batch))
        for _ in batch:
            if (reply := engineer.lines.readline()) != b"OK\n":
                assert reply == b"ERR no_room\n", reply
                return size
            size += 1
    return size


def a_session_for_each_request(server):
    for size, sessions in [(200_000, 200_000), (150_000, 150_000), (200_000, 1_000)]:
        server.start_afresh(STET_MEMORY="64M")
        names = [unique_name(i, 36) for i in range(sessions)]
        trace = [(names[i % sessions], 10 * i + 10, 10 * i + 1_010, b"x" * 100) for i in range(size)]
        create_run("t", trace, "speed=max")
        assert drive("t"), (size, sessions)


def whatever_is_accepted_can_be_replayed(server):
    """Each trace has 100 requests open. It fills the memory, or another then takes the rest."""

    def replay(memory, width, run, size=None, sessions=None):
        """With no `size`, it uploads all that fits. With no `sessions`, none comes back."""
        server.start_afresh(STET_MEMORY=memory)
        fills_memory = size is None
        indexes = itertools.count() if sessions is None else itertools.cycle(range(sessions))
        names = (unique_name(index, width) for index in itertools.islice(indexes, size))
        size = upload_what_fits("t", names, "")
        assert size > 50_000 and Client().ask(f"SEAL t {size}") == "OK"
        if fills_memory and len(run) > 64:
            assert Client().ask(f"REPLAY {run} t") == "ERR no_room"
            run = run[:64]
        assert Client().ask(f"REPLAY {run} t speed=max") == "OK"
        upload_what_fits("hog", itertools.repeat("s"), "x" * 500)
        assert Client().ask(f"CONTINUE {run} 1") == "OK"
        assert drive(run), (memory, size, width, len(run))

    replay("32M", 8, "r")
    replay("32M", 36, "r" * 255)
    replay("64M", 255, "r" * 100)
    replay("48M", 36, "r" * 255, size=60_000)
    replay("64M", 255, "r" * 255, size=80_000, sessions=40_000)  # Every session comes back.
    if IS_SLOW:
        replay("64M", 8, "r" * 255)
        replay("256M", 36, "r")


def spreading_with_memory_full(server):
    server.start_afresh(STET_MEMORY="64M")
    size, rng = 40_000, random.Random(3)
    sessions = [rng.randrange(10**254, 10**255) for _ in range(size)]
    assert upload_what_fits("t", sessions * 2, "") == 2 * size
    for line in [f"SEAL t {2 * size}", "REPLAY r t speed=max", "CONTINUE r 1"]:
        assert Client().ask(line) == "OK"
    upload_what_fits("hog", itertools.repeat("s"), "x" * 500)
    check_shares(spread_after("r", size, 3), size // 4, size // 4)


def replay_with_memory_full(server):
    server.start_afresh(STET_MEMORY="256M")
    create_run("small", [(f"s{i}", i, i + 50, b"") for i in range(10_000)], "speed=max")
    hog, number = Client(), 1
    assert hog.ask("TRACE hog") == "OK"
    while (reply := hog.ask(f"ADD hog {number} s 0 0 ok " + "x" * 200_000)) == "OK":
        number += 1
    assert reply == "ERR no_room", reply

    assert drive("small")
    assert Client().ask("DROP TRACE hog") == "OK"
    create_run("next", [("s", 0, 1, b"")], "speed=max")

    server.restart(STET_MEMORY="64M")  # That's far less than the dropped trace took.
    create_run("later", [("s", 0, 1, b"")], "speed=max")


def finished_runs_leave_room(server):
    server.start_afresh(STET_MEMORY="64M")
    rng = random.Random(2)
    trace = [(rng.randbytes(127).hex(), i, i + 1_000, b"") for i in range(10_000)]
    create_run("again", trace, "speed=max")
    engineer = Client()
    for name in (f"again{i}" for i in range(25)):
        assert engineer.ask(f"REPLAY {name} again speed=max") == "OK"
        assert engineer.ask(f"CONTINUE {name} 1") == "OK"
        assert drive(name)
    create_run("last", [("s", 0, 1, b"")], "speed=max")


run_checks(
    a_session_for_each_request,
    whatever_is_accepted_can_be_replayed,
    spreading_with_memory_full,
    replay_with_memory_full,
    finished_runs_leave_room,
)
