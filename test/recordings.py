#!/usr/bin/env python3
"""Runs the record command on the built server: around the compass, and many long ones at once."""
import socket
import time

from harness import Script, expect_clean_shutdown, ok_fields, running_server


def zero_and_start(script):
    script.expect_ok("speed 0", "wait", "zero", "speed 20")


def record_around_the_compass():
    script = Script()
    zero_and_start(script)
    forces = []
    for point in range(16):
        script.expect_ok(f"angle {point * 22.5}")
        result = ok_fields(script.ask("record"))
        assert (result["speed"], float(result["angle"])) == ("20.0", point * 22.5), result
        assert result["substituted"] == "N5B,E2D", result
        forces.append(float(result["force_n"]))

    # The tower is the same from opposite sides, and twice as wide as it's deep.
    assert all(abs(forces[i] - forces[i + 8]) < 0.3 for i in range(8)), forces
    assert 1.9 < forces[0] / forces[4] < 2.1, forces


def record_with_a_closed_sending_side():
    script = Script()
    script.send("speed 0\nwait\nzero\nspeed 10\nrecord")
    script.socket.shutdown(socket.SHUT_WR)
    assert [ok_fields(script.receive()) for _ in range(5)][-1]["speed"] == "10.0"


def record_the_longest_many_times_at_once():
    recorders = [Script() for _ in range(100)]
    operator = Script()
    zero_and_start(operator)
    started = time.monotonic()
    for script in recorders:
        script.send("record 300")
    for script in recorders:
        assert ok_fields(script.receive())["substituted"] == "N5B,E2D"
    print(f"100 recordings of 300 s took {time.monotonic() - started:.1f} s")


with running_server("--time-scale", "30") as server:
    record_around_the_compass()
    record_with_a_closed_sending_side()
    record_the_longest_many_times_at_once()
    expect_clean_shutdown(server)
