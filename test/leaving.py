#!/usr/bin/env python3
"""Checks that every line which reached the built server is run, however its script left.

A scene can't reset a connection, or show what the system keeps of one that has been reset.
"""
import contextlib
import fcntl
import socket
import termios
import time

from harness import Script, running_server


# Each case's stop bars the earlier connections.
def ask_anew(line):
    with contextlib.closing(Script()) as script:
        return script.ask(line)


def wait_until(is_reached, case):
    deadline = time.monotonic() + 20
    while not is_reached():
        assert time.monotonic() < deadline, (case, ask_anew("status"))
        time.sleep(0.001)


def has_all_arrived(script):
    return fcntl.ioctl(script.socket, termios.TIOCOUTQ, bytes(4)) == bytes(4)


def half_close_and_reset(script):
    script.socket.shutdown(socket.SHUT_WR)
    script.reset()


def leave_a_stop_queued(leave, ahead, padding, delay):
    case = (leave.__name__, ahead, padding, delay)
    for line in ["wait", "zero", "unblock W1A", "speed 2"]:
        assert ask_anew(line).startswith("ok "), (case, line)

    script = Script()
    lines = [*ahead, "block W1A", *["status"] * padding, "speed 0", "speed 5"]
    script.socket.sendall("\n".join(lines).encode())
    wait_until(lambda: has_all_arrived(script), case)
    time.sleep(delay)
    leave(script)
    wait_until(lambda: " air=still " in (status := ask_anew("status")) and "W1A" in status, case)


with running_server("--time-scale", "100"):
    for leave in [Script.close, Script.reset, half_close_and_reset]:
        for ahead in [[], ["wait"], ["record 2"] * 3, ["sweep 2 0 0 1 1", "speed 2"]]:
            for padding in [0, 8000]:
                for delay in [0, 0.02]:
                    leave_a_stop_queued(leave, ahead, padding, delay)
