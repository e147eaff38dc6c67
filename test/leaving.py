#!/usr/bin/env python3
"""Checks that every line which reached the built server is run, however its script left.

A scene can't reset a connection, or show what the system keeps of one that has been reset.
"""
import fcntl
import os
import socket
import struct
import subprocess
import termios
import time

PORT = int(os.environ["PORT"])


def connect():
    return socket.create_connection(("127.0.0.1", PORT), timeout=60)


def ask(line):
    with connect() as script:
        script.sendall(line.encode() + b"\n")
        return script.makefile().readline()


def wait_until(is_reached, case):
    deadline = time.monotonic() + 20
    while not is_reached():
        assert time.monotonic() < deadline, (case, ask("status"))
        time.sleep(0.001)


def has_all_arrived(script):
    return fcntl.ioctl(script, termios.TIOCOUTQ, bytes(4)) == bytes(4)


def close(script):
    script.close()


def reset(script):
    script.setsockopt(socket.SOL_SOCKET, socket.SO_LINGER, struct.pack("ii", 1, 0))
    script.close()


def half_close_and_reset(script):
    script.shutdown(socket.SHUT_WR)
    reset(script)


def leave_a_stop_queued(leave, ahead, padding, delay):
    case = (leave.__name__, ahead, padding, delay)
    for line in ["wait", "zero", "unblock W1A", "speed 2"]:
        assert ask(line).startswith("ok "), (case, line)

    script = connect()
    lines = [*ahead, "block W1A", *["status"] * padding, "speed 0", "speed 5"]
    script.sendall("\n".join(lines).encode())
    wait_until(lambda: has_all_arrived(script), case)
    time.sleep(delay)
    leave(script)
    wait_until(lambda: " air=still " in (status := ask("status")) and "W1A" in status, case)


command = [os.environ["PROGRAM"], "--listen", f"127.0.0.1:{PORT}", "--time-scale", "100"]
server = subprocess.Popen(command, stdout=subprocess.PIPE)
try:
    assert server.stdout.readline().startswith(b"listening on ")
    for leave in [close, reset, half_close_and_reset]:
        for ahead in [[], ["wait"], ["record 2"] * 3, ["sweep 2 0 0 1 1", "speed 2"]]:
            for padding in [0, 8000]:
                for delay in [0, 0.02]:
                    leave_a_stop_queued(leave, ahead, padding, delay)
finally:
    server.kill()
