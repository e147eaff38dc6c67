#!/usr/bin/env python3
"""Checks that a stop bars every earlier connection, however full the built server is."""
import contextlib
import os
import resource
import signal
import socket
import subprocess
import time

PORT = int(os.environ["PORT"])
STOPPED = "refused stopped another script stopped the fan, so connect again to start it\n"
FULL = "error full there are too many connections\n"
FILES, ROOM = 256, 96  # So many files leave room for so many connections.


class Script:
    def __init__(self):
        self.socket = socket.create_connection(("127.0.0.1", PORT), timeout=60)
        self.replies = self.socket.makefile()

    def send(self, line):
        self.socket.sendall(line.encode() + b"\n")

    def ask(self, line):
        self.send(line)
        return self.replies.readline()


@contextlib.contextmanager
def small_server():
    server = subprocess.Popen(
        [os.environ["PROGRAM"], "--listen", f"127.0.0.1:{PORT}"],
        stdout=subprocess.PIPE,
        preexec_fn=lambda: resource.setrlimit(resource.RLIMIT_NOFILE, (FILES, FILES)),
    )
    try:
        assert server.stdout.readline().startswith(b"listening on ")
        yield server
    finally:
        server.kill()
        server.wait()


def active_script():
    script = Script()
    assert script.ask("rating").startswith("ok ")
    return script


def stop_while_a_full_server_is_busy():
    with small_server():
        operator, other = active_script(), active_script()
        _silent = [Script() for _ in range(ROOM - 2)]
        time.sleep(0.2)
        other.send("\n".join(["angle 180", "angle 0"] * 50))
        earlier = Script()
        assert operator.ask("speed 0").startswith("ok ")
        time.sleep(1)
        assert (reply := earlier.ask("speed 20")) in [STOPPED, FULL], reply
        assert " target_speed=0.0 " in operator.ask("status")


# Pausing the server keeps the whole crowd in the system's queue until the stop has been sent.
def stop_behind_a_crowd(server, operator, crowd_size):
    server.send_signal(signal.SIGSTOP)
    os.waitpid(server.pid, os.WUNTRACED)
    crowd = [Script() for _ in range(crowd_size)]
    operator.send("speed 0")
    server.send_signal(signal.SIGCONT)
    assert operator.replies.readline().startswith("ok ")
    return crowd


def stop_while_a_crowd_is_waiting(active_count, silent_count, crowd_size):
    with small_server() as server:
        operator = active_script()
        others = [active_script() for _ in range(active_count - 1)]
        others += [Script() for _ in range(silent_count)]
        time.sleep(0.1)
        others += stop_behind_a_crowd(server, operator, crowd_size)
        for index, script in enumerate(reversed(others)):
            reply = script.ask(["speed 20", "angle 90", "rating 40"][index % 3])
            assert reply in [STOPPED, FULL], (active_count, silent_count, crowd_size, reply)
        assert operator.ask("speed 1").startswith("ok speed=1.0 angle=0.0 ")


# The listener takes its time over turning a crowd away, and room may come free before it's done.
def make_room_just_after_a_stop(crowd_size):
    with small_server() as server:
        operator, *leavers = [active_script() for _ in range(ROOM)]
        crowd = stop_behind_a_crowd(server, operator, crowd_size)
        leavers.clear()
        for script in reversed(crowd):
            assert (reply := script.ask("speed 20")) in [STOPPED, FULL], reply


_, most_files = resource.getrlimit(resource.RLIMIT_NOFILE)
resource.setrlimit(resource.RLIMIT_NOFILE, (most_files, most_files))
make_room_just_after_a_stop(3000)
for _ in range(3):
    stop_while_a_full_server_is_busy()
for active_count, silent_count in [(1, 40), (1, ROOM - 1), (ROOM // 2, ROOM // 2), (ROOM, 0)]:
    for crowd_size in [1, 10, 100]:
        stop_while_a_crowd_is_waiting(active_count, silent_count, crowd_size)
