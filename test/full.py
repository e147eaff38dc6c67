#!/usr/bin/env python3
"""Checks that a stop bars every earlier connection, however full the built server is."""
import resource
import time

from harness import STOPPED, Script, paused, running_server

FULL = "error full there are too many connections\n"
FILES, ROOM = 256, 96  # So many files leave room for so many connections.


def active_script():
    script = Script()
    script.expect_ok("rating")
    return script


def stop_while_a_full_server_is_busy():
    with running_server(max_files=FILES):
        operator, other = active_script(), active_script()
        _silent = [Script() for _ in range(ROOM - 2)]
        time.sleep(0.2)
        other.send("\n".join(["angle 180", "angle 0"] * 50))
        earlier = Script()
        operator.expect_ok("speed 0")
        time.sleep(1)
        assert (reply := earlier.ask("speed 20")) in [STOPPED, FULL], reply
        assert " target_speed=0.0 " in operator.ask("status")


def stop_behind_a_crowd(server, operator, crowd_size):
    with paused(server):
        crowd = [Script() for _ in range(crowd_size)]
        operator.send("speed 0")
    assert operator.receive().startswith("ok ")
    return crowd


def stop_while_a_crowd_is_waiting(active_count, silent_count, crowd_size):
    with running_server(max_files=FILES) as server:
        operator = active_script()
        others = [active_script() for _ in range(active_count - 1)]
        others += [Script() for _ in range(silent_count)]
        time.sleep(0.1)
        others += stop_behind_a_crowd(server, operator, crowd_size)
        for index, script in enumerate(reversed(others)):
            reply = script.ask(["speed 20", "angle 90", "rating 40"][index % 3])
            assert reply in [STOPPED, FULL], (active_count, silent_count, crowd_size, reply)
        assert operator.ask("speed 1").startswith("ok speed=1.0 angle=0.0 ")


# The listener takes its time over turning a crowd away, and room may come free before it's done.
def make_room_just_after_a_stop(crowd_size):
    with running_server(max_files=FILES) as server:
        operator, *leavers = [active_script() for _ in range(ROOM)]
        crowd = stop_behind_a_crowd(server, operator, crowd_size)
        leavers.clear()
        for script in reversed(crowd):
            assert (reply := script.ask("speed 20")) in [STOPPED, FULL], reply


_, most_files = resource.getrlimit(resource.RLIMIT_NOFILE)
resource.setrlimit(resource.RLIMIT_NOFILE, (most_files, most_files))
make_room_just_after_a_stop(3000)
for _ in range(3):
    stop_while_a_full_server_is_busy()
for active_count, silent_count in [(1, 40), (1, ROOM - 1), (ROOM // 2, ROOM // 2), (ROOM, 0)]:
    for crowd_size in [1, 10, 100]:
        stop_while_a_crowd_is_waiting(active_count, silent_count, crowd_size)
