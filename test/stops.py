#!/usr/bin/env python3
"""Checks that a stop bars a connection that's open, even if the server hasn't looked at it yet.

That depends on the system's queue of new connections, so a scene can't show it.
"""
from harness import STOPPED, Script, paused, running_server


def stop_just_after_a_script_connects():
    for _ in range(1000):
        operator, earlier = Script(), Script()
        operator.expect_ok("speed 0")
        later = Script()
        assert earlier.ask("speed 1") == STOPPED
        later.expect_ok("speed 1")


def stop_while_a_crowd_is_waiting_to_be_let_in(server, size):
    operator = Script()
    operator.expect_ok("status")
    with paused(server):
        crowd = [Script() for _ in range(size)]
        for script in crowd[::2]:
            script.send("speed 1")
        operator.send("speed 0")

    assert operator.receive().startswith("ok ")
    for script in crowd[::2]:
        reply = script.receive()  # This line raced with the stop.
        assert reply == STOPPED or reply.startswith("ok speed=1.0 "), reply
    assert " target_speed=0.0 " in operator.ask("status")
    assert all(script.ask("speed 1") == STOPPED for script in crowd)
    operator.expect_ok("speed 1")


with running_server() as server:
    for size in [1, 10, 100]:
        stop_while_a_crowd_is_waiting_to_be_let_in(server, size)
    stop_just_after_a_script_connects()
