#!/usr/bin/env python3
"""Runs the sweep command on the built server, with the most directions and with a lost connection."""
import time

from harness import Script, expect_clean_shutdown, ok_fields, running_server

# These are the fewest on a face that leave every other tap a measured neighbor.
OPEN = ["1B", "2D", "3A", "4C", "5A", "6B", "6D"]


def sweep_the_most_directions_with_the_most_taps_blocked():
    script = Script(timeout=120)
    taps = [f"{face}{row}{column}" for face in "NESW" for row in range(1, 7) for column in "ABCD"]
    blocked = [tap for tap in taps if tap[1:] not in OPEN]
    for tap in taps:
        script.expect_ok(f"{'block' if tap in blocked else 'unblock'} {tap}")

    # So slow a wind gives many ties.
    summary = ok_fields(script.ask("sweep 2 180 179 1 1"))
    assert (summary["state"], summary["recorded"]) == ("done", "360"), summary
    assert int(summary["zeros"]) >= 3 and summary["substituted"] == ",".join(blocked), summary

    results = [ok_fields(script.ask(f"result 1 {(180 + index) % 360}")) for index in range(360)]
    for key, angle_key in [
        ("force_n", "force_angle"),
        ("twist_nm", "twist_angle"),
        ("peak_suction_pa", "peak_angle"),
    ]:
        worst = max(results, key=lambda result: abs(float(result[key])))
        assert (summary[key], summary[angle_key]) == (worst[key], worst["angle"]), (summary, worst)
    assert summary["peak_tap"] == worst["peak_tap"], (summary, worst)


def wait_until(script, is_reached):
    deadline = time.monotonic() + 60
    while not is_reached(summary := ok_fields(script.ask("summary"))):
        assert time.monotonic() < deadline, summary
        time.sleep(0.01)


# A scene can only close a connection cleanly.
def sweep_for_a_script_whose_connection_is_reset():
    script, watcher = Script(), Script()
    script.send("sweep 20 0 10 10 30\nsweep 20 0 10 10 1")
    wait_until(watcher, lambda summary: summary["sweep"] != "1")
    script.reset()
    wait_until(watcher, lambda summary: (summary["sweep"], summary["state"]) == ("3", "done"))
    assert ok_fields(watcher.ask("summary 2"))["state"] == "done"
    assert ok_fields(watcher.ask("status"))["target_speed"] == "0.0"


with running_server("--time-scale", "100") as server:
    sweep_the_most_directions_with_the_most_taps_blocked()
    sweep_for_a_script_whose_connection_is_reset()
    expect_clean_shutdown(server)
