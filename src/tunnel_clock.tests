import tasks

// A clock that stalled or wrapped around would make an old zero look fresh.
test "the clock keeps its scale for a year, and a wait ends just as its time comes" (
  scale: TimeScale,
) {
  clock = TunnelClock.start(scale)
  for pause in [1ms, 10m, 24h, 8760h] {
    due = clock.now() + pause.ms() * scale
    expect clock.until(due) == pause
    _ = tasks.sleep(pause)
    expect clock.now() == due
    expect clock.until(due) == 0s < clock.until(due + 1)
  }
}
