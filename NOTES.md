# Notes

## Rules that must always hold
These hold during a sweep just as they do for single commands.

### The model
1. The model is never overloaded: not at the angle I asked for, and not on the way there. `limit`,
   `speed`, `angle` and `sweep` all go by the rating that `rating` shows.

### Measurements
2. The sensors are never zeroed while air is moving, and a result is never based on a missing or stale
   zero.
3. A result comes only from air and a turntable that had settled, at the speed and angle it names.
4. Every tap counts toward the force and twist once, in proportion to its area.
5. Every tap that was filled in is named, and it's filled in only from neighbors that were measured. If
   the blocked taps rule out a recording when I ask for it, I'm told at once.

### Stops
6. Once my `speed 0` gets `ok`, only I, or someone who connects afterwards, can start the fan, ask for
   a turn or set the rating, however full the server is. There's one exception. A stop first waits for
   the system's queue of new connections to empty, so that each is barred or turned away. If they don't
   let up, it goes ahead after a real second, and one that's still queued isn't barred.
7. A script that has the tunnel to itself is never refused as `stopped`.

### Sweeps
8. A sweep that's accepted and left alone records each of its directions once, and its summary gives
   the worst of just those recordings.
9. Once another script has stopped the fan or changed the tunnel, the sweep never changes the tunnel
   again.

### Connections
10. A command that has reached the server is never dropped because I've left or been silent.

## Other rules

### Overload and the rating
- Gusts and twist aren't rated, so at 30 N a one-second recording at the limit can report 30.1 N.
- An angle is refused if the speed that was last requested would overload the model there.
- A turn through an angle that can't take the speed is accepted, and the fan slows down for it.
- A rating's `overload` names the requested speed and angle if they're over its limit, or else the
  actual ones, and the limit that the refused rating would give. The server doesn't slow the fan to
  allow it.
- After a new rating, a move that's under way carries on from where it is, and slows for the rest of
  its turn as much as that rating needs. A move that has ended doesn't start its settling over.

### The fan and the table
- The fan changes speed by 2 m/s each second, and the table turns 10 degrees each second, the shorter
  way. A half turn goes clockwise. The table doesn't turn while the fan is changing speed.
  A new request carries on from just where they are, however soon it follows the last.
- The tunnel has settled three seconds after a move ends. Asking for the current target again doesn't
  start that over.
- Air counts as moving from when a speed is requested until three seconds after the fan has stopped.
  Turning the table doesn't move it, and zeroing takes no time.
- `status` rounds the actual speed up, so it only shows 0.0 once the fan has stopped. It rounds the
  angle to the nearest 0.1, and that's the angle whose limit applies during a turn.

### Recordings
- A recording is of the speed and angle that had been requested when it was asked for. Any change to
  those, the zero, the blocked taps or the rating interrupts it, even while it's waiting for the tunnel
  to settle. That includes a sweep's moves and zeros.
- A change that comes between a recording's last sample and its reply may interrupt it.
- The scanner takes 100 samples a second. Recording in still air is allowed, and shows the drift.

### Taps
- The scanner is told which taps are blocked, and doesn't have to detect them.
- A blocked tap gets the mean of the measured taps beside, above and below it on the same face.
- Of several isolated taps, the first is named, going by face (N, E, S, W), then row, then column.

### Sweeps
- A sweep zeroes as soon as the air is still, and only then turns to its next direction. It judges
  whether the zero will last by when that recording would end, counting the turn and the settling.
- The first stop or change decides how a sweep ended, and it gains no result after that. One that comes
  just after a direction's last sample, before the server has kept its result, loses that direction.

### Connections
- All scripts share one tunnel, with no sign-in or lock. Each connection counts as a script, so a
  `speed 0` that's left queued on a closed one bars the same program's new connection.
- The tunnel keeps running when a script disconnects, and the script takes up a connection until its
  queued commands are done.
- A script counts as having left if its machine is unreachable for too long, or once its unread replies
  have held it up for a real minute. The lines that have arrived are run, and it's closed.
- While a stop is waiting, a connection that's told `error full` is closed at once, so a reset may follow.

### How commands are written
- Commands are in lower case and taps in upper case. A blank line gets no reply.
- A sweep's STEP is written as an angle, so it's at most 359.9. A NUMBER is written as `record`'s
  seconds are, so `1.0` isn't one, but it may be of any size.
