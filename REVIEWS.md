# Reviews

## 2027-01-07, at d32f4e8
One bug was found. Everything here was seen on the built server.

### Bug: a script that disconnects loses its queued commands, so the fan is left running
Start `tmp/main --listen 127.0.0.1:9000 --time-scale 10`. This script leaves during its recording,
without having read its replies:

    exec 3<>/dev/tcp/127.0.0.1/9000
    printf '%s\n' zero 'speed 20' 'record 60' 'speed 0' >&3
    sleep 2; exec 3>&-

Fifteen seconds later, send `status` on a new connection.

- **Right:** `speed=0.0` and `target_speed=0.0`. NOTES.md says that when a script disconnects, "its
  recording and its queued commands go on". The owner settled that in the ticket about stops (2fdd8b8).
- **Seen:** `ok speed=20.0 angle=0.0 target_speed=20.0 …`, in 11 of 11 tries at time scales 10 and 100.
  The `speed 0` is never carried out, and nothing is logged.

It also happens to a script that closes with no reply unread. Each of these is on a fresh server:

| Input | Right | Seen |
|-|-|-|
| Send `zero`, `speed 20` and `wait`, and read the replies. Send `record 10` three times and `speed 0`, and close. | The fan stops. | It stays at 20 m/s. |
| Send `rating 40`, `sweep 10 0 10 10 1`, `sweep 15 0 10 10 1` and `sweep 20 0 10 10 1` together, and close. | `summary 3` shows `state=done`. | Two sweeps run, and `summary 3` gets `refused no_result`. |

With two `record 10` lines in place of three, the fan does stop. A script that closed only its sending
side lost nothing.

### For the owner to decide
These follow the written rules, but could hurt someone.
1. **A queued `rating` can undo mine.** At 10 m/s and zeroed, A sends `record 300`, `rating 40` and
   `speed 25`, and leaves. B's `rating 15` gets `ok`, but interrupts that recording, so A's other lines
   run at once. The 15 N model ends up in 25 m/s, which is about 37 N. A script that's barred by a stop
   can raise the rating too, so stopping the fan to change the model doesn't protect the new rating.
2. **A lower rating is refused while the wind is too strong for it** (NOTES.md's open question). During
   `sweep 20 0 90 10 60`, `rating 15` gets `refused overload`, and the sweep carries on at 20 m/s. The
   ticket has no such refusal, and says that a new rating interrupts a sweep.
3. **A full server keeps out a stop.** With the fan started, 9,936 abandoned `record 300` connections
   filled it, and a new connection's `speed 0` got `error full`.
4. **The fan can be left running in two other ways.** `rating 40` interrupts a sweep, and the wind stays
   at 20 m/s. A typo closes the connection, so `speed 20`, `recrod`, `speed 0` never stops the fan.
5. **Blocked taps can understate the loads,** with only `substituted` to show it. At 20 m/s and 10
   degrees, blocking E1A to E6A took the twist from 0.0918 to 0.0788, and the peak from 520.9 to 409.8.
6. **Gusts aren't rated.** A one-second recording at a limit for 30 N reported 30.081 N.

### Tried, with no fault found
- All 216,000 `limit` replies, for symmetry, and the ticket's limits at 0 degrees.
- Three scripts racing speeds, angles, stops, zeros, recordings and sweeps against 300 ratings. None of
  52,559 `status` replies was over the limit of the rating in force.
- The largest sweep: 360 directions of 300 s, at 30 m/s and 60 N. Its summary matched its results, and
  the server peaked at 3.3 MB. Also 23 sweeps of 360 directions on one connection, with 64 taps blocked.
- Odd and huge numbers, odd spaces and bytes, lines of 256 and 257 bytes, a line cut short, an HTTP
  request, and the extreme seeds.
- A command that outlasts the idle minute, pausing the server past a sweep's zero, and SIGTERM in a sweep.

### What README.md called proved
In a scratch copy, all 181 claims were still proved with these five slips in place. The committed code
has none of them, and README.md now calls those parts only tested.
- A sweep's directions ignore FROM.
- `force_n` leaves out the east force.
- The peak suction has the wrong sign, so a summary picks the mildest.
- `rating` replies `ok` but changes only a copy of the tunnel, and refuses any rating over 50.
- A sweep is refused whenever the air is moving.
