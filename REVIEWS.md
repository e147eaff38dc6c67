# Reviews

## 2027-01-07, at 7f196b0
A second review of the same code, which looked where the one below didn't. It found one more bug, and
the bug below is still open. Everything here was seen on the built server.

### Bug: on a full server, a script that connected before a stop can start the fan again
Start `(ulimit -n 256; tmp/main --listen 127.0.0.1:9000)`, which has room for 96 connections. Then run
this in Python:

    import socket, time
    def connect(): return socket.create_connection(("127.0.0.1", 9000))
    def ask(script, line): script.sendall(line + b"\n"); print(script.recv(200))

    operator, other = connect(), connect()
    ask(operator, b"rating"); ask(other, b"rating")
    silent = [connect() for _ in range(94)]
    time.sleep(0.2)
    other.sendall(b"angle 180\nangle 0\n" * 50)  # This keeps the server busy for a moment.
    earlier = connect()
    ask(operator, b"speed 0")
    time.sleep(1)
    ask(earlier, b"speed 20")

- **Right:** `refused stopped …`, or `error full` if there's no room for it. `earlier` was open before
  the stop was sent, and NOTES.md's rule 7 says that only the operator, "or someone who connects
  afterwards, can start the fan again". NOTES.md's exception is for connections that keep coming for a
  second, and here only one came.
- **Seen:** `ok speed=20.0 angle=0.0 …`, and the fan starts, in 20 of 20 tries.

It takes a full server, and a connection that's opened just before the stop. With 40 silent connections
in place of 94, the script was barred in all 20 tries. With `ulimit -n 20000` and 9,934 silent ones, it
started the fan in 5 of 5. Without the `angle` lines it happens only some of the time.

### For the owner to decide
These follow the written rules or need a heavy load, but could hurt someone.
1. **A connection that's kept open for an emergency stop is closed without a word.** Send `speed 20`,
   and 62 real seconds later `speed 0`. There's no reply, and the fan stays at 20 m/s.
2. **A stop can set the table turning,** though people stop the fan to go in to the model. At 10 m/s and
   zeroed, A sends `record 300` and `angle 180`. B's `speed 0` interrupts the recording, so the `angle`
   is accepted at once, and the table makes its half turn just after the fan has stopped.
3. **A stopped script goes on to record still air.** At 20 m/s and zeroed, A sends `record 60`,
   `speed 20`, `angle 10` and `record 5`, and B stops the fan. After two refusals, A's last line gets
   `ok speed=0.0 angle=10.0 force_n=0.000 …`.
4. **In a light wind, drift swamps the twist and the peak while the zero is still good.** Send `zero`,
   `speed 1`, `record 5`, `record 280` twice and `record 5`. From the first result to the last, the peak
   went from 1.0 to 1.7, and the twist from 0.0000 to 0.0008. The true twist there is 0.0000.
5. **A restart puts the rating back to 30 N, and uses the sweeps' numbers again.** A script that
   reconnects isn't told, so a 15 N model has lost its protection, and `summary 1` may be another sweep.
6. **Very many long recordings that end together hold up a sweep.** At time scale 100, just after 1,000
   `record 300` had ended, a sweep's `refused stopped` came three real seconds late. The stop itself was
   prompt. After 2,000, `sweep 20 0 20 10 5` lost so much time that it had to zero again.

### Tried, with no fault found
- 150 recordings at the limits of random ratings and angles, with up to 66 taps blocked, against a
  separate calculation of the filling in, forces and twist. They agreed to 0.21 N and 0.01 N m, gusts
  included, and named the right taps. Also which tap 300 `isolated_tap` refusals named.
- 66 odd and random sweeps, such as through north and with steps of 0.1 and 359.9: their directions,
  speeds and worst figures, and the direction that an `overload` names.
- Stops on a server that isn't full: with 3,500 connections queued, 2,000 times while four clients kept
  reconnecting, and while another script sent 60,000 lines at once. None took over 31 ms.
- A client that never reads, one that sends a byte at a time, and 30,000 lines queued behind a recording
  on a half-closed connection.
- Bad options, a port that's in use, and a restart on the same port after SIGKILL or SIGINT in a recording.

## 2027-01-07, at d32f4e8
One bug was found. Everything here was seen on the built server.

### Bug: a script that disconnects loses its queued commands, so the fan is left running
Start `tmp/main --listen 127.0.0.1:9000 --time-scale 10`. This script leaves during its recording,
without having read its replies:

    exec 3<>/dev/tcp/127.0.0.1/9000
    printf '%s\n' zero 'speed 20' 'record 60' 'speed 0' >&3
    sleep 2; exec 3>&-

Fifteen seconds later, send `status` on a new connection.

- **Right:** `speed=0.0` and `target_speed=0.0`. NOTES.md says that when a script disconnects, "its
  recording and its queued commands go on". The owner settled that in the ticket about stops (2fdd8b8).
- **Seen:** `ok speed=20.0 angle=0.0 target_speed=20.0 …`, in 11 of 11 tries at time scales 10 and 100.
  The `speed 0` is never carried out, and nothing is logged.

It also happens to a script that closes with no reply unread. Each of these is on a fresh server:

| Input | Right | Seen |
|-|-|-|
| Send `zero`, `speed 20` and `wait`, and read the replies. Send `record 10` three times and `speed 0`, and close. | The fan stops. | It stays at 20 m/s. |
| Send `rating 40`, `sweep 10 0 10 10 1`, `sweep 15 0 10 10 1` and `sweep 20 0 10 10 1` together, and close. | `summary 3` shows `state=done`. | Two sweeps run, and `summary 3` gets `refused no_result`. |

With two `record 10` lines in place of three, the fan does stop. A script that closed only its sending
side lost nothing.

### For the owner to decide
These follow the written rules, but could hurt someone.
1. **A queued `rating` can undo mine.** At 10 m/s and zeroed, A sends `record 300`, `rating 40` and
   `speed 25`, and leaves. B's `rating 15` gets `ok`, but interrupts that recording, so A's other lines
   run at once. The 15 N model ends up in 25 m/s, which is about 37 N. A script that's barred by a stop
   can raise the rating too, so stopping the fan to change the model doesn't protect the new rating.
2. **A lower rating is refused while the wind is too strong for it** (NOTES.md's open question). During
   `sweep 20 0 90 10 60`, `rating 15` gets `refused overload`, and the sweep carries on at 20 m/s. The
   ticket has no such refusal, and says that a new rating interrupts a sweep.
3. **A full server keeps out a stop.** With the fan started, 9,936 abandoned `record 300` connections
   filled it, and a new connection's `speed 0` got `error full`.
4. **The fan can be left running in two other ways.** `rating 40` interrupts a sweep, and the wind stays
   at 20 m/s. A typo closes the connection, so `speed 20`, `recrod`, `speed 0` never stops the fan.
5. **Blocked taps can understate the loads,** with only `substituted` to show it. At 20 m/s and 10
   degrees, blocking E1A to E6A took the twist from 0.0918 to 0.0788, and the peak from 520.9 to 409.8.
6. **Gusts aren't rated.** A one-second recording at a limit for 30 N reported 30.081 N.

### Tried, with no fault found
- All 216,000 `limit` replies, for symmetry, and the ticket's limits at 0 degrees.
- Three scripts racing speeds, angles, stops, zeros, recordings and sweeps against 300 ratings. None of
  52,559 `status` replies was over the limit of the rating in force.
- The largest sweep: 360 directions of 300 s, at 30 m/s and 60 N. Its summary matched its results, and
  the server peaked at 3.3 MB. Also 23 sweeps of 360 directions on one connection, with 64 taps blocked.
- Odd and huge numbers, odd spaces and bytes, lines of 256 and 257 bytes, a line cut short, an HTTP
  request, and the extreme seeds.
- A command that outlasts the idle minute, pausing the server past a sweep's zero, and SIGTERM in a sweep.

### What README.md called proved
In a scratch copy, all 181 claims were still proved with these five slips in place. The committed code
has none of them, and README.md now calls those parts only tested.
- A sweep's directions ignore FROM.
- `force_n` leaves out the east force.
- The peak suction has the wrong sign, so a summary picks the mildest.
- `rating` replies `ok` but changes only a copy of the tunnel, and refuses any rating over 50.
- A sweep is refused whenever the air is moving.
