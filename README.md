# Wind Tunnel Turntable

A TCP server that plays a wind tunnel's fan, turntable and drifting pressure scanner. Scripts turn a
model tower through the compass, and get its force, twist and peak suction from 96 pressure taps.
Only settled, freshly zeroed measurements are accepted.

    stet build
    tmp/main --listen 127.0.0.1:9000 --time-scale 10

`--time-scale` runs the tunnel 1 to 100 times faster than real time, and `--seed` picks other sensors.
Anyone who can reach the port can drive the tunnel, and nothing is saved. Try it from bash:

    exec 3<>/dev/tcp/127.0.0.1/9000
    printf '%s\n' record zero 'speed 25' 'angle 22.5' 'speed 20' record >&3
    head -n 6 <&3

The wind is gusty, so the last line's numbers vary a little:

    refused not_zeroed the sensors haven't been zeroed
    ok zero_expires_in=600.0
    refused overload 25.0 m/s is over the limit of 22.3 m/s at 0.0 degrees
    ok speed=0.0 angle=22.5 settles_in=5.3
    ok speed=20.0 angle=22.5 settles_in=15.3
    ok speed=20.0 angle=22.5 force_n=22.321 force_east_n=-3.865 force_north_n=-21.984 twist_nm=0.1040 peak_suction_pa=322.4 peak_tap=W6D substituted=N5B,E2D

## Protocol
Each command is a line, and gets one line back: `ok` with `key=value` fields, `refused CODE reason`
or `error CODE reason`. A refusal changes nothing. Times are in the tunnel's seconds.

| Command | What it does | Refusals |
|-|-|-|
| `zero` | Zeroes the sensors for the next ten minutes | `air_moving` |
| `speed M/S` | Asks for a speed from 0 to 30, in steps of 0.1 | `stopped`, `overload` |
| `angle DEGREES` | Asks for wind from a bearing of 0 to 359.9, in steps of 0.1 | `overload` |
| `wait` | Replies once the speed and angle have settled | |
| `record [SECONDS]` | Waits for them to settle, and records for 1 to 300 s, or 5 | `not_zeroed`, `zero_expired`, `isolated_tap`, `interrupted` |
| `status` | Shows the actual and requested speed and angle, the zero and the blocked taps | |
| `limit DEGREES` | Shows the highest speed that's allowed at an angle | |
| `tap TAP` | Shows a tap's place, area and neighbors | |
| `block TAP`, `unblock TAP` | Blocks or clears a tap. N5B and E2D start out blocked | |

A recording is refused at once if the zero won't do, or else if a tap and all its neighbors are blocked.
Only `interrupted` comes later.

To zero again, send `speed 0`, `wait` and `zero`. After `error bad_argument` the connection stays
open. It's closed after `unknown_command`, `too_long`, `full` and `shutting_down`, or a real minute of
silence between commands.

**Every `speed 0` is a stop,** even if the fan is already off or slowing. Each other connection that
was open at that moment is then refused any speed above 0 as `stopped`, for as long as it lasts. That
includes a line that it had already sent, and holds even after someone else starts the fan. Its other
commands still work, including `speed 0`. A connection's own stop neither bars it nor lifts its bar, so
a barred script has to connect again. Anyone who connects after a stop can start the fan.

The tower is 160 mm from east to west, 80 mm from north to south and 600 mm tall. A tap's name gives
its face, its row from the ground (1 to 6) and its column (A to D, clockwise from above). Forces are
means in newtons, along the model's own east and north, and `force_n` is their size. Twist is a mean
in newton meters, with clockwise from above positive. Peak suction is the deepest single sample at a
tap that isn't blocked, in pascals below static pressure.

Any number of taps may be filled in, and each is named in `substituted`. **Several blocked taps along an
edge can put the twist and the peak suction well off,** since the pressure changes fastest there. At
20 m/s and 10 degrees, blocking the six from E1A up to E6A takes about 15% off the twist, and over 20%
off the peak suction.

## What's proved
**Commands** (src/tunnel.stet, src/lab.stet, src/talk.stet)
- A speed above 0 is refused as `stopped` exactly when its sender is barred. Otherwise a speed or an
  angle is refused exactly when the requested pair is over the limit, and a zero exactly when the air
  counts as moving. A refusal changes nothing, and an `ok` means that the change was made.
- `speed 0` is never refused. It bars every other script that has connected, and leaves its sender's
  own bar as it was. A script connects once, before any of its lines is read, and starts with no bar.
- Apart from those bars, `speed` and `angle` change only the move, `zero` only the zero, and `block` and
  `unblock` only their tap. No other command calls those four changes. Repeating a speed, an angle or
  a block changes nothing in the tunnel.
- Every `shared_state.change`, including one that's added later, keeps `Lab.may_become`: a new move
  starts at the clock's time from where the last one had got to, a new zero is dated then and needs
  still air, a change of taps is counted, no bar is lifted, and no barred script sets a speed above 0.

**Any run of such changes** (src/history.stet, src/motion.stet)
- After a stop, the fan is only given a speed by the script that stopped it, or one that has connected since.
- A script isn't barred if no other script has sent a change since it connected.
- The actual speed is within the actual angle's limit at every moment. Neither changes by more than
  0.1 in a millisecond, so a turn can't skip an angle.
- After `speed 0` the fan is off within 15 seconds, whatever else is sent, unless it's given a new speed.
- When a zero was taken, the fan was off and had been for three seconds.
- The speed and angle were those that a report names, from three seconds before its recording began
  until it ended.
- The tunnel settles within 51 seconds of the last new speed or angle. Once it has settled at a speed
  of 0, the air counts as still.

**Recordings** (src/recording.stet, src/scanner.stet, src/substitution.stet, src/loads.stet)
- A recording starts just if there's a zero that will be at most ten minutes old at its end, and each
  blocked tap has a neighbor that isn't. It's then accepted just if the tunnel is as it was.
- Each open tap is read 100 times for each second that was asked for. Its pressure is the mean of all
  those readings, less its zero, and the report's peak is the deepest reading at any open tap.
- A report lists exactly the blocked taps. Each gets the mean of its measured neighbors, which is
  within their range, and measured taps are left alone.
- A report's force and twist count each of those pressures once, times its tap's area, and for twist
  times its offset.

**Where the proofs stop**
- They're about calls that return, and don't rule out a panic, which would end one connection.
- They take as given the table of speed limits, the taps' areas, offsets and neighbors, and what a
  sensor reads. They begin at a parsed command, and end at the report that's handed over for wording.
- The proofs about a run suppose that it starts from a fresh tunnel, is changed only by `may_become`,
  and has a clock that never goes back. The first two are proved of `new_tunnel`, `Lab.new` and
  `talk.change`, but that the server is such a run is an argument on paper.
- To the proofs, a script has connected once the listener has handed it over.

## What's checked at run time
- A move doesn't start before the one that it replaces, and a recording isn't accepted before its end.
- Each reading is within the scanner's range.

## What's only tested
- That the limits keep the mean force within 30 N. That's tried at the limit of all 3,600 angles, at
  every lower speed of 24 angles, and by real recordings at 36.
- The taps' areas, offsets and neighbors, which are tried for every tap.
- The pressure pattern, and the sensors' drift and gusts, including that a reading is of the right
  wind and moment, and that a zero takes off a sensor's own error.
- The exact rates and times of a move, and each reply's units and wording. src/tunnel.tests compares
  them with a plain model (src/model.tests) over generated runs of commands.
- That frequent requests don't hold back a turn, or a fan that's speeding up.
- That a change interrupts a recording at once, and even if it's undone.
- That a stop also bars a connection that's still in the system's queue. That relies on how tasks take
  turns, and test/stops.py tries it on the built server.
- That a stop in still air interrupts nothing, that the refusal for an isolated tap is sent without a
  wait, which tap it names, and the order of a recording's refusals.
- The protocol: parsing, the clock, waiting, scripts that race, and shutdown. test/sweep.py runs the
  built server around the compass, and makes 100 of the longest recordings at once.
