# Wind Tunnel Turntable

A TCP server that plays a wind tunnel's fan, turntable and drifting pressure scanner. Scripts turn a
model tower through the compass, and get its force, twist and peak suction from 96 pressure taps.
Only settled, freshly zeroed measurements are accepted.

    stet build
    tmp/main --listen 127.0.0.1:9000 --time-scale 10

`--time-scale` runs the tunnel 1 to 100 times faster than real time, and `--seed` picks other sensors.
Anyone who can reach the port can drive the tunnel, and nothing is saved. Try it from bash:

    exec 3<>/dev/tcp/127.0.0.1/9000
    printf '%s\n' record zero 'speed 25' 'angle 22.5' 'speed 20' record >&3
    head -n 6 <&3

The wind is gusty, so the last line's numbers vary a little:

    refused not_zeroed the sensors haven't been zeroed
    ok zero_expires_in=600.0
    refused overload 25.0 m/s is over the limit of 22.3 m/s at 0.0 degrees
    ok speed=0.0 angle=22.5 settles_in=5.3
    ok speed=20.0 angle=22.5 settles_in=15.3
    ok speed=20.0 angle=22.5 force_n=22.321 force_east_n=-3.865 force_north_n=-21.984 twist_nm=0.1040 peak_suction_pa=322.4 peak_tap=W6D substituted=N5B,E2D

## Protocol
Each command is a line, and gets one line back: `ok` with `key=value` fields, `refused CODE reason`
or `error CODE reason`. A refusal changes nothing. Times are in the tunnel's seconds.

| Command | What it does | Refusals |
|-|-|-|
| `zero` | Zeroes the sensors for the next ten minutes | `air_moving` |
| `speed M/S` | Asks for a speed from 0 to 30, in steps of 0.1 | `overload` |
| `angle DEGREES` | Asks for wind from a bearing of 0 to 359.9, in steps of 0.1 | `overload` |
| `wait` | Replies once the speed and angle have settled | |
| `record [SECONDS]` | Waits for them to settle, and records for 1 to 300 s, or 5 | `not_zeroed`, `zero_expired`, `interrupted`, `isolated_tap` |
| `status` | Shows the actual and requested speed and angle, the zero and the blocked taps | |
| `limit DEGREES` | Shows the highest speed that's allowed at an angle | |
| `tap TAP` | Shows a tap's place, area and neighbors | |
| `block TAP`, `unblock TAP` | Blocks or clears a tap. N5B and E2D start out blocked | |

To zero again, send `speed 0`, `wait` and `zero`. After `error bad_argument` the connection stays
open. It's closed after `unknown_command`, `too_long`, `full` and `shutting_down`, or a minute of
silence between commands.

The tower is 160 mm from east to west, 80 mm from north to south and 600 mm tall. A tap's name gives
its face, its row from the ground (1 to 6) and its column (A to D, clockwise from above). Forces are
means in newtons, along the model's own east and north, and `force_n` is their size. Twist is a mean
in newton meters, with clockwise from above positive. Peak suction is the deepest single sample at a
tap that isn't blocked, in pascals below static pressure.

## What's proved
- A speed or an angle is refused exactly when the requested pair is over the limit. The actual speed
  is within the actual angle's limit at every moment of a move, and neither ever jumps (src/motion.stet).
- A zero is taken only if the fan is off, and has been for three seconds (src/tunnel.stet).
- A recording is accepted only if it ran to its end with the tunnel unchanged, the speed and angle
  were those that it names from three seconds before it began, and its zero was at most ten minutes
  old at the end (src/recording.stet).
- A report lists exactly the blocked taps. Filling in leaves measured taps alone, keeps each estimate
  within the range of its measured neighbors, and fails just when a blocked tap has none
  (src/substitution.stet).
- Summing counts each tap's pressure once, times its area, and for twist times its offset (src/loads.stet).

## What's only tested
- That the limits keep the mean force within 30 N, which is tried at all 3,600 angles.
- The taps' areas, offsets and neighbors, the pressure pattern, and the sensors' drift and gusts.
- That a report's numbers come from the zeroed samples and match the pattern, that an estimate is
  the mean of its neighbors, and that the peak is the deepest sample.
- That air does become still, and that a sound recording is accepted.
- The protocol: parsing, units and wording, the clock, waiting, scripts that race, and shutdown.
  test/sweep.py runs the built server around the compass, and makes 100 of the longest recordings at once.
