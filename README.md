# Wind Tunnel Turntable

Wind engineers test a skyscraper by turning a scale model in a wind tunnel, and measuring the pressure
at small holes in it, called taps. This TCP server plays the tunnel's fan, its turntable and its
drifting pressure sensors, with a made-up pressure pattern for a tower that has 96 taps. A script
connects, chooses winds, and gets the tower's force, twist and peak suction. The server only accepts
measurements that are settled and freshly zeroed, and refuses a wind that would overload the model.

## Run a sweep
A sweep records the wind from a range of directions, and finds the worst loads. Run this in bash, from
the project's folder. After the build, it takes about seven seconds:

    stet build
    tmp/main --listen 127.0.0.1:9000 --time-scale 10 &
    sleep 1
    exec 3<>/dev/tcp/127.0.0.1/9000
    printf '%s\n' 'sweep 20 0 80 40 10' 'result 1 40' >&3
    head -n 2 <&3
    exec 3>&-
    kill $!

That starts the server and connects to it. It asks for a wind of 20 m/s from 0 to 80 degrees, in steps
of 40, with a recording of 10 seconds at each. Then it asks for the recording at 40 degrees, prints both
replies, disconnects and stops the server. The wind is gusty, so your loads will differ a little, and the
peak may be at another tap:

    listening on 127.0.0.1:9000
    ok sweep=1 state=done speed=20.0 from=0.0 step=40.0 seconds=10 recorded=3 directions=3 zeros=1 force_n=24.012 force_angle=0.0 twist_nm=-0.1794 twist_angle=80.0 peak_suction_pa=519.6 peak_angle=80.0 peak_tap=N6D substituted=N5B,E2D
    ok speed=20.0 angle=40.0 force_n=19.446 force_east_n=-7.490 force_north_n=-17.946 twist_nm=0.1099 peak_suction_pa=254.0 peak_tap=W6D substituted=N5B,E2D

The first reply says that sweep number 1 recorded all three directions, and zeroed the sensors once.
- The largest force was 24.0 newtons, in the wind from 0 degrees, which is north.
- The largest twist was 0.18 newton meters, at 80 degrees. The minus sign means counterclockwise.
- The deepest suction was 520 pascals, also at 80 degrees. It was at tap N6D, at the top of the north face.
- Taps N5B and E2D are blocked, so their pressures were filled in from their neighbors.

The second reply gives the loads at 40 degrees alone. Its east and north forces are negative, since that
wind pushes the tower to the west and the south.

`--listen` is required. `--time-scale` runs the tunnel 1 to 100 times as fast as real time, and `--seed`
picks other sensors. Anyone who can reach the port can drive the tunnel, and nothing is saved.

## Before you go in to the model
**Send `speed 0` and then `wait`, and get `ok` for both.** The fan takes time to slow, and a turn that was
accepted before the stop still finishes. Don't rely on a script or a sweep having ended: a script's
queued commands run after it leaves, and an interrupted sweep can leave the fan running.

**Your stop bars the other scripts that are connected,** so they can't start the fan, turn the table or
change the model's rating. **Anyone who connects afterwards can do all three,** including a barred script
that connects again. If new connections are flooding in, the stop waits at most a real second for them,
and one that's still queued after that isn't barred.

**Keep a connection open for an emergency stop, and send a command on it,** such as `status`. A full
server can turn a new connection away with `error full`, and then its stop does nothing. Idle connections
keep their places, so they can fill the server. But one that has never sent a command may be closed to
make room.

**A machine that's unreachable for two or three real minutes loses its connection,** as a sleeping laptop
would. So check that your emergency connection still answers before you rely on it.

**Keep that connection free, and read its replies.** Its commands run in order, so a stop would wait
behind a `wait`, a recording or a sweep. If unread replies fill the network's buffers, they can hold up
its stop for a real minute.

## Protocol
Each command is a line, and gets one line back: `ok` with `key=value` fields, `refused CODE reason`
or `error CODE reason`. A refusal changes nothing, though a sweep that ends early keeps what it had
done. Times are in the tunnel's seconds.

| Command | What it does | Refusals |
|-|-|-|
| `zero` | Zeroes the sensors for the next ten minutes | `air_moving` |
| `speed M/S` | Asks for a speed from 0 to 30, in steps of 0.1 | `stopped`, `overload` |
| `angle DEGREES` | Asks for wind from a bearing of 0 to 359.9, in steps of 0.1 | `stopped`, `overload` |
| `wait` | Replies once the speed and angle have settled | |
| `record [SECONDS]` | Waits for them to settle, and records for 1 to 300 s, or 5 | `not_zeroed`, `zero_expired`, `isolated_tap`, `interrupted` |
| `status` | Shows the actual and requested speed and angle, the zero and the blocked taps | |
| `limit DEGREES` | Shows the highest speed that's allowed at an angle | |
| `rating [NEWTONS]` | Shows the model's rating, or sets it to a whole number from 1 to 60 | `stopped`, `overload` |
| `tap TAP` | Shows a tap's place, area and neighbors | |
| `block TAP`, `unblock TAP` | Blocks or clears a tap. N5B and E2D start out blocked | |
| `sweep SPEED FROM TO STEP [SECONDS]` | Zeroes, records each direction, and replies with a summary | `stopped`, `busy`, `overload`, `isolated_tap`, `interrupted` |
| `summary [NUMBER]` | Shows that sweep's progress and its worst loads, or else the latest's | `no_result` |
| `result NUMBER DEGREES` | Shows one of a sweep's recordings, as `record` words it | `no_result` |

A recording is refused at once if the zero won't do, or else if a tap and all its neighbors are blocked.
Such a tap is called isolated. Only `interrupted` comes later.

To zero again, send `speed 0`, `wait` and `zero`.

### Sweeps
The directions are FROM and every STEP degrees clockwise, through north if need be, up to and including
TO. There can be up to 360, and SPEED and STEP must be above 0. A sweep is refused at once if its script
is barred, or else if one is running, if a direction can't take the speed, or if a tap is isolated.

It stops the fan and zeroes before its first recording, and again whenever the zero wouldn't last
through the next. At its end it tells the fan to stop, and leaves the table where it is. None of those
stops bars anyone. Later lines on its connection wait for it, and it goes on if its script leaves.

Another script's `speed 0` ends it at once as `stopped`, and any other change as `interrupted`. Its
finished directions are kept, and the tunnel stays as that command left it. So **an interrupted sweep
can leave the fan running.**

Sweeps are numbered from 1, and any connection can read the latest 20 until the server stops. A
summary's `state` is `running`, `done`, `stopped` or `interrupted`, and it ends after `zeros` while
nothing is recorded. The rest gives the largest force, the twist of largest size and the deepest
suction, each with its direction. They're compared as printed, and the one recorded first wins a tie.

### Connections
After `error bad_argument` the connection stays open. It's closed after `unknown_command`, `too_long`,
`full` and `shutting_down`. Silence alone doesn't close it, however long that lasts.

**A script may leave with commands queued.** Every whole line that has reached the server runs in its
turn, just as if the script had stayed. A line with no ending isn't run, and nothing runs after
`unknown_command`, `too_long` or a shutdown. But **the end of a very long queue may never reach the
server.** Beyond about 64 KB, lines can still be waiting on the script's own machine, which may discard
them once it has closed. So a script that sends that much should read its replies before it leaves.

### Stops
**Every `speed 0` is a stop,** even if the fan is already off or slowing. Each other connection that
was open at that moment is then barred, for as long as it lasts. It's refused any speed above 0, and
every `angle`, `rating NEWTONS` and `sweep`, as `stopped`, even if that repeats the present value or
would be an `overload`. That includes a line that it had already sent, and holds even after someone else
starts the fan. Its other commands still work, including `speed 0`, `record` and `rating` alone. A
connection's own stop neither bars it nor lifts its bar, so a barred script has to connect again.

### The rating
The rating is the most mean sideways force that the model can take, and `limit`, `speed`, `angle` and
`sweep` all go by it. It starts at 30 N, and all scripts share it. A new one interrupts a recording or a
sweep, and leaves the requested speed and angle, the zero, the taps and the results alone. It's refused
as `overload` if the requested or the actual speed is over the limit that it would give, so slow the fan
and `wait` before you lower it. The end of a sweep only tells the fan to stop, so `wait` then too.

### Taps and loads
The tower is 160 mm from east to west, 80 mm from north to south and 600 mm tall. A tap's name gives
its face, its row from the ground (1 to 6) and its column (A to D, clockwise from above). Forces are
means in newtons, along the model's own east and north, and `force_n` is their size. Twist is a mean
in newton meters, with clockwise from above positive. Peak suction is the deepest single sample at a
tap that isn't blocked, in pascals below static pressure.

Any number of taps may be filled in, and each is named in `substituted`. **Several blocked taps along an
edge can put the twist and the peak suction well off,** since the pressure changes fastest there. At
20 m/s and 10 degrees, blocking the six from E1A up to E6A takes about 15% off the twist, and over 20%
off the peak suction.

## What's proved, and what's only tested
A proof covers every input, and a test covers those that it tries. To check them all, run
`stet prove --thorough` and then `stet test --thorough --scripts`.

**The model isn't overloaded.** It's proved that the actual speed is within the actual angle's limit at
every moment, even during a turn or after a new rating. A speed, an angle, a rating or a sweep that
would break a limit is proved to be refused, with nothing changed. It's only tested that those limits
keep the mean force within the rating and are the highest that do, which is tried for every rating and
angle.

**A stop holds.** It's proved that `speed 0` bars every other connected script for good, and that a
barred script can't start the fan, ask for a turn, set the rating or sweep. It's also proved that the
fan is off within 15 seconds of the stop being carried out, unless it's given a new speed, and that a
script with the tunnel to itself is never barred. It's only tested that a stop also bars a connection
that's still arriving, or waiting for room on a full server.

**A result is settled and freshly zeroed.** It's proved that a zero is only taken once the fan has been
off for three seconds, and is at most ten minutes old when a recording ends. The speed and angle that a
result names are proved to have held from three seconds before its recording until the end. The exact
rates and times of a move are only tested. So is the rule that a change interrupts a recording at once,
even if it's undone.

**Every tap counts, and each one that's filled in is named.** It's proved that a result names exactly
the blocked taps, and that each gets the mean of its measured neighbors. It's also proved that the east
and north forces and the twist count each tap's mean pressure once, by its area, and that the peak is
the deepest reading at an open tap. The taps' areas, places and neighbors are only tested, and so are
the pressure pattern, the sensors' readings and combining the two forces into `force_n`.

**A sweep records each direction once, and gives the worst.** It's proved that a sweep that's left alone
has no step refused, that it's `done` just when it has one result for each direction, and that its
summary picks the worst of them. It's also proved that it never runs again once another script has
stopped the fan or changed the tunnel, and that the latest 20 are kept. It's only tested that its
directions and speed are those that you asked for, that each step is taken when it's due, and that the
figures which the summary compares are worked out and rounded correctly.

**A command that has arrived isn't dropped.** It's proved that the server goes on to read the next line
after each one, except after an unknown command or in a shutdown. That those lines can still be read
after a script has left, or after a long silence, is only tested.

The proofs have these limits:
- They begin at a command that has been parsed, and end before the reply is worded. Parsing, wording,
  the clock, scripts that race and shutdown are only tested. It's also only tested that the server puts
  each command down to the right connection, keeps the changes that the rules accept, and adds no
  refusals of its own.
- It's proved that the tunnel starts fresh, and that each change is a permitted one. Joining those facts
  to a whole run of the server is an argument on paper, which assumes that the clock never goes back.
- They don't rule out a panic, which in a command would end just that connection. A few rules are
  checked on every call, and would panic if they were broken. For example, a recording isn't accepted
  before its end, and each reading has to be within the scanner's range.
