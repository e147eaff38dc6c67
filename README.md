# Wind Tunnel Turntable

Wind engineers test a skyscraper by turning a scale model in a wind tunnel, and measuring the pressure
at small holes in it, called taps. This TCP server plays the tunnel's fan, its turntable and its
drifting pressure sensors, with a made-up pressure pattern for a tower that has 96 taps. A script
connects, chooses winds, and gets the tower's force, twist and peak suction. The server only accepts
measurements that are settled and freshly zeroed, and refuses a wind that would overload the model.

## Run a sweep
A sweep records the wind from a range of directions, and finds the worst loads. Run this in bash, from
the project's folder. After the build, it takes about seven seconds:

    stet build
    tmp/main --listen 127.0.0.1:9000 --time-scale 10 &
    sleep 1
    exec 3<>/dev/tcp/127.0.0.1/9000
    printf '%s\n' 'sweep 20 0 80 40 10' 'result 1 40' >&3
    head -n 2 <&3
    exec 3>&-
    kill $!

That starts the server and connects to it. It asks for a wind of 20 m/s from 0 to 80 degrees, in steps
of 40, with a recording of 10 seconds at each. Then it asks for the recording at 40 degrees, prints both
replies, disconnects and stops the server. The wind is gusty, so your loads will differ a little, and the
peak may be at another tap:

    listening on 127.0.0.1:9000
    ok sweep=1 state=done speed=20.0 from=0.0 step=40.0 seconds=10 recorded=3 directions=3 zeros=1 force_n=24.012 force_angle=0.0 twist_nm=-0.1794 twist_angle=80.0 peak_suction_pa=519.6 peak_angle=80.0 peak_tap=N6D substituted=N5B,E2D
    ok speed=20.0 angle=40.0 force_n=19.446 force_east_n=-7.490 force_north_n=-17.946 twist_nm=0.1099 peak_suction_pa=254.0 peak_tap=W6D substituted=N5B,E2D

The first reply says that sweep number 1 recorded all three directions, and zeroed the sensors once.
- The largest force was 24.0 newtons, in the wind from 0 degrees, which is north.
- The largest twist was 0.18 newton meters, at 80 degrees. The minus sign means counterclockwise.
- The deepest suction was 520 pascals, also at 80 degrees. It was at tap N6D, at the top of the north face.
- Taps N5B and E2D are blocked, so their pressures were filled in from their neighbors.

The second reply gives the loads at 40 degrees alone. Its east and north forces are negative, since that
wind pushes the tower to the west and the south.

`--listen` is required. `--time-scale` runs the tunnel 1 to 100 times as fast as real time, and `--seed`
picks other sensors. Anyone who can reach the port can drive the tunnel, and nothing is saved.

## Before you go in to the model
**Send `speed 0` and then `wait`, and get `ok` for both.** The fan takes time to slow, and a turn that was
accepted before the stop still finishes. Don't rely on a script or a sweep having ended: a script's
queued commands run after it leaves, and an interrupted sweep can leave the fan running.

**Your stop bars the other scripts that are connected,** so they can't start the fan, turn the table or
change the model's rating. **Anyone who connects afterwards can do all three,** including a barred script
that connects again. If new connections are flooding in, the stop waits at most a real second for them,
and one that's still queued after that isn't barred.

**Keep a connection open for an emergency stop, and send a command on it,** such as `status`. A full
server can turn a new connection away with `error full`, and then its stop does nothing. Idle connections
keep their places, so they can fill the server. But one that has never sent a command may be closed to
make room.

**A machine that's unreachable for two or three real minutes loses its connection,** as a sleeping laptop
would. So check that your emergency connection still answers before you rely on it.

**Keep that connection free, and read its replies.** Its commands run in order, so a stop would wait
behind a `wait`, a recording or a sweep. If unread replies fill the network's buffers, they can hold up
its stop for a real minute.

## Protocol
Each command is a line, and gets one line back: `ok` with `key=value` fields, `refused CODE reason`
or `error CODE reason`. A refusal changes nothing, though a sweep that ends early keeps what it had
done. Times are in the tunnel's seconds.

| Command | What it does | Refusals |
|-|-|-|
| `zero` | Zeroes the sensors for the next ten minutes | `air_moving` |
| `speed M/S` | Asks for a speed from 0 to 30, in steps of 0.1 | `stopped`, `overload` |
| `angle DEGREES` | Asks for wind from a bearing of 0 to 359.9, in steps of 0.1 | `stopped`, `overload` |
| `wait` | Replies once the speed and angle have settled | |
| `record [SECONDS]` | Waits for them to settle, and records for 1 to 300 s, or 5 | `not_zeroed`, `zero_expired`, `isolated_tap`, `interrupted` |
| `status` | Shows the actual and requested speed and angle, the zero and the blocked taps | |
| `limit DEGREES` | Shows the highest speed that's allowed at an angle | |
| `rating [NEWTONS]` | Shows the model's rating, or sets it to a whole number from 1 to 60 | `stopped`, `overload` |
| `tap TAP` | Shows a tap's place, area and neighbors | |
| `block TAP`, `unblock TAP` | Blocks or clears a tap. N5B and E2D start out blocked | |
| `sweep SPEED FROM TO STEP [SECONDS]` | Zeroes, records each direction, and replies with a summary | `stopped`, `busy`, `overload`, `isolated_tap`, `interrupted` |
| `summary [NUMBER]` | Shows that sweep's progress and its worst loads, or else the latest's | `no_result` |
| `result NUMBER DEGREES` | Shows one of a sweep's recordings, as `record` words it | `no_result` |

A recording is refused at once if the zero won't do, or else if a tap and all its neighbors are blocked.
Such a tap is called isolated. Only `interrupted` comes later.

To zero again, send `speed 0`, `wait` and `zero`.

### Sweeps
The directions are FROM and every STEP degrees clockwise, through north if need be, up to and including
TO. There can be up to 360, and SPEED and STEP must be above 0. A sweep is refused at once if its script
is barred, or else if one is running, if a direction can't take the speed, or if a tap is isolated.

It stops the fan and zeroes before its first recording, and again whenever the zero wouldn't last
through the next. At its end it tells the fan to stop, and leaves the table where it is. None of those
stops bars anyone. Later lines on its connection wait for it, and it goes on if its script leaves.

Another script's `speed 0` ends it at once as `stopped`, and any other change as `interrupted`. Its
finished directions are kept, and the tunnel stays as that command left it. So **an interrupted sweep
can leave the fan running.**

Sweeps are numbered from 1, and any connection can read the latest 20 until the server stops. A
summary's `state` is `running`, `done`, `stopped` or `interrupted`, and it ends after `zeros` while
nothing is recorded. The rest gives the largest force, the twist of largest size and the deepest
suction, each with its direction. They're compared as printed, and the one recorded first wins a tie.

### Connections
After `error bad_argument` the connection stays open. It's closed after `unknown_command`, `too_long`,
`full` and `shutting_down`. Silence alone doesn't close it, however long that lasts.

**A script may leave with commands queued.** Every whole line that has reached the server runs in its
turn, just as if the script had stayed. A line with no ending isn't run, and nothing runs after
`unknown_command`, `too_long` or a shutdown. But **the end of a very long queue may never reach the
server.** Beyond about 64 KB, lines can still be waiting on the script's own machine, which may discard
them once it has closed. So a script that sends that much should read its replies before it leaves.

### Stops
**Every `speed 0` is a stop,** even if the fan is already off or slowing. Each other connection that
was open at that moment is then barred, for as long as it lasts. It's refused any speed above 0, and
every `angle`, `rating NEWTONS` and `sweep`, as `stopped`, even if that repeats the present value or
would be an `overload`. That includes a line that it had already sent, and holds even after someone else
starts the fan. Its other commands still work, including `speed 0`, `record` and `rating` alone. A
connection's own stop neither bars it nor lifts its bar, so a barred script has to connect again.

### The rating
The rating is the most mean sideways force that the model can take, and `limit`, `speed`, `angle` and
`sweep` all go by it. It starts at 30 N, and all scripts share it. A new one interrupts a recording or a
sweep, and leaves the requested speed and angle, the zero, the taps and the results alone. It's refused
as `overload` if the requested or the actual speed is over the limit that it would give, so slow the fan
and `wait` before you lower it. The end of a sweep only tells the fan to stop, so `wait` then too.

### Taps and loads
The tower is 160 mm from east to west, 80 mm from north to south and 600 mm tall. A tap's name gives
its face, its row from the ground (1 to 6) and its column (A to D, clockwise from above). Forces are
means in newtons, along the model's own east and north, and `force_n` is their size. Twist is a mean
in newton meters, with clockwise from above positive. Peak suction is the deepest single sample at a
tap that isn't blocked, in pascals below static pressure.

Any number of taps may be filled in, and each is named in `substituted`. **Several blocked taps along an
edge can put the twist and the peak suction well off,** since the pressure changes fastest there. At
20 m/s and 10 degrees, blocking the six from E1A up to E6A takes about 15% off the twist, and over 20%
off the peak suction.

## What's proved
Each of these holds within the limits under "Where the proofs stop".

**Commands** (src/tunnel.stet, src/lab.stet, src/talk.stet)
- A barred script is refused any speed above 0, any angle and any rating as `stopped`.
- A speed or an angle is refused if the requested speed would be over the requested angle's limit.
- A rating is refused if the requested or the actual speed is over the limit that it would give.
- A zero is refused while the air counts as moving.
- The tunnel's rules refuse those commands for no other reason, and their refusals change nothing.
- `speed 0` bars every other script that has connected, and neither bars its sender nor lifts its bar.
  A new connection starts with no bar, and no bar is ever lifted.
- `speed` and `angle` change only where the fan and the table are going, `zero` only the zero, and
  `block` and `unblock` only their tap. `rating` changes only the rating, and how the fan and the table
  get to where they were going. Each may also end a sweep.
- Repeating a speed, an angle, a rating or a block changes nothing in the tunnel.
- No other command makes these changes, except that a sweep sets the speed and the angle, and zeroes.
- After each line the server goes on to read the next, unless it was an unknown command or the server
  is shutting down. That the read still works once the script has left is only tested.

**Over time, whatever scripts and sweeps do** (src/history.stet, src/motion.stet)
- After a stop, a new speed above 0, a new angle or a new rating only comes from the script that
  stopped the fan, or from one that has connected since.
- A script isn't barred if no other script has sent a change since it connected.
- The actual speed is within the actual angle's limit at every moment, by the rating at that moment.
  Neither changes by more than 0.1 in a millisecond, so a turn can't skip an angle.
- Once `speed 0` has been carried out, the fan is off within 15 seconds, unless it's given a new speed.
- When a zero was taken, the fan was off and had been for three seconds.
- The speed and angle were those that a report names, from three seconds before its recording began
  until it ended.
- The tunnel settles within 51 seconds of the last new speed, angle or rating. Once it has settled at
  a speed of 0, the air counts as still.

**Recordings** (src/recording.stet, src/scanner.stet, src/substitution.stet, src/loads.stet)
- A recording starts exactly when there's a zero that will be at most ten minutes old at its end, and
  each blocked tap has an open neighbor. It's then accepted exactly when the tunnel is still as it was.
- Each open tap is read 100 times for each second that was asked for. Its pressure is the mean of all
  those readings, less its zero, and the report's peak is the deepest reading at any open tap.
- A report lists exactly the blocked taps. Each gets the mean of its measured neighbors, which is
  within their range, and measured taps are left alone.
- A report's east and north forces and its twist count each of those pressures once, times its tap's
  area, and for twist times its offset. Combining the two forces into `force_n` is only tested.

**Sweeps** (src/plan.stet, src/sweep.stet, src/worst.stet, src/lab.stet, src/history.stet)
- A sweep has as many directions as fit from FROM to TO, and none comes twice. That they start at FROM,
  go clockwise by STEP and are recorded at SPEED is only tested.
- It's refused as `stopped` if its script is barred, or else as `busy` if one is running. It's also
  refused if one of its directions can't take the speed at the present rating, or if a tap is isolated.
  Those refusals change nothing.
- Its results are of its directions, once each and in order, and it's `done` exactly when it has them
  all. Each recording is scheduled for the seconds that were asked for. No step alters a result.
- If it's left alone, none of its steps is refused, and each zero is followed by a recording. Between
  recordings, it stops the fan only if the zero wouldn't last through the next. It bars nobody.
- Once another script has stopped the fan or changed the tunnel, the sweep never runs again, and a step
  of a sweep that isn't running changes nothing. Ending it leaves the tunnel and its results alone.
- The worst force, twist and suction are each the largest as printed, ignoring a twist's sign, and the
  first recording wins a tie. Working out those printed figures is only tested. The taps named are
  exactly those that were filled in for any of the recordings.
- The latest 20 sweeps, and no others, can be found by their numbers.

**Where the proofs stop**
- They're about calls that return, and don't rule out a panic. One in a command would end just that
  connection.
- A change only gets `ok` if the tunnel's rule accepted it. But it's only tested that the server then
  keeps the change, and that it adds no refusal of its own to a command, a recording or a sweep.
- They take as given the table of speed limits, the taps' areas, offsets and neighbors, and what a
  sensor reads. They begin at a parsed command, and end at the report that's handed over for wording.
- The rules under "Over time" need a fresh tunnel at the start, and each change to be a permitted one
  (`Lab.may_become`). Both are proved, but joining them to the running server is an argument on paper,
  which assumes that the clock never goes back.
- To the proofs, a script has connected once the server has taken it from the system's queue. That its
  commands are then put down to that same connection is only tested.

## What's checked at run time
- A move doesn't start before the one that it replaces, and a recording isn't accepted before its end.
- A sweep's report is worked out while its recording runs. It isn't kept before that has ended, or
  unless it names that recording's speed and angle.
- Each reading is within the scanner's range.

## What's only tested
- That the limits keep the mean force within the rating, and are the highest that do. For all 60
  ratings, that's tried at the limit of all 3,600 angles, and at every lower speed of 24. Real
  recordings try 36 angles at 30 N, and 12 at each of four other ratings.
- That a server starts at 30 N, that `rating` and `limit` show the tunnel's own rating and its limits,
  and that a higher rating never lowers a limit.
- The taps' areas, offsets and neighbors, which are tried for every tap.
- The pressure pattern, and the sensors' drift and gusts, including that a reading is of the right
  wind and moment, and that a zero takes off a sensor's own error.
- The exact rates and times of a move, and each reply's units and wording. src/tunnel.tests compares
  them with a plain model (src/model.tests) over generated runs of commands.
- That frequent requests don't hold back a turn, or a fan that's speeding up.
- That a change interrupts a recording at once, and even if it's undone.
- That a stop also bars a connection that's still in the system's queue, or waiting for room on a full
  server. The first relies on how tasks take turns. test/stops.py and test/full.py try both on the built
  server.
- That a stop in still air interrupts nothing, that the refusal for an isolated tap is sent without a
  wait, which tap it names, and the order of a recording's refusals.
- That the server takes each of a sweep's steps when it's due, with its own recording's report, even if
  its script has left. src/sweep.tests compares a sweep's results and times with the plain model's.
- That a sweep's script is told at once when it ends early, and the right reason. That `summary` and
  `result` word the sweep that was asked for, and how their numbers are rounded. test/long_sweep.py
  checks the summary of 360 directions against their results, on the built server.
- That a script that leaves has the same effect as one that stays, over generated queues of commands.
  test/leaving.py closes and resets connections to the built server.
- The protocol: parsing, the clock, waiting, silence, scripts that race, and shutdown. test/recordings.py
  runs the built server around the compass, and makes 100 of the longest recordings at once.
