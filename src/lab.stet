// The tunnel, which scripts a stop has barred, and the sweeps. Those are kept outside the Tunnel,
// since any change to that interrupts a recording.
import ./motion { is_safe }
import ./plan { Plan }
import ./recording { Report }
import ./strength { Rating }
import ./sweep { Sweep }
import ./tunnel { Refusal, Tunnel }
import ./units { Angle, Speed, Time }

const kept_sweeps = 20

// One connection. They're numbered in the order that they were opened.
pub type Script { pub readonly number: Size }

pub type Lab {
  pub tunnel: Tunnel,
  pub readonly connections: Size = 0,  // how many there have ever been

  // A stop bars every script so far but its sender, so at most one of those isn't barred.
  barred_below: Size = 0,
  spared: Script? = none,

  // Only the latest sweep can be running. They're shared, since every change copies the lab.
  pub readonly latest_sweep: Frozen<Sweep>? = none,
  pub readonly sweeper: Script? = none,  // who asked for the latest
  earlier_sweeps: Frozen<List<Frozen<Sweep>>> = Frozen.of([]),
}
  claim @barred_below <= @connections
  claim if @latest_sweep is some(latest) {
    @sweeper is not none
      and @earlier_sweeps.size == min(latest.number, kept_sweeps) - 1
      and every at, earlier in @earlier_sweeps {
        earlier.number == latest.number - @earlier_sweeps.size + at
      }
  } else {
    @earlier_sweeps.is_empty()
  }

pub fn Lab.new(tunnel: Tunnel) -> Lab {
  claim result.is_fresh() == tunnel.is_fresh()

  Lab { tunnel }
}

pub spec fn Lab.is_fresh(self) -> Bool {
  @tunnel.is_fresh() and @connections == 0 and @latest_sweep is none
}

pub fn Lab.is_barred(self, script: Script) -> Bool {
  script.number < @barred_below and @spared != script
}

pub spec fn Lab.has_connected(self, script: Script) -> Bool { script.number < @connections }

// What any change may do, whichever command makes it. `sender` is none for a new connection.
pub spec fn Lab.may_become(self, after: Lab, sender: Script?, now: Time) -> Bool {
  speed = after.tunnel.motion.target.speed
  may_drive = sender is some(script) and not @is_barred(script)

  // No bar is lifted, and a new one is only from another script's stop.
  keeps_bars = every script: Script {
    may_be_barred =
      speed == 0 and @has_connected(script) and sender is some(other) and other != script
    after.is_barred(script) == @is_barred(script) or (after.is_barred(script) and may_be_barred)
  }

  // A sweep that has ended never runs again, and only its own script takes its steps.
  keeps_sweep = if after.running_sweep() == @sweep_count() {
    @running_sweep() is not none
      and after.sweeper == @sweeper
      and (sender == @sweeper or after.latest_sweep == @latest_sweep)
  }

  @tunnel.may_become(after.tunnel, now)
    and after.connections >= @connections
    and (may_drive or not @is_driven_to(after))
    and keeps_bars
    and after.sweep_count() >= @sweep_count()
    and keeps_sweep
    and after.is_undisturbed()
}

// Whether a change gives the fan a speed, asks for a turn or sets the rating. A stop bars all
// three.
pub spec fn Lab.is_driven_to(self, after: Lab) -> Bool {
  (from, to) = (@tunnel.motion.target, after.tunnel.motion.target)
  (to.speed > 0 and to.speed != from.speed)
    or to.angle != from.angle
    or after.tunnel.rating() != @tunnel.rating()
}

// If a sweep is running, the tunnel is as it left it, and nobody has stopped the fan on it.
pub spec fn Lab.is_undisturbed(self) -> Bool {
  if @latest_sweep is some(latest) and latest.state is :running {
    @tunnel == latest.tunnel and @sweeper is some(script) and not @is_barred(script)
  }
}

// This is how a stop leaves things.
pub spec fn Lab.is_stopped_by(self, sender: Script) -> Bool {
  @tunnel.motion.target.speed == 0 and every script: Script {
    if @has_connected(script) and script != sender { @is_barred(script) }
  }
}

pub fn Lab.connect(edit self) -> Script {
  claim not (old self).has_connected(result) and @has_connected(result)
  claim not @is_barred(result)
  claim self == Lab { ..old self, connections: @connections }

  @connections += 1
  Script { number: @connections - 1 }
}

pub fn Lab.set_speed(edit self, script: Script, now: Time, speed: Speed) fails Refusal {
  spec is_refused = speed > 0 and (old self).is_barred(script)
  claim (fails :stopped) == is_refused
  spec limit = strength.speed_limit((old @tunnel).rating(), old @tunnel.motion.target.angle)
  claim fails == (is_refused or speed > limit)
  claim if fails { identical(self, old self) }

  // A stop is never refused, and it's all that bars anyone.
  claim if speed == 0 { succeeds and @is_stopped_by(script) }
  claim if speed > 0 { self == Lab { ..old self, tunnel: @tunnel } }
  claim @is_barred(script) == (old self).is_barred(script)

  if speed > 0 and @is_barred(script) { fail Refusal.stopped }
  @tunnel.set_speed(now, speed)
  if speed == 0 {
    @spared = if @is_barred(script) { none } else { script }
    @barred_below = @connections
  }
}

pub fn Lab.set_angle(edit self, script: Script, now: Time, angle: Angle) fails Refusal {
  spec is_barred = (old self).is_barred(script)
  spec before = old @tunnel.motion
  claim (fails :stopped) == is_barred
  claim fails == (is_barred or before.target.speed > strength.speed_limit(before.rating, angle))
  claim if fails { identical(self, old self) }

  if @is_barred(script) { fail Refusal.stopped }
  @tunnel.set_angle(now, angle)
}

pub fn Lab.set_rating(edit self, script: Script, now: Time, rating: Rating) fails Refusal {
  spec is_barred = (old self).is_barred(script)
  spec before = old @tunnel.motion
  claim (fails :stopped) == is_barred
  claim fails
    == (is_barred or not (is_safe(rating, before.target) and is_safe(rating, before.at(now))))
  claim if fails { identical(self, old self) }

  if @is_barred(script) { fail Refusal.stopped }
  @tunnel.set_rating(now, rating)
}

pub fn Lab.sweep_count(self) -> Int { @latest_sweep?.number else 0 }

// The number of the sweep that's running.
pub fn Lab.running_sweep(self) -> Int? {
  if @latest_sweep is some(latest) and latest.state is :running { latest.number } else { none }
}

pub fn Lab.find_sweep(self, number: Int) -> Frozen<Sweep>? {
  claim (result is not none) == (max(1, @sweep_count() - 19) <= number <= @sweep_count())
  claim if result is some(found) { found.number == number }

  if number == @sweep_count() { return @latest_sweep }
  try @earlier_sweeps.get(@earlier_sweeps.size - (@sweep_count() - number))
}

// Returns the new sweep's number.
pub fn Lab.start_sweep(edit self, script: Script, now: Time, plan: Plan) -> Int fails Refusal {
  spec is_barred = (old self).is_barred(script)
  claim (fails :stopped) == is_barred
  claim (fails :busy) == (not is_barred and (old self).running_sweep() is not none)
  claim if fails { identical(self, old self) }
  claim if succeeds {
    result == (old self).sweep_count() + 1
      and @running_sweep() == result
      and @latest_sweep?.plan == plan
      and @sweeper == script
      and @is_undisturbed()
  }

  // Its own stop bars nobody.
  claim every other: Script { @is_barred(other) == (old self).is_barred(other) }

  if @is_barred(script) { fail Refusal.stopped }
  if @running_sweep() is not none { fail Refusal.busy }
  started = Sweep.start(@sweep_count() + 1, plan, @tunnel, now)

  if @latest_sweep is some(latest) {
    @earlier_sweeps = Frozen.of(@earlier_sweeps.last_items(kept_sweeps - 2) + [latest])
  }

  @tunnel = started.tunnel
  @latest_sweep = Frozen.of(started)
  @sweeper = script
  @sweep_count()
}

// The sweep that a script is waiting on, or else the reason that it ended early.
pub fn Lab.follow_sweep(self, script: Script, number: Int) -> Frozen<Sweep> fails Refusal {
  // It can be gone if it was cut short, and 20 more began while its report was being worked out.
  found = @find_sweep(number)
    else fail if @is_barred(script) { Refusal.stopped } else { Refusal.interrupted }
  match found.state {
    :running | :done => found
    :stopped => fail Refusal.stopped
    :interrupted => fail Refusal.interrupted
  }
}

// Takes the next step of a script's sweep, unless that has ended since the script last looked.
pub fn Lab.advance_sweep(edit self, script: Script, now: Time, report: Report?) fails Refusal {
  spec may_step = (old self).running_sweep() is not none
    and old @sweeper == script
    and (old self).is_undisturbed()
  claim succeeds
  claim if not may_step { identical(self, old self) }

  // A sweep doesn't disturb itself, bar anyone or touch an earlier sweep.
  claim if may_step {
    @is_undisturbed() and @latest_sweep?.state is some(:running | :done)
  }

  claim self == Lab { ..old self, tunnel: @tunnel, latest_sweep: @latest_sweep }

  latest = @latest_sweep else return
  if @sweeper != script or latest.state is not :running or @disturbance() is not none { return }

  var next = latest.value
  next.advance(now, report)
  @tunnel = next.tunnel
  @latest_sweep = Frozen.of(next)
}

// shared_lab.stet calls this in every change, so the first command to disturb a sweep ends it.
pub fn Lab.end_disturbed_sweep(edit self) {
  claim if (old self).is_undisturbed() {
    identical(self, old self)
  } else {
    @running_sweep() is none
  }

  // The tunnel stays as that command left it, and the finished directions are kept.
  claim self == Lab { ..old self, latest_sweep: @latest_sweep }
  claim @latest_sweep?.reports == old @latest_sweep?.reports

  reason = @disturbance() else return
  var ended = (@latest_sweep else panic("only a sweep can be disturbed")).value
  ended.end_early(reason)
  @latest_sweep = Frozen.of(ended)
}

// Why the running sweep can't go on. A stop needn't change the tunnel, but it bars the sweeper.
fn Lab.disturbance(self) -> sweep.State? {
  latest = try @latest_sweep
  if latest.state is not :running { return none }
  if @is_barred(try @sweeper) { return :stopped }
  if @tunnel != latest.tunnel { :interrupted } else { none }
}
