// The rules over a whole run of the server, whichever commands it gets and whenever they come.
// A Motion only knows its own move, so these go by where the fan and the table really were.
// Nothing here runs.
import ./lab { Lab, Script }
import ./motion { Setting, is_safe }
import ./recording { Recording }
import ./strength { Rating }
import ./units { Time, turn_between }

// The lab as a change left it, and whose command that was.
pub data Entry { since: Time, sender: Script?, lab: Lab }

// `main` starts with a fresh lab, and shared_lab.stet proves `may_become` of each change.
// That the clock never goes back is assumed.
pub spec fn is_run(run: [Entry]) -> Bool {
  run.size > 0 and run[0].since == 0 and run[0].lab.is_fresh() and every at in 1..run.size {
    run[at - 1].since <= run[at].since
      and run[at - 1].lab.may_become(run[at].lab, run[at].sender, run[at].since)
  }
}

// Where the fan and the table really were, going by the move that was in force at the time.
pub spec fn actual(run: [Entry], time: Time) -> Setting {
  require run.size > 0

  last = run[run.size - 1]
  if run.size == 1 or time >= last.since { return last.lab.tunnel.motion.at(time) }
  actual(run[..run.size - 1], time)
}

// The rating that was in force at the time.
pub spec fn rating_at(run: [Entry], time: Time) -> Rating {
  require run.size > 0

  last = run[run.size - 1]
  if run.size == 1 or time >= last.since { return last.lab.tunnel.rating() }
  rating_at(run[..run.size - 1], time)
}

// The model is within its rating at every moment, and no change makes the fan or the table jump.
pub proof fn is_never_overloaded(run: [Entry], time: Time) {
  require is_run(run), time < Int.max_value()

  claim is_safe(rating_at(run, time), actual(run, time))
  claim (actual(run, time + 1).speed - actual(run, time).speed).abs() <= 1
  claim turn_between(actual(run, time).angle, actual(run, time + 1).angle).abs() <= 1

  motion.moves_by_single_steps(run[run.size - 1].lab.tunnel.motion, time)
  if run.size > 1 { is_never_overloaded(run[..run.size - 1], time) }
}

// Once the fan has been told to stop, it's off within 15 seconds. Only a request for a speed can
// prevent that, however many other changes come.
pub proof fn stops_on_time(run: [Entry], stop: Int, time: Time) {
  require is_run(run), 0 <= stop < run.size, time >= run[stop].since + 15_000
  require every at in stop..run.size { run[at].lab.tunnel.motion.target.speed == 0 }

  claim actual(run, time).speed == 0

  follows_the_last_move(run, time)
  if run.size > stop + 1 { stops_on_time(run[..run.size - 1], stop, time) }
}

// After a stop, a new speed, angle or rating only comes from the script that stopped the fan, or
// from one that has connected since.
pub proof fn a_stop_holds(run: [Entry], stop: Int, stopper: Script, at: Int) {
  require is_run(run), 0 <= stop < at < run.size, run[stop].lab.is_stopped_by(stopper)

  claim if run[at - 1].lab.is_driven_to(run[at].lab) {
    run[at].sender is some(sender)
      and (sender == stopper or not run[stop].lab.has_connected(sender))
  }

  if run[at].sender is some(sender) { stays_barred(run, sender, stop, at - 1) }
}

// A script isn't barred if nobody else has changed anything since it connected.
pub proof fn is_never_barred_alone(run: [Entry], script: Script) {
  require is_run(run)
  require every at in 1..run.size {
    if run[at - 1].lab.has_connected(script) and run[at].sender is some(sender) { sender == script }
  }

  claim not run[run.size - 1].lab.is_barred(script)

  if run.size > 1 { is_never_barred_alone(run[..run.size - 1], script) }
}

// Once another script has stopped the fan or changed the tunnel, the sweep that was running never
// runs again. So `Lab.advance_sweep` takes no more of its steps.
pub proof fn a_disturbed_sweep_stays_ended(run: [Entry], at: Int, other: Script, sweeper: Script) {
  require is_run(run), 0 < at < run.size

  spec before = run[at - 1].lab
  spec after = run[at].lab

  require before.running_sweep() is not none,
    before.sweeper == sweeper,
    before.has_connected(sweeper)
  require run[at].sender == other, other != sweeper
  require after.tunnel != before.tunnel or after.is_stopped_by(other)

  claim run[run.size - 1].lab.running_sweep() != before.running_sweep()
  claim run[run.size - 1].lab.sweep_count() >= before.sweep_count()

  if run.size > at + 1 {
    a_disturbed_sweep_stays_ended(run[..run.size - 1], at, other, sweeper)
  }
}

// When the zero was taken, the fan was off and had been for three seconds.
pub proof fn is_zeroed_in_still_air(run: [Entry], time: Time) {
  require is_run(run)

  spec last = run[run.size - 1]
  claim if last.lab.tunnel.zero is some(zero) { zero.taken_at <= last.since }
  claim if last.lab.tunnel.zero is some(zero) and zero.taken_at - 3000 <= time <= zero.taken_at {
    actual(run, time).speed == 0
  }

  if run.size > 1 {
    is_zeroed_in_still_air(run[..run.size - 1], time)
    still_air_had_no_fan(run[..run.size - 1], last.since, time)
  }
}

// From three seconds before an accepted recording began until it ended, the fan and the table were
// really where its report says.
pub proof fn is_recorded_when_settled(run: [Entry], pending: Recording, now: Time, time: Time) {
  require is_run(run), pending.starts_at - 3000 <= time <= pending.ends_at

  spec state = run[run.size - 1].lab.tunnel

  require now >= pending.due(state)

  claim if pending.finish(state, now) returns report { actual(run, time) == report.setting }

  follows_the_last_move(run, time)
}

proof fn stays_barred(run: [Entry], script: Script, from: Int, to: Int) {
  require is_run(run), 0 <= from <= to < run.size

  claim if run[from].lab.is_barred(script) { run[to].lab.is_barred(script) }

  if from < to { stays_barred(run, script, from, to - 1) }
}

proof fn still_air_had_no_fan(run: [Entry], now: Time, time: Time) {
  require is_run(run), now >= run[run.size - 1].since

  claim if run[run.size - 1].lab.tunnel.motion.is_air_still(now) and now - 3000 <= time <= now {
    actual(run, time).speed == 0
  }

  if run.size > 1 { still_air_had_no_fan(run[..run.size - 1], now, time) }
}

proof fn follows_the_last_move(run: [Entry], time: Time) {
  require is_run(run)

  spec move = run[run.size - 1].lab.tunnel.motion
  claim move.started_at <= run[run.size - 1].since
  claim if time >= move.started_at { actual(run, time) == move.at(time) }

  if run.size > 1 { follows_the_last_move(run[..run.size - 1], time) }
}
