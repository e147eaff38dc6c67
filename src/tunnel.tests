// These give the same commands to the tunnel and to a plain model, each at an exact millisecond.
// A scene can't, since its network delays each line a little.
import ./command
import ./model { Model, tenths }
import ./recording { Seconds }
import ./reply

type Action =
  | speed(Speed)
  | stop
  | angle(Angle)
  | rating(Rating)
  | zero
  | block(Tap)
  | unblock(Tap)
  | settle
  | record(Seconds)
  | pause(ms: u16)

// Runs a line as talk.stet does, but moves the time on where that would wait.
fn obey(edit state: Tunnel, edit now: Time, line: Str) -> Text {
  match command.parse(line) {
    :set_speed(speed) => {
      state.set_speed(now, speed)
      reply.accepted(state, now)
    }
    :set_angle(angle) => {
      state.set_angle(now, angle)
      reply.accepted(state, now)
    }
    :set_rating(rating) => {
      state.set_rating(now, rating)
      reply.rating(state)
    }
    :zero => {
      state.take_zero(now)
      reply.zeroed(state, now)
    }
    :set_blocked(tap, is_blocked) => {
      state.set_blocked(tap, is_blocked)
      reply.blocked(state)
    }
    :wait => {
      now = max(now, state.motion.settled_at())
      reply.settled(state.motion.target)
    }
    :record(seconds) => {
      pending = recording.schedule(state, now, seconds)
      now = pending.due(state)
      reply.recorded(pending.finish(state, now))
    }
    else => panic("no action sends that")
  }
}

// Each reply has to be the model's and come at its time, and so does the status at every step.
// Returns the refusals' codes.
fn expect_as_modeled(actions: [Action]) -> List<Text> {
  var state = Tunnel.new(7), plain = Model(7), now: Time = 0, refusals = List<Text>()
  for action in actions {
    (line, (expected, due)) = match action {
      :speed(speed) => ("speed {tenths(speed)}", (plain.set_speed(now, speed), now))
      :stop => ("speed 0", (plain.set_speed(now, 0), now))
      :angle(angle) => ("angle {tenths(angle)}", (plain.set_angle(now, angle), now))
      :rating(rating) => ("rating {rating}", (plain.set_rating(now, rating), now))
      :zero => ("zero", (plain.zero(now), now))
      :block(tap) => ("block {tower.name(tap)}", (plain.set_blocked(tap, true), now))
      :unblock(tap) => ("unblock {tower.name(tap)}", (plain.set_blocked(tap, false), now))
      :settle => ("wait", (plain.settled(), max(now, plain.settled_at())))
      :record(seconds) => ("record {seconds}", plain.record(now, seconds * 1000))
      :pause(ms) => {
        for time in now..now + ms by 777 { expect reply.status(state, time) == plain.status(time) }
        now += ms
        continue
      }
    }

    answer = obey(edit state, edit now, line) catch Refusal(reason) {
      code = reply.refusal(reason).words().get(1) else panic("a refusal has a code")
      refusals.push(code)
      "refused {code}"
    }

    expect (answer, now) == (expected, due)
    expect reply.status(state, now) == plain.status(now)
  }

  refusals
}

type Actions = List<Action> where it.size <= 16

test "the tunnel agrees with a plain model" (starts_zeroed: Bool, actions: Actions) {
  first: List<Action> = if starts_zeroed { [:zero] } else { [] }
  _ = expect_as_modeled(first + actions + [:record(1)])
}

test "it agrees through fast turns that are redirected on the way" {
  turns: List<Action> = [:zero, :angle(900), :speed(300), :settle, :angle(2700), :pause(9001)]
  redirects: List<Action> = [:speed(280), :pause(5000), :angle(950), :pause(4321), :angle(2650)]
  stop: List<Action> = [:record(45), :stop, :pause(3025), :angle(3599), :zero, :settle, :zero]
  expect expect_as_modeled(turns + redirects + stop + [:speed(223), :speed(224), :record(2)])
    == ["air_moving", "overload"]
}

test "it agrees on a rating that comes at any stage of a fast turn" (rating: Rating, ms: u16) {
  turn: List<Action> = [:rating(25), :angle(900), :speed(250), :settle, :angle(2700)]
  _ = expect_as_modeled(turn + [:pause(ms / 2), :rating(rating), :pause(30_000), :settle])
}

test "it agrees on the longest recordings, with many taps blocked, until the zero expires" {
  blocks = tower.taps_where(tap => tap % 5 == 0).map(tap => Action.block(tap))
  long: List<Action> = [:zero, :speed(200), :angle(1234), :record(300), :record(300), :record(270)]
  again: List<Action> = [:record(10), :stop, :settle, :zero, :unblock(95), :record(1)]
  expect expect_as_modeled(blocks + long + again + [:block(1), :block(4), :record(1)])
    == ["zero_expired", "zero_expired", "isolated_tap"]
}
