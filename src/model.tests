// A slow, plain tunnel that's written from README.md and NOTES.md, for tunnel.tests to compare the
// real one with. It lists where the fan and the table are at every millisecond, and shares only the
// speed limits, the taps and the scanner with it.
import ./motion
import ./scanner { Scanner }
import ./strength { speed_limit }
import ./tower { Tap, tap_count }

// In millimeters per second, and thousandths of a degree.
data Point { speed: Int, angle: Int }

// In tenths, as replies show them.
fn Point.shown_speed(self) -> Int { @speed.ceil_div(100) }
fn Point.shown_angle(self) -> Int { (@angle + 50) / 100 % 3600 }

pub type Model {
  scanner: Scanner,
  rating: Int = 30,
  target: motion.Setting = motion.Setting { speed: 0, angle: 0 },
  moved_at: Int = 0,
  path: List<Point> = [Point { speed: 0, angle: 0 }],  // This runs from `moved_at` to the target.
  fan_stopped_at: Int? = none,
  zeroed_at: Int? = none,
  blocked: List<Tap> = [],
}

pub fn Model.new(seed: Int) -> Model { Model { scanner: Scanner { seed } } }

fn Model.at(self, now: Int) -> Point { @path[min(now - @moved_at, @path.size - 1)] }

pub fn Model.settled_at(self) -> Int { @moved_at + @path.size - 1 + 3000 }

fn Model.is_still(self, now: Int) -> Bool {
  @target.speed == 0 and (@fan_stopped_at is not some(time) or now >= time + 3000)
}

pub fn Model.set_speed(edit self, now: Int, speed: Int) -> Text {
  @request(now, speed, @target.angle)
}

pub fn Model.set_angle(edit self, now: Int, angle: Int) -> Text {
  @request(now, @target.speed, angle)
}

fn Model.request(edit self, now: Int, speed: Int, angle: Int) -> Text {
  if speed > speed_limit(@rating, angle) { return "refused overload" }
  if (speed, angle) != (@target.speed, @target.angle) {
    from = @at(now)
    if speed == 0 and (@target.speed > 0 or from.speed > 0) {
      @fan_stopped_at = now + from.speed / 2
    }

    @target = motion.Setting { speed, angle }
    @moved_at = now
    @path = plan(@rating, from, Point { speed: speed * 100, angle: angle * 100 })
  }

  "{@settled()} settles_in={seconds(@settled_at() - now)}"
}

pub fn Model.set_rating(edit self, now: Int, rating: Int) -> Text {
  here = @at(now)
  if @target.speed > speed_limit(rating, @target.angle)
      or here.shown_speed() > speed_limit(rating, here.shown_angle()) {
    return "refused overload"
  }

  if rating != @rating and now < @moved_at + @path.size - 1 {
    @moved_at = now
    @path = plan(rating, here, Point { speed: @target.speed * 100, angle: @target.angle * 100 })
  }

  @rating = rating
  "ok rating_n={rating}"
}

fn plan(rating: Int, from: Point, to: Point) -> List<Point> {
  step = if (to.angle - from.angle).floor_mod(360_000) <= 180_000 { 10 } else { -10 }
  var turn: List<Int> = [from.angle]
  while turn.last() != to.angle {
    turn.push((from.angle + step * turn.size).floor_mod(360_000))
  }

  var path: List<Point> = [from], point = from
  lowest = turn.map(angle => 100 * speed_limit(rating, Point { ..from, angle }.shown_angle())).min()
    else panic("a turn has a start")
  while point.speed > min(to.speed, lowest) {
    point.speed -= 2
    path.push(point)
  }

  for passed in turn[1..] {
    point.angle = passed
    path.push(point)
  }

  while point.speed < to.speed {
    point.speed += 2
    path.push(point)
  }

  path
}

pub fn Model.zero(edit self, now: Int) -> Text {
  if not @is_still(now) { return "refused air_moving" }
  @zeroed_at = now
  "ok zero_expires_in=600.0"
}

pub fn Model.set_blocked(edit self, tap: Tap, is_blocked: Bool) -> Text {
  @blocked.retain(other => other != tap)
  if is_blocked { @blocked.push(tap) }
  "ok blocked={@blocked_names()}"
}

pub fn Model.settled(self) -> Text {
  "ok speed={tenths(@target.speed)} angle={tenths(@target.angle)}"
}

pub fn Model.status(self, now: Int) -> Text {
  expires_in = @zeroed_at.map(time => seconds(time + 600_000 - now)) else "none"
  "ok speed={tenths(@at(now).shown_speed())} angle={tenths(@at(now).shown_angle())}"
    + " target_speed={tenths(@target.speed)} target_angle={tenths(@target.angle)}"
    + " settles_in={seconds(@settled_at() - now)}"
    + " air={if @is_still(now) { "still" } else { "moving" }}"
    + " zero_expires_in={expires_in} blocked={@blocked_names()}"
}

// The reply to a recording, and when it comes.
pub fn Model.record(self, now: Int, length_ms: Int) -> (Text, Int) {
  zeroed_at = @zeroed_at else return ("refused not_zeroed", now)
  start = max(now, @settled_at())
  end = start + length_ms
  if end > zeroed_at + 600_000 { return ("refused zero_expired", now) }

  if @blocked.any(tap => tower.neighbors(tap).all(other => not @is_open(other))) {
    return ("refused isolated_tap", now)
  }

  zero = @scanner.take_zero(zeroed_at)
  traces = List.filled_by(tap_count, tap => @scanner.trace(tap, @target, zero, start, end))
  open = tower.taps_where(tap => @is_open(tap))
  var pushes = Map<Text, Int>(), twist = 0
  for tap in 0..tap_count {
    sources = open.filter(other => if @is_open(tap) {
      other == tap
    } else {
      tower.are_neighbors(tap, other)
    })

    push = sources.sum(source => Int(traces[source].mean)) / sources.size * tower.area_mm2(tap)
    pushes.get_or_insert(tower.name(tap)[..1], 0) += push
    twist += push * tower.offset_mm(tap)
  }

  east = pushes["W"] - pushes["E"]
  north = pushes["S"] - pushes["N"]
  peak = open.min_by(tap => traces[tap].lowest) else panic("some tap is open")
  reply = "{@settled()} force_n={(F64(east).hypot(F64(north)) / 1e9).to_fixed(3)}"
    + " force_east_n={decimal(east, 1_000_000, 3)} force_north_n={decimal(north, 1_000_000, 3)}"
    + " twist_nm={decimal(twist, 100_000_000, 4)}"
    + " peak_suction_pa={decimal(-traces[peak].lowest, 100, 1)} peak_tap={tower.name(peak)}"
    + " substituted={@blocked_names()}"
  (reply, end)
}

// What a sweep recorded, how often it zeroed, and when it ended.
pub data Swept { results: List<Text> = [], zeros: Int = 0, ends_at: Int }

// Sweeps by the commands that a script would send, and acts `lag` ms after each wait has ended.
pub fn Model.sweep(
  edit self,
  now: Int,
  speed: Int,
  angles: [Int],
  length_ms: Int,
  lag: Int,
) -> Swept {
  var swept = Swept { ends_at: now }
  for angle in angles {
    var trial = copy self
    _ = trial.request(swept.ends_at, speed, angle)
    end = max(swept.ends_at, trial.settled_at()) + length_ms
    if swept.zeros == 0 or @zeroed_at.map(time => end > time + 600_000) == true {
      _ = @set_speed(swept.ends_at, 0)
      while not @is_still(swept.ends_at) { swept.ends_at += 1 }
      swept.ends_at += lag
      _ = @zero(swept.ends_at)
      swept.zeros += 1
    }

    _ = @request(swept.ends_at, speed, angle)
    (reply, replied_at) = @record(swept.ends_at, length_ms)
    swept.results.push(reply)
    swept.ends_at = replied_at + lag
  }

  _ = @set_speed(swept.ends_at, 0)
  swept
}

fn Model.is_open(self, tap: Tap) -> Bool { not @blocked.has(tap) }

fn Model.blocked_names(self) -> Text {
  if @blocked.is_empty() { return "none" }
  @blocked.sorted().map(tap => tower.name(tap)).join(",")
}

pub fn tenths(count: Int) -> Text { decimal(count, 1, 1) }

fn seconds(ms: Int) -> Text { tenths(max(ms, 0).ceil_div(100)) }

// `step` is how much of the amount makes one of the last digit.
fn decimal(amount: Int, step: Int, places: Int) -> Text {
  steps = amount.mul_div(1, step, :half_even) else panic("dividing can't overflow")
  whole = 10.pow(places)
  "{if steps < 0 { "-" } else { "" }}{steps.abs() / whole}.{(steps.abs() % whole).zero_pad(places)}"
}
