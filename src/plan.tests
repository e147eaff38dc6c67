import ./helpers { plan_of }

fn angles(from: Angle, to: Angle, step: Angle) -> List<Angle>? {
  plan = try Plan.between(200, from, to, step, 5)
  List.filled_by(plan.directions, index => plan.setting(index).angle)
}

test "the directions run clockwise, up to and including the last, but not past it" {
  expect angles(200, 800, 300) == [200, 500, 800]
  expect angles(200, 799, 300) == [200, 500]
  expect angles(3400, 450, 300) == [3400, 100, 400]
  expect angles(3599, 0, 1) == [3599, 0]
  expect angles(100, 100, each(1, 3599)) == [100]
  expect angles(100, 99, 3599) == [100, 99]
}

test "a plan needs a speed and a step, and has at most 360 directions" {
  expect Plan.between(0, 0, 900, 100, 5) is none
  expect angles(0, 900, 0) is none
  expect angles(0, 359, 1)?.size == 360
  expect angles(0, 360, 1) is none
  expect angles(0, 3599, 10)?.size == 360
}

test "the directions are those that a walk around the compass finds" (
  from: Angle,
  to: Angle,
  step: Angle,
) {
  var found: List<Angle> = [from], angle = from, walked = 0
  while angle != to {
    angle = (angle + 1) % 3600
    walked += 1
    if walked == step {
      found.push(angle)
      walked = 0
    }
  }

  if step == 0 or found.size > 360 {
    expect angles(from, to, step) is none
  } else {
    expect angles(from, to, step) == found
  }
}

fn overloaded_angle(speed: Speed, from: Angle, to: Angle, step: Angle) -> Angle? {
  plan_of(speed, from, to, step, 5).first_overload(30)?.setting.angle
}

test "only a plan's own directions can overload it, and the first of them is named" {
  expect overloaded_angle(250, 900, 1800, 100) == 1400
  expect overloaded_angle(250, 900, 1400, 100) == 1400
  expect overloaded_angle(250, 900, 1399, 100) is none
  expect overloaded_angle(280, 900, 2700, 1800) is none
  expect overloaded_angle(224, 1800, 0, 900) == 1800
  expect overloaded_angle(223, 1800, 0, 900) is none
}
