import ./loads { Loads }
import ./motion { Setting }
import ./recording { Peak }
import ./units { Angle, Pressure }

// The force is in micronewtons, the twist in micronewton meters and the pressure in millipascals.
fn report_at(angle: Angle, force: Int, twist: Int, pressure: Pressure) -> Frozen<Report> {
  Frozen.of(Report {
    setting: Setting { speed: 200, angle },
    loads: Loads { east_nn: 0, north_nn: force * 1000, twist_nn_mm: twist * 1_000_000 },
    peak: Peak { tap: 0, pressure },
    substituted: [],
  })
}

fn worst_angles(reports: [Frozen<Report>]) -> (Int, Int, Int) {
  found = among(reports) else panic("there are reports")
  (found.force.setting.angle, found.twist.setting.angle, found.suction.setting.angle)
}

test "nothing is worst until something is recorded" { expect among([]) is none }

test "each measure has its own worst, and a force or a twist counts by its size" {
  reports = [
    report_at(10, 5_000_000, 90_000, -300_000),
    report_at(20, -6_000_000, 10_000, 900_000),
    report_at(30, 1_000_000, -100_000, -200_000),
  ]

  expect worst_angles(reports) == (20, 30, 10)
}

test "they're compared as printed, and the one recorded first wins a tie" {
  first = report_at(3500, 4_999_600, 99_960, -299_960)
  expect worst_angles([first, report_at(10, 5_000_400, -100_040, -300_040)]) == (3500, 3500, 3500)
  expect worst_angles([first, report_at(10, 5_000_600, -100_060, -300_060)]) == (10, 10, 10)
}

test "a tap is named once, and in order, if any recording filled it in" {
  plain = report_at(0, 0, 0, 0)
  reports = [
    Frozen.of(Report { ..plain.value, substituted: [7, 95] }),
    Frozen.of(Report { ..plain.value, substituted: [0, 7] }),
  ]

  expect among(reports)?.substituted == [0, 7, 95]
}
